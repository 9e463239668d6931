// Searches for a better order of the blocks.
import ./job { Job }
import ./score { Score }
import ./survey
import ./switching { is_rearranged }
import ./track { Milepost }
import ./train { Block, Train }

// Eight blocks have 40,320 orders, and nine have 362,880.
const most_blocks_for_every_order = 8

// Work is counted in vehicles solved at one position, and not by the clock, so that a file always
// gets the same answer. This is about 15 seconds' worth, which only a huge train comes near.
const default_work = 500_000_000

// Putting an order's train together takes about as long as solving it at this many positions.
const work_to_build = 20

pub data Proposal {
  blocks: List<Block>,
  switched: Set<Text>,      // The destinations whose cars have changed places.
  tried_every_order: Bool,  // Of the blocks as they were entered.
}

// Scores orders, and gives up on each as soon as it can't win.
type Judge {
  job: read Job,
  switched: Set<Text>,  // The destinations whose cars are to go heaviest first.
  positions: List<Milepost>,
  // Where earlier orders lost, most recent first. Most orders lose at one of the first few.
  telling: List<Milepost> = [],
  work_left: Int,
}

fn Judge.add_reading(edit self, score: Score, consist: Train, head: Milepost) -> Score {
  @work_left -= consist.vehicles.size
  score.plus(survey.read(@job.line, consist, head))
}

// Returns the order's score over the whole run, or none once `is_wanted` turns down a part of it.
fn Judge.score(edit self, blocks: [Block], is_wanted: fn(Score) -> Bool) -> Score? {
  consist = @job.train(switching.applied(blocks, @switched))
  @work_left -= work_to_build * consist.vehicles.size

  var score = Score {}
  for at in 0..@telling.size {
    score = @add_reading(score, consist, @telling[at])
    if not is_wanted(score) {
      @telling.insert(0, @telling.remove(at))
      return none
    }
  }

  for at in 0..@positions.size {
    score = @add_reading(score, consist, @positions[at])
    if not is_wanted(score) {
      @telling.insert(0, @positions[at])
      return none
    }
  }

  score
}

type Search { judge: Judge, best: List<Block>, score: Score }

// Keeps this order, and returns true, if it beats the best so far.
fn Search.offer(edit self, blocks: [Block]) -> Bool {
  claim @best == if result { blocks } else { old @best }

  (limits, to_beat) = (@judge.job.limits, @score)
  @score = @judge.score(blocks, score => score.is_better(to_beat, limits)) else return false
  @best = blocks
  true
}

fn Search.is_out_of_work(self) -> Bool { @judge.work_left <= 0 }

// Moves one block at a time, for as long as that helps.
fn Search.move_blocks(edit self) {
  claim is_permutation(@best, old @best)

  var has_improved = true
  while has_improved {
    has_improved = false
    for from in 0..@best.size {
      for to in 0..@best.size {
        if @is_out_of_work() { return }
        if from != to and @offer(moved(copy @best, from, to)) { has_improved = true }
      }
    }
  }
}

fn moved(take blocks: List<Block>, from: Size, to: Size) -> List<Block> {
  claim is_permutation(result, old blocks)

  blocks.insert(to, blocks.remove(from))
  blocks
}

// Offers every order of the blocks after the first `fixed`. Returns false if the work ran out.
fn Search.try_every_order(edit self, edit blocks: List<Block>, fixed: Size) -> Bool {
  claim is_permutation(blocks, old blocks)
  claim @best == old @best or is_permutation(@best, old blocks)

  if @is_out_of_work() { return false }
  if fixed == blocks.size { _ = @offer(blocks) }
  for at in fixed..blocks.size {
    blocks.swap(fixed, at)
    if not @try_every_order(edit blocks, fixed + 1) { return false }
    blocks.swap(fixed, at)
  }

  true
}

// Returns true if it tried every order. One with the same score never replaces the best, and single
// moves are tried first, so that blocks tend to stay where they are.
fn Search.reorder(edit self) -> Bool {
  claim is_permutation(@best, old @best)

  if @best.size > most_blocks_for_every_order {
    _ = @offer(@best.sorted_by(block => -average_tons(block)))
    @move_blocks()
    return false
  }

  @move_blocks()
  var blocks = copy @best
  @try_every_order(edit blocks, 0)
}

fn average_tons(block: Block) -> F64 {
  F64(block.cars.sum(car => car.weight.units)) / F64(10 * block.cars.size)
}

fn Search.new(job: Job, take blocks: List<Block>, take switched: Set<Text>, work: Int) -> Search {
  claim result.best == old blocks

  var judge = Judge { job, switched, positions: job.line.run.positions(), work_left: work }
  score = judge.score(blocks, _ => true) else panic("every score is wanted")
  Search { judge, best: blocks, score }
}

fn Search.faults(self) -> Int { @score.faults(@judge.job.limits) }

// Puts a block's cars back as they were entered, wherever that adds no fault.
fn Search.undo_needless_switching(edit self) {
  claim @best == old @best

  (limits, faults) = (@judge.job.limits, @faults())
  for destination in @judge.switched.keys() {
    if @is_out_of_work() { return }
    _ = @judge.switched.swap_remove(destination)
    match @judge.score(@best, score => score.faults(limits) <= faults) {
      some(score) => @score = score
      none => { _ = @judge.switched.add(destination) }
    }
  }
}

fn Search.proposal(self, job: Job, tried_every_order: Bool) -> Proposal {
  proved require is_permutation(@best, job.blocks)
  claim is_rearranged(result.blocks, job.blocks)

  blocks = switching.applied(@best, @judge.switched)
  proof switching.keeps_the_cars(blocks, @best, job.blocks)
  Proposal { blocks, switched: @judge.switched, tried_every_order }
}

pub fn propose(job: Job, work: Int = default_work) -> Proposal {
  claim is_rearranged(result.blocks, job.blocks)

  var whole = Search(job, job.blocks, Set(), work)
  tried_every_order = whole.reorder()

  // Switching cars inside a block is slow work for the crew, so it has to remove a fault.
  mixed = job.blocks.filter(switching.is_mixed).map(block => block.destination)
  if whole.faults() > 0 and not mixed.is_empty() {
    var finer = Search(job, whole.best, Set.of(mixed), work)
    _ = finer.reorder()
    if finer.faults() < whole.faults() {
      finer.undo_needless_switching()
      return finer.proposal(job, tried_every_order)
    }
  }

  whole.proposal(job, tried_every_order)
}
