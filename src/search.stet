// Searches for a better order of the blocks.
import ./job { Job }
import ./journey { Journey }
import ./legs { Leg, Working }
import ./score { Score, adding_a_reading, only_one_sum }
import ./survey { Reading }
import ./switching { is_rearranged }
import ./track { Milepost }
import ./train { Block }

// Eight blocks have 40,320 orders, and nine have 362,880.
const most_blocks_for_every_order = 8

// Work is counted in vehicles solved at one position, and not by the clock, so that a file always
// gets the same answer. This is about 15 seconds' worth, which only a huge train comes near.
const default_work = 500_000_000

// Putting cars in order takes about as long as solving them at this many positions, and so does
// making a leg's train of them.
const work_to_build = 10

pub data Proposal {
  blocks: List<Block>,
  switched: Set<Text>,      // The destinations whose cars have changed places.
  tried_every_order: Bool,  // Of the blocks as they were entered.
  passes: Bool,
}

// A position that was checked for some order.
data Position { leg_index: Size, head: Milepost }

// Scores orders, and gives up on each as soon as it can't win.
type Judge {
  job: read Job,
  switched: Set<Text>,  // The destinations whose cars are to go heaviest first.
  legs: List<Leg>,
  // Where earlier orders lost, most recent first. Most orders lose at one of the first few.
  telling: List<Position> = [],
  work_left: Int,
}
  claim @legs.size > 0
  claim if legs_of(@job) is some(legs) { @legs == legs }
  claim every position in @telling { position.leg_index < @legs.size }

fn Judge.new(job: Job, take switched: Set<Text>, work: Int) -> Judge {
  Judge { job, switched, legs: job.legs(), work_left: work }
}

// These judge an order without the Judge's shortcuts, for claims to compare with. To a proof, their
// results are none only if they don't return.
fn legs_of(job: Job) -> List<Leg>? { job.legs() }
fn journey_of(job: Job, blocks: [Block]) -> Journey? { Journey(job, blocks) }

pub fn full_score(job: Job, blocks: [Block]) -> Score? {
  Score.of_journey(try journey_of(job, blocks))
}

spec fn Judge.full_score(self, blocks: [Block]) -> Score? {
  full_score(@job, switching.applied(blocks, @switched))
}

// An order that's being scored. A leg's working is only made when it's first needed, since most
// orders lose before they're tried on most legs.
type Trial { blocks: List<Block>, workings: List<Working?> }

// Says that each working that's been made is the one that the journey has on that leg.
spec fn Trial.agrees_with(self, order: Journey) -> Bool {
  @workings.size == order.surveys.size and every at, made in @workings {
    if made is some(working) {
      working.run == order.surveys[at].run and working.train == order.surveys[at].train
    }
  }
}

// Returns the working on one leg. The first call makes it, and counts that as the judge's work.
fn Trial.working(edit self, edit judge: Judge, leg_index: Size) -> edit Working {
  if @workings[leg_index] is none {
    made = judge.job.working(judge.legs, leg_index, @blocks)
    left_out = judge.job.vehicle_count() - made.train.vehicles.size
    judge.work_left -= work_to_build * made.train.vehicles.size + left_out
    @workings[leg_index] = made
  }

  @workings[leg_index] else panic("it was made above")
}

fn Judge.take_reading(edit self, working: Working, head: Milepost) -> Reading {
  claim result == survey.read(@job.line, working.train, head)

  @work_left -= working.train.vehicles.size
  survey.read(@job.line, working.train, head)
}

// Returns the order's score over all the legs, or none once `is_wanted` turns down a part of it.
fn Judge.score(edit self, blocks: [Block], is_wanted: fn(Score) -> Bool) -> Score? {
  claim if result is some(score) { is_wanted(score) }
  claim if result is some(score) and @full_score(blocks) is some(full) { score == full }
  claim if result is none and @full_score(blocks) is some(full) {
    any part: Score { part.is_within(full) and not is_wanted(part) }
  }

  var trial = Trial {
    blocks: switching.applied(blocks, @switched),
    workings: List.filled(@legs.size, none),
  }

  spec ordered = trial.blocks
  spec whole = journey_of(@job, ordered)
  @work_left -= work_to_build * @job.vehicle_count()

  // Each reading below is one of the journey's. So the score is never worse than the journey's, and
  // equals it once every position is counted.
  prove if whole is some(order) { order.surveys.size == @legs.size }
  prove if whole is some(order) {
    every checked in order.surveys {
      checked.readings.size == checked.run.positions().size
        and every step, head in checked.run.positions() {
          checked.readings[step] == survey.read(@job.line, checked.train, head)
        }
    }
  }

  var score = Score {}
  for at in 0..@telling.size {
    invariant trial.blocks == ordered and if whole is some(order) { trial.agrees_with(order) }
    invariant if whole is some(order) { score.comes_from(order.readings()) }

    // This order may begin the leg beyond where another one lost.
    position = @telling[at]
    working = trial.working(edit self, position.leg_index)
    if not working.run.has(position.head) { continue }

    reading = @take_reading(working, position.head)
    prove if whole is some(order) {
      order.surveys[position.leg_index].run.positions().has(position.head)
    }

    prove if whole is some(order) { order.surveys[position.leg_index].readings.has(reading) }
    proof if whole is some(order) { adding_a_reading(score, reading, order.readings()) }
    score = score.plus(reading)
    if not is_wanted(score) {
      prove if @full_score(blocks) is some(full) { score.is_within(full) }
      @telling.insert(0, @telling.remove(at))
      return none
    }
  }

  for leg_index in 0..@legs.size {
    invariant trial.blocks == ordered and if whole is some(order) { trial.agrees_with(order) }
    invariant if whole is some(order) { score.comes_from(order.readings()) }
    invariant if whole is some(order) { score.covers_legs(order, leg_index) }

    invariant leg_index == 0 or is_wanted(score)

    working = trial.working(edit self, leg_index)
    for at, head in working.run.positions() {
      invariant if whole is some(order) { score.comes_from(order.readings()) }
      invariant if whole is some(order) { score.covers_legs(order, leg_index) }

      invariant if whole is some(order) {
        every done in 0..at { score.covers(order.surveys[leg_index].readings[done]) }
      }

      invariant at == 0 or is_wanted(score)

      reading = @take_reading(working, head)
      prove if whole is some(order) { order.surveys[leg_index].readings[at] == reading }
      proof if whole is some(order) { adding_a_reading(score, reading, order.readings()) }
      score = score.plus(reading)
      if not is_wanted(score) {
        prove if @full_score(blocks) is some(full) { score.is_within(full) }
        @telling.insert(0, Position { leg_index, head })
        return none
      }
    }
  }

  proof if whole is some(order) and @full_score(blocks) is some(full) {
    only_one_sum(score, full, order.readings())
  }

  score
}

type Search { judge: Judge, best: List<Block>, score: Score }
  claim if @judge.full_score(@best) is some(full) { @score == full }

// Says that this search has gone on from an earlier one, and has lost nothing.
spec fn Search.is_no_worse_than(self, earlier: Search) -> Bool {
  identical(@judge.job, earlier.judge.job)
    and identical(@judge.switched, earlier.judge.switched)
    and (@score.is_better(earlier.score, @judge.job.limits)
      or (@score == earlier.score and @best == earlier.best))
}

// Says that this order is no better than the best so far.
spec fn Search.withstands(self, order: [Block]) -> Bool {
  if @judge.full_score(order) is some(full) {
    not full.is_better(@score, @judge.job.limits)
  } else {
    true
  }
}

// Keeps this order, and returns true, if it beats the best so far.
fn Search.offer(edit self, blocks: [Block]) -> Bool {
  claim @best == if result { blocks } else { old @best }
  claim @is_no_worse_than(old self)
  claim @withstands(blocks)

  (limits, to_beat) = (@judge.job.limits, @score)
  @score = @judge.score(blocks, score => score.is_better(to_beat, limits)) else return false
  @best = blocks
  true
}

fn Search.is_out_of_work(self) -> Bool { @judge.work_left <= 0 }

spec fn Search.withstands_every_move(self) -> Bool {
  every from in 0..@best.size {
    every to in 0..@best.size { from == to or @withstands(moved(@best, from, to)) }
  }
}

// Moves one block at a time, for as long as that helps.
fn Search.move_blocks(edit self) {
  claim is_permutation(@best, old @best)
  claim @is_no_worse_than(old self)
  claim @is_out_of_work() or @withstands_every_move()

  var has_improved = true
  while has_improved {
    has_improved = false
    for from in 0..@best.size {
      for to in 0..@best.size {
        invariant has_improved or every a in 0..from {
          every b in 0..@best.size { a == b or @withstands(moved(@best, a, b)) }
        }

        invariant has_improved
          or every b in 0..to { from == b or @withstands(moved(@best, from, b)) }

        if @is_out_of_work() { return }
        if from != to and @offer(moved(copy @best, from, to)) { has_improved = true }
      }
    }
  }
}

fn moved(take blocks: List<Block>, from: Size, to: Size) -> List<Block> {
  claim is_permutation(result, old blocks)
  claim result[to] == (old blocks)[from] and result.without(to) == (old blocks).without(from)

  blocks.insert(to, blocks.remove(from))
  blocks
}

// Offers every order of the blocks after the first `fixed`. Returns false if the work ran out.
fn Search.try_every_order(edit self, edit blocks: List<Block>, fixed: Size) -> Bool {
  proved require fixed <= blocks.size
  claim is_permutation(blocks, old blocks)
  claim @best == old @best or is_permutation(@best, old blocks)
  claim @is_no_worse_than(old self)
  claim result or @is_out_of_work()
  claim if result {
    blocks == old blocks and every order: List<Block> {
      if is_permutation(order, blocks) and order[..fixed] == blocks[..fixed] { @withstands(order) }
    }
  }

  if @is_out_of_work() { return false }
  if fixed == blocks.size { _ = @offer(blocks) }
  for at in fixed..blocks.size {
    invariant fixed < blocks.size or @withstands(blocks)
    invariant every order: List<Block> {
      if is_permutation(order, blocks) and order[..fixed] == blocks[..fixed] {
        every tried in fixed..at {
          if order[fixed] == blocks[tried] { @withstands(order) }
        }
      }
    }

    blocks.swap(fixed, at)
    if not @try_every_order(edit blocks, fixed + 1) { return false }
    blocks.swap(fixed, at)
  }

  prove every order: List<Block> {
    if is_permutation(order, blocks) and order[..fixed] == blocks[..fixed] { @withstands(order) }
  } by {
    next_is_among_the_rest(order, blocks, fixed)
  }

  true
}

proof fn next_is_among_the_rest(order: [Block], blocks: [Block], fixed: Size) {
  require fixed <= blocks.size, is_permutation(order, blocks), order[..fixed] == blocks[..fixed]
  claim if fixed == blocks.size {
    order == blocks
  } else {
    any at in fixed..blocks.size { blocks[at] == order[fixed] }
  }

  if fixed < blocks.size { prove order[fixed..].count_of(order[fixed]) > 0 }
}

// Returns true if it tried every order. One with the same score never replaces the best, and single
// moves are tried first, so that blocks tend to stay where they are.
fn Search.reorder(edit self) -> Bool {
  claim is_permutation(@best, old @best)
  claim @is_no_worse_than(old self)
  claim if result {
    every order: List<Block> {
      if is_permutation(order, old @best) { @withstands(order) }
    }
  }

  claim if @best.size > 8 {
    @is_out_of_work() or @withstands_every_move()
  } else {
    result or @is_out_of_work()
  }

  if @best.size > most_blocks_for_every_order {
    _ = @offer(@best.sorted_by(block => -average_tons(block)))
    @move_blocks()
    return false
  }

  @move_blocks()
  var blocks = copy @best
  @try_every_order(edit blocks, 0)
}

fn average_tons(block: Block) -> F64 {
  F64(block.cars.sum(car => car.weight.units)) / F64(10 * block.cars.size)
}

fn Search.new(job: Job, take blocks: List<Block>, take switched: Set<Text>, work: Int) -> Search {
  claim result.best == old blocks
  claim identical(result.judge.job, job) and identical(result.judge.switched, old switched)

  var judge = Judge(job, switched, work)
  score = judge.score(blocks, _ => true) else panic("every score is wanted")
  Search { judge, best: blocks, score }
}

fn Search.faults(self) -> Int { @score.faults(@judge.job.limits) }

// Puts a block's cars back as they were entered, wherever that adds no fault.
fn Search.undo_needless_switching(edit self) {
  claim @best == old @best and identical(@judge.job, old @judge.job)
  claim @faults() <= (old self).faults()

  // Putting one block back may let another do without, so this goes on until none can.
  var has_undone = true
  while has_undone {
    has_undone = false
    for destination in @judge.switched.keys() {
      if @is_out_of_work() { return }
      (limits, faults) = (@judge.job.limits, @faults())
      before = copy @judge.switched
      _ = @judge.switched.swap_remove(destination)
      match @judge.score(@best, score => score.faults(limits) <= faults) {
        some(score) => (@score, has_undone) = (score, true)
        none => @judge.switched = before
      }
    }
  }
}

// Searches again with all these destinations' cars heaviest first, and keeps that if it removes a
// fault.
fn Search.switch_every_block(edit self, mixed: [Text], work: Int) {
  claim identical(@judge.job, old @judge.job) and is_permutation(@best, old @best)
  claim identical(self, old self) or @faults() < (old self).faults()

  var finer = Search(@judge.job, @best, Set.of(mixed), work)
  _ = finer.reorder()
  if finer.faults() < @faults() {
    finer.undo_needless_switching()
    self = finer
  }
}

// Tries each of these destinations heaviest first by itself, in the entered order of the blocks and
// then in the best one. Keeps the first train that passes.
fn Search.switch_one_block(edit self, mixed: [Text], work: Int) {
  claim identical(@judge.job, old @judge.job)
  claim identical(self, old self) or @faults() == 0
  claim @best == old @best or @best == @judge.job.blocks

  job = @judge.job
  var judge = Judge(job, Set(), work)
  var orders: List<List<Block>> = [job.blocks]
  orders.push_unique(@best)
  for order in orders {
    for destination in mixed {
      if judge.work_left <= 0 { return }
      judge.switched = Set.of([destination])
      score = judge.score(order, so_far => so_far.faults(job.limits) == 0) else continue
      self = Search { judge, best: order, score }
      return
    }
  }
}

fn Search.proposal(self, tried_every_order: Bool) -> Proposal {
  proved require is_permutation(@best, @judge.job.blocks)
  claim is_rearranged(result.blocks, @judge.job.blocks)
  claim result.blocks == switching.applied(@best, @judge.switched)
  claim if full_score(@judge.job, result.blocks) is some(full) { @score == full }

  blocks = switching.applied(@best, @judge.switched)
  proof switching.keeps_the_cars(blocks, @best, @judge.job.blocks)
  Proposal { blocks, switched: @judge.switched, tried_every_order, passes: @faults() == 0 }
}

pub fn propose(job: Job, work: Int = default_work) -> Proposal {
  claim is_rearranged(result.blocks, job.blocks)
  claim if full_score(job, result.blocks) is some(proposed) {
    result.passes == (proposed.faults(job.limits) == 0)
  }

  // The order is only changed for a better one.
  claim if full_score(job, job.blocks) is some(entered)
      and full_score(job, result.blocks) is some(proposed) {
    result.blocks == job.blocks or proposed.is_better(entered, job.limits)
  }

  // When it says that every order of the blocks was tried, none of them is better.
  claim if result.tried_every_order and full_score(job, result.blocks) is some(proposed) {
    every order: List<Block> {
      if is_permutation(order, job.blocks) and full_score(job, order) is some(other) {
        not other.is_better(proposed, job.limits)
      }
    }
  }

  var search = Search(job, job.blocks, Set(), work)
  tried_every_order = search.reorder()

  // Switching cars inside a block is slow work for the crew, so it has to remove a fault.
  mixed = job.blocks.filter(switching.is_mixed).map(block => block.destination)
  if not mixed.is_empty() {
    if search.faults() > 0 { search.switch_every_block(mixed, work) }
    if search.faults() > 0 { search.switch_one_block(mixed, work) }
  }

  search.proposal(tried_every_order)
}
