import random
import ./balance { Ratio }
import ./samples { curve, empties, grade, line, loads, locomotive }
import ./survey { Limits }
import ./track { Feet, Miles, Slope }
import ./train { Tons, Vehicle }

fn hill_job(take blocks: List<Block>, sideways: survey.SidewaysLimit = 0.05) -> Job {
  Job {
    line: line(0.6, [grade(0, 0.6, 1)], [curve(0.3, 0.4, 10)]),
    limits: Limits { coupler: 250_000, sideways },
    locomotives: [locomotive()],
    blocks,
  }
}

fn block(destination: Str, take cars: List<Vehicle>) -> Block { Block { destination, cars } }
fn names(blocks: [Block]) -> Text { blocks.map(each => each.destination).join(" ") }

test "the empties go to the rear, and equal blocks stay in their order" {
  job = hill_job([
    block("E", empties("E", 3)),
    block("A", loads("A", 8)),
    block("B", loads("B", 8)),
  ])
  proposal = propose(job)
  expect names(proposal.blocks) == "A B E" and proposal.tried_every_order
  expect Journey(job, proposal.blocks).passes() and not Journey(job, job.blocks).passes()
}

test "nothing is moved when there's nothing to gain" {
  job = hill_job([block("E", empties("E", 3)), block("A", loads("A", 8))])
  straight = Job { ..job, line: line(0.6, [grade(0, 0.6, 1)], []) }
  expect propose(straight).blocks == job.blocks
}

test "many blocks are sorted out, without a promise that every order was tried" {
  job = hill_job(List.filled_by(12, at => {
    block("D{at}", if at % 2 == 0 { empties("E{at}N", 1) } else { loads("L{at}N", 3) })
  }))

  proposal = propose(job)
  expect Journey(job, proposal.blocks).passes() and not Journey(job, job.blocks).passes()
  expect not proposal.tried_every_order
}

test "a search that runs out of work says so" {
  job = hill_job([block("E", empties("E", 3)), block("A", loads("A", 8))])
  proposal = propose(job, work: 1)
  expect proposal.blocks == job.blocks and not proposal.tried_every_order
}

fn every_order(blocks: [Block]) -> List<List<Block>> {
  last = blocks.last() else return [[]]
  every_order(blocks[..blocks.size - 1]).flat_map(rest => {
    List.filled_by(rest.size + 1, at => rest[..at] + [last] + rest[at..])
  })
}

// Returns an order's kinds of fault, its worst ratio and its pounds over the coupler strength.
fn plain_rank(job: Job, blocks: [Block]) -> (Int, Ratio, Int) {
  readings = Journey(job, blocks).surveys.flat_map(checked => checked.readings)
  kinds = survey.Fault.all.count(fault => readings.any(reading => reading.has(fault, job.limits)))
  ratio = readings.map(reading => reading.ratio).max() else panic("there's a reading")
  force = readings.map(reading => reading.force.abs()).max() else panic("there's a reading")
  (kinds, ratio, max(force - job.limits.coupler, 0))
}

// Makes a short, hilly job whose limits are near enough to its forces that the order matters.
fn random_job(seed: u32, block_count: Size) -> Job {
  var rng = random.new(seed)
  blocks = List.filled_by(block_count, at => {
    cars = List.filled_by(rng.between(1, 3), number => {
      Vehicle { id: "C{at}N{number}", weight: Tons(rng.between(25, 143)), length: 60 }
    })

    block("D{at}", cars)
  })

  grades = [grade(0, 0.1, Slope(rng.between(-3, 3))), grade(0.1, 0.2, Slope(rng.between(-3, 6)))]
  Job {
    line: line(0.3, grades, [curve(0.08, 0.12, Slope(rng.between(0, 12)))]),
    limits: Limits {
      coupler: rng.between(10_000, 60_000),
      sideways: Ratio.units(rng.between(10, 60)),
    },
    locomotives: [locomotive()],
    blocks,
  }
}

fn check_against_every_order(job: Job) {
  proposal = propose(job)
  expect proposal.tried_every_order

  best = every_order(job.blocks).map(order => plain_rank(job, order)).min() else panic("no order")
  rank = plain_rank(job, proposal.blocks)
  expect if proposal.switched.is_empty() { rank == best } else { rank.0 < best.0 }
}

test "no order of the blocks beats the proposal, and any switching removes a fault" (seed: u32) {
  check_against_every_order(random_job(seed, 1 + Int(seed) % 4))
}

test "with stops, orders are ranked on all the legs together" (seed: u32) {
  var rng = random.new(seed), job = random_job(seed, 1 + Int(seed) % 4)
  for edit each in job.blocks {
    end = rng.between(1, 6)
    for edit car in each.cars {
      car.pick_up = Milepost.of(Miles.units(5 * rng.below(end)))
      car.set_out = Milepost.of(Miles.units(5 * end))
    }
  }

  check_against_every_order(job)
}

test "empties stay at the front if they're set out before the curve" {
  (set_out, order) = each((Milepost(0.3), "E A"), (Milepost(0.35), "A E"))
  leaving = empties("E", 3).map(car => Vehicle { ..car, set_out })
  expect names(propose(hill_job([block("E", leaving), block("A", loads("A", 8))])).blocks) == order
}

test "no order of six blocks beats the proposal" {
  job = whole_blocks_only(random_job(u32(each(0..3)), 6))
  expect every_order(job.blocks).map(order => plain_rank(job, order)).min()
    == plain_rank(job, propose(job).blocks)
}

// Leaves one car in each block, so that there's nothing to switch.
fn whole_blocks_only(job: Job) -> Job {
  Job { ..job, blocks: job.blocks.map(each => block(each.destination, each.cars[..1])) }
}

test "every order is tried for eight blocks, and not for nine" {
  count = each(8, 9)
  job = hill_job(List.filled_by(count, at => block("D{at}", loads("L{at}N", 1))))
  expect propose(job).tried_every_order == (count == 8)
  expect not propose(job, work: 100_000).tried_every_order
}

test "with many blocks, neither one more move nor heaviest first beats the proposal" (seed: u32) {
  job = whole_blocks_only(random_job(seed, 9 + Int(seed) % 3))
  proposed = propose(job).blocks
  rank = plain_rank(job, proposed)
  expect rank <= plain_rank(job, job.blocks.sorted_by(each => -each.cars[0].weight.units))

  for from, moving in proposed {
    rest = proposed[..from] + proposed[from + 1..]
    for to in 0..=rest.size {
      expect rank <= plain_rank(job, rest[..to] + [moving] + rest[to..])
    }
  }
}

test "a switched block is heaviest first, and can't do without it" (seed: u32, is_uneven: Bool) {
  job = if is_uneven { uneven_job(seed) } else { random_job(seed, 1 + Int(seed) % 4) }
  proposal = propose(job)
  for at, proposed in proposal.blocks {
    entered = job.blocks.first_where(each => each.destination == proposed.destination)
      else panic("it's lost")
    expect (proposed != entered) == proposal.switched.has(proposed.destination)
    if proposed == entered { continue }

    expect proposed.cars == entered.cars.sorted_by(car => -car.weight.units)
    undone = proposal.blocks[..at] + [entered] + proposal.blocks[at + 1..]
    expect plain_rank(job, undone).0 > plain_rank(job, proposal.blocks).0
  }
}

test "a block that was only switched for another's sake is put back with it" {
  // D0 is needed while D3 is switched, but D3 isn't needed at all.
  expect propose(random_job(2_346_667_727, 4)).switched == Set.of(["D1"])
}

test "the order is only changed for a better one, however early the work runs out" (
  seed: u32,
  work: u16,
) {
  job = random_job(seed, 1 + Int(seed) % 12)
  proposal = propose(job, work)
  expect proposal.blocks == job.blocks
    or plain_rank(job, proposal.blocks) < plain_rank(job, job.blocks)
}

test "cars are switched only in the block that needs it" {
  front = block("A", empties("AE", 1) + loads("A", 16))
  rear = block("B", empties("BE", 1) + loads("B", 1))
  job = hill_job([front, rear])
  proposal = propose(job)
  expect proposal.switched == Set.of(["A"]) and Journey(job, proposal.blocks).passes()
  expect proposal.blocks == [block("A", loads("A", 16) + empties("AE", 1)), rear]
}

test "no cars are switched if the blocks can pass whole, or if it wouldn't help" {
  mixed = [block("A", empties("E", 1) + loads("A", 16))]
  expect propose(hill_job(mixed, sideways: each(0.5, 0.001))).blocks == mixed
}

test "a coupler's force decides only when it's over the strength" {
  // Over this straight crest, the greatest force is 34,605 lb as entered, and 33,256 lb reversed.
  job = hill_job([block("A", loads("A", 8)), block("E", empties("E", 8))])
  crest = line(0.6, [grade(0.2, 0.3, 2), grade(0.3, 0.4, -2)], [])
  (coupler, order) = each((30_000, "E A"), (34_604, "E A"), (34_605, "A E"))
  expect names(propose(Job { ..job, line: crest, limits: Limits { ..job.limits, coupler } }).blocks)
    == order
}

test "an empty in the middle of a block of loads is switched too" {
  job = hill_job([block("A", loads("A", 1) + empties("E", 1) + loads("B", 16))])
  expect propose(job).blocks == [block("A", loads("A", 1) + loads("B", 16) + empties("E", 1))]
}

// A block is heavy for its cars' weight, and not for their number.
expect average_tons(block("A", loads("A", 1) + empties("E", 3))) == 43.75

// Returns these blocks with just one destination's cars heaviest first, for each in the file's
// order.
fn one_switched(job: Job, order: [Block]) -> List<List<Block>> {
  job.blocks.map(chosen => order.map(each => if each.destination == chosen.destination {
    block(each.destination, each.cars.sorted_by(car => -car.weight.units))
  } else {
    each
  }))
}

// Makes a job in which heaviest first helps some blocks and harms others, by putting a long car
// ahead of short ones. Its sideways limit is just what some train with one block switched needs.
fn uneven_job(seed: u32) -> Job {
  var rng = random.new(seed)
  blocks = List.filled_by(rng.between(2, 4), at => {
    cars = List.filled_by(rng.between(2, 4), number => {
      (weight, length) = rng.choice([(143, 60), (32, 60), (30, 20), (35, 120)]) else panic("no car")
      Vehicle { id: "C{at}N{number}", weight: Tons(weight + rng.below(3)), length: Feet(length) }
    })

    block("D{at}", cars)
  })

  job = hill_job(blocks)
  trains = every_order(blocks).flat_map(order => one_switched(job, order))
  ratios = List.filled_by(8, _ => plain_rank(job, trains[rng.below(trains.size)]).1)
  hill_job(blocks, sideways: ratios.min() else panic("no train"))
}

fn passes(job: Job, blocks: [Block]) -> Bool { plain_rank(job, blocks).0 == 0 }

test "a proposal fails only if no one block switched passes, in either order" (seed: u32) {
  job = uneven_job(seed)
  proposed = propose(job).blocks
  unswitched =
    proposed.flat_map(each => job.blocks.filter(own => own.destination == each.destination))
  trains = one_switched(job, job.blocks) + one_switched(job, unswitched)
  expect passes(job, proposed) or not trains.any(train => passes(job, train))
}

// Returns true if the proposal is one that only switching a block by itself finds.
fn check_one_switched(job: Job) -> Bool {
  var search = Search(job, job.blocks, Set(), default_work)
  _ = search.reorder()
  mixed = job.blocks.filter(switching.is_mixed).map(each => each.destination)
  search.switch_every_block(mixed, default_work)
  best = search.proposal(true).blocks

  trains = [best] + one_switched(job, job.blocks) + one_switched(job, search.best)
  proposal = propose(job)
  expect proposal.blocks == (trains.first_where(train => passes(job, train)) else best)
  expect proposal.switched == Set.of(
    proposal.blocks.filter(each => not job.blocks.has(each)).map(each => each.destination)
  )
  proposal.blocks != best
}

test "the first train that passes with one block switched is proposed, or nothing changes" (
  seed: u32,
) {
  _ = check_one_switched(uneven_job(seed))
}

test "the entered order is tried before the best one" {
  // A train passes in just the entered order, in just the best one, and then twice in both.
  expect check_one_switched(uneven_job(each(1_052, 36, 168, 646)))
}

test "blocks are switched by themselves in the file's order, while there's work left" {
  // Either would pass.
  (a, b) =
    (block("A", empties("AE", 1) + loads("A", 1)), block("B", empties("BE", 1) + loads("B", 1)))
  job = hill_job([a, b], sideways: 0.5)
  var search = Search(job, [b, a], Set(), default_work)
  search.switch_one_block(["A", "B"], 0)
  expect search.best == [b, a] and search.judge.switched.is_empty()
  search.switch_one_block(["A", "B"], 1)
  expect search.best == [a, b] and search.judge.switched == Set.of(["A"])
}
