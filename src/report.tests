// These tests write a file, and check its plan by reading the printed lines, as a trainmaster
// would.
import random
import ./balance { Balance, Ratio }
import ./legs { Working }
import ./search
import ./splits
import ./track { Milepost, Miles }

// A hundredth of a mile is 52.8 feet. The plain models here keep their own figure for it.
const tenth_feet_per_position = 528

// Each car is the rest of its `cars` line, by its ID.
data Case { settings: Text, cars: Map<Text, Text>, blocks: List<(Text, List<Text>)> }

// Makes a short line with several hills, run in either direction, and limits that are easily
// broken.
fn random_case(seed: u32) -> Case {
  var rng = random.new(seed)
  var settings = """
    run {if rng.below(2) == 0 { "0 to 1" } else { "1 to 0" }}
    top-speed 15 mph
    coupler-strength {rng.between(10_000, 60_000)} lb
    sideways-limit {Ratio.units(rng.between(10, 90))}
    locomotive L1 150 tons 70 ft 2000 hp pull {rng.between(15_000, 60_000)} lb brake 20,000 lb

    """
  for tenth in 0..10 {
    stretch = "{Miles.units(tenth * 10)} to {Miles.units(tenth * 10 + 10)}"
    if rng.below(2) == 0 {
      settings.add("grade {stretch} {rng.between(-4, 4)} percent\n")
    }

    if rng.below(3) == 0 {
      settings.add("curve {stretch} {rng.between(1, 12)} degrees\n")
    }
  }

  var cars = Map<Text, Text>()
  blocks = List.filled_by(rng.between(1, 3), at => {
    // Some blocks need more than one row.
    ids = List.filled_by(if rng.below(6) == 0 { 9 } else { rng.between(1, 3) }, n => "C{at}N{n}")
    for id in ids {
      cars[id] = "{rng.between(25, 143)} tons {rng.between(40, 90)} ft {id}"
    }

    ("Town {at}", ids)
  })

  Case { settings, cars, blocks }
}

fn Case.job(self, blocks: [(Text, List<Text>)]) -> Job {
  listed = blocks.map(((name, ids)) => {
    "destination {name}\n" + ids.map(id => "cars {@cars[id]}\n").join("")
  })

  parse(@settings + listed.join("")) catch e { panic("{e.message}") }
}

// A case with no stops, as it was entered, and its plan.
data PlannedCase { case: Case, entered: Job, printed: List<Text> }

fn printed_plan(entered: Job) -> List<Text> { lines(entered, Plan(entered)) }

fn random_planned_case(seed: u32) -> PlannedCase {
  case = random_case(seed)
  entered = case.job(case.blocks)
  PlannedCase { case, entered, printed: printed_plan(entered) }
}

// Returns the lines of each section that begins with these words.
fn sections(printed: [Text], start: Str) -> List<List<Text>> {
  printed
    .split_where(line => line.is_empty())
    .filter(part => part[0].starts_with(start))
    .map(part => copy part)
}

fn printed_blocks(printed: [Text]) -> List<(Text, List<Text>)> {
  var blocks = List<(Text, List<Text>)>()
  for line in sections(printed, "PROPOSED TRAIN")[0][3..] {
    if line.starts_with("     ") {
      for id in line.words() { blocks[blocks.size - 1].1.push(id) }
    } else {
      blocks.push((line.trim_prefix("  {blocks.size + 1}. ").cut(':').0, []))
    }
  }

  blocks
}

// Returns the lowest and the highest milepost that a line names.
fn named_stretch(line: Str) -> (Miles, Miles) {
  posts = line.split_text("MP ").list()[1..].filter_map(rest => Miles.read(rest.cut(' ').0))
  (min(posts[0], posts[posts.size - 1]), max(posts[0], posts[posts.size - 1]))
}

fn names_milepost(line: Str, head: Miles) -> Bool {
  (low, high) = named_stretch(line)
  low <= head <= high
}

fn solved_at(job: Job, head: Milepost) -> Balance { job.line.balance(job.train(job.blocks), head) }

fn is_safe_at(job: Job, head: Milepost) -> Bool {
  solved = solved_at(job, head)
  solved.speed > 0
    and solved.forces.all(force => force.abs() <= job.limits.coupler)
    and solved.ratios.all(ratio => ratio <= job.limits.sideways)
}

test "each car is printed once, under its own destination" (seed: u32) {
  PlannedCase { case, printed, .. } = random_planned_case(seed)
  blocks = printed_blocks(printed)
  expect blocks.map(((name, ids)) => (name, ids.sorted())).sorted() == case.blocks
}

test "the printed verdicts, stalls and broken limits are true of the printed trains" (seed: u32) {
  PlannedCase { case, printed, .. } = random_planned_case(seed)
  proposed = printed_blocks(printed)
  for (title, blocks) in [("AS ENTERED: ", case.blocks), ("PROPOSED: ", proposed)] {
    order = case.job(blocks)
    heads = order.line.run.positions()
    verdict = if heads.all(head => is_safe_at(order, head)) { "PASSES" } else { "FAILS" }
    expect sections(printed, title)[0][0] == title + verdict

    // An order that's unchanged has its findings only under the first title.
    found = sections(printed, if blocks == case.blocks { "AS ENTERED: " } else { title })[0]
    for head in heads {
      solved = solved_at(order, head)
      here = found.filter(line => line.contains(" with its head ") and names_milepost(line, head))
      expect here.any(line => line.starts_with("  STALLS")) == (solved.speed == 0)
      if solved.forces.any(force => force.abs() > order.limits.coupler) {
        expect here.any(line => line.starts_with("  OVER coupler strength"))
      }

      if solved.ratios.any(ratio => ratio > order.limits.sideways) {
        expect here.any(line => line.starts_with("  OVER the sideways limit"))
      }
    }
  }
}

test "every failure is on a printed hill, whose printed cuts take every car over it" (seed: u32) {
  PlannedCase { case, printed, .. } = random_planned_case(seed)
  proposed = case.job(printed_blocks(printed))
  heads = proposed.line.run.positions()
  hills = sections(printed, "SPLIT") + sections(printed, "NO SPLIT")
  for head in heads.filter(each => not is_safe_at(proposed, each)) {
    expect hills.count(hill => names_milepost(hill[0], head)) == 1
  }

  ids = printed_blocks(printed).flat_map(block => block.1)
  for hill in sections(printed, "SPLIT") {
    expect hill[0].contains("into {hill.size - 1} cuts")

    // A cut's head goes from where the whole train's rear stood to just past the last failure.
    (low, high) = named_stretch(hill[0])
    back = Miles.units(1 + proposed.train(proposed.blocks).length().units / tenth_feet_per_position)
    (from, to) = if heads[0] == 0 { (low - back, high + 0.01) } else { (low - 0.01, high + back) }

    var taken = 0
    for line in hill[1..] {
      ends = line.cut(':').1?.cut(',').0.words().list() else panic("a cut has no cars")
      last = ids.find(ends[ends.size - 1]) else panic("a cut has an unknown car")
      expect ends[0] == ids[taken] and line.contains(", {last + 1 - taken} car")

      cut = case.job([("Cut", ids[taken..=last])])
      expect heads.filter(head => from <= head <= to and not is_safe_at(cut, head)) == []
      taken = last + 1
    }

    expect taken == ids.size
  }
}

// Counts an order's extra trips from the lines of its splits. NO SPLIT is more than any number.
fn plain_trips(job: Job, blocks: [Block]) -> Int {
  advice = Journey(job, blocks).surveys.flat_map(checked => {
    splits.hills(job, checked).map(hill => split_section(checked, hill))
  })

  if advice.any(hill => hill.0.starts_with("NO SPLIT")) { return Int.max_value() }
  advice.sum(hill => hill.1.size - 1)
}

fn check_trips(seed: u32) {
  PlannedCase { case, entered, printed } = random_planned_case(seed)
  best = search.propose(entered).blocks
  is_kept = plain_trips(entered, best) > plain_trips(entered, entered.blocks)
  expect case.job(printed_blocks(printed)).blocks == if is_kept { entered.blocks } else { best }
  expect printed.any(line => line.ends_with("takes more trips.")) == is_kept
  expect not (is_kept and printed.any(line => line.contains("SWITCHED")))
}

test "the best order is proposed, unless it takes more trips than the entered one" (seed: u32) {
  check_trips(seed)
}

test "trips are compared whether or not cars would be switched" {
  // In pairs, the best order takes more trips, as many, fewer, and has NO SPLIT as the entered one
  // does. The first of each pair switches cars.
  check_trips(each(41, 63, 9, 2, 88, 23, 15, 36))
}

// Groups the heads at which something is so, where there's at most a train's length between them.
fn stretches(job: Job, is_so: fn(Milepost) -> Bool) -> List<List<Milepost>> {
  length = job.train(job.blocks).length().units
  var groups = List<List<Milepost>>()
  for head in job.line.run.positions().filter(is_so) {
    if groups.last()?.last() is some(before)
        and ((head.units - before.units).abs() - 2) * tenth_feet_per_position < length {
      groups[groups.size - 1].push(head)
    } else {
      groups.push([head])
    }
  }

  groups
}

fn head_words(heads: [Milepost]) -> Text {
  if heads.size == 1 { return "with its head at MP {heads[0]}" }
  "with its head from MP {heads[0]} to MP {heads[heads.size - 1]}"
}

test "failures share a line or a hill just when they're within a train's length" (seed: u32) {
  PlannedCase { case, entered, printed } = random_planned_case(seed)
  couplers = stretches(
    entered,
    head => solved_at(entered, head).forces.any(force => force.abs() > entered.limits.coupler),
  )
  sideways = stretches(
    entered,
    head => solved_at(entered, head).ratios.any(ratio => ratio > entered.limits.sideways),
  )
  expect sections(printed, "AS ENTERED")[0].filter(line => line.starts_with("  OVER"))
    == couplers.map(heads => "  OVER coupler strength {head_words(heads)}")
      + sideways.map(heads => "  OVER the sideways limit {head_words(heads)}")

  proposed = case.job(printed_blocks(printed))
  advice = printed.filter(line => line.contains("SPLIT"))
  hills = stretches(proposed, head => not is_safe_at(proposed, head))
  expect advice.size == hills.size
  for at, heads in hills { expect advice[at].ends_with(head_words(heads)) }
}

// Returns the head's position at each of the three worst spots, and which of `values` is worst
// there.
fn plain_spots(job: Job, values: fn(Balance) -> List<Int>) -> List<(Milepost, Size)> {
  worst =
    Map.of(job.line.run.positions(), head => (head, values(solved_at(job, head)).max() else 0))
  peak = worst.values().max() else 0
  stretches(job, head => 3 * worst[head] > peak)
    .map(heads => heads.sorted_by(head => -worst[head])[0])
    .sorted_by(head => -worst[head])
    .first_items(3)
    .map(head => (head, values(solved_at(job, head)).find(worst[head]) else panic("it's there")))
}

// Words where a vehicle is, by walking back from the head in floats.
fn place_words(job: Job, head: Milepost, at: Size) -> Text {
  vehicles = job.train(job.blocks).vehicles
  feet = vehicles[..at].map(vehicle => F64(vehicle.length)).sum() + F64(vehicles[at].length) / 2.0
  middle = F64(head) + (if job.line.run.from == 0 { -feet } else { feet }) / 5280.0
  post = Miles.units((middle * 100.0 + 0.500_001).floor().to_int() else panic("it's small"))
  speed = solved_at(job, head).speed
  "{vehicles[at].id} at MP {post} head at MP {head} {if speed == 0 { "stalled" } else { "{speed} mph" }}"
}

test "the worst spots name the right force, the right car and the right milepost" (seed: u32) {
  PlannedCase { entered, printed, .. } = random_planned_case(seed)
  pulls = plain_spots(entered, solved => solved.forces.map(force => force.abs()))
    .map(((head, at)) => {
      "{pull_or_push(solved_at(entered, head).forces[at])} ahead of {place_words(entered, head, at)}"
    })

  curves = plain_spots(entered, solved => solved.ratios.map(ratio => ratio.units))
    .map(((head, at)) => {
      solved = solved_at(entered, head)
      pounds = solved.sideways_force(at).with_commas()
      "L/V {solved.ratios[at]}, {pounds} lb on {place_words(entered, head, at)}"
    })

  rows = sections(printed, "AS ENTERED")[0].filter(line => line.starts_with("    "))
  expect rows.map(row => row.words().list().join(" ")) == pulls + curves
}

// Where a car joins and leaves, in tenths of a mile from the run's start.
data Ride { start: Int, end: Int }

// A case with stops, and its plan. `ends` has both ends of every leg.
data CaseWithStops {
  case: Case,
  rides: Map<Text, Ride>,
  ends: List<Int>,
  entered: Job,
  printed: List<Text>,
}

fn Case.post(self, tenths: Int) -> Miles {
  Miles.units(10 * if @settings.starts_with("run 0") { tenths } else { 10 - tenths })
}

fn random_case_with_stops(seed: u32) -> CaseWithStops {
  case = random_case(seed)
  var rng = random.new(~seed), text = copy case.settings, rides = Map<Text, Ride>()
  for (name, ids) in case.blocks {
    var ride = Ride { start: 0, end: min(rng.between(1, 14), 10) }
    text.add("destination {name}\n")
    for id in ids {
      // The first car is always picked up on the way, or set out at once, so there's a stop.
      if (rides.is_empty() or rng.below(3) == 0) and ride.end > 1 {
        ride.start = rng.between(1, ride.end - 1)
        text.add("pick-up {case.post(ride.start)}\n")
      }

      text.add("cars {case.cars[id]}\n")
      rides[id] = ride
    }

    if ride.end < 10 { text.add("set-out {case.post(ride.end)}\n") }
  }

  ends = Set.of([0, 10] + rides.values().flat_map(ride => [ride.start, ride.end])).keys().sorted()
  entered = parse(text) catch e { panic("{e.message}") }
  CaseWithStops { case, rides, ends, entered, printed: printed_plan(entered) }
}

fn CaseWithStops.ids_on(self, leg_index: Size, blocks: [(Text, List<Text>)]) -> List<Text> {
  blocks
    .flat_map(block => block.1)
    .filter(id => @rides[id].start <= @ends[leg_index] < @rides[id].end)
}

// Returns how far each of these cars is along the run, in tenths of a foot, with the first one's
// front at this milepost.
fn CaseWithStops.places(self, ids: [Text], front: Miles) -> Map<Text, Int> {
  cars = Map.of(train.cars_of(@entered.blocks), car => (car.id, car))
  var places = Map<Text, Int>()
  var place = tenth_feet_per_position * front.units * @entered.line.run.direction()
  for id in ids {
    places[id] = place
    place -= cars[id].length.units
  }

  places
}

// Backs the leaving train up from the stop, until no car is ahead of where it arrived.
fn CaseWithStops.start_of(self, leg_index: Size, blocks: [(Text, List<Text>)]) -> Miles {
  var start = @case.post(@ends[leg_index])
  if leg_index == 0 { return start }
  arrived = @places(@ids_on(leg_index - 1, blocks), start)
  while start != 0
      and @places(@ids_on(leg_index, blocks), start)
        .any((id, place) => place > (arrived.get(id) else place)) {
    start -= Miles.units(@entered.line.run.direction())
  }

  start
}

test "each leg begins just far enough back that no car skips track" (seed: u32) {
  stopping = random_case_with_stops(seed)
  proposed = printed_blocks(stopping.printed)
  for (title, blocks) in [("AS ENTERED: ", stopping.case.blocks), ("PROPOSED: ", proposed)] {
    for leg_index, line in sections(stopping.printed, title)[0]
        .filter(each => each.starts_with("  Leg ")) {
      expect line.starts_with(
        "  Leg {leg_index + 1}, MP {stopping.start_of(leg_index, blocks)} to "
      )
    }
  }
}

// Checks a leg as the trainmaster used to, with a file for just that stretch. The file has every
// car, since it can't have none, but only the leg's are in the train.
fn CaseWithStops.leg_alone(self, leg_index: Size, blocks: [(Text, List<Text>)]) -> (Job, Survey) {
  run = "run {@start_of(leg_index, blocks)} to {@case.post(@ends[leg_index + 1])}"
  settings = @case.settings.replace(@case.settings.lines()[0], run)
  alone = Case { ..@case, settings }.job(@case.blocks)
  cars = Map.of(train.cars_of(alone.blocks), car => (car.id, car))
  aboard = Train(alone.locomotives, @ids_on(leg_index, blocks).map(id => cars[id]))
  (alone, Survey(alone.line, Working { run: alone.line.run, train: aboard }, alone.limits))
}

test "each leg has the findings of its train on a run of just that leg" (seed: u32) {
  stopping = random_case_with_stops(seed)
  proposed = printed_blocks(stopping.printed)
  for (title, blocks) in [("AS ENTERED: ", stopping.case.blocks), ("PROPOSED: ", proposed)] {
    var expected = List<Text>(), passes = true
    for leg_index in 0..stopping.ends.size - 1 {
      (alone, checked) = stopping.leg_alone(leg_index, blocks)
      cars = cars_and_tons(checked.train.vehicles[1..])
      expected.push(
        "  Leg {leg_index + 1}, MP {alone.line.run.from} to MP {alone.line.run.to}: {cars}"
      )
      expected += unindented_findings(alone.line, checked).map(line => "  {line}")
      passes = passes and checked.passes()
    }

    section = sections(stopping.printed, title)[0]
    expect section[0] == title + if passes { "PASSES" } else { "FAILS" }
    if title == "AS ENTERED: " {
      expect section[1..] == expected
    } else {
      expect section[2..] == if blocks == stopping.case.blocks { [] } else { expected }
    }
  }
}

test "each leg is split as it would be by itself, and the stops come between" (seed: u32) {
  stopping = random_case_with_stops(seed)
  var expected = List<Text>()
  for leg_index in 0..stopping.ends.size - 1 {
    (alone, checked) = stopping.leg_alone(leg_index, printed_blocks(stopping.printed))
    if leg_index > 0 {
      expected.push("STOP at MP {stopping.case.post(stopping.ends[leg_index])}")
    }

    for hill in splits.hills(alone, checked) {
      (advice, cuts) = split_section(checked, hill)
      expected += [advice] + cuts
    }
  }

  all = sections(stopping.printed, "")
  expect all[3..all.size - 1].flat_map(part => if part[0].starts_with("STOP") {
    [part[0]]
  } else {
    part
  }) == expected
}

// Does what one line of a STOP section says. Returns the IDs of the cars that it moves.
fn follow(edit ids: List<Text>, line: Str, waiting: [Text]) -> List<Text> {
  words = line.cut(',').0.words().list()
  source = copy if words[0] == "Set" { ids[..] } else { waiting }
  first = source.find(words[2]) else panic("the first car isn't there")
  last = source.find(words[words.size - 1]) else panic("the last car isn't there")
  ahead = ids.find_where(id => line.ends_with("behind {id}")) else panic("nothing is ahead")
  moved = copy source[first..=last]
  if words[0] == "Set" {
    if ahead + 1 != first { panic("another vehicle is ahead") }
    ids.remove_range(first, last + 1)
  } else {
    ids = ids[..=ahead] + moved + ids[ahead + 1..]
  }

  moved
}

test "doing what a STOP says turns the arriving train into the leaving one" (seed: u32) {
  stopping = random_case_with_stops(seed)
  proposed = printed_blocks(stopping.printed)
  var ids: List<Text> = ["L1"] + stopping.ids_on(0, proposed)
  for at, stop in sections(stopping.printed, "STOP") {
    leaving = stopping.ids_on(at + 1, proposed)
    waiting = leaving.filter(id => not ids.has(id))
    staying = ids.filter(id => id == "L1" or leaving.has(id))
    for line in stop[1..] {
      moved = follow(edit ids, line, waiting)
      expect line.contains(
        ", {cars_and_tons(stopping.case.job([("Cut", moved)]).blocks[0].cars)}, "
      )
    }

    expect ids[1..] == leaving

    // Set-outs come first, and each string is whole, so it's behind its own vehicle that stays.
    places = stop[1..].filter_map(line => {
      (line.starts_with("  Pick up"), try staying.find_where(id => line.ends_with(" {id}")))
    })

    expect places.is_sorted() and Set.of(places).size == stop.size - 1
  }
}

test "with stops, the best order is proposed unless its legs take more trips in all" (seed: u32) {
  entered = random_case_with_stops(seed).entered
  best = search.propose(entered).blocks
  is_kept = plain_trips(entered, best) > plain_trips(entered, entered.blocks)
  expect Plan(entered).proposal.blocks == if is_kept { entered.blocks } else { best }
}

test "each row of the CSV has its own leg's forces, under the right cars" (seed: u32) {
  stopping = random_case_with_stops(seed)
  proposed = printed_blocks(stopping.printed)
  columns = proposed.flat_map(block => block.1)
  var expected: List<List<Text>> = [["head milepost"] + columns.map(id => "lb ahead of {id}")]
  for leg_index in 0..stopping.ends.size - 1 {
    ids = stopping.ids_on(leg_index, proposed)
    (alone, checked) = stopping.leg_alone(leg_index, proposed)
    for head in alone.line.run.positions() {
      pounds = alone.line.balance(checked.train, head).forces[1..]
      cells = columns.map(id => if ids.find(id) is some(at) { "{pounds[at]}" } else { "" })
      expected.push(["{head}"] + cells)
    }
  }

  var text = ""
  forces.write_csv(stopping.entered, plan.proposed_blocks(stopping.entered), rows => text.add(rows))
  rows = text.lines().map(row => row.split(',').map(cell => "{cell}"))
  expect rows.map(row => row[..1] + row[4..]) == expected
}

// Crosses the findings out of a full plan, as the trainmaster used to, but leaves the stalls.
fn crossed_out(full: [Text]) -> List<Text> {
  sections(full, "")
    .flat_map(part => {
      kept = if part[0].starts_with("AS ENTERED: ") {
        1
      } else if part[0].starts_with("PROPOSED: ") {
        2
      } else {
        part.size
      }

      [""] + part[..kept] + part[kept..].filter(line => line.contains("STALLS"))
    })[1..]
}

test "the brief plan is the full one with all its findings but the stalls crossed out" (seed: u32) {
  stopping = random_case_with_stops(seed)
  for entered in [stopping.entered, stopping.case.job(stopping.case.blocks)] {
    planned = Plan(entered)
    expect lines(entered, planned, is_brief: true) == crossed_out(lines(entered, planned))
  }
}

test "both plans have a Track line just if the chart has no milepost of the run" (seed: u32) {
  var rng = random.new(seed)
  (from, to) = (rng.between(0, 12), rng.between(0, 12))
  var text = """
    run {Miles.units(from)} to {Miles.units(to)}
    top-speed 15 mph
    coupler-strength 90,000 lb
    sideways-limit 0.3
    locomotive L1 150 tons 70 ft 2000 hp pull 60,000 lb brake 0 lb

    """

  // Some of these are level or straight, and they still count as listed.
  var charted = Set<Int>()
  for low in 0..12 by 3 {
    for (keyword, unit) in [("grade", "percent"), ("curve", "degrees")] {
      if rng.below(5) > 0 { continue }
      high = low + rng.between(1, 3)
      text.add("{keyword} {Miles.units(low)} to {Miles.units(high)} {rng.below(2)} {unit}\n")
      for post in low..=high { charted.add(post) }
    }
  }

  // The second leg begins behind the run's start, and that isn't part of the run.
  text.add("destination A\ncars 30 tons 300 ft A1\n")
  if (to - from).abs() > 1 {
    text.add("set-out {Miles.units(from + (to - from).sign())}\n")
  }

  entered = parse("{text}destination B\ncars 30 tons 60 ft B1")

  is_missed =
    not charted.is_empty() and not charted.any(post => min(from, to) <= post <= max(from, to))
  warning: List<Text> = ["Track:  none of the listed grades or curves is on this run"]
  for is_brief in [false, true] {
    top = sections(lines(entered, Plan(entered), is_brief), "Run:")[0]
    expect top[3..] == if is_missed { warning } else { [] }
  }
}
