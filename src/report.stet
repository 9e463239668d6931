// Words the plan for the trainmaster.
part brief_plan, every_car

import unicode
import ./balance { Line }
import ./excerpts { is_excerpt }
import ./forces { milepost_of, pull_or_push }
import ./input/ids { has_word_ids }
import ./input/job_file { parse }
import ./input/written { as_written, blocks_in }
import ./job { Job }
import ./journey { Journey }
import ./plan { Plan }
import ./search { Proposal }
import ./spans { Span }
import ./splits { Hill }
import ./stops { Stop }
import ./survey { Fault, Reading, Survey }
import ./switching { is_rearranged }
import ./train { Block, Tons, Train, Vehicle, ids_of }
import ./words { is_word }

const spots_of_each_kind = 3
const cars_in_a_row = 8

// Reads the IDs back from the listing of a train, where they're the lines that are indented most.
pub spec fn listed_ids(listing: [Text]) -> [List<u8>] {
  listing.flat_map(line => ids_on(line.bytes))
}

spec fn ids_on(line: [u8]) -> List<List<u8>> {
  if line.starts_with("     ") { line.word_list() } else { [] }
}

pub spec fn train_ids(job: Job, blocks: [Block]) -> [List<u8>] {
  ids_of(job.locomotives.map(locomotive => locomotive.vehicle))
    + blocks.flat_map(block => ids_of(block.cars))
}

spec fn admits_untried(line: Str) -> Bool {
  line.ends_with("too many to try them all.") or line.ends_with("not all were tried.")
}

// The claims are about the brief plan too.
pub fn lines(job: Job, plan: Plan, is_brief: Bool = false) -> List<Text> {
  // Every stall has a line with its mileposts. An order that's unchanged isn't reported twice.
  claim every checked in plan.entered.surveys {
    every span in checked.spans(:stall) {
      result.has(under_leg(plan.entered, fault_line(checked, :stall, span)))
    }
  }

  claim plan.proposal.blocks == job.blocks or every checked in plan.proposed.surveys {
    every span in checked.spans(:stall) {
      result.has(under_leg(plan.proposed, fault_line(checked, :stall, span)))
    }
  }

  // Every hill has its advice, and a line for each cut.
  claim every at, checked in plan.proposed.surveys {
    every hill in plan.hills[at] { has_section(result, split_section(checked, hill)) }
  }

  // Every stop has its title, and all of its work.
  claim every at in 1..plan.proposed.surveys.size {
    has_section(result, stop_section(plan.proposed.surveys[at - 1], plan.proposed.surveys[at]))
  }

  // Each order has its own verdict.
  claim result.has(if plan.entered.passes() { "AS ENTERED: PASSES" } else { "AS ENTERED: FAILS" })
  claim result.has(if plan.proposed.passes() { "PROPOSED: PASSES" } else { "PROPOSED: FAILS" })

  // If any order of the blocks was left untried, it says so.
  claim plan.proposal.tried_every_order or any line in result { admits_untried(line) }

  // It ends with the proposed train, whose IDs read back exactly, from front to rear.
  claim if has_word_ids(job.locomotives, plan.proposal.blocks) {
    any at, title in result {
      title == "PROPOSED TRAIN, from front to rear"
        and listed_ids(result[at + 1..]) == train_ids(job, plan.proposal.blocks)
    }
  }

  var report = heading(job, plan.entered)
  add_section(
    edit report,
    ["AS ENTERED: {verdict(plan.entered)}"],
    under_verdict(job.line, plan.entered, is_brief),
  )

  title: List<Text> = ["PROPOSED: {verdict(plan.proposed)}", search_outcome(job, plan)]
  is_unchanged = plan.proposal.blocks == job.blocks
  add_section(
    edit report,
    title,
    if is_unchanged { [] } else { under_verdict(job.line, plan.proposed, is_brief) },
  )

  report += splits_and_stops(plan)

  spec title_at = report.size + 1
  add_section(edit report, ["PROPOSED TRAIN, from front to rear"], consist(job, plan.proposal))
  prove report[title_at + 1..] == consist(job, plan.proposal)
  report
}

// Returns their sections in running order.
fn splits_and_stops(plan: Plan) -> List<Text> {
  claim every at, checked in plan.proposed.surveys {
    every hill in plan.hills[at] { has_section(result, split_section(checked, hill)) }
  }

  claim every at in 1..plan.proposed.surveys.size {
    has_section(result, stop_section(plan.proposed.surveys[at - 1], plan.proposed.surveys[at]))
  }

  var report = List<Text>()
  for at, checked in plan.proposed.surveys {
    if at > 0 {
      (place, work) = stop_section(plan.proposed.surveys[at - 1], checked)
      add_section(edit report, [place], work)
    }

    add_splits(edit report, checked, plan.hills[at])
  }

  report
}

fn add_splits(edit report: List<Text>, checked: Survey, hills: [Hill]) {
  claim every line in old report { report.has(line) }
  claim every hill in hills { has_section(report, split_section(checked, hill)) }

  for hill in hills {
    (advice, cuts) = split_section(checked, hill)
    add_section(edit report, [advice], cuts)
  }
}

spec fn has_section(report: [Text], section: (Text, List<Text>)) -> Bool {
  report.has(section.0) and every line in section.1 { report.has(line) }
}

fn add_section(edit report: List<Text>, title: [Text], body: [Text]) {
  claim report == old report + [""] + title + body
  claim every line in old report { report.has(line) }
  claim every line in title { report.has(line) }
  claim every line in body { report.has(line) }

  report.push("")
  report.extend(title)
  report.extend(body)
}

type Change = nothing | nothing_for_trips | blocks | cars

table outcome_words(change: Change, tried_every_order: Bool) -> Str {
  :nothing           | true  => "Keep the order as entered. No order of the blocks is better."
  :nothing           | false => "Keep the order as entered. None that was tried is better, but not all were tried."
  :nothing_for_trips | true  => "Keep the order as entered. The best other order that was found takes more trips."
  :nothing_for_trips | false => "Keep the order as entered. The best other order that was found takes more trips, but not all were tried."
  :blocks            | true  => "This is the best of all the orders of the blocks."
  :blocks            | false => "This is the best order that was found. There were too many to try them all."
  :cars              | true  => "Moving whole blocks wasn't enough, so cars are also switched inside their blocks."
  :cars              | false => "Cars are also switched inside their blocks. No order of whole blocks was enough, but not all were tried."
}

fn search_outcome(job: Job, plan: Plan) -> Text {
  claim plan.proposal.tried_every_order or admits_untried(result)

  proposal = plan.proposal
  change: Change = if plan.saves_trips {
    :nothing_for_trips
  } else if not proposal.switched.is_empty() {
    :cars
  } else if proposal.blocks != job.blocks {
    :blocks
  } else {
    :nothing
  }

  "  {outcome_words(change, proposal.tried_every_order)}"
}

// Returns a title, and the lines below it.
fn split_section(checked: Survey, hill: Hill) -> (Text, List<Text>) {
  claim result.0.contains(mileposts(checked, hill.span))
  claim if hill.remedy is :split(cuts) {
    result.1.size == cuts.size
      and every at, cut in cuts { result.1[at] == "  Cut {at + 1}: {describe_cars(cut)}" }
  }

  place = "with its head {mileposts(checked, hill.span)}"
  no_split = "NO SPLIT was found to get the proposed train through where it fails {place}"
  match hill.remedy {
    :split(cuts) => (
      "SPLIT the proposed train into {cuts.size} cuts, as it fails whole {place}",
      List.filled_by(cuts.size, at => "  Cut {at + 1}: {describe_cars(cuts[at])}"),
    )
    :stuck(car) => (no_split, ["  The locomotives can't take even {car.id} by itself."])
    :no_cars => (no_split, ["  The locomotives can't get through even by themselves."])
  }
}

// Returns a title, and the lines below it.
fn stop_section(arriving: Survey, leaving: Survey) -> (Text, List<Text>) {
  stop = Stop(arriving.run.to, arriving.train, leaving.train)
  set_outs = stop.set_outs.map(span => string_line("Set out", arriving.train, span, "from behind"))
  pick_ups = stop.pick_ups.map(span => string_line("Pick up", leaving.train, span, "behind"))
  ("STOP at MP {arriving.run.to}", set_outs + pick_ups)
}

fn string_line(action: Str, train: Train, span: Span, side: Str) -> Text {
  ahead = train.vehicles[train.engines.size + span.first - 1]
  "  {action} {describe_cars(train.cars()[span.first..=span.last])}, {side} {ahead.id}"
}

// Names the first and the last of a cut, a set-out or a pick-up, and gives its count and weight.
fn describe_cars(cars: [Vehicle]) -> Text {
  ends = if cars.size == 1 { cars[0].id } else { "{cars[0].id} through {cars[cars.size - 1].id}" }
  "{ends}, {cars_and_tons(cars)}"
}

fn consist(job: Job, proposal: Proposal) -> List<Text> {
  claim if has_word_ids(job.locomotives, proposal.blocks) {
    listed_ids(result) == train_ids(job, proposal.blocks)
  }

  var listed: List<Text> = ["  Locomotives"]
  listed += id_rows(job.locomotives.map(locomotive => locomotive.vehicle))
  for at, block in proposal.blocks {
    invariant if has_word_ids(job.locomotives, proposal.blocks) {
      listed_ids(listed) == train_ids(job, proposal.blocks[..at])
    }

    note = if proposal.switched.has(block.destination) { ", SWITCHED heaviest first" } else { "" }
    listed.push("  {at + 1}. {block.destination}: {cars_and_tons(block.cars)}{note}")
    prove listed[listed.size - 1][2] != ' '
    listed += id_rows(block.cars)
  }

  listed
}

fn cars_and_tons(cars: [Vehicle]) -> Text {
  tons = Tons.units(cars.sum(car => car.weight.units))
  "{cars.size.with_noun("car", "cars")}, {tons.text().with_commas()} tons"
}

fn id_rows(vehicles: [Vehicle]) -> List<Text> {
  claim if every vehicle in vehicles { is_word(vehicle.id) } {
    listed_ids(result) == ids_of(vehicles)
  }

  vehicles.chunks(cars_in_a_row).map(id_row)
}

fn id_row(row: [Vehicle]) -> Text {
  claim if every vehicle in row { is_word(vehicle.id) } { listed_ids([result]) == ids_of(row) }

  ids = row.map(vehicle => vehicle.id)
  proof if every id in ids { is_word(id) } { words.joined("     ", ids_of(row)) }
  "     {ids.join(" ")}"
}

fn heading(job: Job, entered: Journey) -> List<Text> {
  (run, limits, whole) = (job.line.run, job.limits, job.train(job.blocks))
  positions =
    entered.surveys.sum(checked => checked.readings.size).with_noun("position", "positions")
  locomotives = job.locomotives.size.with_noun("locomotive", "locomotives")
  cars = job.blocks.sum(block => block.cars.size).with_noun("car", "cars")
  tons = whole.weight.text().with_commas()
  feet = whole.length().text().with_commas()
  var top: List<Text> = [
    "Run:    MP {run.from} to MP {run.to} at up to {job.line.top_speed} mph, checked at {positions}",
    "Train:  {locomotives} and {cars}, {tons} tons, {feet} ft",
    "Limits: {limits.coupler.with_commas()} lb in a coupler, and L/V {limits.sideways} sideways",
  ]

  if job.line.track.is_missed_by(run) {
    top.push("Track:  none of the listed grades or curves is on this run")
  }

  top
}

fn verdict(order: Journey) -> Str {
  if order.passes() { "PASSES" } else { "FAILS" }
}

fn mileposts(checked: Survey, span: Span) -> Text {
  claim result.contains("MP {checked.readings[span.first].head}")
  claim result.ends_with("MP {checked.readings[span.last].head}")

  (first, last) = (checked.readings[span.first].head, checked.readings[span.last].head)
  if first == last { "at MP {first}" } else { "from MP {first} to MP {last}" }
}

table fault_words(fault: Fault) -> Str {
  :stall    => "STALLS"
  :coupler  => "OVER coupler strength"
  :sideways => "OVER the sideways limit"
}

fn fault_line(checked: Survey, fault: Fault, span: Span) -> Text {
  claim if fault == :stall {
    result == "  STALLS with its head {mileposts(checked, span)}"
  }

  "  {fault_words(fault)} with its head {mileposts(checked, span)}"
}

// Indents a finding, if it's under a leg's own line.
fn under_leg(order: Journey, finding: Str) -> Text {
  claim result.ends_with(finding)

  if order.has_stops() { "  {finding}" } else { finding }
}

// A stall is always reported, so those are the only findings that the brief plan keeps.
fn under_verdict(line: Line, order: Journey, is_brief: Bool) -> List<Text> {
  claim every checked in order.surveys {
    every span in checked.spans(:stall) {
      result.has(under_leg(order, fault_line(checked, :stall, span)))
    }
  }

  if is_brief { brief_under_verdict(order) } else { full_under_verdict(line, order) }
}

fn brief_under_verdict(order: Journey) -> List<Text> {
  order.surveys.flat_map(checked => brief_for_leg(order, checked))
}

// Returns one leg's part of the brief plan, which has no Leg line.
fn brief_for_leg(order: Journey, checked: Survey) -> List<Text> {
  unindented_stalls(checked).map(stall => under_leg(order, stall))
}

fn unindented_stalls(checked: Survey) -> List<Text> {
  checked.spans(:stall).map(span => fault_line(checked, :stall, span))
}

fn full_under_verdict(line: Line, order: Journey) -> List<Text> {
  claim every checked in order.surveys {
    every span in checked.spans(:stall) {
      result.has(under_leg(order, fault_line(checked, :stall, span)))
    }
  }

  claim if brief_under_verdict(order) returns stalls { is_excerpt(stalls, result) }

  by_leg = List.filled_by(order.surveys.size, at => full_for_leg(line, order, at))
  proof if brief_under_verdict(order) returns _ {
    stalls = order.surveys.map(checked => brief_for_leg(order, checked))
    excerpts.part_by_part(stalls, by_leg)
    flat_map_same(stalls, part => part, order.surveys, checked => brief_for_leg(order, checked))
  }

  by_leg.flat_map(found => found)
}

// Returns one leg's part of the full plan, under its Leg line if the run has stops.
fn full_for_leg(line: Line, order: Journey, at: Size) -> List<Text> {
  claim is_excerpt(brief_for_leg(order, order.surveys[at]), result)
  claim every span in order.surveys[at].spans(:stall) {
    result.has(under_leg(order, fault_line(order.surveys[at], :stall, span)))
  }

  checked = order.surveys[at]
  var title = List<Text>()
  if order.has_stops() {
    cars = cars_and_tons(checked.train.cars())
    title.push("  Leg {at + 1}, MP {checked.run.from} to MP {checked.run.to}: {cars}")
  }

  found = unindented_findings(line, checked).map(finding => under_leg(order, finding))
  proof excerpts.at_the_start(brief_for_leg(order, checked), found)
  proof excerpts.joined([], title, brief_for_leg(order, checked), found)
  title + found
}

// Returns a leg's stalls, and then its other findings, as a run with no stops prints them.
fn unindented_findings(line: Line, checked: Survey) -> List<Text> {
  claim every span in checked.spans(:stall) { result.has(fault_line(checked, :stall, span)) }
  claim unindented_stalls(checked).size <= result.size
    and result[..unindented_stalls(checked).size] == unindented_stalls(checked)

  var found = unindented_stalls(checked)

  // A limit may be broken off and on as loads and empties pass one place, and that's one line.
  for fault in [Fault.coupler, :sideways] {
    for span in spans.joined(checked.spans(fault), checked.steps_to_pass()) {
      found.push(fault_line(checked, fault, span))
    }
  }

  found + slowest(line, checked) + worst_pulls(line, checked) + worst_curves(line, checked)
}

fn slowest(line: Line, checked: Survey) -> List<Text> {
  reading = checked.readings.min_by(each => each.speed) else panic("a run has a first position")
  if reading.has(:stall, checked.limits) { return [] }
  if reading.speed == line.top_speed { return ["  Holds {reading.speed} mph all the way"] }
  ["  Slows to {reading.speed} mph with its head at MP {reading.head}"]
}

fn worst_pulls(line: Line, checked: Survey) -> List<Text> {
  spots = checked.worst_spots(spots_of_each_kind, reading => reading.force.abs())
  rows = spots.map(spot => {
    spot_row(line, checked.train, spot, pull_or_push(spot.force), "ahead of", spot.force_at)
  })

  titled_table("Worst coupler forces", rows)
}

fn worst_curves(line: Line, checked: Survey) -> List<Text> {
  spots = checked.worst_spots(spots_of_each_kind, reading => reading.ratio.units)
  rows = spots.map(spot => {
    pounds = line.balance(checked.train, spot.head).sideways_force(spot.ratio_at)
    amount = "L/V {spot.ratio}, {pounds.with_commas()} lb"
    spot_row(line, checked.train, spot, amount, "on", spot.ratio_at)
  })

  titled_table("Worst sideways forces", rows)
}

fn spot_row(
  line: Line,
  train: Train,
  spot: Reading,
  amount: Str,
  side: Str,
  at: Size,
) -> List<Text> {
  [
    amount,
    "{side} {train.vehicles[at].id} at MP {milepost_of(line, train, spot.head, at)}",
    "head at MP {spot.head}",
    if spot.speed == 0 { "stalled" } else { "{spot.speed} mph" },
  ]
}

fn titled_table(title: Str, rows: [List<Text>]) -> List<Text> {
  if rows.is_empty() { return ["  {title}: none"] }
  columns = unicode.format_table(rows, [:right, :left, :left, :right])
  ["  {title}:"] + columns.lines().map(row => "    {row}")
}
