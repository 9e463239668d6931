// Reads the trainmaster's file, which describes a line, a train and the limits. README.md shows it.
import unicode
import ../balance { Line }
import ../job { Job }
import ../survey { Limits, SidewaysLimit }
import ../track { Curve, Grade, Milepost, Run, Stretch, Track }
import ../train { Block, Engine, Locomotive, Rating }
import ./block_draft { BlockDraft, has_same_names, same_names_same_counts }
import ./destinations { destination_key, read_destination }
import ./ids { cars_named, has_single_cars, has_word_ids, id_key, read_car_id, read_id }
import ./keywords { Keyword }
import ./mistakes { Mistake }
import ./numbers {
  read_brake, read_degrees, read_horsepower, read_length, read_milepost, read_percent, read_rating,
  read_ratio, read_stretch, read_top_speed, read_weight,
}
import ./written { Written, after_line, as_written, blocks_in, with_more_cars }

type Numbered<T> { item: T, line_number: Int }

// What has been read so far.
type Draft {
  run: Run? = none,
  top_speed: train.TopSpeed? = none,
  coupler_strength: Rating? = none,
  sideways_limit: SidewaysLimit? = none,
  grades: List<Numbered<Grade>> = [],
  curves: List<Numbered<Curve>> = [],
  locomotives: List<Locomotive> = [],
  blocks: List<BlockDraft> = [],
  ids: Set<List<u8>> = Set(),
  destinations: Set<Text> = Set(),
}
  claim @has_no_repeats()
  claim has_word_ids(@locomotives, @block_list())
  claim has_single_cars(@block_list())

spec fn Draft.written(self) -> List<Written> { @blocks.map(draft => as_written(draft.block)) }

spec fn Draft.block_list(self) -> List<Block> { @blocks.map(draft => draft.block) }

// The two sets have all that's been read, so nothing has been read twice.
spec fn Draft.has_no_repeats(self) -> Bool {
  (every id: Text { cars_named(@block_list(), id) <= Int(@ids.has(id_key(id))) })
    and every name: Text {
      @block_list().count(block => block.destination == name)
        <= Int(@destinations.has(destination_key(name)))
    }
}

pub fn parse(text: Str) -> Job {
  // Every car in the file is read, under its own destination and in order, and no other car is.
  claim if succeeds {
    result.blocks.map(as_written) == blocks_in(text.trim_prefix("\u{feff}").lines())
  }

  // No car and no destination is there twice.
  claim if succeeds {
    every id: Text { cars_named(result.blocks, id) <= 1 }
  }

  claim if succeeds {
    every name: Text { result.blocks.count(block => block.destination == name) <= 1 }
  }

  claim if succeeds { has_word_ids(result.locomotives, result.blocks) }

  // No range or count is taken for a car.
  claim if succeeds { has_single_cars(result.blocks) }

  lines = text.trim_prefix("\u{feff}").lines()
  var draft = Draft {}
  for index, line in lines {
    invariant draft.written() == blocks_in(lines[..index])

    if has_line_break(line) {
      message = "this line is broken by something other than LF or CR LF"
      fail Mistake { message, line_number: index + 1 }
    }

    var words = line.words().list()
    prove words.map(word => word.bytes) == line.bytes.word_list()
    prove words.find("#") == line.bytes.word_list().find("#")
    if words.find("#") is some(comment) { words.truncate(comment) }
    prove blocks_in(lines[..index + 1])
      == after_line(draft.written(), words.map(word => word.bytes))
    if words.is_empty() or words[0].starts_with("#") { continue }
    prove ([words[0]] + words[1..]) == words
    draft.add(words[0], words[1..], index + 1) catch e {
      fail Mistake { ..e, line_number: index + 1 }
    }
  }

  finished = draft.finish()
  proof same_names_same_counts(finished.blocks, draft.block_list())
  finished
}

// An editor may show any of these as a new line, so what follows one mustn't pass for a comment or
// for part of a name.
fn has_line_break(line: Str) -> Bool {
  unicode.trim(line)
    .char_list()
    .any(char => char is '\r' | '\u{b}' | '\u{c}' | '\u{85}' | '\u{2028}' | '\u{2029}')
}

fn Draft.add(edit self, first_word: Str, rest: [Str], line_number: Int) {
  claim if succeeds {
    @written() == after_line((old self).written(), ([first_word] + rest).map(word => word.bytes))
  }

  keyword = Keyword.all.first_where(each => each.word == first_word) else {
    known = Keyword.all.map(each => each.word).join(", ")
    fail Mistake { message: "a line can't begin with '{first_word}', only with {known}" }
  }

  match (keyword, rest) {
    (:run, [from, "to", to]) => {
      set_once(edit @run, Run { from: read_milepost(from), to: read_milepost(to) }, keyword)
    }
    (:top_speed, [mph, "mph"]) => set_once(edit @top_speed, read_top_speed(mph), keyword)
    (:coupler_strength, [pounds, "lb"]) => {
      set_once(edit @coupler_strength, read_rating(pounds), keyword)
    }
    (:sideways_limit, [ratio]) => set_once(edit @sideways_limit, read_ratio(ratio), keyword)
    (:grade, [low, "to", high, percent, "percent"]) => {
      grade = Grade { stretch: read_stretch(low, high), percent: read_percent(percent) }
      @grades.push(Numbered { item: grade, line_number })
    }
    (:curve, [low, "to", high, degrees, "degrees"]) => {
      curve = Curve { stretch: read_stretch(low, high), degrees: read_degrees(degrees) }
      @curves.push(Numbered { item: curve, line_number })
    }
    (
      :locomotive,
      [id, tons, "tons", feet, "ft", hp, "hp", "pull", pull, "lb", "brake", brake, "lb"],
    ) => {
      engine = Engine {
        horsepower: read_horsepower(hp),
        pull: read_rating(pull),
        brake: read_brake(brake),
      }

      vehicle = @new_vehicle(read_id(id), tons, feet)
      @locomotives.push(Locomotive { vehicle, engine })
    }
    (:destination, [_, ..]) => @begin_block(read_destination(rest), line_number)
    (:set_out | :pick_up, [milepost]) => @add_stop(keyword, read_milepost(milepost), line_number)
    (:cars, [tons, "tons", feet, "ft", _, ..]) => @add_cars(rest[4..], tons, feet)
    else => fail Mistake { message: "expected a line like: {keyword.word} {keyword.example}" }
  }
}

fn set_once<T>(edit setting: T?, take value: T, keyword: Keyword) {
  if setting is not none {
    fail Mistake { message: "there's already a {keyword.word} line" }
  }

  setting = value
}

fn Draft.begin_block(edit self, destination: Str, line_number: Int) {
  if not @destinations.add(destination_key(destination)) {
    fail Mistake { message: "{destination} is already a destination, so list all its cars there" }
  }

  @blocks.push(BlockDraft(destination, line_number))
}

fn Draft.add_cars(edit self, ids: [Str], tons: Str, feet: Str) {
  claim if succeeds {
    @written() == with_more_cars((old self).written(), ids.map(id => id.bytes))
  }

  for at, id in ids {
    invariant @written() == with_more_cars((old self).written(), ids[..at].map(each => each.bytes))

    @add_car(id, tons, feet)
  }
}

fn Draft.add_car(edit self, id: Str, tons: Str, feet: Str) {
  claim if succeeds {
    @written() == with_more_cars((old self).written(), [id.bytes])
  }

  if @blocks.is_empty() {
    fail Mistake { message: "these cars need a destination above them" }
  }

  car = @new_vehicle(read_car_id(id), tons, feet)
  @blocks[@blocks.size - 1].block.cars.push(car)
}

fn Draft.add_stop(edit self, keyword: Keyword, milepost: Milepost, line_number: Int) {
  claim @block_list() == (old self).block_list() and @written() == (old self).written()

  edit open = @blocks.last()
    else fail Mistake { message: "this {keyword.word} needs a destination above it" }

  if keyword == :pick_up {
    open.add_pick_up(milepost, line_number)
  } else {
    open.add_set_out(milepost, line_number)
  }
}

fn Draft.new_vehicle(edit self, id: Str, tons: Str, feet: Str) -> train.Vehicle {
  claim if succeeds { result.id == id and not (old @ids).has(id_key(id)) }

  claim if succeeds { @ids.has(id_key(id)) and @ids.has_all(old @ids) }

  if not @ids.add(id_key(id)) { fail Mistake { message: "{id} is in the train twice" } }
  if @ids.size > train.max_vehicles {
    fail Mistake { message: "a train can't have over {train.max_vehicles.with_commas()} vehicles" }
  }

  train.Vehicle { id, weight: read_weight(tons), length: read_length(feet) }
}

fn Draft.finish(self) -> Job {
  claim if succeeds {
    result.locomotives == @locomotives
      and result.blocks.size == @blocks.size
      and every at, block in result.blocks { has_same_names(block, @blocks[at].block) }
  }

  run = @run else fail missing(:run)
  top_speed = @top_speed else fail missing(:top_speed)
  coupler = @coupler_strength else fail missing(:coupler_strength)
  sideways = @sideways_limit else fail missing(:sideways_limit)
  if @locomotives.is_empty() { fail missing(:locomotive) }
  if @blocks.is_empty() { fail missing(:destination) }
  for draft in @blocks { draft.refuse_mistakes(run) }

  refuse_overlap(@grades, grade => grade.stretch, :grade)
  refuse_overlap(@curves, curve => curve.stretch, :curve)
  chart = Track(@grades.map(grade => grade.item), @curves.map(curve => curve.item))
  Job {
    line: Line { track: chart, run, top_speed },
    limits: Limits { coupler, sideways },
    locomotives: @locomotives,
    blocks: @blocks.map(draft => draft.with_stops()),
  }
}

fn missing(keyword: Keyword) -> Mistake {
  Mistake { message: "the file needs a line like: {keyword.word} {keyword.example}" }
}

fn refuse_overlap<T>(lines: [Numbered<T>], stretch_of: fn(T) -> Stretch, keyword: Keyword) {
  var stretches =
    lines.map(line => Numbered { item: stretch_of(line.item), line_number: line.line_number })
  stretches.sort_by(stretch => stretch.item.low)
  for at in 1..stretches.size {
    (a, b) = (stretches[at - 1], stretches[at])
    if a.item.overlaps(b.item) {
      message = "this {keyword.word} overlaps the one on line {min(a.line_number, b.line_number)}"
      fail Mistake { message, line_number: max(a.line_number, b.line_number) }
    }
  }
}
