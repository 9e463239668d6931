import ../train { Vehicle }

const sample = """
  # A comment, and then a blank line.

  run 2 to 0.5
  top-speed 25 mph
  coupler-strength 250,000 lb  # This is a comment too.
  sideways-limit 0.3
  grade 1 to 2 -1.25 percent
  curve 1.5 to 1.6 8.5 degrees
  locomotive L1 184 tons 68.8 ft 3,000 hp pull 90000 lb brake 0 lb
  destination Elevator #2
  cars 143 tons 60 ft A1 A2
  cars 31.5 tons 58 ft A3
  """

test "reads every kind of line" {
  job = parse(each(sample, "\u{feff}" + sample.replace("\n", "\r\n")))
  expect job.line.run == Run { from: 2, to: 0.5 } and job.line.top_speed == 25
  expect job.limits == Limits { coupler: 250_000, sideways: 0.3 }
  expect job.line.track.rise(0, 20_000) == -125 * 52_800
  expect job.line.track.turn(0, 20_000) == 850 * 5_280
  expect job.locomotives.map(unit => unit.vehicle)
    == [Vehicle { id: "L1", weight: 184, length: 68.8 }]
  expect job.locomotives[0].engine == Engine { horsepower: 3_000, pull: 90_000, brake: 0 }
  expect job.blocks.map(block => block.destination) == ["Elevator #2"]
  expect job.blocks[0].cars.map(car => "{car.id} {car.weight} {car.length}")
    == ["A1 143.0 60.0", "A2 143.0 60.0", "A3 31.5 58.0"]
}

fn mistake_in(text: Str) -> Mistake? {
  _ = parse(text) catch e { return e }
  none
}

// Returns the message for one more line after the sample's twelve.
fn refusal(line: Str) -> Text {
  mistake = mistake_in("{sample}\n{line}") else return "accepted"
  if mistake.line_number == 13 { mistake.message } else { "another line was blamed" }
}

test refusal {
  "cars 30 tons 60 ft a1"        => "a1 is in the train twice"
  "cars 30 tons 60 ft L1"        => "L1 is in the train twice"
  "cars 30 tons 60 ft PSLX 101"  => "expected an ID in one word, such as PSLX101, but found 'PSLX'"
  "cars 30 tons 60 ft B1, B2"    => "expected an ID in one word, such as PSLX101, but found 'B1,'"
  "cars 30 tons 60 ft"           => "expected a line like: cars 143 tons 60 ft PSLX101 PSLX102"
  "cars 1,5 tons 60 ft B1"       => "expected 1 to 1,000 tons, in tenths, but found '1,5'"
  "cars 0 tons 60 ft B1"         => "expected 1 to 1,000 tons, in tenths, but found '0'"
  "cars 30 tons 60.25 ft B1"     => "expected 10 to 500 feet, in tenths, but found '60.25'"
  "destination ELEVATOR  #2"     => "ELEVATOR #2 is already a destination, so list all its cars there"
  "destination Bell"             => "Bell has no cars"
  "destination \u{1b}[2J"        => "this destination has a control character in it"
  "grade 0 to 1.01 1 percent"    => "this grade overlaps the one on line 7"
  "grade 0 to 1 1 percent"       => "accepted"
  "grade 3 to 3 1 percent"       => "expected a lower milepost, and then a higher one"
  "grade 3 to 4 16 percent"      => "expected a grade from -15 to 15, in hundredths, but found '16'"
  "curve 1.52 to 1.53 1 degrees" => "this curve overlaps the one on line 8"
  "curve 3 to 4 -1 degrees"      => "expected 0 to 60 degrees, in hundredths, but found '-1'"
  "curve -1 to 4 1 degrees"      => "expected a milepost from 0 to 10,000, in hundredths, but found '-1'"
  "sideways-limit 0.5"           => "there's already a sideways-limit line"
  "coupler-strength 250 kips"    => "expected a line like: coupler-strength 250,000 lb"
}

expect refusal("hill 1 to 2")
  .starts_with("a line can't begin with 'hill', only with run, top-speed")

expect refusal("sideways-limit 9000").starts_with("expected a ratio of sideways force to weight")
expect mistake_in("cars 30 tons 60 ft B1")?.message == "these cars need a destination above them"

// Returns every word of this size that's made of a letter, a digit and a hyphen.
fn id_shapes(size: Size) -> List<Text> {
  if size == 0 { return [""] }
  id_shapes(size - 1).flat_map(start => ["{start}z", "{start}0", "{start}-"])
}

test "a car's ID is read just if it's letters and hyphens, and then a number with no hyphen" {
  for id in id_shapes(each(1..=6)) {
    number = id[id.find('0') else id.size..]
    is_one_car = id.starts_with("z") and number.starts_with("0") and not number.has('-')
    answer = refusal("cars 30 tons 60 ft B1 {id} B2")
    expect if is_one_car { answer == "accepted" } else { answer.contains("'{id}'") }

    // A locomotive's only needs a digit.
    locomotive = refusal("locomotive {id} 184 tons 69 ft 3000 hp pull 1 lb brake 0 lb")
    expect (locomotive == "accepted") == id.has('0')
  }
}

test "a count of cars is called that, even if it's also a locomotive's ID" {
  expect mistake_in(sample.replace("L1", "24").replace("A3", "24"))?.message
      .starts_with("'24' isn't one car's ID")
    == true
}

test "no setting has a default" {
  keyword = each(Keyword.run, :top_speed, :coupler_strength, :sideways_limit, :locomotive)
  without = sample.lines().filter(line => not line.starts_with(keyword.word)).join("\n")
  expect mistake_in(without) == missing(keyword)
}

test "the examples in the messages are valid" {
  expect parse(Keyword.all.map(keyword => "{keyword.word} {keyword.example}").join("\n")) succeeds
}

test "a train has at most 10,000 vehicles" {
  ids = List.filled_by(9_996, at => "B{at}").join(" ")
  expect refusal("cars 30 tons 60 ft {ids}") == "accepted"
  expect refusal("cars 30 tons 60 ft {ids} C1") == "a train can't have over 10,000 vehicles"
}

test "a comment hides cars, but only from a `#` that begins the line or stands alone" {
  (line, ids) = each(
    ("#cars 30 tons 60 ft B1", "A1 A2 A3"),
    ("  # cars 30 tons 60 ft B1", "A1 A2 A3"),
    ("\tcars 30 tons 60 ft B1 # B2 # B3", "A1 A2 A3 B1"),
  )

  expect parse("{sample}\n{line}").blocks[0].cars.map(car => car.id).join(" ") == ids
  expect refusal("cars 30 tons 60 ft B1 #B2").ends_with("but found '#B2'")
}

test "`#loads` after a destination is part of its name" {
  job = parse("{sample}\ndestination Elevator #2 #loads # Late\ncars 30 tons 60 ft B1")
  expect job.blocks.map(block => block.destination) == ["Elevator #2", "Elevator #2 #loads"]
}

// Returns true if the sample is still read with one of its numbers replaced.
fn accepts(before: Str, pattern: Str, word: Str) -> Bool {
  if not sample.contains(before) { panic("the sample has changed") }
  mistake_in(sample.replace(before, pattern.replace("?", word))) is none
}

test "each number is read at both ends of its range, and refused beyond them or if it's too fine" {
  (before, pattern, good, bad) = each(
    ("run 2", "run ?", "0 10,000.00", "-0.01 10,000.01 1.005"),
    ("25 mph", "? mph", "1 150.0", "0.9 150.1 25.05"),
    ("250,000 lb", "? lb", "1 1,000,000", "0 1,000,001 1.5"),
    ("limit 0.3", "limit ?", "0.001 2.000", "0 2.001 0.0015"),
    ("-1.25 percent", "? percent", "-15.00 15.00", "-15.01 15.01 1.005"),
    ("8.5 degrees", "? degrees", "0 60.00", "-0.01 60.01 1.005"),
    ("143 tons", "? tons", "1 1,000.0", "0.9 1,000.1 1.05"),
    ("58 ft", "? ft", "10 500.0", "9.9 500.1 10.05"),
    ("3,000 hp", "? hp", "1 20,000", "0 20,001 1.5"),
    ("pull 90000", "pull ?", "1 1,000,000", "0 1,000,001 1.5"),
    ("brake 0", "brake ?", "0 1,000,000", "-1 1,000,001 1.5"),
  )

  expect good.words().filter(word => not accepts(before, pattern, word)) == []
  expect bad.words().filter(word => accepts(before, pattern, word)) == []
}

test "a train needs a destination" {
  expect mistake_in(sample.cut_text("destination").0) == missing(:destination)
}

test "grades may come in any order, and an overlap is found however far apart they're written" {
  expect refusal("grade 0 to 0.5 1 percent") == "accepted"
  expect mistake_in("{sample}\ngrade 5 to 6 1 percent\ngrade 1.5 to 3 1 percent")
    == Mistake { message: "this grade overlaps the one on line 7", line_number: 14 }
}

test "a destination that's pasted with a no-break space is the same destination" {
  expect refusal("destination Elevator\u{a0}#2").ends_with("so list all its cars there")
}

test "no character that can't be seen makes a second destination of one" {
  for char in List.filled_by(0x1_0000, code => Char.of(u32(code))).filter_map(each => each) {
    is_space = char.is_space() and char != '\n'  // A new line would cut the name short.
    if not is_space and not unicode.is_default_ignorable(char) { continue }

    between = if is_space { "Elevator{char}#2" } else { "Elev{char}ator #2" }
    for name in ["{char}Elevator #2", between, "Elevator {char} #2", "Elevator #2{char}"] {
      expect mistake_in("{sample}\ndestination {name}\ncars 30 tons 60 ft B1") is not none
    }
  }

  // Names that can be told apart are different destinations.
  for name in ["Elevator#2", "Elevator #3", "Élevator #2"] {
    expect mistake_in("{sample}\ndestination {name}\ncars 30 tons 60 ft B1") is none
  }
}

test "a comment doesn't swallow the cars after a lone carriage return" {
  expect refusal("# From Bell\rdestination Bell\rcars 30 tons 60 ft B1 B2")
    == "this line is broken by something other than LF or CR LF"
}

// These are all that Unicode counts as the end of a line.
const line_ends = ["\n", "\r\n", "\r", "\u{b}", "\u{c}", "\u{85}", "\u{2028}", "\u{2029}"]

test "however a line ends, the file is refused or has the train that an editor shows" {
  lines = "{sample}\n# More\ncars 30 tons 60 ft B1 # Late\ncars 30 tons 60 ft B2".lines()
    + ["destination Bell", "cars 30 tons 60 ft B3", "cars 30 tons 60 ft B4"]
  (at, end) = (each(1..lines.size), each(line_ends))
  text = lines[..at].join("\n") + end + lines[at..].join("\n")
  if end.ends_with("\n") or mistake_in(text) is none {
    expect parse(text).blocks == parse(lines.join("\n")).blocks
  }
}

test "a stray carriage return or page break beside a line's end is harmless" {
  expect parse(sample.replace("\n", each("\r\r\n", "\n\u{c}"))).blocks == parse(sample).blocks
}

// Reads more lines after the sample's twelve, with `; ` between them. Returns the mistake, or else
// where each car joins and leaves.
fn rides(lines: Str) -> Text {
  text = "{sample}\n{lines.replace("; ", "\n").replace("cars", "cars 30 tons 60 ft")}"
  job = parse(text) catch e { return "{e.line_number else 0}: {e.message}" }
  train.cars_of(job.blocks)
    .filter(car => car.pick_up is not none or car.set_out is not none)
    .map(car => "{car.id} {car.pick_up else 2}-{car.set_out else 0.5}")
    .join(", ")
}

test "a set-out is for all of its destination's cars, wherever it's written" {
  lines =
    each("set-out 1; cars B1; cars B2", "cars B1; set-out 1; cars B2", "cars B1 B2; set-out 1")
  expect rides("destination B; {lines}; destination C; cars C1") == "B1 2.00-1.00, B2 2.00-1.00"
}

test "a pick-up is for the cars below it, until the next pick-up or destination" {
  expect rides("pick-up 1; cars B1; cars B2; pick-up 1.5 # Late; cars B3; destination C; cars C1")
    == "B1 1.00-0.50, B2 1.00-0.50, B3 1.50-0.50"
}

// The sample runs from MP 2 to MP 0.5.
test rides {
  "destination B; pick-up 2; set-out 0.5; cars B1"  => "B1 2.00-0.50"
  "destination B; pick-up 1.01; cars B1; set-out 1" => "B1 1.01-1.00"
  "pick-up 1; cars B1; pick-up 1; cars B2"          => "B1 1.00-0.50, B2 1.00-0.50"
  "set-out 0.49"                                    => "13: MP 0.49 isn't on the run from MP 2.00 to MP 0.50"
  "set-out 2.01"                                    => "13: MP 2.01 isn't on the run from MP 2.00 to MP 0.50"
  "pick-up 0.49; cars B1"                           => "13: MP 0.49 isn't on the run from MP 2.00 to MP 0.50"
  "pick-up 2.01; cars B1"                           => "13: MP 2.01 isn't on the run from MP 2.00 to MP 0.50"
  "set-out 1; cars B1; set-out 1"                   => "15: this destination already has a set-out, on line 13"
  "set-out 2"                                       => "13: cars can't be set out at the run's first milepost"
  "pick-up 1; cars B1; set-out 2"                   => "15: cars can't be set out at the run's first milepost"
  "pick-up 2"                                       => "13: this pick-up has no cars below it"
  "pick-up 1; pick-up 1; cars B1"                   => "13: this pick-up has no cars below it"
  "pick-up 1; destination B; cars B1"               => "13: this pick-up has no cars below it"
  "pick-up 0.5; cars B1"                            => "13: this pick-up isn't reached before its cars leave at MP 0.50"
  "pick-up 1; cars B1; set-out 1"                   => "13: this pick-up isn't reached before its cars leave at MP 1.00"
  "set-out 1; pick-up 0.9; cars B1"                 => "14: this pick-up isn't reached before its cars leave at MP 1.00"
  "set-out MP 1"                                    => "13: expected a line like: set-out 13"
  "pick-up 1.005; cars B1"                          => "13: expected a milepost from 0 to 10,000, in hundredths, but found '1.005'"
}

test "a stop needs a destination above it" {
  word = each("set-out", "pick-up")
  expect mistake_in("{word} 1\n{sample}")
    == Mistake { message: "this {word} needs a destination above it", line_number: 1 }
}

test "a stop is checked against a run that's given below it" {
  text = sample.replace("run 2 to 0.5", "") + "\nset-out 3\n"
  expect mistake_in(text + "run 0 to 4") is none
  expect mistake_in(text + "run 0 to 2")?.line_number == 13
}

test "a run that doesn't move has no set-out or pick-up" {
  text = sample.replace("run 2 to 0.5", "run 2 to 2")
  expect mistake_in("{text}\n{each("set-out", "pick-up")} 2\ncars 30 tons 60 ft B1")?.line_number
    == 13
}

// A file needn't have any of these, so one that's swallowed wouldn't be missed.
const optional_lines = [
  "cars 30 tons 60 ft B1",
  "set-out 1",
  "pick-up 1",
  "grade 3 to 4 1 percent",
  "curve 3 to 4 1 degrees",
]

test "whichever line another is joined to, the file is refused there" {
  var lines = sample.lines().map(line => "{line.cut_text("# ").0}").filter(line => line != "")
  at = each(0..lines.size)
  space = each(" ", "\t", "\u{a0}", " \u{200b}")
  lines[at] = lines[at] + space + each(optional_lines).replace(" ", each(" ", space))
  expect mistake_in(lines.join("\n"))?.line_number == at + 1
}

test "a destination is refused just if a line's word in lower case is followed by a number" {
  words = ["cars", "set-out", "pick-up", "grade", "curve"]
  word = each(words[..] + ["Cars", "GRADE", "boxcars", "curves", "pickup", "run", "locomotive"])
  next = each("0", "9th Street", "#2", "No. 2", "A1", "# 2", "")
  name = each("", "Elevator 3 ") + "{word} {next}"
  expect mistake_in("{sample}\ndestination {name}\ncars 30 tons 60 ft B1")?.line_number
    == if words.has(word) and next.get(0)?.is_digit() == true { some(13) } else { none }
}

// Returns an ID's letters before its number, and then all the rest, in lower case.
fn mark_and_number(id: Str) -> (List<u8>, Text) {
  start = id.find('0') else panic("it has no number")
  (id.bytes[..start].filter(byte => byte != '-').lower_ascii(), id[start..].lower_ascii())
}

test "two IDs are a repeat just if they have the same mark and number" {
  // Only a locomotive's ID can have every shape.
  ids = (id_shapes(2) + id_shapes(3) + id_shapes(4)).filter(id => id.has('0'))
  first = each(ids)
  line = "locomotive ? 184 tons 69 ft 3000 hp pull 1 lb brake 0 lb"
  for second in ids + ids.map(id => id.upper_ascii()) {
    is_car = second[0].is_letter() and not mark_and_number(second).1.has('-')
    more = (if is_car { "cars 30 tons 60 ft ?" } else { line }).replace("?", second)
    expect mistake_in("{sample}\n{line.replace("?", first)}\n{more}")
      == if mark_and_number(first) == mark_and_number(second) {
        some(Mistake { message: "{second} is in the train twice", line_number: 14 })
      } else {
        none
      }
  }
}
