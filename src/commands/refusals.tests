// Bad input, which exits with 2 and says where the mistake is.
import server/scenarios { run_command, write_file }
import /src/main { refused, with_file, with_text }
import ./train_files {
  TrainFile, branch_line, coop_loads, empties_first, loads, main_line, small, two_units,
}

test "bad input exits with 2, and says where it is" with scenarios {
  with_file(small, () => {
    expect run_command("at in 2.01") == refused("MP 2.01 isn't on the run from MP 0.00 to MP 2.00")
    expect run_command("at in one").exit_code == 2
    expect run_command("at gone 1") == refused("gone: no such file or folder")

    write_file("in", small.text().replace("G2", "E1"))
    expect run_command("at in 1") == refused("in:11: E1 is in the train twice")
    write_file("in", "")
    expect run_command("at in 1") == refused("in: the file needs a line like: run 0 to 31.5")
  })
}

test "`at` and `csv` don't know `--brief`" with scenarios {
  with_file(empties_first, () => {
    expect run_command(each("at in 1 --brief", "csv in --brief"))
      == refused("unknown option --brief (see --help)")
  })
}

test "a mistake in the file is refused in the same way with `--brief`" with scenarios {
  with_text(two_units.text().replace("set-out 3", "set-out 4.5"), () => {
    expect run_command(each("plan in", "plan in --brief"))
      == refused("in:9: MP 4.50 isn't on the run from MP 4.00 to MP 0.00")
  })
}

test "a grade that overlaps another is refused at the later line" with scenarios {
  file = TrainFile {
    ..branch_line,
    track: [
      "grade 1.5 to 2.5 1 percent",
      "grade 0.2 to 0.5 0.5 percent",
      "grade 1 to 1.51 -1 percent",
    ],
    blocks: ["destination Harlan Elevator", loads(201, 203)],
  }

  with_file(file, () => {
    expect run_command("plan in") == refused("in:7: this grade overlaps the one on line 5")
  })
}

test "every command refuses a range or a count of cars, and says to list each car" with scenarios {
  command = each("plan in", "at in 1", "csv in", "at in 1 --proposed", "csv in --proposed")
  (ids, word) =
    each(("GRNX201-GRNX224", "GRNX201-GRNX224"), ("24", "24"), ("GRNX200 GRNX201-24", "GRNX201-24"))

  with_text(small.text().replace("G1 G2", ids), () => {
    expect run_command(command) == refused(
      "in:11: '{word}' isn't one car's ID, so list each car. "
        + "An ID begins with a letter, and has no hyphen after a digit"
    )
  })
}

test "one car is refused the second time, though only that has a hyphen" with scenarios {
  file = TrainFile {
    ..main_line,
    run: "0 to 2",
    blocks: [
      "destination Harlan Elevator",
      loads(201, 202),
      "destination Bell Siding",
      "cars 143 tons 60 ft GRNX-201",
    ],
  }

  with_file(file, () => {
    expect run_command("plan in") == refused("in:9: GRNX-201 is in the train twice")
  })
}

// The twenty loads would stall the train, but they're on the destination's line.
const joined_lines = TrainFile {
  ..main_line,
  track: ["grade 1 to 3 1.5 percent"],
  blocks: ["destination Harlan Elevator {loads(201, 220)}", coop_loads(301, 304)],
}

test "a `cars` line that's joined to its destination's is refused" with scenarios {
  with_file(joined_lines, () => {
    expect run_command(each("plan in", "at in 1", "csv in"))
      == refused("in:7: 'cars 143' can't be in a destination's name, so begin a new line with it")
  })
}

test "a set-out that's joined to its destination's line is refused" with scenarios {
  with_text(small.text().replace("Harlan", "Harlan set-out 1"), () => {
    expect run_command("plan in")
      == refused("in:10: 'set-out 1' can't be in a destination's name, so begin a new line with it")
  })
}

test "a set-out off the run is refused at its line" with scenarios {
  file = TrainFile {
    run: "0 to 3",
    blocks: ["destination Harlan Elevator", "set-out 3.01", loads(201, 202)],
  }

  with_file(file, () => {
    expect run_command("plan in")
      == refused("in:7: MP 3.01 isn't on the run from MP 0.00 to MP 3.00")
  })
}

test "a pick-up beyond its cars' set-out is refused at its line" with scenarios {
  file = TrainFile {
    run: "3 to 0",
    blocks: ["destination Harlan Elevator", "set-out 2", "pick-up 1", loads(201, 202)],
  }

  with_file(file, () => {
    expect run_command("csv in")
      == refused("in:8: this pick-up isn't reached before its cars leave at MP 2.00")
  })
}
