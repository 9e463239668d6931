// These tests run the real main on a simulated machine. Those in commands/ do too, by behavior.
import server/scenarios { CommandResult, run_command, start_command, write_file }
import ./commands/train_files {
  TrainFile, Unit, cars, coop_loads, empties, empties_first, light_unit, loads, main_line,
  single_cars, small, small_unit, stalling, strong_couplers, tolerant, two_hills, two_pick_ups,
  two_units, units,
}

// Runs the scene on a machine whose file `in` has this text.
pub fn with_text(text: Str, scene: fn()) {
  scenarios.run(main, autostart: false, () => {
    write_file("in", text)
    scene()
  })
}

pub fn with_file(file: TrainFile, scene: fn()) { with_text(file.text(), scene) }

pub fn refused(message: Str) -> CommandResult {
  CommandResult { exit_code: 2, stderr: "couplers: {message}\n" }
}

test "`plan` doesn't call an order the best when some weren't tried" with scenarios {
  (file, words) = each(
    (tolerant, "This is the best order that was found. There were too many to try them all."),
    (
      TrainFile { ..tolerant, track: [tolerant.track[0], "curve 0.9 to 1.1 0 degrees"] },
      "Keep the order as entered. None that was tried is better, but not all were tried.",
    ),
  )

  with_file(file.followed_by(single_cars(8, "25 tons 60 ft")), () => {
    expect run_command("plan in").stdout.contains("PROPOSED: PASSES\n  {words}\n")
  })
}

test "`plan` exits with 0 when only the proposed order passes, and `at` can show it"
    with scenarios {
  with_file(strong_couplers, () => {
    result = run_command("plan in")
    expect result.exit_code == 0
    expect result.stdout.contains("AS ENTERED: FAILS")
      and result.stdout.contains("PROPOSED: PASSES")

    rows = run_command("at in 1 --proposed").stdout
    expect rows.lines()[3..].map(row => row.first_bytes(2)) == ["L1", "G1", "G2", "E1"]
  })
}

// The empty and the loads are in one block.
const mixed = TrainFile {
  ..strong_couplers,
  blocks: ["destination Bell", "cars 25 tons 60 ft E1", "cars 100 tons 60 ft G1 G2"],
}

test "`plan` marks a block whose cars have to be switched" with scenarios {
  with_file(mixed, () => {
    result = run_command("plan in")
    expect result.exit_code == 0 and result.stdout.contains("PASSES\n  Moving whole blocks wasn't")
    expect result.stdout.ends_with(
      "Bell: 3 cars, 225.0 tons, SWITCHED heaviest first\n     G1 G2 E1\n"
    )
  })
}

test "`plan` doesn't say that no order of whole blocks would do, when some weren't tried"
    with scenarios {
  with_file(mixed.followed_by(single_cars(8, "5 tons 10 ft")), () => {
    expected = "PROPOSED: PASSES\n  Cars are also switched inside their blocks. "
      + "No order of whole blocks was enough, but not all were tried.\n"
    expect run_command("plan in").stdout.contains(expected)
  })
}

test "`plan` doesn't mark a block that's left as it was" with scenarios {
  with_file(mixed.followed_by(["destination Coulee", "cars 25 tons 60 ft E2"]), () => {
    expect run_command("plan in").stdout
      .ends_with("SWITCHED heaviest first\n     G1 G2 E1\n  2. Coulee: 1 car, 25.0 tons\n     E2\n")
  })
}

test "`plan` keeps the entered order if the best one would stall on another hill" with scenarios {
  with_file(two_hills, () => {
    expected = """
      Run:    MP 0.00 to MP 2.00 at up to 25.0 mph, checked at 201 positions
      Train:  1 locomotive and 11 cars, 1,322.5 tons, 720.0 ft
      Limits: 250,000 lb in a coupler, and L/V 0.300 sideways

      AS ENTERED: FAILS
        STALLS with its head from MP 0.41 to MP 0.73
        Worst coupler forces:
          40,379 lb pull  ahead of COOP101 at MP 0.70  head at MP 0.72   stalled
          38,428 lb pull  ahead of COOP101 at MP 1.41  head at MP 1.43  15.9 mph
        Worst sideways forces:
          L/V 0.022, 671 lb  on PSLX105 at MP 0.53  head at MP 0.59  stalled

      PROPOSED: FAILS
        Keep the order as entered. The best other order that was found takes more trips.

      SPLIT the proposed train into 2 cuts, as it fails whole with its head from MP 0.41 to MP 0.73
        Cut 1: COOP101 through PSLX106, 6 cars, 589.0 tons
        Cut 2: PSLX107 through GRNX111, 5 cars, 603.5 tons

      PROPOSED TRAIN, from front to rear
        Locomotives
           PSL301
        1. Coulee Co-op: 4 cars, 526.0 tons
           COOP101 COOP102 COOP103 COOP104
        2. Bell Siding: 3 cars, 94.5 tons
           PSLX105 PSLX106 PSLX107
        3. Harlan Elevator: 4 cars, 572.0 tons
           GRNX108 GRNX109 GRNX110 GRNX111

      """
    expect run_command("plan in") == CommandResult { exit_code: 1, stdout: expected }
  })
}

test "`plan` says that orders were left untried when it saves a trip too" with scenarios {
  with_file(two_hills.followed_by(single_cars(6, "1 tons 10 ft")), () => {
    expected = "PROPOSED: FAILS\n  Keep the order as entered. "
      + "The best other order that was found takes more trips, but not all were tried.\n\n"
    expect run_command("plan in").stdout.contains(expected)
  })
}

test "`plan` keeps the entered order if the best one would break a coupler on another hill"
    with scenarios {
  file = TrainFile {
    run: "0 to 2",
    coupler_strength: 30_000,
    track: [
      "grade 0.3 to 0.7 2 percent",
      "grade 1.3 to 1.37 2 percent",
      "curve 0.45 to 0.55 6 degrees",
    ],
    locomotives: [Unit { ..light_unit, pull: 50_000, brake: 45_000 }],
    blocks: [
      "destination Harlan Elevator",
      loads(101, 103),
      "destination Bell Siding",
      empties(104, 107),
      "destination Coulee Co-op",
      cars("131.5 tons 60 ft", "COOP", 108, 110),
    ],
  }

  with_file(file, () => {
    expected = """
      Run:    MP 0.00 to MP 2.00 at up to 25.0 mph, checked at 201 positions
      Train:  1 locomotive and 10 cars, 1,079.5 tons, 660.0 ft
      Limits: 30,000 lb in a coupler, and L/V 0.300 sideways

      AS ENTERED: FAILS
        OVER coupler strength with its head from MP 0.41 to MP 0.73
        Slows to 12.6 mph with its head at MP 0.55
        Worst coupler forces:
          43,335 lb pull  ahead of GRNX101 at MP 0.55  head at MP 0.57  12.6 mph
          23,034 lb pull  ahead of GRNX101 at MP 1.36  head at MP 1.38  25.0 mph
        Worst sideways forces:
          L/V 0.025, 765 lb  on PSLX104 at MP 0.53  head at MP 0.58  12.7 mph

      PROPOSED: FAILS
        Keep the order as entered. The best other order that was found takes more trips.

      SPLIT the proposed train into 2 cuts, as it fails whole with its head from MP 0.41 to MP 0.73
        Cut 1: GRNX101 through PSLX104, 4 cars, 460.5 tons
        Cut 2: PSLX105 through COOP110, 6 cars, 489.0 tons

      PROPOSED TRAIN, from front to rear
        Locomotives
           PSL301
        1. Harlan Elevator: 3 cars, 429.0 tons
           GRNX101 GRNX102 GRNX103
        2. Bell Siding: 4 cars, 126.0 tons
           PSLX104 PSLX105 PSLX106 PSLX107
        3. Coulee Co-op: 3 cars, 394.5 tons
           COOP108 COOP109 COOP110

      """
    expect run_command("plan in") == CommandResult { exit_code: 1, stdout: expected }
  })
}

test "`plan` proposes the best order if it takes as many trips" with scenarios {
  file = TrainFile {
    run: "0 to 2",
    coupler_strength: 35_000,
    track: [
      "grade 0.3 to 0.7 1.5 percent",
      "grade 1.3 to 1.38 -3 percent",
      "curve 0.45 to 0.55 8 degrees",
    ],
    locomotives: [Unit { ..light_unit, pull: 50_000 }],
    blocks: [
      "destination Bell Siding",
      empties(101, 104),
      "destination Harlan Elevator",
      loads(105, 107),
      "destination Coulee Co-op",
      cars("131.5 tons 60 ft", "COOP", 108, 112),
    ],
  }

  with_file(file, () => {
    expected = """
      Run:    MP 0.00 to MP 2.00 at up to 25.0 mph, checked at 201 positions
      Train:  1 locomotive and 12 cars, 1,342.5 tons, 780.0 ft
      Limits: 35,000 lb in a coupler, and L/V 0.300 sideways

      AS ENTERED: FAILS
        OVER coupler strength with its head from MP 0.44 to MP 0.75
        Slows to 12.4 mph with its head at MP 0.60
        Worst coupler forces:
          45,412 lb pull  ahead of PSLX101 at MP 0.58  head at MP 0.60  12.4 mph
          19,963 lb push  ahead of COOP108 at MP 1.37  head at MP 1.47  25.0 mph
        Worst sideways forces:
          L/V 0.058, 1,815 lb  on PSLX101 at MP 0.54  head at MP 0.56  12.9 mph

      PROPOSED: FAILS
        This is the best of all the orders of the blocks.
        OVER coupler strength with its head from MP 0.41 to MP 0.72
        Slows to 11.2 mph with its head at MP 0.55
        Worst coupler forces:
          45,429 lb pull  ahead of GRNX105 at MP 0.54  head at MP 0.56  12.4 mph
          19,193 lb pull  ahead of COOP109 at MP 1.30  head at MP 1.36  25.0 mph
        Worst sideways forces:
          L/V 0.015, 1,829 lb  on PSL301 at MP 0.52  head at MP 0.53  12.6 mph

      SPLIT the proposed train into 2 cuts, as it fails whole with its head from MP 0.41 to MP 0.72
        Cut 1: GRNX105 through COOP108, 4 cars, 560.5 tons
        Cut 2: COOP109 through PSLX104, 8 cars, 652.0 tons

      PROPOSED TRAIN, from front to rear
        Locomotives
           PSL301
        1. Harlan Elevator: 3 cars, 429.0 tons
           GRNX105 GRNX106 GRNX107
        2. Coulee Co-op: 5 cars, 657.5 tons
           COOP108 COOP109 COOP110 COOP111 COOP112
        3. Bell Siding: 4 cars, 126.0 tons
           PSLX101 PSLX102 PSLX103 PSLX104

      """
    expect run_command("plan in") == CommandResult { exit_code: 1, stdout: expected }
  })
}

// The locomotive can't be on the short hump with the load right behind it, even with no other car.
// In either order, the train is split once on the long hill.
const hump = TrainFile {
  ..tolerant,
  track: ["grade 0.3 to 0.33 4 percent", "grade 1 to 1.5 3 percent", "curve 1.2 to 1.3 2 degrees"],
  locomotives: [Unit { ..small_unit, pull: 20_000 }],
  blocks: [
    "destination Bell",
    "cars 25 tons 60 ft E1 E2",
    "destination Harlan",
    "cars 100 tons 60 ft G1",
  ],
}

test "`plan` keeps an order that can be split, if the best one can't" with scenarios {
  with_file(hump, () => {
    printed = run_command("plan in").stdout
    expect printed.contains("takes more trips.\n\nSPLIT the proposed train into 2 cuts")
    expect not printed.contains("NO SPLIT") and printed.ends_with("G1\n")
  })
}

test "`plan` proposes the best order if neither can be split, however many hills" with scenarios {
  with_file(TrainFile { ..hump, track: hump.track + ["grade 1.7 to 1.9 4 percent"] }, () => {
    printed = run_command("plan in").stdout
    expect printed.contains("PROPOSED: FAILS\n  This is the best of all the orders of the blocks.")
    expect printed.lines().count(line => line.starts_with("NO SPLIT")) == 2
  })
}

test "lost output exits with 3" with scenarios {
  with_file(small, () => {
    process = start_command(each("plan in", "plan in --brief", "at in 1", "csv in"))
    process.close_output()
    expect process.wait_for_exit(1m) == 3
  })
}

test "a stall doesn't reach across a stop" with scenarios {
  with_file(stalling.under("Bell", ["set-out 1"]), () => {
    printed = run_command("plan in").stdout
    expect printed.contains("checked at 204 positions")
    expect printed.contains(
      "  Leg 1, MP 0.00 to MP 1.00: 3 cars, 225.0 tons\n"
        + "    STALLS with its head from MP 0.55 to MP 1.00\n"
    )
    expect printed.contains(
      "  Leg 2, MP 0.98 to MP 2.00: 2 cars, 200.0 tons\n"
        + "    STALLS with its head from MP 0.98 to MP 1.50\n"
    )
    expect printed.lines().count(line => line.starts_with("SPLIT")) == 2
  })
}

test "the entered order is kept if the best one takes an extra trip on a later leg" with scenarios {
  midway: List<Text> = ["destination Midway", "set-out 1", "cars 1 tons 10 ft X1"]
  with_file(two_hills.followed_by(midway), () => {
    expect run_command("plan in").stdout.contains("takes more trips.\n")
    expect run_command("csv in --proposed") == run_command("csv in")
  })
}

test "a pick-up at the start and a set-out at the end change nothing" with scenarios {
  command = each("plan in", "at in 0", "at in 2 --proposed", "csv in")
  with_file(small, () => {
    without = run_command(command)
    write_file("in", small.under("Harlan", ["pick-up 0", "set-out 2"]).text())
    expect run_command(command) == without
  })
}

test "`plan` proposes one order for all the legs, and its stops are for that order" with scenarios {
  with_file(two_pick_ups, () => {
    expected = """
      Run:    MP 0.00 to MP 4.00 at up to 25.0 mph, checked at 408 positions
      Train:  1 locomotive and 15 cars, 1,948.5 tons, 960.8 ft
      Limits: 250,000 lb in a coupler, and L/V 0.050 sideways

      AS ENTERED: FAILS
        Leg 1, MP 0.00 to MP 1.00: 3 cars, 94.5 tons
          Holds 25.0 mph all the way
          Worst coupler forces:
            2,641 lb pull  ahead of PSLX101 at MP 0.53  head at MP 0.55  25.0 mph
          Worst sideways forces:
            L/V 0.002, 53 lb  on PSLX101 at MP 0.51  head at MP 0.53  25.0 mph
        Leg 2, MP 1.00 to MP 2.25: 11 cars, 1,238.5 tons
          OVER the sideways limit with its head from MP 1.53 to MP 1.68
          Slows to 17.2 mph with its head at MP 1.64
          Worst coupler forces:
            46,665 lb pull  ahead of PSLX101 at MP 1.64  head at MP 1.66  17.6 mph
          Worst sideways forces:
            L/V 0.078, 2,443 lb  on PSLX101 at MP 1.62  head at MP 1.64  17.2 mph
        Leg 3, MP 2.25 to MP 3.75: 15 cars, 1,764.5 tons
          OVER the sideways limit with its head from MP 3.03 to MP 3.23
          Slows to 15.4 mph with its head at MP 3.18
          Worst coupler forces:
            54,302 lb pull  ahead of PSLX101 at MP 3.19  head at MP 3.21  15.6 mph
          Worst sideways forces:
            L/V 0.082, 2,559 lb  on PSLX101 at MP 3.17  head at MP 3.19  15.4 mph
        Leg 4, MP 3.71 to MP 4.00: 12 cars, 1,670.0 tons
          Holds 25.0 mph all the way
          Worst coupler forces:
            2,904 lb pull  ahead of GRNX201 at MP 3.69  head at MP 3.71  25.0 mph
          Worst sideways forces: none

      PROPOSED: PASSES
        This is the best of all the orders of the blocks.
        Leg 1, MP 0.00 to MP 1.00: 3 cars, 94.5 tons
          Holds 25.0 mph all the way
          Worst coupler forces:
            2,641 lb pull  ahead of PSLX101 at MP 0.53  head at MP 0.55  25.0 mph
          Worst sideways forces:
            L/V 0.002, 53 lb  on PSLX101 at MP 0.51  head at MP 0.53  25.0 mph
        Leg 2, MP 1.00 to MP 2.25: 11 cars, 1,238.5 tons
          Slows to 17.2 mph with its head at MP 1.64
          Worst coupler forces:
            46,665 lb pull  ahead of GRNX201 at MP 1.64  head at MP 1.66  17.6 mph
          Worst sideways forces:
            L/V 0.018, 2,434 lb  on GRNX201 at MP 1.61  head at MP 1.63  17.3 mph
        Leg 3, MP 2.25 to MP 3.75: 15 cars, 1,764.5 tons
          Slows to 15.4 mph with its head at MP 3.17
          Worst coupler forces:
            54,302 lb pull  ahead of GRNX201 at MP 3.19  head at MP 3.21  15.6 mph
          Worst sideways forces:
            L/V 0.018, 2,456 lb  on GRNX201 at MP 3.11  head at MP 3.13  16.0 mph
        Leg 4, MP 3.75 to MP 4.00: 12 cars, 1,670.0 tons
          Holds 25.0 mph all the way
          Worst coupler forces:
            2,904 lb pull  ahead of GRNX201 at MP 3.73  head at MP 3.75  25.0 mph
          Worst sideways forces: none

      STOP at MP 1.00
        Pick up GRNX201 through GRNX208, 8 cars, 1,144.0 tons, behind PSL301

      STOP at MP 2.25
        Pick up COOP301 through COOP304, 4 cars, 526.0 tons, behind GRNX208

      STOP at MP 3.75
        Set out PSLX101 through PSLX103, 3 cars, 94.5 tons, from behind COOP304

      PROPOSED TRAIN, from front to rear
        Locomotives
           PSL301
        1. Prairie Junction: 12 cars, 1,670.0 tons
           GRNX201 GRNX202 GRNX203 GRNX204 GRNX205 GRNX206 GRNX207 GRNX208
           COOP301 COOP302 COOP303 COOP304
        2. Bell Siding: 3 cars, 94.5 tons
           PSLX101 PSLX102 PSLX103

      """
    expect run_command("plan in") == CommandResult { stdout: expected }
  })
}

test "`--brief` leaves out the findings under both verdicts" with scenarios {
  with_file(empties_first, () => {
    expected = """
      Run:    MP 0.00 to MP 3.00 at up to 25.0 mph, checked at 301 positions
      Train:  1 locomotive and 16 cars, 2,026.0 tons, 1,028.8 ft
      Limits: 250,000 lb in a coupler, and L/V 0.060 sideways

      AS ENTERED: FAILS

      PROPOSED: PASSES
        This is the best of all the orders of the blocks.

      PROPOSED TRAIN, from front to rear
        Locomotives
           PSL301
        1. Harlan Elevator: 12 cars, 1,716.0 tons
           GRNX201 GRNX202 GRNX203 GRNX204 GRNX205 GRNX206 GRNX207 GRNX208
           GRNX209 GRNX210 GRNX211 GRNX212
        2. Bell Siding: 4 cars, 126.0 tons
           PSLX101 PSLX102 PSLX103 PSLX104

      """
    expect run_command(each("plan in --brief", "plan --brief in"))
      == CommandResult { stdout: expected }
  })
}

test "without `--brief`, the same plan has its findings" with scenarios {
  with_file(empties_first, () => {
    expected = """
      Run:    MP 0.00 to MP 3.00 at up to 25.0 mph, checked at 301 positions
      Train:  1 locomotive and 16 cars, 2,026.0 tons, 1,028.8 ft
      Limits: 250,000 lb in a coupler, and L/V 0.060 sideways

      AS ENTERED: FAILS
        OVER the sideways limit with its head from MP 1.33 to MP 1.54
        Slows to 14.8 mph with its head at MP 1.50
        Worst coupler forces:
          56,689 lb pull  ahead of PSLX101 at MP 1.49  head at MP 1.51  15.0 mph
        Worst sideways forces:
          L/V 0.085, 2,651 lb  on PSLX101 at MP 1.47  head at MP 1.49  14.9 mph

      PROPOSED: PASSES
        This is the best of all the orders of the blocks.
        Slows to 14.8 mph with its head at MP 1.49
        Worst coupler forces:
          56,689 lb pull  ahead of GRNX201 at MP 1.49  head at MP 1.51  15.0 mph
        Worst sideways forces:
          L/V 0.019, 2,590 lb  on GRNX201 at MP 1.42  head at MP 1.44  15.2 mph

      PROPOSED TRAIN, from front to rear
        Locomotives
           PSL301
        1. Harlan Elevator: 12 cars, 1,716.0 tons
           GRNX201 GRNX202 GRNX203 GRNX204 GRNX205 GRNX206 GRNX207 GRNX208
           GRNX209 GRNX210 GRNX211 GRNX212
        2. Bell Siding: 4 cars, 126.0 tons
           PSLX101 PSLX102 PSLX103 PSLX104

      """
    expect run_command("plan in") == CommandResult { stdout: expected }
  })
}

test "`--brief` keeps a NO SPLIT section" with scenarios {
  file = TrainFile {
    run: "0 to 2",
    sideways_limit: 0.002,
    track: ["grade 0.5 to 1.5 2 percent", "curve 0.9 to 1.1 12 degrees"],
    blocks: ["destination Bell Siding", empties(101, 102)],
  }

  with_file(file, () => {
    expected = """
      Run:    MP 0.00 to MP 2.00 at up to 25.0 mph, checked at 201 positions
      Train:  1 locomotive and 2 cars, 247.0 tons, 188.8 ft
      Limits: 250,000 lb in a coupler, and L/V 0.002 sideways

      AS ENTERED: FAILS

      PROPOSED: FAILS
        Keep the order as entered. No order of the blocks is better.

      NO SPLIT was found to get the proposed train through where it fails with its head from MP 0.92 to MP 1.12
        The locomotives can't take even PSLX101 by itself.

      PROPOSED TRAIN, from front to rear
        Locomotives
           PSL301
        1. Bell Siding: 2 cars, 63.0 tons
           PSLX101 PSLX102

      """
    expect run_command("plan in --brief") == CommandResult { exit_code: 1, stdout: expected }
  })
}

test "`--brief` says that cars are switched" with scenarios {
  file = TrainFile {
    run: "0 to 3",
    sideways_limit: 0.06,
    track: ["grade 0.5 to 2.5 1.1 percent", "curve 1.3 to 1.5 9 degrees"],
    blocks: [
      "destination Coulee Co-op",
      cars("30 tons 58 ft", "COOP", 301, 303),
      coop_loads(304, 315),
    ],
  }

  with_file(file, () => {
    expected = """
      Run:    MP 0.00 to MP 3.00 at up to 25.0 mph, checked at 301 positions
      Train:  1 locomotive and 15 cars, 1,852.0 tons, 938.8 ft
      Limits: 250,000 lb in a coupler, and L/V 0.060 sideways

      AS ENTERED: FAILS

      PROPOSED: PASSES
        Moving whole blocks wasn't enough, so cars are also switched inside their blocks.

      PROPOSED TRAIN, from front to rear
        Locomotives
           PSL301
        1. Coulee Co-op: 15 cars, 1,668.0 tons, SWITCHED heaviest first
           COOP304 COOP305 COOP306 COOP307 COOP308 COOP309 COOP310 COOP311
           COOP312 COOP313 COOP314 COOP315 COOP301 COOP302 COOP303

      """
    expect run_command("plan --brief in") == CommandResult { stdout: expected }
  })
}

test "`--brief` still reports a stall, when the order is kept" with scenarios {
  with_file(two_hills, () => {
    expected = """
      AS ENTERED: FAILS
        STALLS with its head from MP 0.41 to MP 0.73

      PROPOSED: FAILS
        Keep the order as entered. The best other order that was found takes more trips.

      SPLIT
      """
    result = run_command("plan in --brief")
    expect result.exit_code == 1 and result.stdout.contains(expected)
  })
}

test "`--brief` still reports both orders' stalls on every leg, with no Leg lines" with scenarios {
  with_file(stalling.under("Bell", ["set-out 1"]), () => {
    expected = """
      AS ENTERED: FAILS
          STALLS with its head from MP 0.55 to MP 1.00
          STALLS with its head from MP 0.98 to MP 1.50

      PROPOSED: FAILS
        This is the best of all the orders of the blocks.
          STALLS with its head from MP 0.54 to MP 1.00
          STALLS with its head from MP 1.00 to MP 1.50

      SPLIT
      """
    result = run_command("plan in --brief")
    expect result.exit_code == 1 and result.stdout.contains(expected)
  })
}

test "the help mentions `--brief`" with scenarios {
  with_text("", () => {
    expect run_command(each("--help", "plan --help")).stdout.contains("--brief")
  })
}

test "a STOP names the last of two locomotives, or the car that's ahead" with scenarios {
  with_file(two_units, () => {
    expected = """
      Run:    MP 4.00 to MP 0.00 at up to 25.0 mph, checked at 407 positions
      Train:  2 locomotives and 12 cars, 1,726.5 tons, 853.6 ft
      Limits: 250,000 lb in a coupler, and L/V 0.300 sideways

      AS ENTERED: PASSES

      PROPOSED: PASSES
        Keep the order as entered. No order of the blocks is better.

      STOP at MP 3.00
        Set out PSLX101 through PSLX103, 3 cars, 94.5 tons, from behind PSL302
        Pick up GRNX401 through GRNX403, 3 cars, 429.0 tons, behind COOP302

      STOP at MP 0.50
        Set out GRNX201 through GRNX204, 4 cars, 572.0 tons, from behind GRNX403

      PROPOSED TRAIN, from front to rear
        Locomotives
           PSL301 PSL302
        1. Bell Siding: 3 cars, 94.5 tons
           PSLX101 PSLX102 PSLX103
        2. Prairie Junction: 5 cars, 692.0 tons
           COOP301 COOP302 GRNX401 GRNX402 GRNX403
        3. Harlan Elevator: 4 cars, 572.0 tons
           GRNX201 GRNX202 GRNX203 GRNX204

      """
    expect run_command("plan in --brief") == CommandResult { stdout: expected }
  })
}

test "a STOP after a split names the last of two locomotives" with scenarios {
  file = TrainFile {
    run: "0 to 4",
    coupler_strength: 40_000,
    track: ["grade 1 to 2 1.5 percent"],
    locomotives: units(2),
    blocks: ["destination Harlan Elevator", "set-out 3", loads(201, 212)],
  }

  with_file(file, () => {
    expected = """
      Run:    MP 0.00 to MP 4.00 at up to 25.0 mph, checked at 402 positions
      Train:  2 locomotives and 12 cars, 2,084.0 tons, 857.6 ft
      Limits: 40,000 lb in a coupler, and L/V 0.300 sideways

      AS ENTERED: FAILS

      PROPOSED: FAILS
        Keep the order as entered. No order of the blocks is better.

      SPLIT the proposed train into 2 cuts, as it fails whole with its head from MP 1.13 to MP 2.06
        Cut 1: GRNX201 through GRNX206, 6 cars, 858.0 tons
        Cut 2: GRNX207 through GRNX212, 6 cars, 858.0 tons

      STOP at MP 3.00
        Set out GRNX201 through GRNX212, 12 cars, 1,716.0 tons, from behind PSL302

      PROPOSED TRAIN, from front to rear
        Locomotives
           PSL301 PSL302
        1. Harlan Elevator: 12 cars, 1,716.0 tons
           GRNX201 GRNX202 GRNX203 GRNX204 GRNX205 GRNX206 GRNX207 GRNX208
           GRNX209 GRNX210 GRNX211 GRNX212

      """
    expect run_command("plan in --brief") == CommandResult { exit_code: 1, stdout: expected }
  })
}

test "a pick-up at the head goes behind the last of two locomotives" with scenarios {
  with_text(two_units.text().replace("set-out 3", "pick-up 3.5"), () => {
    expect run_command(each("plan in", "plan in --brief")).stdout.contains(
      "STOP at MP 3.50\n  Pick up PSLX101 through PSLX103, 3 cars, 94.5 tons, behind PSL302\n"
    )
  })
}

// The loads are still short of the hill when the empties ahead of them are set out.
const loads_behind_a_set_out = TrainFile {
  ..main_line,
  track: ["grade 2.4 to 2.7 2 percent"],
  blocks: [
    "destination Bell Siding",
    "set-out 3",
    empties(101, 150),
    "destination Harlan Elevator",
    loads(201, 220),
  ],
}

test "`plan` reports a stall between where the cars stand and the stop" with scenarios {
  with_file(loads_behind_a_set_out, () => {
    expected = """
      Run:    MP 0.00 to MP 6.00 at up to 25.0 mph, checked at 659 positions
      Train:  1 locomotive and 70 cars, 4,619.0 tons, 4,269.0 ft
      Limits: 390,000 lb in a coupler, and L/V 0.150 sideways

      AS ENTERED: FAILS
        Leg 1, MP 0.00 to MP 3.00: 70 cars, 4,435.0 tons
          Slows to 17.9 mph with its head at MP 3.00
          Worst coupler forces:
            51,247 lb pull  ahead of PSLX101 at MP 2.98  head at MP 3.00  17.9 mph
          Worst sideways forces: none
        Leg 2, MP 2.43 to MP 6.00: 20 cars, 2,860.0 tons
          STALLS with its head from MP 2.56 to MP 2.78
          Worst coupler forces:
            85,775 lb pull  ahead of GRNX203 at MP 2.70  head at MP 2.74  stalled
          Worst sideways forces: none

      PROPOSED: FAILS
        Keep the order as entered. No order of the blocks is better.

      STOP at MP 3.00
        Set out PSLX101 through PSLX150, 50 cars, 1,575.0 tons, from behind PSL301

      SPLIT the proposed train into 2 cuts, as it fails whole with its head from MP 2.56 to MP 2.78
        Cut 1: GRNX201 through GRNX210, 10 cars, 1,430.0 tons
        Cut 2: GRNX211 through GRNX220, 10 cars, 1,430.0 tons

      PROPOSED TRAIN, from front to rear
        Locomotives
           PSL301
        1. Bell Siding: 50 cars, 1,575.0 tons
           PSLX101 PSLX102 PSLX103 PSLX104 PSLX105 PSLX106 PSLX107 PSLX108
           PSLX109 PSLX110 PSLX111 PSLX112 PSLX113 PSLX114 PSLX115 PSLX116
           PSLX117 PSLX118 PSLX119 PSLX120 PSLX121 PSLX122 PSLX123 PSLX124
           PSLX125 PSLX126 PSLX127 PSLX128 PSLX129 PSLX130 PSLX131 PSLX132
           PSLX133 PSLX134 PSLX135 PSLX136 PSLX137 PSLX138 PSLX139 PSLX140
           PSLX141 PSLX142 PSLX143 PSLX144 PSLX145 PSLX146 PSLX147 PSLX148
           PSLX149 PSLX150
        2. Harlan Elevator: 20 cars, 2,860.0 tons
           GRNX201 GRNX202 GRNX203 GRNX204 GRNX205 GRNX206 GRNX207 GRNX208
           GRNX209 GRNX210 GRNX211 GRNX212 GRNX213 GRNX214 GRNX215 GRNX216
           GRNX217 GRNX218 GRNX219 GRNX220

      """
    expect run_command("plan in") == CommandResult { exit_code: 1, stdout: expected }
  })
}

// With Harlan's cars first, the empty is still short of the curve when they're set out.
const empty_behind_a_set_out = TrainFile {
  ..main_line,
  track: ["grade 2.2 to 4 1 percent", "curve 2.6 to 2.7 14 degrees"],
  locomotives: units(3, feet: 69),
  blocks: [
    "destination Prairie Junction",
    empties(101, 101),
    loads(401, 425),
    "destination Harlan Elevator",
    "set-out 3",
    loads(201, 235),
  ],
}

test "an order doesn't pass by putting a set-out ahead of an empty" with scenarios {
  with_file(empty_behind_a_set_out, () => {
    expected = """
      Run:    MP 0.00 to MP 6.00 at up to 25.0 mph, checked at 602 positions
      Train:  3 locomotives and 61 cars, 9,163.5 tons, 3,867.0 ft
      Limits: 390,000 lb in a coupler, and L/V 0.150 sideways

      AS ENTERED: FAILS

      PROPOSED: PASSES
        Moving whole blocks wasn't enough, so cars are also switched inside their blocks.

      STOP at MP 3.00
        Set out GRNX201 through GRNX235, 35 cars, 5,005.0 tons, from behind PSL303

      PROPOSED TRAIN, from front to rear
        Locomotives
           PSL301 PSL302 PSL303
        1. Harlan Elevator: 35 cars, 5,005.0 tons
           GRNX201 GRNX202 GRNX203 GRNX204 GRNX205 GRNX206 GRNX207 GRNX208
           GRNX209 GRNX210 GRNX211 GRNX212 GRNX213 GRNX214 GRNX215 GRNX216
           GRNX217 GRNX218 GRNX219 GRNX220 GRNX221 GRNX222 GRNX223 GRNX224
           GRNX225 GRNX226 GRNX227 GRNX228 GRNX229 GRNX230 GRNX231 GRNX232
           GRNX233 GRNX234 GRNX235
        2. Prairie Junction: 26 cars, 3,606.5 tons, SWITCHED heaviest first
           GRNX401 GRNX402 GRNX403 GRNX404 GRNX405 GRNX406 GRNX407 GRNX408
           GRNX409 GRNX410 GRNX411 GRNX412 GRNX413 GRNX414 GRNX415 GRNX416
           GRNX417 GRNX418 GRNX419 GRNX420 GRNX421 GRNX422 GRNX423 GRNX424
           GRNX425 PSLX101

      """
    expect run_command("plan in --brief") == CommandResult { stdout: expected }
  })
}

// Heaviest first, Bell Siding would have its long flat ahead of forty short cars.
const long_flat_last = TrainFile {
  ..main_line,
  track: ["grade 1 to 4 1.8 percent", "curve 2.6 to 2.9 14 degrees"],
  locomotives: units(2, feet: 69),
  blocks: [
    "destination Harlan Elevator",
    empties(101, 101),
    loads(201, 212),
    "destination Bell Siding",
    cars("30 tons 42 ft", "SAND", 301, 340),
    "cars 35 tons 89 ft FLAT401",
  ],
}

test "`plan` switches one block by itself, if switching them all would fail" with scenarios {
  with_file(long_flat_last, () => {
    expected = """
      Run:    MP 0.00 to MP 6.00 at up to 25.0 mph, checked at 601 positions
      Train:  2 locomotives and 54 cars, 3,350.5 tons, 2,687.0 ft
      Limits: 390,000 lb in a coupler, and L/V 0.150 sideways

      AS ENTERED: FAILS
        OVER the sideways limit with its head from MP 2.64 to MP 2.93
        Slows to 11.7 mph with its head at MP 2.89
        Worst coupler forces:
          140,408 lb pull  ahead of PSLX101 at MP 2.90  head at MP 2.93  11.9 mph
        Worst sideways forces:
          L/V 0.327, 10,271 lb  on PSLX101 at MP 2.89  head at MP 2.92  11.9 mph

      PROPOSED: PASSES
        Moving whole blocks wasn't enough, so cars are also switched inside their blocks.
        Slows to 11.7 mph with its head at MP 2.89
        Worst coupler forces:
          140,105 lb pull  ahead of GRNX201 at MP 2.89  head at MP 2.92  11.9 mph
        Worst sideways forces:
          L/V 0.147, 4,606 lb  on PSLX101 at MP 2.89  head at MP 3.06  13.1 mph

      PROPOSED TRAIN, from front to rear
        Locomotives
           PSL301 PSL302
        1. Harlan Elevator: 13 cars, 1,747.5 tons, SWITCHED heaviest first
           GRNX201 GRNX202 GRNX203 GRNX204 GRNX205 GRNX206 GRNX207 GRNX208
           GRNX209 GRNX210 GRNX211 GRNX212 PSLX101
        2. Bell Siding: 41 cars, 1,235.0 tons
           SAND301 SAND302 SAND303 SAND304 SAND305 SAND306 SAND307 SAND308
           SAND309 SAND310 SAND311 SAND312 SAND313 SAND314 SAND315 SAND316
           SAND317 SAND318 SAND319 SAND320 SAND321 SAND322 SAND323 SAND324
           SAND325 SAND326 SAND327 SAND328 SAND329 SAND330 SAND331 SAND332
           SAND333 SAND334 SAND335 SAND336 SAND337 SAND338 SAND339 SAND340
           FLAT401

      """
    expect run_command("plan in") == CommandResult { stdout: expected }
  })
}
