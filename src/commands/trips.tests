// When `plan` keeps the entered order, because the best one takes more trips.
import server/scenarios { CommandResult, run_command }
import /src/main { with_file }
import ./train_files {
  TrainFile, Unit, cars, empties, light_unit, loads, single_cars, small_unit, tolerant, two_hills,
}

test "`plan` keeps the entered order if the best one would stall on another hill" with scenarios {
  with_file(two_hills, () => {
    expected = """
      Run:    MP 0.00 to MP 2.00 at up to 25.0 mph, checked at 201 positions
      Train:  1 locomotive and 11 cars, 1,322.5 tons, 720.0 ft
      Limits: 250,000 lb in a coupler, and L/V 0.300 sideways

      AS ENTERED: FAILS
        STALLS with its head from MP 0.41 to MP 0.73
        Worst coupler forces:
          40,379 lb pull  ahead of COOP101 at MP 0.70  head at MP 0.72   stalled
          38,428 lb pull  ahead of COOP101 at MP 1.41  head at MP 1.43  15.9 mph
        Worst sideways forces:
          L/V 0.022, 671 lb  on PSLX105 at MP 0.53  head at MP 0.59  stalled

      PROPOSED: FAILS
        Keep the order as entered. The best other order that was found takes more trips.

      SPLIT the proposed train into 2 cuts, as it fails whole with its head from MP 0.41 to MP 0.73
        Cut 1: COOP101 through PSLX106, 6 cars, 589.0 tons
        Cut 2: PSLX107 through GRNX111, 5 cars, 603.5 tons

      PROPOSED TRAIN, from front to rear
        Locomotives
           PSL301
        1. Coulee Co-op: 4 cars, 526.0 tons
           COOP101 COOP102 COOP103 COOP104
        2. Bell Siding: 3 cars, 94.5 tons
           PSLX105 PSLX106 PSLX107
        3. Harlan Elevator: 4 cars, 572.0 tons
           GRNX108 GRNX109 GRNX110 GRNX111

      """
    expect run_command("plan in") == CommandResult { exit_code: 1, stdout: expected }
  })
}

test "`plan` keeps the entered order if the best one would break a coupler on another hill"
    with scenarios {
  file = TrainFile {
    run: "0 to 2",
    coupler_strength: 30_000,
    track: [
      "grade 0.3 to 0.7 2 percent",
      "grade 1.3 to 1.37 2 percent",
      "curve 0.45 to 0.55 6 degrees",
    ],
    locomotives: [Unit { ..light_unit, pull: 50_000, brake: 45_000 }],
    blocks: [
      "destination Harlan Elevator",
      loads(101, 103),
      "destination Bell Siding",
      empties(104, 107),
      "destination Coulee Co-op",
      cars("131.5 tons 60 ft", "COOP", 108, 110),
    ],
  }

  with_file(file, () => {
    expected = """
      Run:    MP 0.00 to MP 2.00 at up to 25.0 mph, checked at 201 positions
      Train:  1 locomotive and 10 cars, 1,079.5 tons, 660.0 ft
      Limits: 30,000 lb in a coupler, and L/V 0.300 sideways

      AS ENTERED: FAILS
        OVER coupler strength with its head from MP 0.41 to MP 0.73
        Slows to 12.6 mph with its head at MP 0.55
        Worst coupler forces:
          43,335 lb pull  ahead of GRNX101 at MP 0.55  head at MP 0.57  12.6 mph
          23,034 lb pull  ahead of GRNX101 at MP 1.36  head at MP 1.38  25.0 mph
        Worst sideways forces:
          L/V 0.025, 765 lb  on PSLX104 at MP 0.53  head at MP 0.58  12.7 mph

      PROPOSED: FAILS
        Keep the order as entered. The best other order that was found takes more trips.

      SPLIT the proposed train into 2 cuts, as it fails whole with its head from MP 0.41 to MP 0.73
        Cut 1: GRNX101 through PSLX104, 4 cars, 460.5 tons
        Cut 2: PSLX105 through COOP110, 6 cars, 489.0 tons

      PROPOSED TRAIN, from front to rear
        Locomotives
           PSL301
        1. Harlan Elevator: 3 cars, 429.0 tons
           GRNX101 GRNX102 GRNX103
        2. Bell Siding: 4 cars, 126.0 tons
           PSLX104 PSLX105 PSLX106 PSLX107
        3. Coulee Co-op: 3 cars, 394.5 tons
           COOP108 COOP109 COOP110

      """
    expect run_command("plan in") == CommandResult { exit_code: 1, stdout: expected }
  })
}

test "`plan` proposes the best order if it takes as many trips" with scenarios {
  file = TrainFile {
    run: "0 to 2",
    coupler_strength: 35_000,
    track: [
      "grade 0.3 to 0.7 1.5 percent",
      "grade 1.3 to 1.38 -3 percent",
      "curve 0.45 to 0.55 8 degrees",
    ],
    locomotives: [Unit { ..light_unit, pull: 50_000 }],
    blocks: [
      "destination Bell Siding",
      empties(101, 104),
      "destination Harlan Elevator",
      loads(105, 107),
      "destination Coulee Co-op",
      cars("131.5 tons 60 ft", "COOP", 108, 112),
    ],
  }

  with_file(file, () => {
    expected = """
      Run:    MP 0.00 to MP 2.00 at up to 25.0 mph, checked at 201 positions
      Train:  1 locomotive and 12 cars, 1,342.5 tons, 780.0 ft
      Limits: 35,000 lb in a coupler, and L/V 0.300 sideways

      AS ENTERED: FAILS
        OVER coupler strength with its head from MP 0.44 to MP 0.75
        Slows to 12.4 mph with its head at MP 0.60
        Worst coupler forces:
          45,412 lb pull  ahead of PSLX101 at MP 0.58  head at MP 0.60  12.4 mph
          19,963 lb push  ahead of COOP108 at MP 1.37  head at MP 1.47  25.0 mph
        Worst sideways forces:
          L/V 0.058, 1,815 lb  on PSLX101 at MP 0.54  head at MP 0.56  12.9 mph

      PROPOSED: FAILS
        This is the best of all the orders of the blocks.
        OVER coupler strength with its head from MP 0.41 to MP 0.72
        Slows to 11.2 mph with its head at MP 0.55
        Worst coupler forces:
          45,429 lb pull  ahead of GRNX105 at MP 0.54  head at MP 0.56  12.4 mph
          19,193 lb pull  ahead of COOP109 at MP 1.30  head at MP 1.36  25.0 mph
        Worst sideways forces:
          L/V 0.015, 1,829 lb  on PSL301 at MP 0.52  head at MP 0.53  12.6 mph

      SPLIT the proposed train into 2 cuts, as it fails whole with its head from MP 0.41 to MP 0.72
        Cut 1: GRNX105 through COOP108, 4 cars, 560.5 tons
        Cut 2: COOP109 through PSLX104, 8 cars, 652.0 tons

      PROPOSED TRAIN, from front to rear
        Locomotives
           PSL301
        1. Harlan Elevator: 3 cars, 429.0 tons
           GRNX105 GRNX106 GRNX107
        2. Coulee Co-op: 5 cars, 657.5 tons
           COOP108 COOP109 COOP110 COOP111 COOP112
        3. Bell Siding: 4 cars, 126.0 tons
           PSLX101 PSLX102 PSLX103 PSLX104

      """
    expect run_command("plan in") == CommandResult { exit_code: 1, stdout: expected }
  })
}

test "`plan` says that orders were left untried when it saves a trip too" with scenarios {
  with_file(two_hills.followed_by(single_cars(6, "1 tons 10 ft")), () => {
    expected = "PROPOSED: FAILS\n  Keep the order as entered. "
      + "The best other order that was found takes more trips, but not all were tried.\n\n"
    expect run_command("plan in").stdout.contains(expected)
  })
}

// The locomotive can't be on the short hump with the load right behind it, even with no other car.
// In either order, the train is split once on the long hill.
const hump = TrainFile {
  ..tolerant,
  track: ["grade 0.3 to 0.33 4 percent", "grade 1 to 1.5 3 percent", "curve 1.2 to 1.3 2 degrees"],
  locomotives: [Unit { ..small_unit, pull: 20_000 }],
  blocks: [
    "destination Bell",
    "cars 25 tons 60 ft E1 E2",
    "destination Harlan",
    "cars 100 tons 60 ft G1",
  ],
}

test "`plan` keeps an order that can be split, if the best one can't" with scenarios {
  with_file(hump, () => {
    printed = run_command("plan in").stdout
    expect printed.contains("takes more trips.\n\nSPLIT the proposed train into 2 cuts")
    expect not printed.contains("NO SPLIT") and printed.ends_with("G1\n")
  })
}

test "`plan` proposes the best order if neither can be split, however many hills" with scenarios {
  with_file(TrainFile { ..hump, track: hump.track + ["grade 1.7 to 1.9 4 percent"] }, () => {
    printed = run_command("plan in").stdout
    expect printed.contains("PROPOSED: FAILS\n  This is the best of all the orders of the blocks.")
    expect printed.lines().count(line => line.starts_with("NO SPLIT")) == 2
  })
}

test "the entered order is kept if the best one takes an extra trip on a later leg" with scenarios {
  midway: List<Text> = ["destination Midway", "set-out 1", "cars 1 tons 10 ft X1"]
  with_file(two_hills.followed_by(midway), () => {
    expect run_command("plan in").stdout.contains("takes more trips.\n")
    expect run_command("csv in --proposed") == run_command("csv in")
  })
}
