// What `plan --brief` keeps, and what it leaves out.
import server/scenarios { CommandResult, run_command }
import /src/main { with_file }
import ./train_files {
  TrainFile, Unit, branch_line, cars, coop_loads, empties, empties_first, loads, stalling,
  two_hills,
}

test "`--brief` leaves out the findings under both verdicts" with scenarios {
  with_file(empties_first, () => {
    expected = """
      Run:    MP 0.00 to MP 3.00 at up to 25.0 mph, checked at 301 positions
      Train:  1 locomotive and 16 cars, 2,026.0 tons, 1,028.8 ft
      Limits: 250,000 lb in a coupler, and L/V 0.060 sideways

      AS ENTERED: FAILS

      PROPOSED: PASSES
        This is the best of all the orders of the blocks.

      PROPOSED TRAIN, from front to rear
        Locomotives
           PSL301
        1. Harlan Elevator: 12 cars, 1,716.0 tons
           GRNX201 GRNX202 GRNX203 GRNX204 GRNX205 GRNX206 GRNX207 GRNX208
           GRNX209 GRNX210 GRNX211 GRNX212
        2. Bell Siding: 4 cars, 126.0 tons
           PSLX101 PSLX102 PSLX103 PSLX104

      """
    expect run_command(each("plan in --brief", "plan --brief in"))
      == CommandResult { stdout: expected }
  })
}

test "without `--brief`, the same plan has its findings" with scenarios {
  with_file(empties_first, () => {
    expected = """
      Run:    MP 0.00 to MP 3.00 at up to 25.0 mph, checked at 301 positions
      Train:  1 locomotive and 16 cars, 2,026.0 tons, 1,028.8 ft
      Limits: 250,000 lb in a coupler, and L/V 0.060 sideways

      AS ENTERED: FAILS
        OVER the sideways limit with its head from MP 1.33 to MP 1.54
        Slows to 14.8 mph with its head at MP 1.50
        Worst coupler forces:
          56,689 lb pull  ahead of PSLX101 at MP 1.49  head at MP 1.51  15.0 mph
        Worst sideways forces:
          L/V 0.085, 2,651 lb  on PSLX101 at MP 1.47  head at MP 1.49  14.9 mph

      PROPOSED: PASSES
        This is the best of all the orders of the blocks.
        Slows to 14.8 mph with its head at MP 1.49
        Worst coupler forces:
          56,689 lb pull  ahead of GRNX201 at MP 1.49  head at MP 1.51  15.0 mph
        Worst sideways forces:
          L/V 0.019, 2,590 lb  on GRNX201 at MP 1.42  head at MP 1.44  15.2 mph

      PROPOSED TRAIN, from front to rear
        Locomotives
           PSL301
        1. Harlan Elevator: 12 cars, 1,716.0 tons
           GRNX201 GRNX202 GRNX203 GRNX204 GRNX205 GRNX206 GRNX207 GRNX208
           GRNX209 GRNX210 GRNX211 GRNX212
        2. Bell Siding: 4 cars, 126.0 tons
           PSLX101 PSLX102 PSLX103 PSLX104

      """
    expect run_command("plan in") == CommandResult { stdout: expected }
  })
}

test "`--brief` keeps a NO SPLIT section" with scenarios {
  file = TrainFile {
    run: "0 to 2",
    sideways_limit: 0.002,
    track: ["grade 0.5 to 1.5 2 percent", "curve 0.9 to 1.1 12 degrees"],
    blocks: ["destination Bell Siding", empties(101, 102)],
  }

  with_file(file, () => {
    expected = """
      Run:    MP 0.00 to MP 2.00 at up to 25.0 mph, checked at 201 positions
      Train:  1 locomotive and 2 cars, 247.0 tons, 188.8 ft
      Limits: 250,000 lb in a coupler, and L/V 0.002 sideways

      AS ENTERED: FAILS

      PROPOSED: FAILS
        Keep the order as entered. No order of the blocks is better.

      NO SPLIT was found to get the proposed train through where it fails with its head from MP 0.92 to MP 1.12
        The locomotives can't take even PSLX101 by itself.

      PROPOSED TRAIN, from front to rear
        Locomotives
           PSL301
        1. Bell Siding: 2 cars, 63.0 tons
           PSLX101 PSLX102

      """
    expect run_command("plan in --brief") == CommandResult { exit_code: 1, stdout: expected }
  })
}

test "`--brief` says that cars are switched" with scenarios {
  file = TrainFile {
    run: "0 to 3",
    sideways_limit: 0.06,
    track: ["grade 0.5 to 2.5 1.1 percent", "curve 1.3 to 1.5 9 degrees"],
    blocks: [
      "destination Coulee Co-op",
      cars("30 tons 58 ft", "COOP", 301, 303),
      coop_loads(304, 315),
    ],
  }

  with_file(file, () => {
    expected = """
      Run:    MP 0.00 to MP 3.00 at up to 25.0 mph, checked at 301 positions
      Train:  1 locomotive and 15 cars, 1,852.0 tons, 938.8 ft
      Limits: 250,000 lb in a coupler, and L/V 0.060 sideways

      AS ENTERED: FAILS

      PROPOSED: PASSES
        Moving whole blocks wasn't enough, so cars are also switched inside their blocks.

      PROPOSED TRAIN, from front to rear
        Locomotives
           PSL301
        1. Coulee Co-op: 15 cars, 1,668.0 tons, SWITCHED heaviest first
           COOP304 COOP305 COOP306 COOP307 COOP308 COOP309 COOP310 COOP311
           COOP312 COOP313 COOP314 COOP315 COOP301 COOP302 COOP303

      """
    expect run_command("plan --brief in") == CommandResult { stdout: expected }
  })
}

test "`--brief` says that nine blocks had too many orders to try" with scenarios {
  tons = ["31.5", "142", "141", "31.5", "139", "138", "31.5", "136", "135"]
  sidings = List.filled_by(9, at => {
    mark = if tons[at] == "31.5" { "PSLX10" } else { "GRNX20" }
    "destination Siding {at + 1}\ncars {tons[at]} tons 60 ft {mark}{at + 1}"
  })

  file = TrainFile {
    ..branch_line,
    run: "0 to 2",
    sideways_limit: 0.03,
    track: ["grade 0.5 to 1.5 1.2 percent", "curve 0.9 to 1.1 9 degrees"],
    blocks: sidings,
  }

  with_file(file, () => {
    expected = """
      Run:    MP 0.00 to MP 2.00 at up to 25.0 mph, checked at 201 positions
      Train:  1 locomotive and 9 cars, 1,109.5 tons, 609.0 ft
      Limits: 250,000 lb in a coupler, and L/V 0.030 sideways

      AS ENTERED: FAILS

      PROPOSED: PASSES
        This is the best order that was found. There were too many to try them all.

      PROPOSED TRAIN, from front to rear
        Locomotives
           PSL301
        1. Siding 2: 1 car, 142.0 tons
           GRNX202
        2. Siding 3: 1 car, 141.0 tons
           GRNX203
        3. Siding 5: 1 car, 139.0 tons
           GRNX205
        4. Siding 6: 1 car, 138.0 tons
           GRNX206
        5. Siding 8: 1 car, 136.0 tons
           GRNX208
        6. Siding 9: 1 car, 135.0 tons
           GRNX209
        7. Siding 1: 1 car, 31.5 tons
           PSLX101
        8. Siding 4: 1 car, 31.5 tons
           PSLX104
        9. Siding 7: 1 car, 31.5 tons
           PSLX107

      """
    expect run_command("plan in --brief") == CommandResult { stdout: expected }
  })
}

test "`--brief` still reports a stall, when the order is kept" with scenarios {
  with_file(two_hills, () => {
    expected = """
      AS ENTERED: FAILS
        STALLS with its head from MP 0.41 to MP 0.73

      PROPOSED: FAILS
        Keep the order as entered. The best other order that was found takes more trips.

      SPLIT
      """
    result = run_command("plan in --brief")
    expect result.exit_code == 1 and result.stdout.contains(expected)
  })
}

test "`--brief` still reports both orders' stalls on every leg, with no Leg lines" with scenarios {
  with_file(stalling.under("Bell", ["set-out 1"]), () => {
    expected = """
      AS ENTERED: FAILS
          STALLS with its head from MP 0.55 to MP 1.00
          STALLS with its head from MP 0.98 to MP 1.50

      PROPOSED: FAILS
        This is the best of all the orders of the blocks.
          STALLS with its head from MP 0.54 to MP 1.00
          STALLS with its head from MP 1.00 to MP 1.50

      SPLIT
      """
    result = run_command("plan in --brief")
    expect result.exit_code == 1 and result.stdout.contains(expected)
  })
}

test "`--brief` keeps the stall and the split on each side of a stop" with scenarios {
  file = TrainFile {
    ..branch_line,
    track: ["grade 0.5 to 1 2 percent", "grade 2 to 2.5 2.5 percent"],
    locomotives: [Unit { feet: 69, pull: 30_000 }],
    blocks: [
      "destination Bell Siding",
      "set-out 1.5",
      empties(101, 103),
      "destination Harlan Elevator",
      loads(201, 204),
    ],
  }

  with_file(file, () => {
    expected = """
      Run:    MP 0.00 to MP 3.00 at up to 25.0 mph, checked at 306 positions
      Train:  1 locomotive and 7 cars, 850.5 tons, 489.0 ft
      Limits: 250,000 lb in a coupler, and L/V 0.150 sideways

      AS ENTERED: FAILS
          STALLS with its head from MP 0.59 to MP 1.00
          STALLS with its head from MP 2.05 to MP 2.51

      PROPOSED: FAILS
        Keep the order as entered. No order of the blocks is better.

      SPLIT the proposed train into 2 cuts, as it fails whole with its head from MP 0.59 to MP 1.00
        Cut 1: PSLX101 through GRNX202, 5 cars, 380.5 tons
        Cut 2: GRNX203 through GRNX204, 2 cars, 286.0 tons

      STOP at MP 1.50
        Set out PSLX101 through PSLX103, 3 cars, 94.5 tons, from behind PSL301

      SPLIT the proposed train into 2 cuts, as it fails whole with its head from MP 2.05 to MP 2.51
        Cut 1: GRNX201 through GRNX202, 2 cars, 286.0 tons
        Cut 2: GRNX203 through GRNX204, 2 cars, 286.0 tons

      PROPOSED TRAIN, from front to rear
        Locomotives
           PSL301
        1. Bell Siding: 3 cars, 94.5 tons
           PSLX101 PSLX102 PSLX103
        2. Harlan Elevator: 4 cars, 572.0 tons
           GRNX201 GRNX202 GRNX203 GRNX204

      """
    expect run_command("plan in --brief") == CommandResult { exit_code: 1, stdout: expected }
  })
}
