// What `plan` says of an order: its heading, verdicts, stalls, broken limits and worst spots.
import server/scenarios { CommandResult, run_command }
import /src/main { with_file }
import ./train_files {
  TrainFile, Unit, loads, main_line, reversed, small, small_unit, stalling, tolerant,
}

test "`plan` exits with 0 for a train that passes" with scenarios {
  with_file(tolerant, () => {
    result = run_command("plan in")
    expect result.exit_code == 0 and result.stdout.contains("AS ENTERED: PASSES")
  })
}

test "`plan` reports each broken limit and the worst spots, and exits with 1" with scenarios {
  with_file(small, () => {
    expected = """
      Run:    MP 0.00 to MP 2.00 at up to 10.0 mph, checked at 201 positions
      Train:  1 locomotive and 3 cars, 425.0 tons, 250.0 ft
      Limits: 9,000 lb in a coupler, and L/V 0.020 sideways

      AS ENTERED: FAILS
        OVER coupler strength with its head from MP 0.55 to MP 1.51
        OVER the sideways limit with its head from MP 0.93 to MP 1.11
        Holds 10.0 mph all the way
        Worst coupler forces:
          11,218 lb pull  ahead of E1 at MP 0.93  head at MP 0.95  10.0 mph
        Worst sideways forces:
          L/V 0.024, 588 lb  on E1 at MP 0.93  head at MP 0.95  10.0 mph

      PROPOSED: FAILS
        This is the best of all the orders of the blocks.
        OVER coupler strength with its head from MP 0.55 to MP 1.51
        Holds 10.0 mph all the way
        Worst coupler forces:
          11,218 lb pull  ahead of G1 at MP 0.93  head at MP 0.95  10.0 mph
        Worst sideways forces:
          L/V 0.006, 555 lb  on G1 at MP 0.91  head at MP 0.93  10.0 mph

      SPLIT the proposed train into 2 cuts, as it fails whole with its head from MP 0.55 to MP 1.51
        Cut 1: G1, 1 car, 100.0 tons
        Cut 2: G2 through E1, 2 cars, 125.0 tons

      PROPOSED TRAIN, from front to rear
        Locomotives
           L1
        1. Harlan: 2 cars, 200.0 tons
           G1 G2
        2. Bell: 1 car, 25.0 tons
           E1

      """
    expect run_command("plan in") == CommandResult { exit_code: 1, stdout: expected }
  })
}

test "`plan` places the worst spots on a run toward the lower mileposts" with scenarios {
  with_file(reversed, () => {
    expected = """
      AS ENTERED: PASSES
        Holds 10.0 mph all the way
        Worst coupler forces:
          8,582 lb push  ahead of E1 at MP 1.47  head at MP 1.45  10.0 mph
        Worst sideways forces:
          L/V 0.017, 420 lb  on E1 at MP 1.09  head at MP 1.07  10.0 mph

      """
    expect run_command("plan in").stdout.contains(expected)
  })
}

test "`plan` says where a train first slows the most" with scenarios {
  // 500 hp pulls 21,095 lb at 7.3 mph, and the drag is 21,018 lb once the whole train is on the
  // curve.
  with_file(TrainFile { ..tolerant, locomotives: [Unit { ..small_unit, horsepower: 500 }] }, () => {
    expect run_command("plan in").stdout
      .contains("AS ENTERED: PASSES\n  Slows to 7.3 mph with its head at MP 0.95\n")
  })
}

test "`plan` reports a stall with its mileposts, even when both limits hold" with scenarios {
  with_file(stalling, () => {
    result = run_command("plan in")
    expect result.exit_code == 1 and not result.stdout.contains("OVER")
    expect result.stdout.contains(
      "AS ENTERED: FAILS\n  STALLS with its head from MP 0.55 to MP 1.50\n"
    )
  })
}

test "`plan` gives the one milepost of a stall on a run that doesn't move" with scenarios {
  with_file(TrainFile { ..stalling, run: "1 to 1" }, () => {
    expect run_command("plan in").stdout.contains("FAILS\n  STALLS with its head at MP 1.00\n")
  })
}

// The run begins at MP 100, and the chart ends at MP 3.
const off_the_chart = TrainFile {
  ..main_line,
  run: "100 to 102",
  track: ["grade 1 to 3 1.5 percent", "curve 1.5 to 1.7 6 degrees"],
  blocks: ["destination Grade 1 cars track", loads(201, 204)],
}

test "the heading says when the run misses every listed grade and curve" with scenarios {
  with_file(off_the_chart, () => {
    expected = """
      Run:    MP 100.00 to MP 102.00 at up to 25.0 mph, checked at 201 positions
      Train:  1 locomotive and 4 cars, 756.0 tons, 309.0 ft
      Limits: 390,000 lb in a coupler, and L/V 0.150 sideways
      Track:  none of the listed grades or curves is on this run

      AS ENTERED: PASSES

      PROPOSED: PASSES
        Keep the order as entered. No order of the blocks is better.

      PROPOSED TRAIN, from front to rear
        Locomotives
           PSL301
        1. Grade 1 cars track: 4 cars, 572.0 tons
           GRNX201 GRNX202 GRNX203 GRNX204

      """
    expect run_command("plan in --brief") == CommandResult { stdout: expected }
  })
}
