// A plan with stops: its STOP sections, and where each leg begins.
import server/scenarios { CommandResult, run_command, write_file }
import /src/main { with_file, with_text }
import ./train_files {
  TrainFile, branch_line, empties, loads, main_line, small, stalling, two_pick_ups, two_units,
  units,
}

test "a pick-up at the start and a set-out at the end change nothing" with scenarios {
  command = each("plan in", "at in 0", "at in 2 --proposed", "csv in")
  with_file(small, () => {
    without = run_command(command)
    write_file("in", small.under("Harlan", ["pick-up 0", "set-out 2"]).text())
    expect run_command(command) == without
  })
}

test "`plan` proposes one order for all the legs, and its stops are for that order" with scenarios {
  with_file(two_pick_ups, () => {
    expected = """
      Run:    MP 0.00 to MP 4.00 at up to 25.0 mph, checked at 408 positions
      Train:  1 locomotive and 15 cars, 1,948.5 tons, 960.8 ft
      Limits: 250,000 lb in a coupler, and L/V 0.050 sideways

      AS ENTERED: FAILS
        Leg 1, MP 0.00 to MP 1.00: 3 cars, 94.5 tons
          Holds 25.0 mph all the way
          Worst coupler forces:
            2,641 lb pull  ahead of PSLX101 at MP 0.53  head at MP 0.55  25.0 mph
          Worst sideways forces:
            L/V 0.002, 53 lb  on PSLX101 at MP 0.51  head at MP 0.53  25.0 mph
        Leg 2, MP 1.00 to MP 2.25: 11 cars, 1,238.5 tons
          OVER the sideways limit with its head from MP 1.53 to MP 1.68
          Slows to 17.2 mph with its head at MP 1.64
          Worst coupler forces:
            46,665 lb pull  ahead of PSLX101 at MP 1.64  head at MP 1.66  17.6 mph
          Worst sideways forces:
            L/V 0.078, 2,443 lb  on PSLX101 at MP 1.62  head at MP 1.64  17.2 mph
        Leg 3, MP 2.25 to MP 3.75: 15 cars, 1,764.5 tons
          OVER the sideways limit with its head from MP 3.03 to MP 3.23
          Slows to 15.4 mph with its head at MP 3.18
          Worst coupler forces:
            54,302 lb pull  ahead of PSLX101 at MP 3.19  head at MP 3.21  15.6 mph
          Worst sideways forces:
            L/V 0.082, 2,559 lb  on PSLX101 at MP 3.17  head at MP 3.19  15.4 mph
        Leg 4, MP 3.71 to MP 4.00: 12 cars, 1,670.0 tons
          Holds 25.0 mph all the way
          Worst coupler forces:
            2,904 lb pull  ahead of GRNX201 at MP 3.69  head at MP 3.71  25.0 mph
          Worst sideways forces: none

      PROPOSED: PASSES
        This is the best of all the orders of the blocks.
        Leg 1, MP 0.00 to MP 1.00: 3 cars, 94.5 tons
          Holds 25.0 mph all the way
          Worst coupler forces:
            2,641 lb pull  ahead of PSLX101 at MP 0.53  head at MP 0.55  25.0 mph
          Worst sideways forces:
            L/V 0.002, 53 lb  on PSLX101 at MP 0.51  head at MP 0.53  25.0 mph
        Leg 2, MP 1.00 to MP 2.25: 11 cars, 1,238.5 tons
          Slows to 17.2 mph with its head at MP 1.64
          Worst coupler forces:
            46,665 lb pull  ahead of GRNX201 at MP 1.64  head at MP 1.66  17.6 mph
          Worst sideways forces:
            L/V 0.018, 2,434 lb  on GRNX201 at MP 1.61  head at MP 1.63  17.3 mph
        Leg 3, MP 2.25 to MP 3.75: 15 cars, 1,764.5 tons
          Slows to 15.4 mph with its head at MP 3.17
          Worst coupler forces:
            54,302 lb pull  ahead of GRNX201 at MP 3.19  head at MP 3.21  15.6 mph
          Worst sideways forces:
            L/V 0.018, 2,456 lb  on GRNX201 at MP 3.11  head at MP 3.13  16.0 mph
        Leg 4, MP 3.75 to MP 4.00: 12 cars, 1,670.0 tons
          Holds 25.0 mph all the way
          Worst coupler forces:
            2,904 lb pull  ahead of GRNX201 at MP 3.73  head at MP 3.75  25.0 mph
          Worst sideways forces: none

      STOP at MP 1.00
        Pick up GRNX201 through GRNX208, 8 cars, 1,144.0 tons, behind PSL301

      STOP at MP 2.25
        Pick up COOP301 through COOP304, 4 cars, 526.0 tons, behind GRNX208

      STOP at MP 3.75
        Set out PSLX101 through PSLX103, 3 cars, 94.5 tons, from behind COOP304

      PROPOSED TRAIN, from front to rear
        Locomotives
           PSL301
        1. Prairie Junction: 12 cars, 1,670.0 tons
           GRNX201 GRNX202 GRNX203 GRNX204 GRNX205 GRNX206 GRNX207 GRNX208
           COOP301 COOP302 COOP303 COOP304
        2. Bell Siding: 3 cars, 94.5 tons
           PSLX101 PSLX102 PSLX103

      """
    expect run_command("plan in") == CommandResult { stdout: expected }
  })
}

test "a STOP names the last of two locomotives, or the car that's ahead" with scenarios {
  with_file(two_units, () => {
    expected = """
      Run:    MP 4.00 to MP 0.00 at up to 25.0 mph, checked at 407 positions
      Train:  2 locomotives and 12 cars, 1,726.5 tons, 853.6 ft
      Limits: 250,000 lb in a coupler, and L/V 0.300 sideways

      AS ENTERED: PASSES

      PROPOSED: PASSES
        Keep the order as entered. No order of the blocks is better.

      STOP at MP 3.00
        Set out PSLX101 through PSLX103, 3 cars, 94.5 tons, from behind PSL302
        Pick up GRNX401 through GRNX403, 3 cars, 429.0 tons, behind COOP302

      STOP at MP 0.50
        Set out GRNX201 through GRNX204, 4 cars, 572.0 tons, from behind GRNX403

      PROPOSED TRAIN, from front to rear
        Locomotives
           PSL301 PSL302
        1. Bell Siding: 3 cars, 94.5 tons
           PSLX101 PSLX102 PSLX103
        2. Prairie Junction: 5 cars, 692.0 tons
           COOP301 COOP302 GRNX401 GRNX402 GRNX403
        3. Harlan Elevator: 4 cars, 572.0 tons
           GRNX201 GRNX202 GRNX203 GRNX204

      """
    expect run_command("plan in --brief") == CommandResult { stdout: expected }
  })
}

test "a STOP after a split names the last of two locomotives" with scenarios {
  file = TrainFile {
    run: "0 to 4",
    coupler_strength: 40_000,
    track: ["grade 1 to 2 1.5 percent"],
    locomotives: units(2),
    blocks: ["destination Harlan Elevator", "set-out 3", loads(201, 212)],
  }

  with_file(file, () => {
    expected = """
      Run:    MP 0.00 to MP 4.00 at up to 25.0 mph, checked at 402 positions
      Train:  2 locomotives and 12 cars, 2,084.0 tons, 857.6 ft
      Limits: 40,000 lb in a coupler, and L/V 0.300 sideways

      AS ENTERED: FAILS

      PROPOSED: FAILS
        Keep the order as entered. No order of the blocks is better.

      SPLIT the proposed train into 2 cuts, as it fails whole with its head from MP 1.13 to MP 2.06
        Cut 1: GRNX201 through GRNX206, 6 cars, 858.0 tons
        Cut 2: GRNX207 through GRNX212, 6 cars, 858.0 tons

      STOP at MP 3.00
        Set out GRNX201 through GRNX212, 12 cars, 1,716.0 tons, from behind PSL302

      PROPOSED TRAIN, from front to rear
        Locomotives
           PSL301 PSL302
        1. Harlan Elevator: 12 cars, 1,716.0 tons
           GRNX201 GRNX202 GRNX203 GRNX204 GRNX205 GRNX206 GRNX207 GRNX208
           GRNX209 GRNX210 GRNX211 GRNX212

      """
    expect run_command("plan in --brief") == CommandResult { exit_code: 1, stdout: expected }
  })
}

test "a pick-up at the head goes behind the last of two locomotives" with scenarios {
  with_text(two_units.text().replace("set-out 3", "pick-up 3.5"), () => {
    expect run_command(each("plan in", "plan in --brief")).stdout.contains(
      "STOP at MP 3.50\n  Pick up PSLX101 through PSLX103, 3 cars, 94.5 tons, behind PSL302\n"
    )
  })
}

test "a stall doesn't reach across a stop" with scenarios {
  with_file(stalling.under("Bell", ["set-out 1"]), () => {
    printed = run_command("plan in").stdout
    expect printed.contains("checked at 204 positions")
    expect printed.contains(
      "  Leg 1, MP 0.00 to MP 1.00: 3 cars, 225.0 tons\n"
        + "    STALLS with its head from MP 0.55 to MP 1.00\n"
    )
    expect printed.contains(
      "  Leg 2, MP 0.98 to MP 2.00: 2 cars, 200.0 tons\n"
        + "    STALLS with its head from MP 0.98 to MP 1.50\n"
    )
    expect printed.lines().count(line => line.starts_with("SPLIT")) == 2
  })
}

// The loads are still short of the hill when the empties ahead of them are set out.
const loads_behind_a_set_out = TrainFile {
  ..main_line,
  track: ["grade 2.4 to 2.7 2 percent"],
  blocks: [
    "destination Bell Siding",
    "set-out 3",
    empties(101, 150),
    "destination Harlan Elevator",
    loads(201, 220),
  ],
}

test "`plan` reports a stall between where the cars stand and the stop" with scenarios {
  with_file(loads_behind_a_set_out, () => {
    expected = """
      Run:    MP 0.00 to MP 6.00 at up to 25.0 mph, checked at 659 positions
      Train:  1 locomotive and 70 cars, 4,619.0 tons, 4,269.0 ft
      Limits: 390,000 lb in a coupler, and L/V 0.150 sideways

      AS ENTERED: FAILS
        Leg 1, MP 0.00 to MP 3.00: 70 cars, 4,435.0 tons
          Slows to 17.9 mph with its head at MP 3.00
          Worst coupler forces:
            51,247 lb pull  ahead of PSLX101 at MP 2.98  head at MP 3.00  17.9 mph
          Worst sideways forces: none
        Leg 2, MP 2.43 to MP 6.00: 20 cars, 2,860.0 tons
          STALLS with its head from MP 2.56 to MP 2.78
          Worst coupler forces:
            85,775 lb pull  ahead of GRNX203 at MP 2.70  head at MP 2.74  stalled
          Worst sideways forces: none

      PROPOSED: FAILS
        Keep the order as entered. No order of the blocks is better.

      STOP at MP 3.00
        Set out PSLX101 through PSLX150, 50 cars, 1,575.0 tons, from behind PSL301

      SPLIT the proposed train into 2 cuts, as it fails whole with its head from MP 2.56 to MP 2.78
        Cut 1: GRNX201 through GRNX210, 10 cars, 1,430.0 tons
        Cut 2: GRNX211 through GRNX220, 10 cars, 1,430.0 tons

      PROPOSED TRAIN, from front to rear
        Locomotives
           PSL301
        1. Bell Siding: 50 cars, 1,575.0 tons
           PSLX101 PSLX102 PSLX103 PSLX104 PSLX105 PSLX106 PSLX107 PSLX108
           PSLX109 PSLX110 PSLX111 PSLX112 PSLX113 PSLX114 PSLX115 PSLX116
           PSLX117 PSLX118 PSLX119 PSLX120 PSLX121 PSLX122 PSLX123 PSLX124
           PSLX125 PSLX126 PSLX127 PSLX128 PSLX129 PSLX130 PSLX131 PSLX132
           PSLX133 PSLX134 PSLX135 PSLX136 PSLX137 PSLX138 PSLX139 PSLX140
           PSLX141 PSLX142 PSLX143 PSLX144 PSLX145 PSLX146 PSLX147 PSLX148
           PSLX149 PSLX150
        2. Harlan Elevator: 20 cars, 2,860.0 tons
           GRNX201 GRNX202 GRNX203 GRNX204 GRNX205 GRNX206 GRNX207 GRNX208
           GRNX209 GRNX210 GRNX211 GRNX212 GRNX213 GRNX214 GRNX215 GRNX216
           GRNX217 GRNX218 GRNX219 GRNX220

      """
    expect run_command("plan in") == CommandResult { exit_code: 1, stdout: expected }
  })
}

// With Harlan's cars first, the empty is still short of the curve when they're set out.
const empty_behind_a_set_out = TrainFile {
  ..main_line,
  track: ["grade 2.2 to 4 1 percent", "curve 2.6 to 2.7 14 degrees"],
  locomotives: units(3, feet: 69),
  blocks: [
    "destination Prairie Junction",
    empties(101, 101),
    loads(401, 425),
    "destination Harlan Elevator",
    "set-out 3",
    loads(201, 235),
  ],
}

test "an order doesn't pass by putting a set-out ahead of an empty" with scenarios {
  with_file(empty_behind_a_set_out, () => {
    expected = """
      Run:    MP 0.00 to MP 6.00 at up to 25.0 mph, checked at 602 positions
      Train:  3 locomotives and 61 cars, 9,163.5 tons, 3,867.0 ft
      Limits: 390,000 lb in a coupler, and L/V 0.150 sideways

      AS ENTERED: FAILS

      PROPOSED: PASSES
        Moving whole blocks wasn't enough, so cars are also switched inside their blocks.

      STOP at MP 3.00
        Set out GRNX201 through GRNX235, 35 cars, 5,005.0 tons, from behind PSL303

      PROPOSED TRAIN, from front to rear
        Locomotives
           PSL301 PSL302 PSL303
        1. Harlan Elevator: 35 cars, 5,005.0 tons
           GRNX201 GRNX202 GRNX203 GRNX204 GRNX205 GRNX206 GRNX207 GRNX208
           GRNX209 GRNX210 GRNX211 GRNX212 GRNX213 GRNX214 GRNX215 GRNX216
           GRNX217 GRNX218 GRNX219 GRNX220 GRNX221 GRNX222 GRNX223 GRNX224
           GRNX225 GRNX226 GRNX227 GRNX228 GRNX229 GRNX230 GRNX231 GRNX232
           GRNX233 GRNX234 GRNX235
        2. Prairie Junction: 26 cars, 3,606.5 tons, SWITCHED heaviest first
           GRNX401 GRNX402 GRNX403 GRNX404 GRNX405 GRNX406 GRNX407 GRNX408
           GRNX409 GRNX410 GRNX411 GRNX412 GRNX413 GRNX414 GRNX415 GRNX416
           GRNX417 GRNX418 GRNX419 GRNX420 GRNX421 GRNX422 GRNX423 GRNX424
           GRNX425 PSLX101

      """
    expect run_command("plan in --brief") == CommandResult { stdout: expected }
  })
}

test "a leg begins at MP 0 if the mileposts run out behind its stop" with scenarios {
  file = TrainFile {
    ..branch_line,
    run: "0.01 to 1",
    track: ["grade 0 to 0.5 1 percent"],
    blocks: [
      "destination Bell Siding",
      "set-out 0.03",
      empties(101, 106),
      "destination Harlan Elevator",
      loads(201, 203),
    ],
  }

  with_file(file, () => {
    expected = """
      Run:    MP 0.01 to MP 1.00 at up to 25.0 mph, checked at 104 positions
      Train:  1 locomotive and 9 cars, 802.0 tons, 609.0 ft
      Limits: 250,000 lb in a coupler, and L/V 0.150 sideways

      AS ENTERED: PASSES
        Leg 1, MP 0.01 to MP 0.03: 9 cars, 618.0 tons
          Holds 25.0 mph all the way
          Worst coupler forces:
            2,577 lb pull  ahead of PSLX101 at MP 0.01  head at MP 0.03  25.0 mph
          Worst sideways forces: none
        Leg 2, MP 0.00 to MP 1.00: 3 cars, 429.0 tons
          Holds 25.0 mph all the way
          Worst coupler forces:
            9,315 lb pull  ahead of GRNX201 at MP 0.03  head at MP 0.05  25.0 mph
          Worst sideways forces: none

      PROPOSED: PASSES
        Keep the order as entered. No order of the blocks is better.

      STOP at MP 0.03
        Set out PSLX101 through PSLX106, 6 cars, 189.0 tons, from behind PSL301

      PROPOSED TRAIN, from front to rear
        Locomotives
           PSL301
        1. Bell Siding: 6 cars, 189.0 tons
           PSLX101 PSLX102 PSLX103 PSLX104 PSLX105 PSLX106
        2. Harlan Elevator: 3 cars, 429.0 tons
           GRNX201 GRNX202 GRNX203

      """
    expect run_command("plan in") == CommandResult { stdout: expected }
  })
}
