// The SPLIT and NO SPLIT sections of a plan.
import server/scenarios { CommandResult, run_command }
import /src/main { with_file }
import ./train_files {
  TrainFile, Unit, coop_loads, empties, light_unit, loads, small_unit, tolerant,
}

test "`plan` reports every stall and every hill, in the order that the train meets them"
    with scenarios {
  hills = TrainFile {
    ..tolerant,
    run: "4 to 0",
    track: [
      "grade 0.5 to 1 -4 percent",
      "grade 1.5 to 2 -2.3 percent",
      "grade 3 to 3.5 -2 percent",
    ],
    locomotives: [Unit { ..small_unit, pull: 18_000 }],
    blocks: ["destination Harlan", "cars 100 tons 60 ft G1 G2 G3 G4"],
  }

  with_file(hills, () => {
    // 18,000 lb lifts two cars at 2%, one at 2.3% and none at 4%.
    expected = """
      AS ENTERED: FAILS
        STALLS with its head from MP 3.46 to MP 2.99
        STALLS with its head from MP 1.96 to MP 1.49
        STALLS with its head from MP 0.98 to MP 0.47
        Worst coupler forces:
          21,138 lb pull  ahead of G1 at MP 0.50  head at MP 0.48  stalled
          16,680 lb pull  ahead of G1 at MP 1.51  head at MP 1.49  stalled
          16,077 lb pull  ahead of G1 at MP 3.01  head at MP 2.99  stalled
        Worst sideways forces: none

      PROPOSED: FAILS
        Keep the order as entered. No order of the blocks is better.

      SPLIT the proposed train into 2 cuts, as it fails whole with its head from MP 3.46 to MP 2.99
        Cut 1: G1 through G2, 2 cars, 200.0 tons
        Cut 2: G3 through G4, 2 cars, 200.0 tons

      SPLIT the proposed train into 4 cuts, as it fails whole with its head from MP 1.96 to MP 1.49
        Cut 1: G1, 1 car, 100.0 tons
        Cut 2: G2, 1 car, 100.0 tons
        Cut 3: G3, 1 car, 100.0 tons
        Cut 4: G4, 1 car, 100.0 tons

      NO SPLIT was found to get the proposed train through where it fails with its head from MP 0.98 to MP 0.47
        The locomotives can't take even G1 by itself.

      """
    result = run_command("plan in")
    expect result.exit_code == 1 and result.stdout.contains(expected)
  })
}

test "`plan` says when no split would help" with scenarios {
  with_file(TrainFile { ..tolerant, locomotives: [Unit { ..small_unit, pull: 10_000 }] }, () => {
    result = run_command("plan in")
    expect result.exit_code == 1
      and result.stdout.contains("\nNO SPLIT was found to get the proposed train")
    expect result.stdout.contains("The locomotives can't take even G1 by itself.")
  })
}

const light_for_the_hill = TrainFile {
  run: "0 to 3",
  track: ["grade 1.5 to 2.5 1.5 percent"],
  locomotives: [light_unit],
  blocks: [
    "destination Harlan Elevator",
    "set-out 1",
    loads(201, 208),
    "destination Prairie Junction",
    "set-out 3",
    "pick-up 0",
    coop_loads(301, 303),
  ],
}

test "`plan` doesn't split a train whose loads are set out before the hill" with scenarios {
  with_file(light_for_the_hill, () => {
    expected = """
      Run:    MP 0.00 to MP 3.00 at up to 25.0 mph, checked at 312 positions
      Train:  1 locomotive and 11 cars, 1,668.5 tons, 714.0 ft
      Limits: 250,000 lb in a coupler, and L/V 0.300 sideways

      AS ENTERED: PASSES
        Leg 1, MP 0.00 to MP 1.00: 11 cars, 1,538.5 tons
          Holds 25.0 mph all the way
          Worst coupler forces:
            2,668 lb pull  ahead of GRNX201 at MP -0.02  head at MP 0.00  25.0 mph
          Worst sideways forces: none
        Leg 2, MP 0.90 to MP 3.00: 3 cars, 394.5 tons
          Holds 25.0 mph all the way
          Worst coupler forces:
            12,541 lb pull  ahead of COOP301 at MP 1.53  head at MP 1.55  25.0 mph
          Worst sideways forces: none

      PROPOSED: PASSES
        Keep the order as entered. No order of the blocks is better.

      STOP at MP 1.00
        Set out GRNX201 through GRNX208, 8 cars, 1,144.0 tons, from behind PSL301

      PROPOSED TRAIN, from front to rear
        Locomotives
           PSL301
        1. Harlan Elevator: 8 cars, 1,144.0 tons
           GRNX201 GRNX202 GRNX203 GRNX204 GRNX205 GRNX206 GRNX207 GRNX208
        2. Prairie Junction: 3 cars, 394.5 tons
           COOP301 COOP302 COOP303

      """
    expect run_command("plan in") == CommandResult { stdout: expected }
  })
}

const stop_on_a_hill = TrainFile {
  run: "3 to 0",
  track: ["grade 1 to 2.2 -1.5 percent"],
  locomotives: [light_unit],
  blocks: [
    "destination Coulee Co-op",
    "pick-up 1.6",
    coop_loads(301, 301),
    "destination Harlan Elevator",
    loads(201, 208),
    "destination Bell Siding",
    "set-out 1.6",
    empties(101, 102),
    "destination Bell Mill",
    "set-out 1.6",
    empties(111, 111),
    "destination Prairie Junction",
    "pick-up 1.6",
    loads(401, 403),
  ],
}

test "`plan` puts a stop between its two splits, with a line for each string" with scenarios {
  with_file(stop_on_a_hill, () => {
    expected = """
      Run:    MP 3.00 to MP 0.00 at up to 25.0 mph, checked at 302 positions
      Train:  1 locomotive and 15 cars, 1,929.0 tons, 958.0 ft
      Limits: 250,000 lb in a coupler, and L/V 0.300 sideways

      AS ENTERED: FAILS
        Leg 1, MP 3.00 to MP 1.60: 11 cars, 1,238.5 tons
          STALLS with its head from MP 2.09 to MP 1.60
          Worst coupler forces:
            36,212 lb pull  ahead of GRNX201 at MP 2.08  head at MP 2.06  stalled
          Worst sideways forces: none
        Leg 2, MP 1.60 to MP 0.00: 12 cars, 1,704.5 tons
          STALLS with its head from MP 1.60 to MP 0.96
          Worst coupler forces:
            40,602 lb pull  ahead of GRNX201 at MP 1.00  head at MP 0.97  stalled
          Worst sideways forces: none

      PROPOSED: FAILS
        Keep the order as entered. No order of the blocks is better.

      SPLIT the proposed train into 2 cuts, as it fails whole with its head from MP 2.09 to MP 1.60
        Cut 1: GRNX201 through GRNX204, 4 cars, 572.0 tons
        Cut 2: GRNX205 through PSLX111, 7 cars, 666.5 tons

      STOP at MP 1.60
        Set out PSLX101 through PSLX111, 3 cars, 94.5 tons, from behind GRNX208
        Pick up COOP301, 1 car, 131.5 tons, behind PSL301
        Pick up GRNX401 through GRNX403, 3 cars, 429.0 tons, behind GRNX208

      SPLIT the proposed train into 2 cuts, as it fails whole with its head from MP 1.60 to MP 0.96
        Cut 1: COOP301 through GRNX205, 6 cars, 846.5 tons
        Cut 2: GRNX206 through GRNX403, 6 cars, 858.0 tons

      PROPOSED TRAIN, from front to rear
        Locomotives
           PSL301
        1. Coulee Co-op: 1 car, 131.5 tons
           COOP301
        2. Harlan Elevator: 8 cars, 1,144.0 tons
           GRNX201 GRNX202 GRNX203 GRNX204 GRNX205 GRNX206 GRNX207 GRNX208
        3. Bell Siding: 2 cars, 63.0 tons
           PSLX101 PSLX102
        4. Bell Mill: 1 car, 31.5 tons
           PSLX111
        5. Prairie Junction: 3 cars, 429.0 tons
           GRNX401 GRNX402 GRNX403

      """
    expect run_command("plan in") == CommandResult { exit_code: 1, stdout: expected }
  })
}

const empty_legs = TrainFile {
  run: "0 to 3",
  track: ["grade 2.4 to 2.6 5 percent"],
  locomotives: [Unit { ..light_unit, id: "PSL7", horsepower: 1_000, pull: 10_000 }],
  blocks: ["destination Harlan Elevator", "set-out 2", "pick-up 1", loads(201, 202)],
}

test "`plan` checks the locomotives on a leg with no cars" with scenarios {
  with_file(empty_legs, () => {
    expected = """
      Run:    MP 0.00 to MP 3.00 at up to 25.0 mph, checked at 303 positions
      Train:  1 locomotive and 2 cars, 416.0 tons, 180.0 ft
      Limits: 250,000 lb in a coupler, and L/V 0.300 sideways

      AS ENTERED: FAILS
        Leg 1, MP 0.00 to MP 1.00: 0 cars, 0.0 tons
          Holds 25.0 mph all the way
          Worst coupler forces: none
          Worst sideways forces: none
        Leg 2, MP 1.00 to MP 2.00: 2 cars, 286.0 tons
          Holds 25.0 mph all the way
          Worst coupler forces:
            490 lb pull  ahead of GRNX201 at MP 0.98  head at MP 1.00  25.0 mph
          Worst sideways forces: none
        Leg 3, MP 2.00 to MP 3.00: 0 cars, 0.0 tons
          STALLS with its head from MP 2.41 to MP 2.60
          Worst coupler forces: none
          Worst sideways forces: none

      PROPOSED: FAILS
        Keep the order as entered. No order of the blocks is better.

      STOP at MP 1.00
        Pick up GRNX201 through GRNX202, 2 cars, 286.0 tons, behind PSL7

      STOP at MP 2.00
        Set out GRNX201 through GRNX202, 2 cars, 286.0 tons, from behind PSL7

      NO SPLIT was found to get the proposed train through where it fails with its head from MP 2.41 to MP 2.60
        The locomotives can't get through even by themselves.

      PROPOSED TRAIN, from front to rear
        Locomotives
           PSL7
        1. Harlan Elevator: 2 cars, 286.0 tons
           GRNX201 GRNX202

      """
    expect run_command("plan in") == CommandResult { exit_code: 1, stdout: expected }
  })
}
