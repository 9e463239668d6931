// The order that `plan` proposes, by moving blocks and then by switching cars inside them.
import server/scenarios { CommandResult, run_command }
import /src/main { with_file }
import ./train_files {
  TrainFile, cars, empties, loads, main_line, single_cars, strong_couplers, tolerant, units,
}

test "`plan` exits with 0 when only the proposed order passes, and `at` can show it"
    with scenarios {
  with_file(strong_couplers, () => {
    result = run_command("plan in")
    expect result.exit_code == 0
    expect result.stdout.contains("AS ENTERED: FAILS")
      and result.stdout.contains("PROPOSED: PASSES")

    rows = run_command("at in 1 --proposed").stdout
    expect rows.lines()[3..].map(row => row.first_bytes(2)) == ["L1", "G1", "G2", "E1"]
  })
}

test "`plan` doesn't call an order the best when some weren't tried" with scenarios {
  (file, words) = each(
    (tolerant, "This is the best order that was found. There were too many to try them all."),
    (
      TrainFile { ..tolerant, track: [tolerant.track[0], "curve 0.9 to 1.1 0 degrees"] },
      "Keep the order as entered. None that was tried is better, but not all were tried.",
    ),
  )

  with_file(file.followed_by(single_cars(8, "25 tons 60 ft")), () => {
    expect run_command("plan in").stdout.contains("PROPOSED: PASSES\n  {words}\n")
  })
}

// The empty and the loads are in one block.
const mixed = TrainFile {
  ..strong_couplers,
  blocks: ["destination Bell", "cars 25 tons 60 ft E1", "cars 100 tons 60 ft G1 G2"],
}

test "`plan` marks a block whose cars have to be switched" with scenarios {
  with_file(mixed, () => {
    result = run_command("plan in")
    expect result.exit_code == 0 and result.stdout.contains("PASSES\n  Moving whole blocks wasn't")
    expect result.stdout.ends_with(
      "Bell: 3 cars, 225.0 tons, SWITCHED heaviest first\n     G1 G2 E1\n"
    )
  })
}

test "`plan` doesn't mark a block that's left as it was" with scenarios {
  with_file(mixed.followed_by(["destination Coulee", "cars 25 tons 60 ft E2"]), () => {
    expect run_command("plan in").stdout
      .ends_with("SWITCHED heaviest first\n     G1 G2 E1\n  2. Coulee: 1 car, 25.0 tons\n     E2\n")
  })
}

test "`plan` doesn't say that no order of whole blocks would do, when some weren't tried"
    with scenarios {
  with_file(mixed.followed_by(single_cars(8, "5 tons 10 ft")), () => {
    expected = "PROPOSED: PASSES\n  Cars are also switched inside their blocks. "
      + "No order of whole blocks was enough, but not all were tried.\n"
    expect run_command("plan in").stdout.contains(expected)
  })
}

// Heaviest first, Bell Siding would have its long flat ahead of forty short cars.
const long_flat_last = TrainFile {
  ..main_line,
  track: ["grade 1 to 4 1.8 percent", "curve 2.6 to 2.9 14 degrees"],
  locomotives: units(2, feet: 69),
  blocks: [
    "destination Harlan Elevator",
    empties(101, 101),
    loads(201, 212),
    "destination Bell Siding",
    cars("30 tons 42 ft", "SAND", 301, 340),
    "cars 35 tons 89 ft FLAT401",
  ],
}

test "`plan` switches one block by itself, if switching them all would fail" with scenarios {
  with_file(long_flat_last, () => {
    expected = """
      Run:    MP 0.00 to MP 6.00 at up to 25.0 mph, checked at 601 positions
      Train:  2 locomotives and 54 cars, 3,350.5 tons, 2,687.0 ft
      Limits: 390,000 lb in a coupler, and L/V 0.150 sideways

      AS ENTERED: FAILS
        OVER the sideways limit with its head from MP 2.64 to MP 2.93
        Slows to 11.7 mph with its head at MP 2.89
        Worst coupler forces:
          140,408 lb pull  ahead of PSLX101 at MP 2.90  head at MP 2.93  11.9 mph
        Worst sideways forces:
          L/V 0.327, 10,271 lb  on PSLX101 at MP 2.89  head at MP 2.92  11.9 mph

      PROPOSED: PASSES
        Moving whole blocks wasn't enough, so cars are also switched inside their blocks.
        Slows to 11.7 mph with its head at MP 2.89
        Worst coupler forces:
          140,105 lb pull  ahead of GRNX201 at MP 2.89  head at MP 2.92  11.9 mph
        Worst sideways forces:
          L/V 0.147, 4,606 lb  on PSLX101 at MP 2.89  head at MP 3.06  13.1 mph

      PROPOSED TRAIN, from front to rear
        Locomotives
           PSL301 PSL302
        1. Harlan Elevator: 13 cars, 1,747.5 tons, SWITCHED heaviest first
           GRNX201 GRNX202 GRNX203 GRNX204 GRNX205 GRNX206 GRNX207 GRNX208
           GRNX209 GRNX210 GRNX211 GRNX212 PSLX101
        2. Bell Siding: 41 cars, 1,235.0 tons
           SAND301 SAND302 SAND303 SAND304 SAND305 SAND306 SAND307 SAND308
           SAND309 SAND310 SAND311 SAND312 SAND313 SAND314 SAND315 SAND316
           SAND317 SAND318 SAND319 SAND320 SAND321 SAND322 SAND323 SAND324
           SAND325 SAND326 SAND327 SAND328 SAND329 SAND330 SAND331 SAND332
           SAND333 SAND334 SAND335 SAND336 SAND337 SAND338 SAND339 SAND340
           FLAT401

      """
    expect run_command("plan in") == CommandResult { stdout: expected }
  })
}
