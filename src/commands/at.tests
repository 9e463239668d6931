// What `at` shows, and the mileposts that it takes.
import server/scenarios { CommandResult, run_command }
import /src/main { refused, with_file }
import ./train_files {
  TrainFile, Unit, branch_line, empties, every_step, loads, reversed, set_out_near_the_start, small,
  two_hills, two_pick_ups, weak_unit,
}

test "`at` shows every coupler, and marks what's over a limit" with scenarios {
  with_file(small, () => {
    expected = """
      With its head at MP 1.00, the train holds 10.0 mph, with its locomotives pulling 21,045 lb.

      Vehicle   Tons  At MP    Rear coupler  Sideways    L/V
      L1       200.0   0.99  11,218 lb pull    686 lb  0.004  OVER coupler strength
      E1        25.0   0.98   9,914 lb pull    588 lb  0.024  OVER coupler strength, OVER sideways limit
      G1       100.0   0.97   4,957 lb pull    520 lb  0.006
      G2       100.0   0.96            0 lb    260 lb  0.003

      """
    expect run_command("at in 1") == CommandResult { stdout: expected }
  })
}

test "`at` places the cars behind the head on a run toward the lower mileposts" with scenarios {
  with_file(reversed, () => {
    expected = """
      With its head at MP 1.00, the train holds 10.0 mph, with its locomotives braking with 12,955 lb.

      Vehicle   Tons  At MP   Rear coupler  Sideways    L/V
      L1       200.0   1.01  6,782 lb push    415 lb  0.003
      E1        25.0   1.02  6,086 lb push    356 lb  0.015
      G1       100.0   1.03  3,043 lb push    319 lb  0.004
      G2       100.0   1.04           0 lb    160 lb  0.002

      """
    expect run_command("at in 1") == CommandResult { stdout: expected }
  })
}

test "`at` marks a push that's over a limit" with scenarios {
  file = TrainFile {
    ..branch_line,
    run: "3 to 0",
    coupler_strength: 20_000,
    sideways_limit: 0.03,
    track: ["grade 0.5 to 2.5 1.8 percent", "curve 1.4 to 1.7 10 degrees"],
    blocks: [
      "destination Bell Siding",
      empties(101, 102),
      "destination Harlan Elevator",
      loads(201, 206),
    ],
  }

  with_file(file, () => {
    expected = """
      With its head at MP 1.50, the train holds 25.0 mph, with its locomotives braking with 28,887 lb.

      Vehicle   Tons  At MP    Rear coupler  Sideways    L/V
      PSL301   184.0   1.51  24,016 lb push  1,447 lb  0.008  OVER coupler strength
      PSLX101   31.5   1.52  23,284 lb push  1,258 lb  0.040  OVER coupler strength, OVER sideways limit
      PSLX102   31.5   1.53  22,553 lb push  1,220 lb  0.039  OVER coupler strength, OVER sideways limit
      GRNX201  143.0   1.54  18,794 lb push  1,181 lb  0.009
      GRNX202  143.0   1.55  15,035 lb push    985 lb  0.007
      GRNX203  143.0   1.56  11,277 lb push    788 lb  0.006
      GRNX204  143.0   1.58   7,518 lb push    591 lb  0.005
      GRNX205  143.0   1.59   3,759 lb push    394 lb  0.003
      GRNX206  143.0   1.60            0 lb    197 lb  0.002

      """
    expect run_command("at in 1.5") == CommandResult { stdout: expected }
  })
}

test "`at` reports a stall" with scenarios {
  with_file(TrainFile { ..small, locomotives: [weak_unit] }, () => {
    expect run_command("at in 1").stdout.starts_with("With its head at MP 1.00, the train STALLS")
  })
}

test "`at` shows the forces in a stalled train" with scenarios {
  file = TrainFile {
    ..branch_line,
    track: ["grade 0.5 to 2.5 2 percent"],
    locomotives: [Unit { feet: 69, pull: 30_000 }],
    blocks: ["destination Harlan Elevator", loads(201, 205)],
  }

  with_file(file, () => {
    expected = """
      With its head at MP 1.00, the train STALLS, with its locomotives pulling 30,000 lb.

      Vehicle   Tons  At MP    Rear coupler  Sideways    L/V
      PSL301   184.0   0.99  23,879 lb pull      0 lb  0.000
      GRNX201  143.0   0.98  19,103 lb pull      0 lb  0.000
      GRNX202  143.0   0.97  14,327 lb pull      0 lb  0.000
      GRNX203  143.0   0.96   9,551 lb pull      0 lb  0.000
      GRNX204  143.0   0.95   4,775 lb pull      0 lb  0.000
      GRNX205  143.0   0.94            0 lb      0 lb  0.000

      """
    expect run_command("at in 1") == CommandResult { stdout: expected }
  })
}

test "a car may have a hyphen before its number, and a locomotive after it" with scenarios {
  file = TrainFile {
    run: "0 to 2",
    track: ["grade 0.5 to 1.5 1.5 percent"],
    locomotives: [Unit { id: "301-1" }],
    blocks: ["destination Elevator #2", "cars 143 tons 60 ft GRNX-201 grnx202A"],
  }

  with_file(file, () => {
    expected = """
      With its head at MP 1.00, the train holds 25.0 mph, with its locomotives pulling 14,870 lb.

      Vehicle    Tons  At MP   Rear coupler  Sideways    L/V
      301-1     184.0   0.99  9,070 lb pull      0 lb  0.000
      GRNX-201  143.0   0.98  4,535 lb pull      0 lb  0.000
      grnx202A  143.0   0.97           0 lb      0 lb  0.000

      """
    expect run_command("at in 1") == CommandResult { stdout: expected }
  })
}

test "`at` takes both ends of the run, and nothing beyond them" with scenarios {
  with_file(TrainFile { ..small, run: each("1 to 2", "2 to 1") }, () => {
    codes = ["0.99", "1", "2", "2.01"].map(milepost => run_command("at in {milepost}").exit_code)
    expect codes == [2, 0, 0, 2]
  })
}

test "`--proposed` shows the entered order when that's kept to save a trip" with scenarios {
  with_file(two_hills, () => {
    expected = """
      With its head at MP 1.41, the train holds 16.2 mph, with its locomotives pulling 37,854 lb.

      Vehicle   Tons  At MP    Rear coupler  Sideways    L/V
      PSL301   130.0   1.40  32,976 lb pull      0 lb  0.000
      COOP101  131.5   1.39  28,044 lb pull      0 lb  0.000
      COOP102  131.5   1.38  23,111 lb pull      0 lb  0.000
      COOP103  131.5   1.37  18,179 lb pull      0 lb  0.000
      COOP104  131.5   1.36  13,246 lb pull      0 lb  0.000
      PSLX105   31.5   1.35  11,990 lb pull      0 lb  0.000
      PSLX106   31.5   1.34  10,733 lb pull      0 lb  0.000
      PSLX107   31.5   1.32   9,477 lb pull      0 lb  0.000
      GRNX108  143.0   1.31   4,122 lb pull      0 lb  0.000
      GRNX109  143.0   1.30     414 lb pull      0 lb  0.000
      GRNX110  143.0   1.29     207 lb pull      0 lb  0.000
      GRNX111  143.0   1.28            0 lb      0 lb  0.000

      """
    expect run_command("at in 1.41 --proposed") == CommandResult { stdout: expected }
    expect run_command("csv in --proposed") == run_command("csv in")
  })
}

test "`at` shows the train that's there, and both trains at a stop" with scenarios {
  (milepost, trains) = each(
    ("1.00", "PSL301 PSLX101, PSL301 GRNX201 GRNX202"),
    ("1.01", "PSL301 PSLX101, PSL301 PSLX101 GRNX201 GRNX202, PSL301 GRNX201 GRNX202"),
    ("1.02", "PSL301 PSLX101 GRNX201 GRNX202, PSL301 GRNX201 GRNX202"),
    ("1.04", "PSL301"),
  )

  with_file(every_step, () => {
    printed = run_command("at in {milepost}").stdout
    tables = printed.split_text("\n\n").filter(part => part.starts_with("Vehicle"))
    ids = tables.map(rows => rows.lines()[1..].map(row => row.cut(' ').0).join(" "))
    expect ids.join(", ") == trains
  })
}

test "`at --proposed` shows the arriving and the leaving train in the plan's order" with scenarios {
  with_file(two_pick_ups, () => {
    expected = """
      With its head at MP 1.00, the train holds 25.0 mph, with its locomotives pulling 731 lb.

      Vehicle   Tons  At MP  Rear coupler  Sideways    L/V
      PSL301   184.0   0.99   451 lb pull      0 lb  0.000
      PSLX101   31.5   0.98   301 lb pull      0 lb  0.000
      PSLX102   31.5   0.97   150 lb pull      0 lb  0.000
      PSLX103   31.5   0.96          0 lb      0 lb  0.000

      With its head at MP 1.00, the train holds 25.0 mph, with its locomotives pulling 2,694 lb.

      Vehicle   Tons  At MP   Rear coupler  Sideways    L/V
      PSL301   184.0   0.99  2,413 lb pull      0 lb  0.000
      GRNX201  143.0   0.98  2,168 lb pull      0 lb  0.000
      GRNX202  143.0   0.97  1,923 lb pull      0 lb  0.000
      GRNX203  143.0   0.96  1,678 lb pull      0 lb  0.000
      GRNX204  143.0   0.95  1,432 lb pull      0 lb  0.000
      GRNX205  143.0   0.94  1,187 lb pull      0 lb  0.000
      GRNX206  143.0   0.92    942 lb pull      0 lb  0.000
      GRNX207  143.0   0.91    696 lb pull      0 lb  0.000
      GRNX208  143.0   0.90    451 lb pull      0 lb  0.000
      PSLX101   31.5   0.89    301 lb pull      0 lb  0.000
      PSLX102   31.5   0.88    150 lb pull      0 lb  0.000
      PSLX103   31.5   0.87           0 lb      0 lb  0.000

      """
    expect run_command("at in 1 --proposed") == CommandResult { stdout: expected }
  })
}

test "`at` shows every leg that has the milepost" with scenarios {
  with_file(set_out_near_the_start, () => {
    expected = """
      With its head at MP 4.99, the train holds 25.0 mph, with its locomotives pulling 7,943 lb.

      Vehicle   Tons  At MP   Rear coupler  Sideways    L/V
      PSL301   184.0   5.00  3,983 lb pull      0 lb  0.000
      PSLX101   31.5   5.01  3,203 lb pull      0 lb  0.000
      PSLX102   31.5   5.02  2,422 lb pull      0 lb  0.000
      PSLX103   31.5   5.03  1,642 lb pull      0 lb  0.000
      PSLX104   31.5   5.04    861 lb pull      0 lb  0.000
      GRNX201  143.0   5.05    245 lb pull      0 lb  0.000
      GRNX202  143.0   5.07           0 lb      0 lb  0.000

      With its head at MP 4.99, the train holds 25.0 mph, with its locomotives pulling 13,036 lb.

      Vehicle   Tons  At MP   Rear coupler  Sideways    L/V
      PSL301   184.0   5.00  9,076 lb pull      0 lb  0.000
      COOP301  131.5   5.01  6,210 lb pull      0 lb  0.000
      GRNX201  143.0   5.02  3,105 lb pull      0 lb  0.000
      GRNX202  143.0   5.03           0 lb      0 lb  0.000

      """
    expect run_command("at in 4.99") == CommandResult { stdout: expected }
  })
}

test "`at` takes a milepost behind the run's start just if that order's leg has it" with scenarios {
  with_file(set_out_near_the_start, () => {
    codes =
      ["4.94", "4.95", "5.02", "5.03", "5.06"].map(post => run_command("at in {post}").exit_code)
    expect codes == [2, 0, 0, 2, 2]
    expect run_command("at in 5.03") == refused("MP 5.03 isn't on the run from MP 5.00 to MP 4.95")
  })
}

test "`at` refuses a milepost behind the start if the set-out is at the rear" with scenarios {
  file = TrainFile {
    ..branch_line,
    run: "1 to 2",
    track: ["grade 0.5 to 1.5 1 percent"],
    blocks: [
      "destination Harlan Elevator",
      loads(201, 203),
      "destination Bell Siding",
      "set-out 1.02",
      empties(101, 106),
    ],
  }

  with_file(file, () => {
    expect run_command("at in 0.99") == refused("MP 0.99 isn't on the run from MP 1.00 to MP 2.00")
  })
}

test "`at --proposed` begins each leg where the proposed order's cars stand" with scenarios {
  // Only the proposed order has Harlan's 120 ft ahead of the empty.
  with_file(TrainFile { ..small, run: "0.99 to 2" }.under("Harlan", ["set-out 1"]), () => {
    expect run_command("at in 0.97").exit_code == 2
    rows = run_command("at in 0.97 --proposed").stdout
    expect rows.lines()[3..].map(row => row.first_bytes(2)) == ["L1", "E1"]
    expect run_command("at in 0.96 --proposed").exit_code == 2
  })
}
