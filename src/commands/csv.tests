// The rows and columns that `csv` prints.
import server/scenarios { CommandResult, run_command, write_file }
import /src/main { with_file }
import ./train_files {
  TrainFile, Unit, branch_line, empties, every_step, loads, set_out_near_the_start, small, stalling,
}

test "`csv` has a row for each position, in the order of the run" with scenarios {
  with_file(small, () => {
    rows = run_command("csv in").stdout
    expect rows.lines().size == 1 + 201
    expect rows.lines()[0]
      == "head milepost,mph,faults,worst L/V,lb ahead of E1,lb ahead of G1,lb ahead of G2"
    expect rows.lines()[101] == "1.00,10.0,coupler sideways,0.024,11218,9914,4957"
    expect run_command("csv in --proposed").stdout.contains("G1,lb ahead of G2,lb ahead of E1\n")

    // Going the other way, the hill is downhill.
    write_file("in", TrainFile { ..small, run: "1.3 to 0" }.text())
    expect run_command("csv in").stdout.lines()[1] == "1.30,10.0,,0.000,-8582,-7686,-3843"
  })
}

test "`csv` marks every position of a stall" with scenarios {
  with_file(stalling, () => {
    stalls = run_command("csv in").stdout
      .lines()
      .filter(row => row.contains(",0.0,stall,"))
      .map(row => row.first_bytes(4).to_float())
    expect stalls.size == 96 and stalls[0] == 0.55 and stalls[95] == 1.5
  })
}

test "`csv` has each leg's rows, and no force for a car that isn't aboard" with scenarios {
  with_file(every_step, () => {
    expected = """
      head milepost,mph,faults,worst L/V,lb ahead of PSLX101,lb ahead of GRNX201,lb ahead of GRNX202
      1.00,25.0,,0.000,780,,
      1.01,25.0,,0.000,780,,
      1.01,25.0,,0.000,6991,6210,3105
      1.02,25.0,,0.000,6991,6210,3105
      1.00,25.0,,0.000,,6210,3105
      1.01,25.0,,0.000,,6210,3105
      1.02,25.0,,0.000,,6210,3105
      1.03,25.0,,0.000,,6210,3105
      1.03,25.0,,0.000,,,
      1.04,25.0,,0.000,,,

      """
    expect run_command("csv in") == CommandResult { stdout: expected }
  })
}

test "`csv` has a leg's rows from where it begins, even behind the run's start" with scenarios {
  with_file(set_out_near_the_start, () => {
    expected = """
      head milepost,mph,faults,worst L/V,lb ahead of COOP301,lb ahead of PSLX101,lb ahead of PSLX102,lb ahead of PSLX103,lb ahead of PSLX104,lb ahead of GRNX201,lb ahead of GRNX202
      5.00,25.0,,0.000,,3139,2359,1578,798,490,245
      4.99,25.0,,0.000,,3983,3203,2422,1642,861,245
      4.98,25.0,,0.000,,6500,5720,4939,4159,3378,273
      5.02,25.0,,0.000,4852,,,,,1986,245
      5.01,25.0,,0.000,7369,,,,,4503,1398
      5.00,25.0,,0.000,9076,,,,,6210,3105
      4.99,25.0,,0.000,9076,,,,,6210,3105
      4.98,25.0,,0.000,9076,,,,,6210,3105
      4.97,25.0,,0.000,7416,,,,,6210,3105
      4.96,25.0,,0.000,4949,,,,,4713,3105
      4.95,25.0,,0.000,2432,,,,,2196,1951

      """
    expect run_command("csv in") == CommandResult { stdout: expected }
  })
}

test "`csv --proposed` has the proposed order's columns, faults and legs" with scenarios {
  file = TrainFile {
    ..branch_line,
    run: "1 to 1.08",
    coupler_strength: 24_000,
    sideways_limit: 0.012,
    track: ["grade 0.5 to 1.06 2 percent", "curve 1 to 1.04 10 degrees"],
    locomotives: [Unit { feet: 69, pull: 33_000 }],
    blocks: [
      "destination Bell Siding",
      empties(101, 102),
      "destination Harlan Elevator",
      "set-out 1.05",
      loads(201, 204),
    ],
  }

  with_file(file, () => {
    expected = """
      head milepost,mph,faults,worst L/V,lb ahead of GRNX201,lb ahead of GRNX202,lb ahead of GRNX203,lb ahead of GRNX204,lb ahead of PSLX101,lb ahead of PSLX102
      1.00,0.0,stall coupler,0.000,25633,19888,14144,8400,2655,1327
      1.01,0.0,stall coupler,0.007,24760,19212,13664,8116,2568,1284
      1.02,0.0,stall coupler,0.009,24648,18585,13220,7854,2488,1244
      1.03,0.0,stall coupler,0.010,24874,18540,12791,7601,2411,1205
      1.04,0.0,stall coupler,0.010,25100,18942,12784,7347,2333,1166
      1.05,0.0,stall coupler,0.010,26201,20022,13843,7664,2343,1171
      1.00,25.0,,0.000,,,,,2821,1410
      1.01,25.0,,0.001,,,,,2821,1410
      1.02,25.0,,0.004,,,,,2974,1410
      1.03,25.0,,0.006,,,,,3196,1533
      1.04,25.0,,0.006,,,,,3325,1662
      1.05,25.0,,0.006,,,,,3325,1662
      1.06,25.0,,0.003,,,,,3171,1662
      1.07,25.0,,0.002,,,,,2949,1538
      1.08,25.0,,0.000,,,,,2052,1410

      """
    expect run_command("csv in --proposed") == CommandResult { stdout: expected }
  })
}
