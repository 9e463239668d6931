// The rows and columns that `csv` prints.
import server/scenarios { CommandResult, run_command, write_file }
import /src/main { with_file }
import ./train_files { TrainFile, every_step, set_out_near_the_start, small, stalling }

test "`csv` has a row for each position, in the order of the run" with scenarios {
  with_file(small, () => {
    rows = run_command("csv in").stdout
    expect rows.lines().size == 1 + 201
    expect rows.lines()[0]
      == "head milepost,mph,faults,worst L/V,lb ahead of E1,lb ahead of G1,lb ahead of G2"
    expect rows.lines()[101] == "1.00,10.0,coupler sideways,0.024,11218,9914,4957"
    expect run_command("csv in --proposed").stdout.contains("G1,lb ahead of G2,lb ahead of E1\n")

    // Going the other way, the hill is downhill.
    write_file("in", TrainFile { ..small, run: "1.3 to 0" }.text())
    expect run_command("csv in").stdout.lines()[1] == "1.30,10.0,,0.000,-8582,-7686,-3843"
  })
}

test "`csv` marks every position of a stall" with scenarios {
  with_file(stalling, () => {
    stalls = run_command("csv in").stdout
      .lines()
      .filter(row => row.contains(",0.0,stall,"))
      .map(row => row.first_bytes(4).to_float())
    expect stalls.size == 96 and stalls[0] == 0.55 and stalls[95] == 1.5
  })
}

test "`csv` has each leg's rows, and no force for a car that isn't aboard" with scenarios {
  with_file(every_step, () => {
    expected = """
      head milepost,mph,faults,worst L/V,lb ahead of PSLX101,lb ahead of GRNX201,lb ahead of GRNX202
      1.00,25.0,,0.000,780,,
      1.01,25.0,,0.000,780,,
      1.01,25.0,,0.000,6991,6210,3105
      1.02,25.0,,0.000,6991,6210,3105
      1.00,25.0,,0.000,,6210,3105
      1.01,25.0,,0.000,,6210,3105
      1.02,25.0,,0.000,,6210,3105
      1.03,25.0,,0.000,,6210,3105
      1.03,25.0,,0.000,,,
      1.04,25.0,,0.000,,,

      """
    expect run_command("csv in") == CommandResult { stdout: expected }
  })
}

test "`csv` has a leg's rows from where it begins, even behind the run's start" with scenarios {
  with_file(set_out_near_the_start, () => {
    expected = """
      head milepost,mph,faults,worst L/V,lb ahead of COOP301,lb ahead of PSLX101,lb ahead of PSLX102,lb ahead of PSLX103,lb ahead of PSLX104,lb ahead of GRNX201,lb ahead of GRNX202
      5.00,25.0,,0.000,,3139,2359,1578,798,490,245
      4.99,25.0,,0.000,,3983,3203,2422,1642,861,245
      4.98,25.0,,0.000,,6500,5720,4939,4159,3378,273
      5.02,25.0,,0.000,4852,,,,,1986,245
      5.01,25.0,,0.000,7369,,,,,4503,1398
      5.00,25.0,,0.000,9076,,,,,6210,3105
      4.99,25.0,,0.000,9076,,,,,6210,3105
      4.98,25.0,,0.000,9076,,,,,6210,3105
      4.97,25.0,,0.000,7416,,,,,6210,3105
      4.96,25.0,,0.000,4949,,,,,4713,3105
      4.95,25.0,,0.000,2432,,,,,2196,1951

      """
    expect run_command("csv in") == CommandResult { stdout: expected }
  })
}
