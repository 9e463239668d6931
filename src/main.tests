// These tests run the real main on a simulated machine. Those in commands/ do too, by behavior.
import server/scenarios { CommandResult, run_command, start_command, write_file }
import ./commands/train_files { TrainFile, small }

// Runs the scene on a machine whose file `in` has this text.
pub fn with_text(text: Str, scene: fn()) {
  scenarios.run(main, autostart: false, () => {
    write_file("in", text)
    scene()
  })
}

pub fn with_file(file: TrainFile, scene: fn()) { with_text(file.text(), scene) }

pub fn refused(message: Str) -> CommandResult {
  CommandResult { exit_code: 2, stderr: "couplers: {message}\n" }
}

test "lost output exits with 3" with scenarios {
  with_file(small, () => {
    process = start_command(each("plan in", "plan in --brief", "at in 1", "csv in"))
    process.close_output()
    expect process.wait_for_exit(1m) == 3
  })
}

test "the help mentions `--brief`" with scenarios {
  with_text("", () => {
    expect run_command(each("--help", "plan --help")).stdout.contains("--brief")
  })
}
