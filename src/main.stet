// The command line. Only this module reads files or prints.
import cli
import io
import system
import ./forces
import ./input/job_file
import ./job { Job }
import ./plan { Plan }
import ./report
import ./track { Milepost }
import ./train { Block }

// Works out the coupler forces in a freight train, along its line.
type Command =
  // check the train along its whole run, and propose a better order (--brief for the crew)
  | plan(file: cli.File, Sheet)
  | at(file: cli.File, milepost: Milepost, Order)  // show every coupler at one position
  | csv(file: cli.File, Order)                     // print every coupler's force at every position

data Sheet {
  brief: Bool,  // leave out the legs, speeds, forces and broken limits, but not the stalls
}

data Order {
  proposed: Bool,  // use the proposed order, and not the one entered
}

Command is cli.Cli
Sheet is cli.Cli
Order is cli.Cli

type Failure = bad_input(Text) | lost_output(Text)

fn load(file: cli.File) -> Job {
  claim if succeeds {
    any io.read_text(_, _) returned text { job_file.parse(text) == result }
  }

  text = io.read_text(file.path()) catch e { fail Failure.bad_input(e.unquoted()) }
  job_file.parse(text) catch e {
    place = if e.line_number is some(number) { "{file}:{number}" } else { "{file}" }
    fail Failure.bad_input("{place}: {e.message}")
  }
}

fn print(text: Str) {
  io.write_stdout(text) catch e { fail Failure.lost_output("the output is incomplete: {e}") }
}

fn Order.blocks(self, entered: Job) -> List<Block> {
  // `--proposed` shows the train that the plan lists.
  claim result == if @proposed { Plan(entered).proposal.blocks } else { entered.blocks }

  if @proposed { plan.proposed_blocks(entered) } else { entered.blocks }
}

fn show_position(entered: Job, head: Milepost, order: Order) {
  trip = entered.line.run
  off_the_run = Failure.bad_input("MP {head} isn't on the run from MP {trip.from} to MP {trip.to}")

  // Finding the proposed order can be slow, so a milepost that no order reaches is refused first.
  if not entered.might_reach(head) { fail off_the_run }
  print(forces.at_milepost(entered, order.blocks(entered), head) else fail off_the_run)
}

fn show_csv(entered: Job, order: Order) {
  forces.write_csv(entered, order.blocks(entered), rows => print(rows))
}

// Returns true if the proposed train passes.
fn show_plan(entered: Job, is_brief: Bool) -> Bool {
  claim if succeeds { result == Plan(entered).proposed.passes() }
  claim if succeeds {
    io.printed() == report.lines(entered, Plan(entered), is_brief).join("\n") + "\n"
  }

  planned = Plan(entered)
  print(report.lines(entered, planned, is_brief).join("\n") + "\n")
  planned.proposed.passes()
}

fn run(command: Command) -> u8 {
  // `plan` exits with 0 exactly when the proposed train passes, and it plans the job that was read.
  // That's so with `--brief` or without it.
  claim if succeeds and command is :plan(_, _) {
    any load(_) returned entered {
      result == if Plan(entered).proposed.passes() { 0 } else { 1 }
    }
  }

  match command {
    :plan(file, sheet) => if not show_plan(load(file), sheet.brief) { return 1 }
    :at(file, milepost, order) => show_position(load(file), milepost, order)
    :csv(file, order) => show_csv(load(file), order)
  }

  0
}

fn main() -> u8 {
  command = cli.read<Command>("couplers") catch e { return cli.report(e) }
  run(command) catch failure {
    match failure {
      :bad_input(message) => io.report(2, "couplers: {system.unquoted_line(message)}")
      :lost_output(message) => io.report(3, "couplers: {system.unquoted_line(message)}")
    }
  }
}
