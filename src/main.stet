// The command line. README.md describes each command.
import cli
import io
import ./plan
import ./status
import ./store

// Moves newspaper pages through copy, picture and proof, and prints each edition at its cutoff.
data Options { command: Command }

type Command =
  | submit(desk: cli.File, plan: cli.File)  // replace the plan that's kept in the folder DESK
  | status(desk: cli.File)                  // show where each edition and page stands

Options is cli.Cli { command as "COMMAND" }

fn submit(folder: Path, plan_file: Path) {
  new_plan = plan.parse(io.read(plan_file))
  io.make_folders(folder)
  _ = store.change(folder, [:submitted(new_plan)])
}

fn show_status(folder: Path) {
  var state = store.load(folder)
  state.apply(:time_passed, Clock.now())  // A cutoff counts even if no worker has saved it yet.
  io.write_stdout(status.report(state))
}

fn run(command: Command) {
  match command {
    :submit(desk, plan_file) => submit(desk.path(), plan_file.path())
    :status(desk) => show_status(desk.path())
  }
}

fn main() -> u8 {
  options = cli.read<Options>("page-runner") catch e { return cli.report(e) }
  run(options.command) catch e { return io.report(1, "page-runner: {e}") }
  0
}
