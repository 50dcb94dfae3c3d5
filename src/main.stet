// The command line. README.md describes each command.
import cli
import client
import error
import io
import settings
import sockets
import tasks
import unix { Process }
import web
import ./locked_folder { LockedFolder }
import ./paper { Event }
import ./plan
import ./printer { Printer }
import ./production { Production }
import ./reporter
import ./service
import ./status
import ./store
import ./worker { Services }

// The saved paper only changes through the store, and the services are only called by `ask`.
claim never uses files except [
  files.read,
  io.make_folders,
  io.lock,
  store.change_checked,
  store.load_settled,
  reporter.Reporter.write_log,
]

claim never uses web.Http.send except [service.ask]

// Only a call that the worker has started goes to the printer.
claim never uses printer.Printer.deliver except [worker.Services.make]

// Moves newspaper pages through copy, picture and proof, and prints each edition at its cutoff.
data Options { command: Command }

type Command =
  // replace the plan that's kept in the folder DESK
  | submit(desk: cli.File, plan: cli.File, Submit)
  | run(desk: cli.File, Limits)  // work on that plan until stopped
  | status(desk: cli.File)       // show where each edition and page stands
  | outlook(desk: cli.File)      // show what each open edition's cutoff would do now
  // send an edition that the printer refused again
  | resend(desk: cli.File, edition: Text)

data Submit {
  dry_run: Bool,  // show what would happen, and change nothing
  force: Bool,    // even if it cancels a closing edition, or leaves one without a page
}

data Limits {
  jobs: Jobs = 8,          // how many calls to the production service to make at once
  timeout: Timeout = 20s,  // how long to wait for each call
}

type Jobs = Int where it >= 1
type Timeout = Duration where it > 0s, "must be more than 0s"

Options is cli.Cli { command as "COMMAND" }
Submit is cli.Cli
Limits is cli.Cli { timeout as "--timeout DURATION" }

fn submit(folder: Path, plan_file: Path, options: Submit) {
  claim if options.dry_run { store.change never called and io.make_folders never called }
  claim never uses files except [files.read, io.make_folders, store.change]

  events = [Event.submitted(plan.parse(io.read(plan_file)), options.force)]
  made = if options.dry_run {
    store.preview(folder, events)
  } else {
    // A first plan that's refused mustn't leave a folder behind.
    if not io.exists(folder) { _ = store.preview(folder, events) }
    io.make_folders(folder)
    store.change(folder, events)
  }

  io.write_stdout(status.cancellations(made.canceled) + status.outlooks(made.state)) catch e {
    fail error.other("the plan was accepted, but the output was lost: {e}")
  }
}

fn resend(folder: Path, name: Str) {
  // The desk is only told once it's saved, and the sending is left to the worker.
  claim before io.write_stdout(_) {
    any store.change(_, events) returned _ { events == [Event.resent(name)] }
  }

  claim never uses web.Http.send

  store.check_usable(folder)  // A folder that isn't there has no turn to wait for.
  _ = store.change(folder, [Event.resent(name)])
  io.write_stdout("edition {name} will be sent again\n") catch e {
    fail error.other("edition {name} will be sent again, but the output was lost: {e}")
  }
}

fn connect(timeout: Duration) -> Services {
  production_url = settings.url("PRODUCTION_URL") else fail error.other("PRODUCTION_URL isn't set")
  var production_api = web.Client { site: web.site(production_url), timeout }
  if settings.has("PRODUCTION_TOKEN") {
    production_api.auth = web.bearer_from_env("PRODUCTION_TOKEN", production_url)
  }

  printer_url = settings.url("PRINTER_URL") else fail error.other("PRINTER_URL isn't set")
  var printer_api = web.Client { site: web.site(printer_url), timeout }
  if settings.has("PRINTER_TOKEN") {
    printer_api.auth = web.bearer_from_env("PRINTER_TOKEN", printer_url)
  }

  Services { production: Production { api: production_api }, printer: Printer { api: printer_api } }
}

// Enough for the runtime, the desk's folder and the deliveries.
const spare_files = 64

// Each call holds a file open. If stalled ones could take them all, no cutoff could be saved.
fn check_room_for(jobs: Jobs) {
  if Process.resource_limit(:files) is :ok(limit, _) and jobs > limit - spare_files {
    fail error.other("--jobs must be at least {spare_files} below the limit on open files, {limit}")
  }
}

fn run_worker(folder: Path, limits: Limits) -> u8 {
  // A failure that escaped would end the program by the signal, which looks like a clean stop.
  claim sockets.until_signal never failed

  check_room_for(limits.jobs)
  services = connect(limits.timeout)
  grace = limits.timeout + worker.last_save_limit
  (exit_code, _) = sockets.until_signal([:int, :term, :hup], grace, () => {
    work(folder, services, limits.jobs) catch e { return report_failure("{e}") }
    0
  })

  exit_code
}

fn work(folder: Path, services: Services, jobs: Jobs) {
  locked = tasks.uncanceled(forever, () => LockedFolder.new(folder))

  // The worker reports failed calls itself.
  with Http = client.new_pool(quiet: true) { worker.run(locked, services, jobs) }
}

fn run(command: Command) -> u8 {
  match command {
    :submit(desk, plan_file, options) => submit(desk.path(), plan_file.path(), options)
    :run(desk, limits) => return run_worker(desk.path(), limits)
    :status(desk) => io.write_stdout(status.report(store.load_settled(desk.path())))
    :outlook(desk) => io.write_stdout(status.outlooks(store.load_current(desk.path())))
    :resend(desk, name) => resend(desk.path(), name)
  }

  0
}

fn report_failure(reason: LogLine) -> u8 { io.report(1, "page-runner: {reason}") }

fn main() -> u8 {
  options = cli.read<Options>("page-runner") catch e { return cli.report(e) }
  run(options.command) catch e { report_failure("{e}") }
}
