// The desk's side of the tests that run the real main: the helpers that several subjects share.
import codec
import io
import server/scenarios {
  CommandResult, HostProcess, Peers, main_host, read_file, read_file_bytes, run_command,
  start_command, wait, write_file,
}
import ./fakes { Newsroom }
import ./plan_text { plan_of }

with Peers = Newsroom {}

// ## What the commands say

pub fn printed_lines(lines: [Text]) -> CommandResult {
  CommandResult { stdout: lines.map(line => "{line}\n").join("") }
}

pub fn refusal(message: Str) -> CommandResult {
  CommandResult { exit_code: 1, stderr: "page-runner: {message}\n" }
}

pub const no_plan_refusal = refusal("no plan has been submitted to that folder")
pub const damage_refusal = refusal("the folder's saved state can't be read")

pub fn guard_refusal(name: Str, harm: Str) -> CommandResult {
  refusal("edition {name} is closing, and this plan would {harm} (use --force)")
}

pub fn would_block(name: Str, pages: Str) -> Text {
  "edition {name} would be blocked: no complete page or approved fallback for {pages}"
}

// ## Submitting a plan

pub fn try_submit(plan: Str, options: Str = "") -> CommandResult {
  write_file("plan.json", plan)
  run_command("submit desk plan.json {options}")
}

pub fn submit_plan(editions: [Text], pages: [Text]) {
  submitted = try_submit(plan_of(editions, pages))
  expect submitted == CommandResult { stdout: submitted.stdout }
  expect submitted.stdout.lines().all(
    line => line.words().list() is ["edition", _, "would", ..] | ["edition", _, "is", "canceled"]
  )
}

// Submits the plan after a dry run, which has to say the same. Only an accepted plan may change the
// folder, so no worker can be running.
pub fn rehearse_and_submit(plan: Str, options: Str = "") -> CommandResult {
  before = desk_files()
  rehearsed = try_submit(plan, "--dry-run {options}")
  expect desk_files() == before
  expect try_submit(plan, options) == rehearsed
  expect rehearsed.exit_code == 0 or desk_files() == before
  rehearsed
}

// ## Reading the status

pub fn shown_status() -> Text { run_command("status desk").stdout }

pub fn city_status() -> Text? {
  shown_status().lines().first_where(line => line.starts_with("edition city:"))
}

pub fn is_complete(page: Str) -> Bool { shown_status().lines().has("page {page}: complete") }

// ## Running the worker

pub fn stop(process: HostProcess) {
  process.signal(:term)
  expect process.wait_for_exit(30s) == 0
}

// Runs the worker for this long, and stops it cleanly. Returns what it said.
pub fn work_for(time: Duration, command: Str = "run desk") -> List<Text> {
  process = start_command(command)
  wait(time)
  stop(process)
  messages(process.stdout())
}

// Runs the worker for this long, in a simulation that tries each fault in turn. It may end any way.
pub fn work_through_faults(time: Duration) {
  simulate(() => {
    process = start_command("run desk")
    wait(time)
    process.signal(:term)
    _ = process.wait_for_exit(1m)
  })
}

pub fn call_count(stage_and_page: Str) -> Int {
  Peers.stage_calls.count(call => call == stage_and_page)
}

// ## What the worker says

pub const unusable_folder = "ALERT can't use the desk's folder, and will keep trying"
pub const damage_alert = "{unusable_folder}: the folder's saved state can't be read"
pub const typo_alert = `ALERT page front was rejected at proof: "a typo"`
pub const no_plates_alert = `ALERT the printer refused edition city: "no plates"`

// Returns the lines without their times.
pub fn messages(output: Str) -> List<Text> {
  output.lines().map(line => "{line.cut(' ').1 else ""}")
}

pub fn alerts() -> List<Text> { messages(read_file("desk/alerts.log") else "") }

// ## The desk's folder

// Returns the name and the bytes of each file in the desk's folder, or none if there's no folder.
pub fn desk_files() -> List<(Text, List<u8>?)>? {
  if not main_host().run_function(() => io.exists("desk")) { return none }
  names = main_host().run_function(() => io.list_names("desk"))
  names.map(name => (name, read_file_bytes("desk/{name}")))
}

// Keeps the worker out of alerts.log until the lock is dropped.
pub fn lock_log() -> io.Lock { main_host().run_function(() => io.lock("desk/alerts.log")) }

// Puts a state that an older program saved in the desk's folder.
pub fn restore_state(base64: Str) {
  saved = codec.from_base64(base64.replace("\n", "")) else panic("it's base64")
  write_file("desk/state", saved)
}
