// How the worker talks to the desk. Every line goes to standard output, and an alert is also added
// to alerts.log in the desk's folder.
import io
import queue
import tasks
import ./notice { Notice }

// The lines that are waiting for `print_lines`, so that a paused terminal holds up nothing else.
pub shared port Unprinted = queue.Queue<Text> { handle }

fn unprinted(take request: queue.Request<Text>) -> queue.Response<Text> {
  Unprinted.handle(request)
}

fn print_later(take line: Text) {
  if not queue.try_put(unprinted, line) { panic("no line comes after the queue is closed") }
}

// Prints each line as it comes, until it's canceled. One that can't be printed is dropped, since
// the log and `status` still have all that matters.
pub fn print_lines() {
  while queue.pop(unprinted) is :ok(line) {
    io.write_stdout(line) catch _ {}
  }
}

// After a stop, prints the lines that are left, or as many as it can in this time.
pub fn print_last_lines(time_limit: Duration) {
  queue.close(unprinted)
  tasks.uncanceled(time_limit, () => print_lines())
}

pub type Reporter {
  folder: Path,
  unlogged: Text = "",
  is_log_failing: Bool = false,
  // The notices that were last offered, if the log couldn't be written then.
  taken: List<Notice> = [],
}

pub fn Reporter.new(folder: Path) -> Reporter { Reporter { folder } }

pub fn inform(message: Str) { print_later("{Clock.now()} {message}\n") }

pub fn Reporter.alert(edit self, message: Str) {
  line = "{Clock.now()} ALERT {message}\n"
  @unlogged.add(line)
  print_later(line)
}

// Reports these notices. If it succeeds, their alerts and all earlier ones are safely in the log.
// Otherwise they're offered again, with any new ones after them.
pub fn Reporter.announce(edit self, notices: [Notice], lock_wait: Duration) {
  claim if succeeds { @unlogged.is_empty() and Reporter.write_log returned _ }

  for at, news in notices {
    // A notice is known by its position, since a new one can be the same as an old one.
    if @taken.get(at) == news { continue }
    if notice.is_alert(news) { @alert(news.message()) } else { inform(news.message()) }
  }

  @taken = copy notices
  @write_log(lock_wait)
  @taken.clear()
}

pub fn Reporter.write_log(edit self, lock_wait: Duration) {
  // An alert is kept until it's in the log.
  claim if succeeds { @unlogged.is_empty() } else { @unlogged == old @unlogged }
  claim if succeeds and not (old @unlogged).is_empty() {
    any io.append_lines(_, lines, _, _) returned _ { lines == (old @unlogged).bytes }
  }

  if @unlogged.is_empty() { return }
  io.append_lines("{@folder}/alerts.log", @unlogged, wait: lock_wait) catch e {
    // This alert is only printed, since it would be stale by the time that the log could take it.
    if not @is_log_failing and not tasks.is_canceled() {
      inform("ALERT can't add to the log, and will keep trying: {e}")
      @is_log_failing = true
    }

    fail e
  }

  @unlogged.clear()
  @is_log_failing = false
}
