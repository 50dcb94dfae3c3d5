// How the worker talks to the desk. Every line goes to standard output, and an alert is also added
// to alerts.log in the desk's folder.
import io
import queue
import tasks
import ./notice { Notice }

// The lines that are waiting for `print_lines`, so that a paused terminal holds up nothing else.
pub shared port Unprinted = queue.Queue<Text> { handle }

fn unprinted(take request: queue.Request<Text>) -> queue.Response<Text> {
  Unprinted.handle(request)
}

fn print_later(take line: Text) {
  if not queue.try_put(unprinted, line) { panic("no line comes after the queue is closed") }
}

// Prints each line as it comes, until it's canceled. One that can't be printed is dropped, since
// the log and `status` still have all that matters.
pub fn print_lines() {
  while queue.pop(unprinted) is :ok(line) {
    io.write_stdout(line) catch _ {}
  }
}

// After a stop, prints the lines that are left, or as many as it can in this time.
pub fn print_last_lines(time_limit: Duration) {
  queue.close(unprinted)
  tasks.uncanceled(time_limit, () => print_lines())
}

pub type Reporter {
  folder: Path,
  unlogged: Text = "",
  // Notices that are offered again while the log can't be written aren't repeated.
  taken: List<Notice> = [],
}

pub fn Reporter.new(folder: Path) -> Reporter { Reporter { folder } }

pub fn inform(message: Str) { print_later("{Clock.now()} {message}\n") }

pub fn Reporter.alert(edit self, message: Str) {
  line = "{Clock.now()} ALERT {message}\n"
  @unlogged.add(line)
  print_later(line)
}

// Reports these notices. If it succeeds, their alerts and all earlier ones are safely in the log.
pub fn Reporter.announce(edit self, notices: [Notice], lock_wait: Duration) {
  for news in notices {
    if @taken.has(news) { continue }
    @taken.push(news)
    if notice.is_alert(news) { @alert(news.message()) } else { inform(news.message()) }
  }

  if not @unlogged.is_empty() {
    io.append_lines("{@folder}/alerts.log", @unlogged, wait: lock_wait)
    @unlogged.clear()
  }

  @taken.clear()
}
