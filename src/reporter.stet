// How the worker talks to the desk. Every line goes to standard output, and an alert is also added
// to alerts.log in the desk's folder.
import io
import tasks
import ./notice { Notice }

// A paused terminal, or a lock that's held on the log, mustn't hold up the editions.
const longest_wait = 1s

pub type Reporter {
  folder: Path,
  unprinted: Text = "",
  unlogged: Text = "",
  // Notices that are offered again while the log can't be written aren't repeated.
  taken: List<Notice> = [],
}

pub fn Reporter.new(folder: Path) -> Reporter { Reporter { folder } }

pub fn Reporter.inform(edit self, message: Str) { @unprinted.add("{Clock.now()} {message}\n") }

pub fn Reporter.alert(edit self, message: Str) {
  line = "{Clock.now()} ALERT {message}\n"
  @unprinted.add(line)
  @unlogged.add(line)
}

// Writes out these notices and all earlier lines. If it succeeds, the alerts are safely in the log.
pub fn Reporter.announce(edit self, notices: [Notice]) {
  for news in notices {
    if @taken.has(news) { continue }
    @taken.push(news)
    if notice.is_alert(news) { @alert(news.message()) } else { @inform(news.message()) }
  }

  @print()
  if not @unlogged.is_empty() {
    io.append_lines("{@folder}/alerts.log", @unlogged, wait: longest_wait)
    @unlogged.clear()
  }

  @taken.clear()
}

// Lines that can't be printed are dropped. The log and `status` still have all that matters.
pub fn Reporter.print(edit self) {
  if @unprinted.is_empty() { return }
  tasks.uncanceled(longest_wait, () => io.write_stdout(@unprinted)) catch _ {}
  @unprinted.clear()
}
