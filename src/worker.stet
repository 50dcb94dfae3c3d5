// The overnight loop. One task saves what has happened and decides what to call next, another
// prints, and each call runs in a task of its own. A call only starts from what has been saved.
import backoff
import io
import queue
import system
import tasks
import ./dispatcher { Dispatcher, troubled_after }
import ./locked_folder { LockedFolder, Taken }
import ./paper { Event, Paper }
import ./printer { Printer }
import ./production { Production }
import ./reporter { Reporter, Unprinted }
import ./schedule { Call }
import ./service { Setback }
import ./switchboard { OpenCalls, Switchboard }

// How often to look for a new plan, a cutoff or a retry, if no call ends sooner.
const poll_interval = 1s
const first_retry_delay = 1s
const longest_retry_delay = 15s

// How long the last save may take after a stop.
pub const last_save_limit = 15s

// How long a stop waits for a log that's locked, or for output that's paused.
const last_report_wait = 1s

pub data Services { production: Production, printer: Printer }

type Reply = answered(Call, Event) | failed(Call, Setback)

data Failure { call: Call, setback: Setback, at: MonotonicTime }

// The calls that are waiting for a task, and the replies that are waiting for the next round.
shared port Calls = queue.Queue<Call> { handle }
shared port Replies = queue.Queue<Reply> { handle }

fn calls(take request: queue.Request<Call>) -> queue.Response<Call> { Calls.handle(request) }
fn replies(take request: queue.Request<Reply>) -> queue.Response<Reply> { Replies.handle(request) }

type Worker {
  folder: LockedFolder,
  dispatcher: Dispatcher,
  reporter: Reporter,
  unsaved: List<Event> = [],
  // What a failure means depends on the plan, so these wait until the paper has been read.
  uncounted: List<Failure> = [],
}

// Works until it's canceled, and then saves the answers that have come. Fails if another
// worker takes over the folder's name.
pub fn run(take folder: LockedFolder, services: Services, jobs: Int) {
  var worker = Worker {
    reporter: Reporter.new(folder.path),
    dispatcher: Dispatcher.new(jobs),
    folder,
  }

  // Nothing here needs a limit of its own. The dispatcher limits the calls, and so their replies
  // and their tasks. `Unprinted` only grows while the output is paused, by a few lines for each
  // draft and edition.
  with Calls = queue.Queue<Call>.new(system.no_limit),
      Replies = queue.Queue<Reply>.new(system.no_limit),
      OpenCalls = Switchboard.new(),
      Unprinted = queue.Queue<Text>.new(system.no_limit) {
    {
      _ = tasks.all(
        () => worker.coordinate(),
        () => tasks.workers(
          max_tasks: tasks.unlimited,
          () => queue.pop(calls),
          call => services.answer(call),
        ),
        () => reporter.print_lines(),
      )
      tasks.uncanceled(last_save_limit, () => worker.wind_up())
    } catch e {
      reporter.print_last_lines(last_report_wait)
      fail e
    }

    reporter.print_last_lines(last_report_wait)
  }
}

fn Services.answer(self, call: Call) {
  ended = match call {
    :stage(_, _) => switchboard.until_hung_up(call, () => @reply_to(call))
    :delivery(_, _, _) => @reply_to(call)
  }

  reply = ended else return
  if not queue.try_put(replies, reply) { panic("the queue has no limit, and is never closed") }
}

// Returns none if the worker stopped or hung up first, which isn't a failure.
fn Services.reply_to(self, call: Call) -> Reply? {
  some(Reply.answered(call, @make(call))) catch setback {
    if tasks.is_canceled() { none } else { Reply.failed(call, setback) }
  }
}

fn Services.make(self, call: Call) -> Event {
  // A service gets the call as it was scheduled, and its answer is filed under the same name.
  claim before Printer.deliver(_, name, sheets) {
    call is :delivery(due, _, frozen) and name == due and sheets == frozen
  }

  claim before Production.perform(_, name, work) {
    call is :stage(due, needed) and name == due and work == needed
  }

  claim if succeeds {
    match call {
      :stage(name, _) => any Production.perform(_, _, _) returned outcome {
        result == :worked(name, outcome)
      }
      :delivery(name, resends, _) => any Printer.deliver(_, _, _) returned receipt {
        result == :delivered(name, resends, receipt)
      }
    }
  }

  match call {
    :stage(name, work) => :worked(name, @production.perform(name, work))
    // A stop waits for the printer's answer, or its timeout, so that the next run needn't ask
    // again.
    :delivery(name, resends, sheets) =>
      :delivered(name, resends, tasks.uncanceled(forever, () => @printer.deliver(name, sheets)))
  }
}

// A disk that's full now may not be in a minute, so a round that fails doesn't end the night.
fn Worker.coordinate(edit self) {
  // Every page waits for this loop, so it never waits for whoever reads the output or the log.
  claim never uses Stdout
  claim before io.append_lines(_, _, _, wait) { wait == 0s }

  var is_stuck = false
  while not tasks.is_canceled() {
    is_stuck = {
      @run_round()
      false
    } catch e {
      if tasks.is_canceled() { return }
      if e is Taken(taken) { fail taken }
      if not is_stuck {
        @reporter.alert("can't use the desk's folder, and will keep trying: {e}")
      }

      @log_alerts(lock_wait: 0s) catch _ {}  // The next round tries again.
      true
    }

    _ = tasks.limit_waits(poll_interval, () => queue.wait_for_item(replies))
  }
}

fn Worker.run_round(edit self) {
  // The failures are judged, and then the calls are chosen, by what the saved paper needs.
  claim before schedule.needed_calls(state) {
    last Worker.catch_up returned saved and identical(saved, state)
  }

  claim before Worker.count_failures(_, needed) {
    last schedule.needed_calls returned listed and listed == needed
  }

  claim before Dispatcher.choose(_, state, needed, _) {
    Worker.count_failures returned _
      and (last Worker.catch_up returned saved and identical(saved, state))
      and (last schedule.needed_calls returned listed and listed == needed)
  }

  // The worker hangs up on just the calls that lost their places. After that, it makes just those
  // that were chosen, once each.
  claim before switchboard.hang_up(ended) {
    last Dispatcher.choose returned moves and ended == moves.ended
  }

  claim before send_off(call) {
    switchboard.hang_up returned _
      and not send_off(call) called
      and last Dispatcher.choose returned moves
      and moves.started.has(call)
  }

  // Once the paper is saved, each of those calls starts, whatever becomes of the alerts.
  claim Worker.catch_up called
  claim after Worker.catch_up(_) returned _ { Dispatcher.choose called }
  claim after Dispatcher.choose(_, _, _, _) returned moves {
    every call in moves.started { send_off(call) called }
  }

  // Saving comes first, so that a crash can't leave the printer with an edition that the folder
  // would freeze differently.
  state = @catch_up()
  needed = schedule.needed_calls(state)

  // A failed call gives up its place here, in time for this round to give that to another.
  @count_failures(needed)
  moves = @dispatcher.choose(state, needed, Clock.monotonic())

  // Hanging up comes before starting, so that the service never has more than `--jobs` calls.
  switchboard.hang_up(moves.ended)
  for at, call in moves.started {
    invariant every earlier in moves.started[..at] { send_off(earlier) called }

    send_off(call)
  }

  // This comes last, so that trouble with the log holds up no call. The reporter says if it can't
  // write there, and the notices wait for the next round.
  @announce(state, lock_wait: 0s) catch _ {}
}

fn send_off(take call: Call) {
  if call is :stage(_, _) { OpenCalls.connect(call) }
  if not queue.try_put(calls, call) { panic("the queue has no limit, and is never closed") }
}

fn Worker.wind_up(edit self) {
  state = @catch_up() catch e {
    @log_alerts(last_report_wait) catch _ {}  // The failed save is the worse news.
    fail e
  }

  @count_failures(schedule.needed_calls(state))
  @announce(state, last_report_wait)
  _ = @catch_up()
}

// After a failure, the folder may not be this worker's any more.
fn Worker.log_alerts(edit self, lock_wait: Duration) {
  if not @folder.is_superseded() { @reporter.write_log(lock_wait) }
}

// Saves the replies that have come, and any cutoff or last call that's due. Returns the paper as
// it's saved.
fn Worker.catch_up(edit self) -> Paper {
  // The paper is the saved one, from the folder that this worker has locked.
  claim never uses files except [LockedFolder.follow_name, LockedFolder.load, LockedFolder.change]
  claim if succeeds {
    LockedFolder.load never failed
      and LockedFolder.change never failed
      and ((any LockedFolder.load(_) returned saved { identical(saved, result) })
        or (any LockedFolder.change(_, _) returned saved { identical(saved, result) }))
  }

  // An answer is only forgotten once it's saved.
  claim if succeeds { @unsaved.is_empty() } else { (old @unsaved).is_prefix_of(@unsaved) }
  claim if succeeds and not (old @unsaved).is_empty() {
    any LockedFolder.change(_, events) returned _ { (old @unsaved).is_prefix_of(events) }
  }

  // That goes for one that has just come, too.
  claim every Worker.receive(_, reply) returned _ {
    if fails and reply is :answered(_, event) { @unsaved.has(event) }
  }

  claim before LockedFolder.change(_, events) {
    every Worker.receive(_, reply) returned _ {
      if reply is :answered(_, event) { events.has(event) }
    }
  }

  for reply in queue.drain(replies) { @receive(reply) }
  @folder.follow_name()
  if @unsaved.is_empty() { @load_or_save_time() } else { @save_events() }
}

// With no answer to save, it only writes if a cutoff or a last call has come.
fn Worker.load_or_save_time(edit self) -> Paper {
  state = @folder.load()
  if not state.is_behind(Clock.now()) { return state }
  @unsaved.push(:time_passed)
  @save_events()
}

fn Worker.save_events(edit self) -> Paper {
  saved = @folder.change(@unsaved)
  @unsaved.clear()
  saved
}

fn Worker.receive(edit self, reply: Reply) {
  claim @unsaved == if reply is :answered(_, event) { old @unsaved + [event] } else { old @unsaved }

  // A call that's answered gives up its place, and one that failed is kept until it's counted.
  claim if reply is :answered(call, _) { Dispatcher.finish(_, call) called }
  claim if reply is :failed(call, setback) {
    last Clock.monotonic returned at
      and @uncounted == old @uncounted + [Failure { call, setback, at }]
  } else {
    @uncounted == old @uncounted
  }

  match reply {
    :answered(call, event) => {
      @dispatcher.finish(call)
      @unsaved.push(event)
    }
    :failed(call, setback) => @uncounted.push(Failure { call, setback, at: Clock.monotonic() })
  }
}

fn Worker.count_failures(edit self, needed: [Call]) {
  claim every failure in old @uncounted { Worker.count_failure(_, failure, needed) called }

  failures = replace(edit @uncounted, [])
  for failure in failures { @count_failure(failure, needed) }
}

fn Worker.count_failure(edit self, failure: Failure, needed: [Call]) {
  // The call gives up its place. It's set to be tried again, and reported, only if it's needed.
  claim if needed.has(failure.call) {
    Dispatcher.retry_later(_, failure.call, failure.at, _) called
  } else {
    Dispatcher.finish(_, failure.call) called
      and Dispatcher.retry_later never called
      and reporter.inform never called
      and Reporter.alert never called
  }

  Failure { call, setback, at } = failure
  if not needed.has(call) { return @dispatcher.finish(call) }

  failures = @dispatcher.failures(call) + 1
  usual_delay = backoff.delay_after(failures, first_retry_delay, longest_retry_delay)
  delay = max(backoff.with_jitter(usual_delay, Random.below(1000)), setback.retry_after)
  @dispatcher.retry_later(call, at, delay)
  if failures == troubled_after {
    @reporter.alert("{call.describe()} keeps failing, and is still being tried: {setback.reason}")
  } else if failures == 1 {
    reporter.inform("{call.describe()} failed, and will be tried again: {setback.reason}")
  }
}

fn Worker.announce(edit self, state: Paper, lock_wait: Duration) {
  // Notices are only marked as announced once the reporter has logged their alerts.
  claim if succeeds {
    any Reporter.announce(_, told, _) returned _ { told == state.unannounced }
  }

  claim @unsaved
    == if fails or state.unannounced.is_empty() {
      old @unsaved
    } else {
      old @unsaved + [Event.announced(state.announced_count, state.unannounced)]
    }

  @reporter.announce(state.unannounced, lock_wait)
  if not state.unannounced.is_empty() {
    @unsaved.push(:announced(state.announced_count, state.unannounced))
  }
}
