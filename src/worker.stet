// The overnight loop. One task saves what has happened and decides what to call next, and each call
// runs in a task of its own. A call only starts from what has been saved.
import backoff
import queue
import system
import tasks
import ./paper { Event, Paper }
import ./printer { Printer }
import ./production { Production }
import ./reporter { Reporter }
import ./schedule { Call, Dispatcher }
import ./service { Setback }
import ./store

// How often to look for a new plan, a cutoff or a retry, if no call ends sooner.
const poll_interval = 1s
const first_retry_delay = 1s
const longest_retry_delay = 15s

// How long the last save may take after a stop.
pub const last_save_limit = 15s

pub data Services { production: Production, printer: Printer }

type Reply = answered(Call, Event) | failed(Call, Setback)

shared port Calls = queue.Queue<Call> { handle }
shared port Replies = queue.Queue<Reply> { handle }

fn calls(take request: queue.Request<Call>) -> queue.Response<Call> { Calls.handle(request) }
fn replies(take request: queue.Request<Reply>) -> queue.Response<Reply> { Replies.handle(request) }

type Worker { folder: Path, dispatcher: Dispatcher, reporter: Reporter, unsaved: List<Event> = [] }

// Works until it's canceled, and then saves the answers that have come.
pub fn run(folder: Path, services: Services, max_stages: Int) {
  var worker = Worker {
    folder,
    dispatcher: Dispatcher.new(max_stages),
    reporter: Reporter.new(folder),
  }

  // The dispatcher limits the calls, so neither the queues nor the pool has to.
  with Calls = queue.Queue<Call>.new(system.no_limit),
      Replies = queue.Queue<Reply>.new(system.no_limit) {
    _ = tasks.all(
      () => worker.coordinate(),
      () => tasks.workers(
        max_tasks: tasks.unlimited,
        () => queue.pop(calls),
        call => services.answer(call),
      ),
    )
    tasks.uncanceled(last_save_limit, () => worker.wind_up())
  }
}

fn Services.answer(self, call: Call) {
  reply: Reply = Reply.answered(call, @make(call)) catch setback {
    if tasks.is_canceled() { return }
    :failed(call, setback)
  }

  if not queue.try_put(replies, reply) { panic("the queue has no limit, and is never closed") }
}

fn Services.make(self, call: Call) -> Event {
  match call {
    :stage(name, work) => :worked(name, @production.perform(name, work))
    // A stop waits for the printer's answer, or its timeout, so that the next run needn't ask
    // again.
    :delivery(name, sheets) =>
      :delivered(name, tasks.uncanceled(forever, () => @printer.deliver(name, sheets)))
  }
}

// A disk that's full now may not be in a minute, so a round that fails doesn't end the night.
fn Worker.coordinate(edit self) {
  var is_stuck = false
  while not tasks.is_canceled() {
    is_stuck = {
      @run_round()
      false
    } catch e {
      if tasks.is_canceled() { return }
      if not is_stuck {
        @reporter.alert("can't use the desk's folder, and will keep trying: {e}")
      }

      @reporter.print()
      true
    }

    _ = tasks.limit_waits(poll_interval, () => queue.wait_for_item(replies))
  }
}

fn Worker.run_round(edit self) {
  state = @catch_up()
  for call in @dispatcher.start(schedule.needed_calls(state), Clock.monotonic()) {
    if not queue.try_put(calls, call) { panic("the queue has no limit, and is never closed") }
  }

  @announce(state)
}

fn Worker.wind_up(edit self) {
  @announce(@catch_up())
  _ = @catch_up()
}

// Saves the replies that have come and any cutoff that's due, and returns the paper as it's saved.
fn Worker.catch_up(edit self) -> Paper {
  for reply in queue.drain(replies) { @receive(reply) }
  if @unsaved.is_empty() {
    state = store.load(@folder)
    if not (state.next_cutoff() is some(cutoff) and cutoff <= Clock.now()) { return state }
    @unsaved.push(:time_passed)
  }

  saved = store.change(@folder, @unsaved)
  @unsaved.clear()
  saved
}

fn Worker.receive(edit self, reply: Reply) {
  match reply {
    :answered(call, event) => {
      @dispatcher.finish(call)
      @unsaved.push(event)
    }
    :failed(call, setback) => {
      failures = @dispatcher.failures(call) + 1
      usual_delay = backoff.delay_after(failures, first_retry_delay, longest_retry_delay)
      delay = max(backoff.with_jitter(usual_delay, Random.below(1000)), setback.retry_after)
      @dispatcher.retry_at(call, Clock.monotonic() + delay)
      if failures == schedule.troubled_after {
        @reporter.alert(
          "{call.describe()} keeps failing, and is still being tried: {setback.reason}"
        )
      } else if failures == 1 {
        @reporter.inform("{call.describe()} failed, and will be tried again: {setback.reason}")
      }
    }
  }
}

fn Worker.announce(edit self, state: Paper) {
  @reporter.announce(state.unannounced)
  if not state.unannounced.is_empty() { @unsaved.push(:announced(state.unannounced)) }
}
