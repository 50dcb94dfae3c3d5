// Which calls are needed, which go first, and when one that failed is tried again.
import ./edition { Sheet, Slot }
import ./page { Work }
import ./paper { Paper }

// A call that has failed this many times in a row is reported, and gives way to the others.
pub const troubled_after = 3

pub type Call = stage(page: Text, Work) | delivery(edition: Text, List<Sheet>)

pub fn Call.describe(self) -> Text {
  match self {
    :stage(name, work) => "{page.stage_name(work)} of page {name}"
    :delivery(name, _) => "delivery of edition {name}"
  }
}

// Returns every call that would move the paper on, with the most pressing first.
pub fn needed_calls(state: Paper) -> List<Call> {
  // What goes to the printer is an edition's frozen contents, and only until the printer answers.
  claim every call in result {
    if call is :delivery(name, sheets) { state.closed.get(name)?.fate == :frozen(sheets) }
  }

  var calls = List<Call>()
  for name, closed in state.closed {
    if closed.fate is :frozen(sheets) { calls.push(:delivery(name, sheets)) }
  }

  for name in pages_by_priority(state) {
    for work in state.slots[name].page.needed_work() { calls.push(:stage(name, work)) }
  }

  calls
}

fn pages_by_priority(state: Paper) -> List<Text> {
  var cutoffs = Map<Text, Moment>()
  for _, planned in state.open {
    for name in planned.pages {
      edit nearest = cutoffs.get_or_insert(name, planned.cutoff)
      nearest = min(nearest, planned.cutoff)
    }
  }

  state.slots.keys().sorted_by(name => priority(state.slots[name], cutoffs.get(name)))
}

// The lowest goes first. A page with no fallback comes before an urgent one, since it can cost the
// whole edition. Pages that tie keep the plan's order, so the first ones get through first.
fn priority(slot: Slot, cutoff: Moment?) -> (Bool, Moment, Bool, Bool) {
  (cutoff is none, cutoff else Moment.epoch(), slot.has_approved_fallback(), not slot.is_urgent)
}

data Retry { failures: Size, at: MonotonicTime }

// The calls that are under way or waiting for a retry. It isn't saved, as any call can be repeated.
pub type Dispatcher {
  max_stages: Int,
  running: Set<Call> = Set(),
  retries: Map<Call, Retry> = Map(),
}

pub fn Dispatcher.new(max_stages: Int) -> Dispatcher { Dispatcher { max_stages } }

// Returns the calls to make now. Deliveries aren't limited, so they never wait behind the stages.
pub fn Dispatcher.start(edit self, needed: [Call], now: MonotonicTime) -> List<Call> {
  @retries.retain((call, _) => needed.has(call))
  ready = needed.filter(call => @is_ready(call, now))

  var stages = @running.count(call => call is :stage(_, _)), started = List<Call>()
  for call in ready.sorted_by(call => @failures(call) >= troubled_after) {
    if call is :stage(_, _) {
      if stages >= @max_stages { continue }
      stages += 1
    }

    @running.add(call)
    started.push(call)
  }

  started
}

pub fn Dispatcher.finish(edit self, call: Call) {
  @running.swap_remove(call)
  @retries.swap_remove(call)
}

pub fn Dispatcher.retry_at(edit self, call: Call, at: MonotonicTime) {
  @running.swap_remove(call)
  @retries[call] = Retry { failures: @failures(call) + 1, at }
}

// Returns how many times in a row this call has failed.
pub fn Dispatcher.failures(self, call: Call) -> Size { @retries.get(call)?.failures else 0 }

fn Dispatcher.is_ready(self, call: Call, now: MonotonicTime) -> Bool {
  if @retries.get(call) is some(retry) and now < retry.at { return false }
  not @running.has(call)
}
