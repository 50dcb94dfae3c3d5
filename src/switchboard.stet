// Lets the worker hang up on production calls, each of which runs in a task of its own.
import tasks
import ./schedule { Call }

const was_cut = tasks.Notify.new()
const has_ended = tasks.Notify.new()

// The calls that have been sent off and haven't ended, and those of them that are being hung up on.
pub type Switchboard { open: Set<Call> = Set(), cut: Set<Call> = Set() }

pub shared port OpenCalls = Switchboard { connect, cut_off, disconnect, is_cut, is_any_cut }

pub fn Switchboard.new() -> Switchboard { Switchboard {} }

pub fn Switchboard.connect(edit self, take call: Call) { @open.add(call) }

fn Switchboard.cut_off(edit self, calls: [Call]) {
  @cut.extend(calls.filter(call => @open.has(call)))
  if not @cut.is_empty() { was_cut.wake_all() }
}

fn Switchboard.disconnect(edit self, call: Call) {
  @open.swap_remove(call)
  @cut.swap_remove(call)
  has_ended.wake_all()
}

fn Switchboard.is_cut(self, call: Call) -> Bool { @cut.has(call) }
fn Switchboard.is_any_cut(self) -> Bool { not @cut.is_empty() }

// Even a task that panics ends its call, or `hang_up` would wait for it all night.
unique type OpenCall { call: Call } cleanup OpenCalls.disconnect(call)

// Runs `make` for a call that has been connected, and cancels it if the worker hangs up.
pub fn until_hung_up<R>(call: Call, make: fn() -> R) -> R {
  _open = OpenCall { call }
  tasks.cancel_when(make, () => { _ = was_cut.wait_until(() => OpenCalls.is_cut(call)) })
}

// Returns once these calls have ended, which takes no answer from the service.
pub fn hang_up(calls: [Call]) {
  OpenCalls.cut_off(calls)
  _ = has_ended.wait_until(() => not OpenCalls.is_any_cut())
}
