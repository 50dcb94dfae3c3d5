// Which calls the paper needs, and in what order. dispatcher.stet decides when each of them starts.
import ./edition { Sheet, Slot }
import ./page { Work }
import ./paper { Paper }

pub type Call = stage(page: Text, Work) | delivery(edition: Text, resends: Int, List<Sheet>)

pub fn Call.describe(self) -> Text {
  match self {
    :stage(name, work) => "{page.stage_name(work)} of page {name}"
    :delivery(name, _, _) => "delivery of edition {name}"
  }
}

// What goes to the printer is an edition's frozen contents, and only until the printer answers.
pub spec fn is_needed(state: Paper, call: Call) -> Bool {
  match call {
    :stage(name, work) => state.slots.get(name) is some(slot) and slot.page.needs(work)
    :delivery(name, resends, sheets) =>
      state.closed.get(name) is some(due) and due.resends == resends and due.fate == :frozen(sheets)
  }
}

// An open edition lists page `a`, and has an earlier cutoff than any that lists page `b`.
spec fn is_due_sooner(state: Paper, a: Text, b: Text) -> Bool {
  any _, first in state.open {
    first.pages.has(a) and every _, other in state.open {
      if other.pages.has(b) { first.cutoff < other.cutoff }
    }
  }
}

// Page `a` is ahead of page `b` by cutoff, fallback or `urgent`, which are the first three steps of
// the order in README.md.
spec fn is_page_more_pressing(state: Paper, a: Text, b: Text) -> Bool {
  if is_due_sooner(state, a, b) { return true }
  if is_due_sooner(state, b, a) { return false }

  first = state.slots.get(a) else return false
  second = state.slots.get(b) else return false
  can_block = first.fallback?.approved_by is none
  if can_block != (second.fallback?.approved_by is none) { return can_block }
  first.is_urgent and not second.is_urgent
}

// Where those steps leave a tie, the fourth goes by the plan's order.
spec fn page_goes_before(state: Paper, a: Text, b: Text) -> Bool {
  is_page_more_pressing(state, a, b)
    or (not is_page_more_pressing(state, b, a) and appears_before(state.slots.keys(), a, b))
}

pub spec fn is_more_pressing(state: Paper, a: Call, b: Call) -> Bool {
  a is :stage(first, _) and b is :stage(second, _) and is_page_more_pressing(state, first, second)
}

pub spec fn is_in_order(state: Paper, calls: [Call]) -> Bool {
  every later in 0..calls.size {
    every earlier in 0..later {
      if calls[earlier] is :stage(a, first) and calls[later] is :stage(b, second) {
        if a == b {
          first is :edit_copy(_) and second is :prepare_pictures(_)
        } else {
          page_goes_before(state, a, b)
        }
      }
    }
  }
}

// Returns every call that would move the paper on, with the most pressing first.
pub fn needed_calls(state: Paper) -> List<Call> {
  claim every call in result { is_needed(state, call) }
  claim result.all_distinct(call => call)
  claim is_in_order(state, result)

  // Every frozen edition gets a delivery, and every waiting stage gets a call.
  claim every call: Call {
    if is_needed(state, call) { result.has(call) }
  }

  needed_deliveries(state) + needed_stages(state)
}

fn needed_deliveries(state: Paper) -> List<Call> {
  claim every call: Call {
    result.has(call) == (call is :delivery(_, _, _) and is_needed(state, call))
  }

  claim result.all_distinct(call => call)

  var calls = List<Call>()
  for name, closed in state.closed {
    invariant every call: Call {
      calls.has(call)
        == (call is :delivery(done, _, _) and not _rest.has(done) and is_needed(state, call))
    }

    if closed.fate is :frozen(sheets) { calls.push(:delivery(name, closed.resends, sheets)) }
  }

  calls
}

fn needed_stages(state: Paper) -> List<Call> {
  claim every call: Call {
    result.has(call) == (call is :stage(_, _) and is_needed(state, call))
  }

  claim result.all_distinct(call => call)
  claim is_in_order(state, result)

  names = pages_by_priority(state)
  var calls = List<Call>()
  for at, name in names {
    invariant every call: Call {
      calls.has(call)
        == (call is :stage(done, _) and names[..at].has(done) and is_needed(state, call))
    }

    calls.append(stage_calls(name, state.slots[name].page.needed_work()))
  }

  calls
}

// This moves the work, where `map` would copy every page's text in every round.
fn stage_calls(name: Text, take needed: List<Work>) -> List<Call> {
  claim result == (old needed).map(work => Call.stage(name, work))

  var calls = List<Call>()
  for work in take needed { calls.push(:stage(name, work)) }
  calls
}

fn pages_by_priority(state: Paper) -> List<Text> {
  claim every name: Text { result.has(name) == state.slots.has(name) }
  claim result.all_distinct(name => name)
  claim every later in 0..result.size {
    every earlier in 0..later { page_goes_before(state, result[earlier], result[later]) }
  }

  cutoffs = nearest_cutoffs(state)
  state.slots.keys().sorted_by(name => priority(state.slots[name], cutoffs.get(name)))
}

// Returns the first cutoff of each page that an open edition lists.
fn nearest_cutoffs(state: Paper) -> Map<Text, Moment> {
  claim every name, cutoff in result {
    any _, planned in state.open { planned.pages.has(name) and planned.cutoff == cutoff }
  }

  claim every _, planned in state.open {
    every name in planned.pages {
      result.get(name) is some(cutoff) and cutoff <= planned.cutoff
    }
  }

  var cutoffs = Map<Text, Moment>()
  for _, planned in state.open {
    for name in planned.pages {
      edit nearest = cutoffs.get_or_insert(name, planned.cutoff)
      nearest = min(nearest, planned.cutoff)
    }
  }

  cutoffs
}

// The lowest goes first. A page with no fallback comes before an urgent one, since it can cost the
// whole edition. Pages that tie keep the plan's order, so the first ones get through first.
fn priority(slot: Slot, cutoff: Moment?) -> (Bool, Moment, Bool, Bool) {
  (cutoff is none, cutoff else Moment.epoch(), slot.has_approved_fallback(), not slot.is_urgent)
}

// Returns how many of the first `waiting` stages are each more pressing than the one of
// `giving_way` at the same position.
pub fn count_more_pressing(state: Paper, waiting: [Call], giving_way: [Call]) -> Size {
  claim result <= waiting.size and result <= giving_way.size
  claim every at in 0..result { is_more_pressing(state, waiting[at], giving_way[at]) }
  claim if result < waiting.size and result < giving_way.size {
    not is_more_pressing(state, waiting[result], giving_way[result])
  }

  cutoffs = nearest_cutoffs(state)
  var count = 0
  while waiting.get(count) is some(:stage(a, _))
      and giving_way.get(count) is some(:stage(b, _))
      and priority(state.slots[a], cutoffs.get(a)) < priority(state.slots[b], cutoffs.get(b)) {
    count += 1
  }

  count
}

// If `a` is more pressing than `c`, then any other stage is behind `a` or ahead of `c`.
pub proof fn no_more_pressing_chains(state: Paper, a: Call, b: Call, c: Call) {
  require b is :stage(_, _) and is_needed(state, b)
  claim if is_more_pressing(state, a, c) {
    is_more_pressing(state, a, b) or is_more_pressing(state, b, c)
  }

  // This is called for its claims, which say that each listed page has a nearest cutoff. With
  // those, the prover can compare three pages by one time each.
  _ = nearest_cutoffs(state)
}
