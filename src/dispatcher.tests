import random
import ./plan { Plan, PlannedPage }
import ./samples { bare, covered, minute }

fn copy_of(name: Str) -> Call { :stage(name, :edit_copy("text")) }

test "only so many stages run at once, none twice, and a delivery doesn't wait for them" {
  now = Clock.monotonic()
  var dispatcher = Dispatcher.new(2)
  var needed: List<Call> = [copy_of("a"), copy_of("b"), copy_of("c")]
  expect dispatcher.start(needed, now) == [copy_of("a"), copy_of("b")]

  needed.push(:delivery("first", 0, []))
  expect dispatcher.start(needed, now) == [Call.delivery("first", 0, [])]

  dispatcher.finish(copy_of("a"))
  expect dispatcher.start(needed[1..], now) == [copy_of("c")]
}

test "a call that failed waits its time, and with one place takes turns once it keeps failing" {
  var now = Clock.monotonic(), dispatcher = Dispatcher.new(1)
  needed = [copy_of("a"), copy_of("b")]
  for _ in 0..3 {
    expect dispatcher.start(needed, now) == [copy_of("a")]
    dispatcher.retry_later(copy_of("a"), now, 1s)
    expect dispatcher.start(needed[..1], now + 999ms).is_empty()
    now += 1s
  }

  expect dispatcher.start(needed, now) == [copy_of("a")]
  dispatcher.retry_later(copy_of("a"), now, 0s)
  expect dispatcher.start(needed, now) == [copy_of("b")]
  dispatcher.finish(copy_of("b"))
  expect dispatcher.start([copy_of("a"), copy_of("c")], now) == [copy_of("a")]

  // With nobody to take turns with, it goes again.
  dispatcher.retry_later(copy_of("a"), now, 0s)
  expect dispatcher.start(needed[..1], now) == [copy_of("a")]
}

test "a troubled call that's no longer needed frees its place, and earns no spare turn" {
  now = Clock.monotonic()
  (a, b, c) = (copy_of("a"), copy_of("b"), copy_of("c"))
  var dispatcher = Dispatcher.new(2)
  for _ in 0..3 {
    for call in dispatcher.start([a, b], now) { dispatcher.retry_later(call, now, 0s) }
  }

  expect dispatcher.start([a, b], now) == [a, b]
  expect dispatcher.drop_needless([b, c]) == [a] and dispatcher.spare_turns == 0
  expect dispatcher.start([b, c], now) == [c]
}

test "once calls stop failing, only --jobs of them start on spare turns, and then the order is back" {
  var now = Clock.monotonic(), dispatcher = Dispatcher.new(2)
  calls = List.filled_by(6, i => copy_of("p{i}"))

  // The least pressing calls fail first, so theirs are the oldest failures.
  for at in reverse 0..calls.size {
    for _ in 0..3 { dispatcher.retry_later(calls[at], now, 0s) }
    now += 1s
  }

  expect dispatcher.start(calls, now) == calls[..2]
  for call in calls[..2] { dispatcher.retry_later(call, now, 0s) }

  var needed = copy calls
  for expected in [[calls[5], calls[4]], [calls[0], calls[1]], [calls[2], calls[3]]] {
    expect dispatcher.start(needed, now) == expected
    for call in expected { dispatcher.finish(call) }
    needed.retain(call => not expected.has(call))
  }
}

// ## Who gets a place

// What an onlooker knows of one production call.
data Watched {
  call: Call,
  is_needed: Bool = true,
  failures: Int = 0,
  rounds_since_failure: Int = 0,
  rounds_to_retry: Int = 0,
  place: Hold = :not_held,
  rounds_held: Int = 0,
}

type Hold = not_held | held_untroubled | held_troubled | held_on_spare_turn

fn ready_positions(calls: [Watched]) -> List<Int> {
  List.filled_by(calls.size, at => at).filter(at => {
    calls[at].is_needed and calls[at].place is :not_held and calls[at].rounds_to_retry == 0
  })
}

// The order and its first exception in README.md's words, for one place at a time. `calls` has the
// most pressing first.
fn next_to_start(calls: [Watched], jobs: Int, was_last_troubled: Bool) -> Int? {
  if calls.count(watched => watched.place is not :not_held) == jobs { return none }

  ready = ready_positions(calls)
  troubled_places = calls.count(watched => watched.place is :held_troubled | :held_on_spare_turn)
  is_untroubled_turn = if jobs == 1 { was_last_troubled } else { troubled_places >= jobs / 2 }
  if is_untroubled_turn and ready.first_where(at => calls[at].failures < 3) is some(at) {
    return at
  }

  ready.first()
}

// Who gets a spare turn, by the second exception.
fn oldest_failure(calls: [Watched]) -> Int {
  troubled = ready_positions(calls).filter(at => calls[at].failures >= 3)
  troubled.sorted_by(at => (-calls[at].rounds_since_failure, at))[0]
}

// The calls are in threes, which differ only by the plan's order. Each is more pressing than the
// next.
fn paper_of(calls: [Watched]) -> Paper {
  var pages = Map<Text, PlannedPage>(), state = Paper.new()
  for position, watched in calls {
    :stage(name, _) = watched.call else panic("only stages are watched")
    planned = if position < 6 { bare("text") } else { covered("text") }
    pages[name] = PlannedPage { ..planned, is_urgent: position % 6 < 3 }
  }

  state.apply(:submitted(Plan.new(Map(), pages), false), minute(0))
  state
}

// The next call that takes another's place, and that other, in README.md's words.
fn next_to_give_way(calls: [Watched]) -> (Int, Int)? {
  for taker in ready_positions(calls) {
    if calls[taker].failures >= 3 { continue }
    for giver in reverse 0..calls.size {
      may_give_way = calls[giver].place is not :not_held and calls[giver].rounds_held >= 5
      if may_give_way and giver / 3 > taker / 3 { return (taker, giver) }
    }
  }

  none
}

// A second passes, in which the call may end, and the desk may drop or restore its page. Most calls
// fail, so that troubled and untroubled ones often compete.
fn Watched.move_on(
  edit self,
  edit dispatcher: Dispatcher,
  edit spare_turns: Int,
  edit rng: random.Rng,
  now: MonotonicTime,
  is_stalling: Bool,
) {
  @rounds_since_failure += 1
  @rounds_held += 1
  if @rounds_to_retry > 0 { @rounds_to_retry -= 1 }
  if @place is not :not_held and rng.below(3) > 0 and (not is_stalling or rng.below(3) == 0) {
    if rng.below(6) == 0 {
      @failures = 0
      dispatcher.finish(@call)
    } else {
      if @place is :held_troubled { spare_turns += 1 }
      @failures += 1
      @rounds_since_failure = 0
      @rounds_to_retry = rng.below(3)
      dispatcher.retry_later(@call, now, 1s * @rounds_to_retry)
    }

    @place = :not_held
  }

  @is_needed = rng.below(if @is_needed { 25 } else { 2 }) > 0
}

test "whatever has failed, each place goes to the call whose turn it is" (seed: u64) {
  (jobs, is_stalling) = (each(1, 2, 3, 4, 5, 8), each(false, true))
  var rng = random.new(seed), now = Clock.monotonic(), dispatcher = Dispatcher.new(jobs)
  var calls = List.filled_by(12, i => Watched { call: copy_of("p{i}") }), was_last_troubled = false
  var spare_turns = 0
  for round in 0..60 {
    var expected = List<Call>(), needless = Set<Call>()
    for edit watched in calls {
      if watched.is_needed { continue }
      if watched.place is not :not_held { needless.add(watched.call) }
      watched = Watched { call: watched.call, is_needed: false }
    }

    while next_to_start(calls, jobs, was_last_troubled) is some(due) {
      was_last_troubled = calls[due].failures >= 3
      (at, place) = if not was_last_troubled {
        (due, Hold.held_untroubled)
      } else if spare_turns == 0 {
        (due, Hold.held_troubled)
      } else {
        spare_turns -= 1
        (oldest_failure(calls), Hold.held_on_spare_turn)
      }

      (calls[at].place, calls[at].rounds_held) = (place, 0)
      expected.push(calls[at].call)
    }

    var giving_way = Moves {}
    while next_to_give_way(calls) is some((taker, giver)) {
      (calls[taker].place, calls[taker].rounds_held) = (:held_untroubled, 0)
      calls[giver].place = :not_held
      was_last_troubled = false
      giving_way.started.push(calls[taker].call)
      giving_way.ended.push(calls[giver].call)
    }

    // A delivery starts at once, however often it has failed, and is no part of the turns.
    delivery = Call.delivery("e{round / 5}", 0, [])
    stages = calls.filter(watched => watched.is_needed).map(watched => watched.call)
    expect Set.of(dispatcher.drop_needless([delivery] + stages)) == needless
    started = dispatcher.start([delivery] + stages, now)
    expect started.has(delivery) and started.filter(call => call != delivery) == expected
    expect dispatcher.give_way(paper_of(calls), [delivery] + stages, now) == giving_way
    dispatcher.retry_later(delivery, now, 0s)

    now += 1s
    for edit watched in calls {
      watched.move_on(edit dispatcher, edit spare_turns, edit rng, now, is_stalling)
    }

    if rng.below(10) == 0 { rng.shuffle(edit calls) }
  }
}

// ## Every healthy call gets through

// This knows nothing of the order. Every call fails during an outage, at once or by stalling. After
// it, the stuck ones always stall, and the healthy ones are answered.
test "whatever failed before, calls that always stall don't shut out healthy ones" (seed: u64) {
  jobs = each(1, 2, 3, 8)
  var rng = random.new(seed), now = Clock.monotonic(), dispatcher = Dispatcher.new(jobs)
  stuck = List.filled_by(1 + rng.below(3 * jobs), i => copy_of("x{i}"))
  var needed = stuck + List.filled_by(1 + rng.below(4), i => copy_of("g{i}"))
  if rng.below(2) == 0 { rng.shuffle(edit needed) }

  timeout = 5s
  outage_end = now + 1s * rng.below(100)
  time_to_fail = if rng.below(2) == 0 { 1s } else { timeout }

  // That's time for each call to stall ten times.
  deadline = outage_end + timeout * (10 * needed.size.ceil_div(jobs))
  var failing = Map<Call, MonotonicTime>()
  while needed.size > stuck.size {
    expect now < deadline
    for call in dispatcher.start(needed, now) {
      if now < outage_end {
        failing[call] = now + time_to_fail
      } else if stuck.has(call) {
        failing[call] = now + timeout
      } else {
        dispatcher.finish(call)
        needed.retain(other => other != call)
      }
    }

    now += 1s
    for call, end in failing {
      if end <= now { dispatcher.retry_later(call, now, 1s * rng.below(4)) }
    }

    failing.retain((_, end) => now < end)
  }
}
