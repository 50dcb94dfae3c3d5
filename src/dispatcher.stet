// Which of the needed calls start now: who gets the places that `--jobs` allows, and when a call
// that failed is tried again. schedule.stet puts the calls in order.
import ./paper { Paper }
import ./schedule {
  Call, count_more_pressing, is_in_order, is_more_pressing, is_needed, no_more_pressing_chains,
}

// A call that has failed this many times in a row is troubled, and is reported.
pub const troubled_after = 3

// A call keeps its place for this long, even if a more pressing one is waiting.
const gives_way_after = 5s

data Retry { failures: Size, failed_at: MonotonicTime, at: MonotonicTime }

// A stage that's ready, and is waiting for a place.
data Candidate { call: Call, is_troubled: Bool, failed_at: MonotonicTime? }

// How a stage got its place. One that's on a spare turn is troubled too.
type Turn = untroubled | troubled | spare

data Place { turn: Turn, since: MonotonicTime }

fn Place.may_give_way(self, now: MonotonicTime) -> Bool { now - @since >= gives_way_after }

// The calls that are under way or waiting for a retry. It isn't saved, as any call can be repeated.
pub type Dispatcher {
  // How many places there are, from `--jobs`.
  jobs: Int,
  // Each running stage, and how and when it started out.
  places: Map<Call, Place> = Map(),
  was_last_stage_troubled: Bool = false,
  spare_turns: Size = 0,
  deliveries: Set<Call> = Set(),
  retries: Map<Call, Retry> = Map(),
}
  claim @places.size <= @jobs
  claim every call, _ in @places { call is :stage(_, _) }
  // However long an outage was, it leaves no more spare turns than there are places.
  claim @spare_turns + @places.count((_, place) => place.turn is :troubled) <= @jobs
  claim every method { @jobs == old @jobs }

spec fn Dispatcher.is_under_way(self, call: Call) -> Bool {
  @places.has(call) or @deliveries.has(call)
}

spec fn Dispatcher.can_start(self, call: Call, now: MonotonicTime) -> Bool {
  not @is_under_way(call) and if @retries.get(call) is some(retry) { retry.at <= now } else { true }
}

spec fn Dispatcher.is_troubled(self, call: Call) -> Bool {
  @retries.get(call) is some(retry) and retry.failures >= 3
}

spec fn Dispatcher.describes(self, candidate: Candidate) -> Bool {
  candidate.is_troubled == @is_troubled(candidate.call)
    and candidate.failed_at == @retries.get(candidate.call)?.failed_at
}

pub fn Dispatcher.new(jobs: Int) -> Dispatcher {
  require jobs >= 1
  claim result.jobs == jobs and result.spare_turns == 0
  claim every call: Call {
    not result.is_under_way(call) and not result.retries.has(call)
  }

  Dispatcher { jobs }
}

// The stages that lost their places, to be hung up on, and the calls to make.
pub data Moves { ended: List<Call> = [], started: List<Call> = [] }

// Chooses a round's moves, from the calls that `state` needs.
pub fn Dispatcher.choose(edit self, state: Paper, needed: [Call], now: MonotonicTime) -> Moves {
  proved require needed.all_distinct(call => call),
    is_in_order(state, needed),
    every call in needed { is_needed(state, call) }

  // Each step goes by the same calls, and the moves are just what the three of them chose.
  claim before Dispatcher.drop_needless(_, given) { given == needed }
  claim before Dispatcher.start(_, given, _) { given == needed }
  claim before Dispatcher.give_way(_, paper, given, _) {
    identical(paper, state) and given == needed
  }

  claim last Dispatcher.drop_needless returned needless
    and last Dispatcher.start returned placed
    and last Dispatcher.give_way returned giving_way
    and result.ended == needless + giving_way.ended
    and result.started == placed + giving_way.started
  claim result.started.all_distinct(call => call)

  // No stage gives way while a place is free, or is only held by a needless call.
  needless = @drop_needless(needed)
  placed = @start(needed, now)
  giving_way = @give_way(state, needed, now)
  Moves { ended: needless + giving_way.ended, started: placed + giving_way.started }
}

// Returns how many times in a row this call has failed.
pub fn Dispatcher.failures(self, call: Call) -> Size { @retries.get(call)?.failures else 0 }

fn Dispatcher.is_ready(self, call: Call, now: MonotonicTime) -> Bool {
  if @retries.get(call) is some(retry) and now < retry.at { return false }
  not @places.has(call) and not @deliveries.has(call)
}

// ## Calls that end

pub fn Dispatcher.finish(edit self, call: Call) {
  claim releases(old self, call, self)
  claim not @retries.has(call) and @spare_turns == old @spare_turns

  @release(call)
  @retries.swap_remove(call)
}

// The call has failed, at `now`.
pub fn Dispatcher.retry_later(edit self, call: Call, now: MonotonicTime, delay: Duration) {
  claim releases(old self, call, self)
  claim @retries[call].failures == ((old @retries).get(call)?.failures else 0) + 1
  claim @retries[call].failed_at == now

  // However often it has failed, it's ready again once the delay is over.
  claim every later: MonotonicTime { @can_start(call, later) == (now + delay <= later) }

  // Only a stage that started out troubled earns a spare turn, and not if it was on one.
  claim @spare_turns
    == old @spare_turns + if (old @places).get(call)?.turn is some(:troubled) { 1 } else { 0 }

  turn = @places.get(call)?.turn
  @release(call)
  if turn is some(:troubled) { @spare_turns += 1 }
  @retries[call] = Retry { failures: @failures(call) + 1, failed_at: now, at: now + delay }
}

// The call is no longer under way, and nothing has changed for any other.
spec fn releases(was: Dispatcher, call: Call, next: Dispatcher) -> Bool {
  not next.is_under_way(call)
    and next.was_last_stage_troubled == was.was_last_stage_troubled
    and every other: Call {
      other == call
        or (next.places.get(other) == was.places.get(other)
          and next.deliveries.has(other) == was.deliveries.has(other)
          and next.retries.get(other) == was.retries.get(other))
    }
}

fn Dispatcher.release(edit self, call: Call) {
  _ = @places.swap_remove(call)
  @deliveries.swap_remove(call)
}

// Frees the places of the stages that are no longer needed, and returns those, to be hung up on.
fn Dispatcher.drop_needless(edit self, needed: [Call]) -> List<Call> {
  claim every call: Call {
    result.has(call) == ((old @places).has(call) and not needed.has(call))
  }

  claim every call: Call {
    @places.get(call) == if needed.has(call) { (old @places).get(call) } else { none }
  }

  // That earns no spare turn, and no delivery is touched.
  claim identical(self, Dispatcher { ..old self, places: @places })

  needless = @places.filter_map((call, _) => if needed.has(call) { none } else { some(call) })
  @places.retain((call, _) => needed.has(call))
  needless
}

// ## Giving out the free places

// Returns the calls to make now, from `needed`, which has the most pressing first. Deliveries
// aren't limited, so they never wait behind the stages.
fn Dispatcher.start(edit self, needed: [Call], now: MonotonicTime) -> List<Call> {
  proved require needed.all_distinct(call => call)

  // No needless call can keep another waiting.
  proved require every call, _ in @places { needed.has(call) }

  // Only calls that are needed and ready start, so none is ever under way twice.
  claim every call in result { needed.has(call) and (old self).can_start(call, now) }
  claim result.all_distinct(call => call)

  // The calls that are returned are just those that are now under way. Only a stage takes a place.
  claim every call: Call {
    if call is :stage(_, _) and result.has(call) {
      @places.get(call) is some(place)
        and place.since == now
        and (place.turn is not :untroubled) == (old self).is_troubled(call)
    } else {
      @places.get(call) == (old @places).get(call)
    }
  }

  claim every call: Call {
    @deliveries.has(call)
      == ((old @deliveries).has(call) or (call is :delivery(_, _, _) and result.has(call)))
  }

  // A ready delivery always starts, and no place stays empty while a stage is ready.
  claim every call in needed {
    if (old self).can_start(call, now) and not result.has(call) {
      call is :stage(_, _) and @places.size == @jobs
    }
  }

  // The free places go to the ready stages in their order, apart from the two exceptions.
  spec ready = needed.filter(call => call is :stage(_, _) and (old self).can_start(call, now))
  claim takes_turns(old self, ready, result, self)
  claim spends_spare_turns(old self, ready, result.filter(call => call is :stage(_, _)), self)

  // A call's failures are remembered for just as long as it's needed.
  claim every call: Call {
    @retries.get(call) == if needed.has(call) { (old @retries).get(call) } else { none }
  }

  @retries.retain((call, _) => needed.has(call))
  deliveries = needed.filter(call => call is :delivery(_, _, _) and @is_ready(call, now))
  stages = needed.filter(call => call is :stage(_, _) and @is_ready(call, now))
  prove stages == ready

  // This only makes the proof steadier.
  prove every call in needed {
    if (old self).can_start(call, now) { deliveries.has(call) or stages.has(call) }
  }

  @deliveries.extend(deliveries)
  started = @fill_places(stages, now)
  prove (deliveries + started).filter(call => call is :stage(_, _)) == started
  deliveries + started
}

// Who gets the free places, of the `ready` stages, which have the most pressing first. They go by
// that order, except that troubled stages leave room for the others.
spec fn takes_turns(was: Dispatcher, ready: [Call], started: [Call], next: Dispatcher) -> Bool {
  // Troubled stages are due half of the places, or every other turn if there's only one.
  held = next.places.count((_, place) => place.turn is not :untroubled)
  is_single = was.jobs == 1
  has_share = if is_single { was.was_last_stage_troubled } else { 2 * (held + 1) > was.jobs }
  is_over_share = if is_single { was.was_last_stage_troubled } else { 2 * held > was.jobs }

  // Apart from spare turns, a stage is only passed over if it's troubled, for an untroubled one,
  // once that share is used.
  keeps_order = every later in 0..ready.size {
    every earlier in 0..later {
      if started.has(ready[later]) and not started.has(ready[earlier]) {
        next.places.get(ready[later])?.turn is some(:spare)
          or (next.is_troubled(ready[earlier]) and not next.is_troubled(ready[later]) and has_share)
      }
    }
  }

  // No troubled stage starts beyond the share while an untroubled one is left waiting.
  shuts_out = is_over_share
    and (any call in ready { started.has(call) and next.is_troubled(call) })
    and (any call in ready { not started.has(call) and not next.is_troubled(call) })

  last_turn = if started.last() is some(call) and call is :stage(_, _) {
    next.is_troubled(call)
  } else {
    was.was_last_stage_troubled
  }

  keeps_order and not shuts_out and next.was_last_stage_troubled == last_turn
}

// Troubled stages take turns while they keep failing. If there's a spare turn, a place that's due
// to a troubled stage goes to the one whose last failure is the oldest. Otherwise the first few
// stuck pages would keep those places, and a page behind them that has recovered would never get
// one.
spec fn spends_spare_turns(
  was: Dispatcher,
  ready: [Call],
  started: [Call],
  next: Dispatcher,
) -> Bool {
  // Each troubled stage that starts spends one, for as long as there are any.
  is_counted = next.spare_turns + next.places.count((_, place) => place.turn is :spare)
    == was.spare_turns + was.places.count((_, place) => place.turn is :spare)
  is_spent_first = next.spare_turns == 0
    or every call in started { next.places.get(call)?.turn is not some(:troubled) }

  // They go to the oldest failures of all the troubled stages.
  is_oldest = every call in ready {
    every other in ready {
      if next.places.get(call)?.turn is some(:spare) and next.is_troubled(other) {
        next.places.get(other)?.turn is some(:spare) or failed_first(next, ready, call, other)
      }
    }
  }

  // None takes a place that was due to an untroubled stage: a troubled one was still ahead of that.
  takes_no_other_place = every call in ready {
    every left in ready {
      if next.places.get(call)?.turn is some(:spare) and not started.has(left) {
        next.is_troubled(left) or any ahead in ready {
          next.is_troubled(ahead)
            and appears_before(ready, ahead, left)
            and not appears_before(started, ahead, call)
        }
      }
    }
  }

  is_counted and is_spent_first and is_oldest and takes_no_other_place
}

// The last failure of `a` is older than that of `b`. A tie goes by their order in `ready`.
spec fn failed_first(dispatcher: Dispatcher, ready: [Call], a: Call, b: Call) -> Bool {
  first = dispatcher.retries.get(a) else return false
  second = dispatcher.retries.get(b) else return false
  if first.failed_at == second.failed_at { return appears_before(ready, a, b) }
  first.failed_at < second.failed_at
}

// Gives out the free places to these ready stages, and returns the ones that got one.
fn Dispatcher.fill_places(edit self, take ready: List<Call>, now: MonotonicTime) -> List<Call> {
  proved require ready.all_distinct(call => call),
    every call in ready { call is :stage(_, _) and not @places.has(call) }
  claim every call in result { (old ready).has(call) }
  claim result.all_distinct(call => call)
  claim every call: Call {
    if result.has(call) {
      @places.get(call) is some(place)
        and place.since == now
        and (place.turn is not :untroubled) == @is_troubled(call)
    } else {
      @places.get(call) == (old @places).get(call)
    }
  }

  claim @places.size == @jobs or every call in old ready { result.has(call) }
  claim takes_turns(old self, old ready, result, self)
  claim spends_spare_turns(old self, old ready, result, self)

  var waiting = List<Candidate>()
  for at, call in take ready {
    invariant waiting.size == at and every i, candidate in waiting {
      candidate.call == (old ready)[i] and @describes(candidate)
    }

    is_troubled = @failures(call) >= troubled_after
    waiting.push(Candidate { is_troubled, failed_at: @retries.get(call)?.failed_at, call })
  }

  var started = List<Call>()
  while @next_in_turn(waiting) is some(due) {
    invariant started.all_distinct(call => call)
      and waiting.all_distinct(candidate => candidate.call)
    invariant every call in started { (old ready).has(call) }
    invariant every candidate in waiting {
      (old ready).has(candidate.call) and not started.has(candidate.call) and @describes(candidate)
    }

    invariant every call in old ready {
      started.has(call) or any candidate in waiting { candidate.call == call }
    }

    invariant every call: Call {
      if started.has(call) {
        @places.get(call) is some(place)
          and place.since == now
          and (place.turn is not :untroubled) == @is_troubled(call)
      } else {
        @places.get(call) == (old @places).get(call)
      }
    }

    invariant @places.size == (old @places).size + started.size
    invariant takes_turns(old self, old ready, started, self)
    invariant spends_spare_turns(old self, old ready, started, self)
    invariant every later in 0..waiting.size {
      every earlier in 0..later {
        appears_before(old ready, waiting[earlier].call, waiting[later].call)
      }
    }

    var at = due, turn: Turn = if waiting[due].is_troubled { :troubled } else { :untroubled }
    if turn is :troubled and @spare_turns > 0 {
      @spare_turns -= 1
      (at, turn) = (longest_since_failure(waiting), :spare)
    }

    // The stage that a spare turn's place was due to is ahead of every untroubled one.
    spec ahead = waiting[due].call
    prove if turn is :spare {
      @is_troubled(ahead) and not started.has(ahead) and every left in old ready {
        started.has(left) or @is_troubled(left) or appears_before(old ready, ahead, left)
      }
    }

    chosen = waiting.remove(at)
    @places[chosen.call] = Place { turn, since: now }
    @was_last_stage_troubled = chosen.is_troubled
    spec earlier = started
    started.push(chosen.call)
    prove not appears_before(started, ahead, started[earlier.size])
    prove every a in old ready {
      every b in earlier {
        if appears_before(started, a, b) { appears_before(earlier, a, b) }
      }
    }
  }

  started
}

// Returns the position of the stage that the next place is due to, before any spare turn is spent,
// or none if no stage can start.
fn Dispatcher.next_in_turn(self, waiting: [Candidate]) -> Size? {
  claim (result is not none) == (not waiting.is_empty() and @places.size < @jobs)

  // Failures only cost a stage its turn while troubled stages have their share, and then only to an
  // untroubled one.
  claim if result is some(at) {
    at < waiting.size and every passed_over in waiting[..at] {
      passed_over.is_troubled and not waiting[at].is_troubled and not has_room_for_troubled(self)
    }
  }

  // Troubled stages never go beyond their share while an untroubled one waits.
  claim if result is some(at) and waiting[at].is_troubled {
    has_room_for_troubled(self) or every candidate in waiting { candidate.is_troubled }
  }

  if waiting.is_empty() or @places.size >= @jobs { return none }
  if not @is_troubled_share_used() { return 0 }
  waiting.find_where(candidate => not candidate.is_troubled) else 0
}

// With one more, troubled stages would still have no more than half of the places, or of the turns.
spec fn has_room_for_troubled(dispatcher: Dispatcher) -> Bool {
  held = dispatcher.places.count((_, place) => place.turn is not :untroubled)
  2 * (held + 1) <= dispatcher.jobs
    or (dispatcher.jobs == 1 and not dispatcher.was_last_stage_troubled)
}

// Troubled stages are due half of the places, or every other turn if there's only one.
fn Dispatcher.is_troubled_share_used(self) -> Bool {
  if @jobs == 1 { return @was_last_stage_troubled }
  @places.count((_, place) => place.turn is not :untroubled) >= @jobs / 2
}

// Returns the position of the first troubled stage whose last failure is the oldest.
fn longest_since_failure(waiting: [Candidate]) -> Size {
  oldest = waiting.filter_map(other => if other.is_troubled { other.failed_at } else { none }).min()
  waiting.find_where(candidate => candidate.is_troubled and candidate.failed_at == oldest)
    else panic("a troubled stage is waiting")
}

// ## Giving way

spec fn Dispatcher.may_be_given_way(self, call: Call, now: MonotonicTime) -> Bool {
  call is :stage(_, _) and @can_start(call, now) and not @is_troubled(call)
}

spec fn Dispatcher.may_give_way(self, call: Call, now: MonotonicTime) -> Bool {
  @places.get(call) is some(place) and now - place.since >= 5s
}

// Has less pressing stages give way to untroubled ones that found no place free.
fn Dispatcher.give_way(edit self, state: Paper, needed: [Call], now: MonotonicTime) -> Moves {
  proved require needed.all_distinct(call => call),
    is_in_order(state, needed),
    every call in needed { is_needed(state, call) }

  // The first untroubled stages that are ready take the places of the last that have had 5 s.
  spec ready = needed.filter(call => (old self).may_be_given_way(call, now))
  spec could_give_way = needed.filter(call => (old self).may_give_way(call, now)).reversed()
  claim result.started.is_prefix_of(ready) and result.ended.is_prefix_of(could_give_way)
  claim result.started.size == result.ended.size and result.started.all_distinct(call => call)
  claim every at, call in result.started { is_more_pressing(state, call, result.ended[at]) }
  claim gives_way(old self, result.ended, result.started, now, self)

  // None is left waiting behind a less pressing stage that has had 5 s.
  claim every call in needed {
    every other in needed {
      if @may_be_given_way(call, now) and @may_give_way(other, now) {
        not is_more_pressing(state, call, other)
      }
    }
  }

  if not @places.any((_, place) => place.may_give_way(now)) { return Moves {} }

  var waiting = needed.filter(
    call => call is :stage(_, _) and @is_ready(call, now) and @failures(call) < troubled_after
  )
  var giving_way =
    needed.filter(call => @places.get(call) is some(place) and place.may_give_way(now))
  giving_way.reverse()
  prove waiting == ready and giving_way == could_give_way
  count = count_more_pressing(state, waiting, giving_way)
  proof none_is_left_behind(state, waiting, giving_way, count)
  waiting.truncate(count)
  giving_way.truncate(count)
  @give_way_in_pairs(giving_way, waiting, now)
  prove every call in needed {
    if @may_be_given_way(call, now) and call is :stage(_, _) {
      ready[count..].has(call) or could_give_way[..count].has(call)
    }
  }

  prove every call in needed {
    if @may_give_way(call, now) { could_give_way[count..].has(call) }
  }

  Moves { ended: giving_way, started: waiting }
}

fn Dispatcher.give_way_in_pairs(edit self, from: [Call], to: [Call], now: MonotonicTime) {
  proved require from.size == to.size,
    from.all_distinct(call => call),
    to.all_distinct(call => call),
    every call in from { @places.has(call) },
    every call in to { call is :stage(_, _) and not @places.has(call) }
  claim gives_way(old self, from, to, now, self)

  for at, call in to {
    invariant gives_way(old self, from[..at], to[..at], now, self)
    invariant @spare_turns + @places.count((_, place) => place.turn is :troubled) <= @jobs

    _ = @places.swap_remove(from[at])
    @places[call] = Place { turn: :untroubled, since: now }
    @was_last_stage_troubled = false
  }
}

// Just these places change hands. No failure is counted, and no spare turn or delivery is touched.
spec fn gives_way(
  was: Dispatcher,
  from: [Call],
  to: [Call],
  now: MonotonicTime,
  next: Dispatcher,
) -> Bool {
  moves = every call: Call {
    next.places.get(call)
      == if to.has(call) {
        some(Place { turn: :untroubled, since: now })
      } else if from.has(call) {
        none
      } else {
        was.places.get(call)
      }
  }

  moves
    and next.places.size == was.places.size
    and next.was_last_stage_troubled == (was.was_last_stage_troubled and to.is_empty())
    and next.spare_turns == was.spare_turns
    and next.jobs == was.jobs
    and identical(next.retries, was.retries)
    and identical(next.deliveries, was.deliveries)
}

// Once one pair doesn't swap, no later one would, and nor would a stage that has just given way.
proof fn none_is_left_behind(state: Paper, waiting: [Call], giving_way: [Call], count: Int) {
  require every call in waiting + giving_way { call is :stage(_, _) and is_needed(state, call) }
  require 0 <= count <= waiting.size and count <= giving_way.size
  require every later in 0..waiting.size {
    every earlier in 0..later {
      not is_more_pressing(state, waiting[later], waiting[earlier])
    }
  }

  require every later in 0..giving_way.size {
    every earlier in 0..later {
      not is_more_pressing(state, giving_way[earlier], giving_way[later])
    }
  }

  require if count < waiting.size and count < giving_way.size {
    not is_more_pressing(state, waiting[count], giving_way[count])
  }

  claim every other in giving_way[count..] {
    (every call in waiting[count..] { not is_more_pressing(state, call, other) })
      and every call in giving_way[..count] { not is_more_pressing(state, call, other) }
  }

  prove every i in count..waiting.size {
    every j in count..giving_way.size { not is_more_pressing(state, waiting[i], giving_way[j]) }
  } by {
    no_more_pressing_chains(state, waiting[i], waiting[count], giving_way[count])

    // That takes it as far as the pair that didn't swap, and this takes it the rest of the way.
    no_more_pressing_chains(state, waiting[i], giving_way[count], giving_way[j])
  }
}
