import ./plan { Plan, PlannedPage }
import ./samples { at, bare, covered, minute }

fn copy_of(name: Str) -> Call { :stage(name, :edit_copy("text")) }

test "the nearest cutoff goes first, then a page with no fallback, then an urgent one" {
  urgent = PlannedPage { ..covered("text"), is_urgent: true }
  editions: List<(Text, edition.Edition)> = [
    ("second", at(20, ["later", "plain"])),
    ("first", at(10, ["plain", "urgent", "exposed"])),
  ]
  pages: List<(Text, PlannedPage)> = [
    ("unlisted", PlannedPage { ..bare("text"), is_urgent: true }),
    ("later", PlannedPage { ..bare("text"), is_urgent: true }),
    ("plain", covered("text")),
    ("urgent", urgent),
    ("exposed", bare("text")),
  ]
  var state = Paper.new()
  state.apply(:submitted(Plan.new(Map.of_pairs(editions), Map.of_pairs(pages))), minute(0))
  expect pages_by_priority(state) == ["exposed", "urgent", "plain", "later", "unlisted"]

  state.apply(:time_passed, minute(10))
  expect pages_by_priority(state) == ["later", "plain", "unlisted", "exposed", "urgent"]
}

test "only so many stages run at once, none twice, and a delivery doesn't wait for them" {
  now = Clock.monotonic()
  var dispatcher = Dispatcher.new(2)
  var needed: List<Call> = [copy_of("a"), copy_of("b"), copy_of("c")]
  expect dispatcher.start(needed, now) == [copy_of("a"), copy_of("b")]

  needed.push(:delivery("first", []))
  expect dispatcher.start(needed, now) == [Call.delivery("first", [])]

  dispatcher.finish(copy_of("a"))
  expect dispatcher.start(needed[1..], now) == [copy_of("c")]
}

test "a call that failed waits its time, and gives way once it keeps failing" {
  var now = Clock.monotonic(), dispatcher = Dispatcher.new(1)
  needed = [copy_of("a"), copy_of("b")]
  for _ in 0..3 {
    expect dispatcher.start(needed, now) == [copy_of("a")]
    dispatcher.retry_at(copy_of("a"), now + 1s)
    expect dispatcher.start(needed[..1], now + 999ms).is_empty()
    now += 1s
  }

  expect dispatcher.start(needed, now) == [copy_of("b")]
  dispatcher.finish(copy_of("b"))
  expect dispatcher.start(needed[..1], now) == [copy_of("a")]
}
