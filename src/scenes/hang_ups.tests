// The two reasons why the worker hangs up on a production call.
import server/scenarios { Peers, start_command, wait }
import ../desk { call_count, is_complete, messages, shown_status, stop, submit_plan }
import ../fakes { Newsroom }
import ../main { at_desk }
import ../plan_text { bare, covered, edition_due, from_start, numbered, urgent }

with scenarios

with Peers = Newsroom {}

// Returns the calls for stuck pages that have been made more than once.
fn repeated_calls() -> List<Text> {
  Set.of(Peers.stage_calls)
    .keys()
    .filter(call => call.contains(" x") and call_count(call) > 1)
    .sorted()
}

// ## Calls that a plan makes needless

test "a call that a new plan makes needless gives up its place within a second" {
  at_desk(() => {
    editions = [edition_due("first", from_start(30s), ["front"])]
    submit_plan(editions, [covered("front", "storm"), bare("arts", "slow opera")])
    process = start_command("run desk --jobs 1")
    wait(2s)
    expect Peers.stage_calls.last() == "copy arts"
    submit_plan(editions, [covered("front", "flood")])
    wait(1100ms)
    expect Peers.stage_calls.last() == "proof front"

    wait(31s)
    stop(process)
    expect Peers.print_runs["first"] == ["FLOOD"] and not shown_status().contains("arts")
  })
}

test "new text takes the places of the stalled calls that it replaces, and the others carry on" {
  replaced = each(8, 1)
  at_desk(() => {
    names = numbered("p", 8)
    editions = [edition_due("city", from_start(15s), names)]
    submit_plan(editions, names.map(name => covered(name, "stall")))
    process = start_command("run desk")
    wait(3s)
    (mended, stalled) = (names[..replaced], names[replaced..])
    submit_plan(
      editions,
      mended.map(name => covered(name, name)) + stalled.map(name => covered(name, "stall")),
    )
    wait(3s)
    expect mended.all(is_complete)
    wait(13s)
    stop(process)
    expect Peers.print_runs["city"]
      == numbered("P", replaced) + List.filled(stalled.size, Text("standby"))
    expect stalled.all(name => call_count("copy {name}") == 1)
    expect not process.stdout().contains("failed")
  })
}

test "a call that fails after a plan has dropped its page gives no line, and isn't made again" {
  (drop_at, is_stopped) = (each(500ms, 1700ms), each(false, true))
  at_desk(() => {
    submit_plan([], [bare("a", "crash")])
    process = start_command("run desk")
    wait(drop_at)
    submit_plan([], [])
    wait(if is_stopped { 2s - drop_at } else { 6s })
    stop(process)
    expect process.stdout() == "" and call_count("copy a") == 1
  })
}

type Draft = dropped | healthy | stall | crash

type DrawnPage = a | b | c

type Redrafts = List<(DrawnPage, Draft)> where it.size <= 12

// Each page stalls or fails in one place at most, so the calls that are needed leave one free.
test "whatever its earlier drafts do, a new one isn't held up or blamed" (redrafts: Redrafts) {
  at_desk(() => {
    submit_plan([], [])
    process = start_command("run desk --jobs 4")
    wait(100ms)
    var pages = Map<DrawnPage, Text>(), redrafted_at = Map<DrawnPage, Int>()
    for i, (page, draft) in redrafts {
      _ = pages.swap_remove(page)
      if draft is not :dropped { pages[page] = covered(page.name, "{draft.name} {i}") }
      submit_plan([], pages.values())
      redrafted_at[page] = process.stdout().size
      wait(1300ms)
      expect is_complete(page.name) == (draft is :healthy)

      // Only a draft that crashes has a call that fails, and that takes longer than this.
      for other, since in redrafted_at {
        may_fail = other != page and pages.get(other) is some(text) and text.contains("crash")
        expect may_fail or not process.stdout()[since..].contains(" of page {other.name} ")
      }
    }

    stop(process)
  })
}

// ## Calls that give way

test "tonight's page takes the places of next week's stuck ones, once they've had 5 s" {
  (jobs, repeated) = each((8, "copy x4, picture x4"), (1, "copy x1"))
  at_desk(() => {
    stuck = numbered("x", 4)
    next_week = edition_due("next-week", from_start(24h * 7), stuck)
    pages = stuck.map(name => covered(name, name))
    submit_plan([next_week], pages)
    Peers.stuck_pages = stuck
    process = start_command("run desk --jobs {jobs}")
    wait(2s)
    submit_plan(
      [next_week, edition_due("tonight", from_start(17s), ["front"])],
      pages + [bare("front", "storm")],
    )
    wait(2900ms)
    expect Peers.stage_calls.size == jobs
    wait(1400ms)
    expect is_complete("front")
    wait(12s)
    stop(process)
    expect Peers.print_runs["tonight"] == ["STORM"] and repeated_calls().join(", ") == repeated
    expect messages(process.stdout()) == [
      "page front is complete, and goes in edition tonight",
      "edition tonight is frozen, with no fallbacks",
      "edition tonight is printed",
    ]
  })
}

test "a call gives way to a page with no fallback or an urgent one, but not to the plan's order" {
  (front, gives_way) = each(
    (bare("front", "storm"), true),
    (urgent(covered("front", "storm")), true),
    (covered("front", "storm"), false),
  )
  at_desk(() => {
    stuck = numbered("x", 4)
    pages = stuck.map(name => covered(name, name))
    submit_plan([edition_due("tonight", from_start(17s), stuck)], pages)
    Peers.stuck_pages = stuck
    process = start_command("run desk")
    wait(2s)
    submit_plan([edition_due("tonight", from_start(17s), ["front"] + stuck)], [front] + pages)
    wait(6s)
    expect is_complete("front") == gives_way
    wait(11s)
    stop(process)
    expect Peers.print_runs["tonight"][0] == if gives_way { "STORM" } else { "standby" }
    expect repeated_calls().is_empty() != gives_way
  })
}

test "a slow page that gives way to stuck ones gets through once they're troubled" {
  jobs = each(1, 8)
  at_desk(() => {
    Peers.stuck_pages = numbered("x", jobs)
    slow = covered("travel", "slow")
    submit_plan([], [slow])
    process = start_command("run desk --jobs {jobs}")
    wait(1s)
    submit_plan([], Peers.stuck_pages.map(name => bare(name, name)) + [slow])
    wait(5m)
    stop(process)
    expect call_count("copy travel") == 2 and is_complete("travel")
    expect not process.stdout().contains(" of page travel ")
  })
}

type Due = tonight | next_week | unlisted

// How pressing a page is. The lowest key goes first.
data Pressure { due: Due, has_fallback: Bool, is_urgent: Bool }

fn Pressure.key(self) -> (Int, Bool, Bool) { (Int(@due), @has_fallback, not @is_urgent) }

fn submit_pressures(pages: [(Text, Pressure)]) {
  var editions = List<Text>()
  for (due, cutoff) in [(Due.tonight, 30m), (Due.next_week, 50m)] {
    listed = pages.filter(((_, pressure)) => pressure.due == due).map(((name, _)) => name)
    if not listed.is_empty() {
      editions.push(edition_due(due.name, from_start(cutoff), listed))
    }
  }

  submit_plan(editions, pages.map(((name, pressure)) => {
    page = if pressure.has_fallback { covered(name, name) } else { bare(name, name) }
    if pressure.is_urgent { urgent(page) } else { page }
  }))
}

// Each stuck page has two calls, so those that go first fill the places.
test "a healthy page waits about 6 s at most, unless no less pressing call has a place" (
  stuck: [Pressure; 4],
  healthy: Pressure,
) {
  (jobs, arrival) = (each(1, 4, 8), each(300ms, 7500ms))
  at_desk(() => {
    Peers.stuck_pages = numbered("x", 4)
    pages = List.filled_by(4, i => (Peers.stuck_pages[i], stuck[i]))
    submit_pressures(pages)
    process = start_command("run desk --jobs {jobs}")
    wait(arrival)
    submit_pressures([(Text("front"), healthy)] + pages)
    wait(max(5s - arrival, 0s) + 1300ms)

    last_held = stuck.map(pressure => pressure.key()).sorted()[(jobs - 1) / 2]
    expect is_complete("front") == (healthy.key() < last_held)
    for (name, pressure) in pages {
      if pressure.key() <= healthy.key() {
        expect call_count("copy {name}") <= 1 and call_count("picture {name}") <= 1
      }
    }

    stop(process)
    expect not process.stdout().contains("fail")
  })
}
