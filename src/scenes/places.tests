// Which pages get the places that `--jobs` allows, when calls stall or have failed.
import server/scenarios { Peers }
import ../desk { submit_plan, work_for }
import ../fakes { Newsroom }
import ../main { at_desk }
import ../plan_text { bare, covered, edition_due, from_start, numbered }

with scenarios

with Peers = Newsroom {}

// Pages a1 to a4 have no fallback, and b1 to b80 do. The worker runs for just over 150 s.
fn work_through_hang(editions: [Text], hang: Duration) {
  pages = numbered("a", 4).map(name => bare(name, name))
    + numbered("b", 80).map(name => covered(name, name))
  submit_plan(editions, pages)
  Peers.hangs_until = Clock.now() + hang
  Peers.answer_delay = 2s
  _ = work_for(155s)
}

// Submits an edition of stuck pages, with the healthy page g behind them.
fn submit_behind_stuck(stuck_count: Int, cutoff: Duration) {
  Peers.stuck_pages = numbered("x", stuck_count)
  names = numbered("x", stuck_count) + ["g"]
  submit_plan(
    [edition_due("tonight", from_start(cutoff), names)],
    names.map(name => covered(name, name)),
  )
}

test "many pages move at once, up to --jobs" {
  at_desk(() => {
    submit_plan([], List.filled_by(20, i => bare("p{i}", "slow")))
    _ = work_for(10s)
    expect Peers.stage_calls.count(call => call.starts_with("copy")) == 8
  })
}

test "after a hang, tonight's pages still go before next week's" {
  at_desk(() => {
    editions = [
      edition_due("tonight", from_start(150s), numbered("a", 4)),
      edition_due("next-week", from_start(24h * 7), numbered("b", 80)),
    ]
    work_through_hang(editions, 90s)
    expect Peers.print_runs.keys() == ["tonight"]
    expect Peers.print_runs["tonight"] == numbered("A", 4)
  })
}

test "after a hang, pages with no fallback still go before those that have one" {
  (hang, last_page) = each((70s, "B80"), (90s, "standby"))
  at_desk(() => {
    editions = [edition_due("tonight", from_start(150s), numbered("a", 4) + numbered("b", 80))]
    work_through_hang(editions, hang)
    expect Peers.print_runs.keys() == ["tonight"]
    printed = Peers.print_runs["tonight"]
    expect printed.size == 84 and printed[..4] == numbered("A", 4)
    expect printed[4] == "B1" and printed[83] == last_page
    for at, text in numbered("B", 80) {
      expect printed[4 + at] == text or printed[4 + at] == "standby"
    }
  })
}

test "after a plain outage, tonight's pages don't share their places with next week's" {
  at_desk(() => {
    (tonight, next_week) = (numbered("a", 40), numbered("b", 80))
    editions = [
      edition_due("tonight", from_start(105s), tonight),
      edition_due("next-week", from_start(24h * 7), next_week),
    ]
    submit_plan(editions, (tonight + next_week).map(name => covered(name, name)))
    Peers.unavailable_until = Clock.now() + 60s
    Peers.answer_delay = 2s
    _ = work_for(110s)
    expect Peers.print_runs["tonight"] == numbered("A", 40)
  })
}

// ## Stuck pages

test "pages that always stall don't shut out the healthy ones behind them" {
  (jobs, stuck_count) = each((8, 20), (1, 2))
  at_desk(() => {
    Peers.stuck_pages = numbered("x", stuck_count)
    names = numbered("x", stuck_count) + numbered("g", 10)
    submit_plan(
      [edition_due("tonight", from_start(3m), names)],
      names.map(name => covered(name, name)),
    )
    _ = work_for(185s, "run desk --timeout 2s --jobs {jobs}")
    expect Peers.print_runs["tonight"]
      == List.filled(stuck_count, Text("standby")) + numbered("G", 10)
  })
}

test "after an outage, stuck pages don't shut out the healthy one behind them" {
  (command, stuck_count) = each(("run desk", 10), ("run desk --jobs 1", 1))
  at_desk(() => {
    submit_behind_stuck(stuck_count, 200s)
    Peers.unavailable_until = Clock.now() + 15s
    _ = work_for(205s, command)
    expect Peers.print_runs["tonight"] == List.filled(stuck_count, Text("standby")) + ["G"]
  })
}

test "after a hang, stuck pages don't shut out the healthy one behind them" {
  at_desk(() => {
    submit_behind_stuck(8, 8m)
    Peers.hangs_until = Clock.now() + 300s
    _ = work_for(485s)
    expect Peers.print_runs["tonight"] == List.filled(8, Text("standby")) + ["G"]
  })
}
