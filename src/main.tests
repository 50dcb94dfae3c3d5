// These tests run the real main on a simulated machine.
import io
import sim
import server/scenarios {
  FakeResponse, HostProcess, Peers, main_host, peer_address, read_file, read_file_bytes,
  run_command, set_disk_fault, set_peer, start_command, wait, write_file,
}
import ./desk {
  alerts, call_count, damage_alert, damage_refusal, desk_files, is_complete, lock_log, messages,
  no_plan_refusal, no_plates_alert, printed_lines, refusal, restore_state, shown_status, stop,
  submit_plan, try_submit, typo_alert, unusable_folder, work_for, work_through_faults,
}
import ./fakes { Newsroom, refusing }
import ./plan_text {
  bare, covered, edition_due, from_start, numbered, plan_of, urgent, with_last_call,
}

with scenarios

with Peers = Newsroom {}

pub fn at_desk(scene: fn()) {
  variables: [Str] = [
    "PRODUCTION_URL={peer_address("production")}",
    "PRODUCTION_TOKEN=production-token",
    "PRINTER_URL={peer_address("printer")}",
    "PRINTER_TOKEN=printer-token",
  ]
  scenarios.run(main, autostart: false, settings: variables, scene)
}

// ## The desk's commands

test "a missing or damaged state is reported, and never replaced" {
  at_desk(() => {
    expect run_command("status desk") == no_plan_refusal
    write_file("desk/state", "junk")
    expect try_submit(plan_of([], [])) == damage_refusal
    expect read_file("desk/state") == "junk"
  })
}

test "a saved paper whose proof is of other text is refused as damaged" {
  at_desk(() => {
    submit_plan([], [bare("front", "storm")])
    _ = work_for(1s)
    saved = read_file_bytes("desk/state") else panic("the worker has saved it")
    at = saved.find_bytes("STORM") else panic("the edited text is saved")
    write_file("desk/state", concat([saved[..at], "FLOOD", saved[at + 5..]]))
    expect run_command("status desk") == damage_refusal

    // With the proof's copy changed too, it's read, so the rule is what refused it.
    write_file("desk/state", saved.replace("STORM", "FLOOD"))
    expect shown_status() == "page front: complete\n"
  })
}

// ## The worker

test "many pages move at once, up to --jobs" {
  at_desk(() => {
    submit_plan([], List.filled_by(20, i => bare("p{i}", "slow")))
    _ = work_for(10s)
    expect Peers.stage_calls.count(call => call.starts_with("copy")) == 8
  })
}

test "a call that a new plan makes needless gives up its place within a second" {
  at_desk(() => {
    editions = [edition_due("first", from_start(30s), ["front"])]
    submit_plan(editions, [covered("front", "storm"), bare("arts", "slow opera")])
    process = start_command("run desk --jobs 1")
    wait(2s)
    expect Peers.stage_calls.last() == "copy arts"
    submit_plan(editions, [covered("front", "flood")])
    wait(1100ms)
    expect Peers.stage_calls.last() == "proof front"

    wait(31s)
    stop(process)
    expect Peers.print_runs["first"] == ["FLOOD"] and not shown_status().contains("arts")
  })
}

test "a worker needs a plan, and the folder to itself" {
  at_desk(() => {
    expect run_command("run desk") == no_plan_refusal
    submit_plan([], [])
    expect run_command("run desk --jobs 0").exit_code == 2
    process = start_command("run desk")
    wait(1s)
    expect run_command("run desk") == refusal("another worker is using that folder")
    stop(process)
  })
}

// ## Last call

// The program saved this before it had last calls. Its alert for `town` wasn't announced yet.
const old_state = """
  hJcXK6Qru9j0YkRjaXR5gi8+QpphRWZyb250HgB8aC3wdg5hwu40RHRvd25hRGFydHNkRWVhcmx5ghkFdUmCLz5CmmFFZnJv
  bnQeAFDLwWdkBsHeSmBEdG93boIZBXVJgi8+QpphRGFydHMeAFkIwmdkBsHuNGFEYXJ0c2RFZnJvbnSDK3ta9Mf1hPowVYXE
  2tjzgsTa2PNhRHBpZXJFc3Rvcm3BgqaCxNrY82FJcGllci1jbXlrRVNUT1JNwYKmYUlwaWVyLWNteWvBgqZFU1RPUk0A4ERh
  cnRzgyt7WvTH9YT6MFWFxNrY84LE2tjzYER0eXBvwTieTnRoZXJlJ3MgYSB0eXBvwYKmYMGCpkRUWVBPAOA=
  """

test "a folder from before there were last calls goes on working" {
  at_desk(() => {
    restore_state(old_state)
    Peers.proofed.push(("front", "STORM", ["pier-cmyk"]))
    expect run_command("outlook desk")
      == printed_lines(["edition city would print, with no fallbacks"])
    expect work_for(5s)
      == ["ALERT edition town is blocked: no complete page or approved fallback for arts"]

    editions = [
      edition_due("early", "2027-01-06T14:44:16Z", ["front"]),
      with_last_call(from_start(0s), edition_due("city", from_start(10s), ["front"])),
    ]
    submit_plan(editions, [bare("front", "storm")])
    expect work_for(10s) == ["edition city is frozen, with no fallbacks", "edition city is printed"]
    expect Peers.print_runs.keys() == ["city"] and Peers.stage_calls.is_empty()
  })
}

// ## A folder that's replaced under a worker

const folder_is_taken = "page-runner: another worker is using that folder\n"

fn move_desk_away() { main_host().run_function(() => io.rename("desk", "old")) }

// Starts a worker, and at 2 s puts a new folder in place of its own. Returns that worker.
fn replace_folder_under_worker() -> HostProcess {
  submit_plan([], [])
  first = start_command("run desk")
  wait(2s)
  move_desk_away()
  submit_plan([edition_due("city", from_start(5s), ["front"])], [bare("front", "storm")])
  Peers.printer_failures = List.filled(2, FakeResponse { ..refusing("no plates"), delay_ms: 1500 })
  first
}

test "of two workers, just one goes on with a folder that took the place of the first one's" {
  second_start = each(0s, 1500ms)
  at_desk(() => {
    first = replace_folder_under_worker()
    wait(second_start)
    second = start_command("run desk")
    wait(8s - second_start)
    (running, ended) = if first.exit_code() is none { (first, second) } else { (second, first) }
    expect ended.exit_code() == 1 and ended.stderr() == folder_is_taken
    expect Peers.delivery_count == 1 and alerts().count(line => line == no_plates_alert) == 1
    stop(running)
  })
}

test "a worker alone carries on with the new folder, and leaves the old one free" {
  at_desk(() => {
    first = replace_folder_under_worker()
    wait(8s)
    expect Peers.delivery_count == 1 and alerts().count(line => line == no_plates_alert) == 1
    expect start_command("run desk").wait_for_exit(1s) == 1
    expect work_for(1s, "run old").is_empty()
    stop(first)
  })
}

test "a worker whose lock file is removed still has the folder to itself" {
  at_desk(() => {
    submit_plan([], [])
    process = start_command("run desk")
    wait(1s)
    main_host().run_function(() => io.remove("desk/worker.lock"))
    wait(1100ms)
    expect start_command("run desk").wait_for_exit(1s) == 1
    stop(process)
  })
}

test "a worker that loses its folder waits for the printer, and then saves and logs nothing" {
  at_desk(() => {
    submit_plan([edition_due("city", from_start(1s), ["front"])], [bare("front", "storm")])
    Peers.printer_failures = [FakeResponse { ..refusing("no plates"), delay_ms: 8000 }]
    first = start_command("run desk")
    wait(2500ms)
    move_desk_away()
    wait(2s)
    expect first.stdout().contains("{unusable_folder}: no plan has been submitted to that folder")

    submit_plan([], [])
    second = start_command("run desk")
    wait(3s)
    expect first.exit_code() is none and first.wait_for_exit(3s) == 1
    expect first.stderr() == folder_is_taken and alerts().is_empty()
    stop(second)
  })
}

// The test itself stands in for the new folder's worker, so nothing should happen there at all.
test "whenever its folder is replaced by another worker's, a worker leaves that alone and exits" {
  set_time_limit(120s)
  (operation, is_stopped) = (each(1..=200), each(false, true))
  at_desk(() => {
    submit_plan([edition_due("city", from_start(1s), ["front"])], [bare("front", "storm")])
    process = start_command("run desk")
    (_, replaced) = sim.pause_at_file_operation(
      operation,
      1m,
      () => process.wait_for_exit(10s),
      _ => {
        was_printed = process.stdout().contains("edition city is printed")
        move_desk_away()
        town = edition_due("town", "{Clock.now() + 1s}", ["arts"])
        submit_plan([town], [covered("arts", "opera")])
        lock = main_host().run_function(() => io.lock("desk/worker.lock"))
        wait(2s)
        if is_stopped { process.signal(:term) }
        (lock, desk_files(), was_printed)
      },
    )

    (_lock, before, was_printed) = take replaced else panic("the worker gets that far")
    if operation == 200 { expect was_printed }  // So no step of the night was left out.
    expect process.wait_for_exit(3s) == 1 and process.stderr() == folder_is_taken
    expect desk_files() == before and not run_command("status old").stdout.contains("town")
    expect not Peers.print_runs.has("town") and not Peers.stage_calls.has("copy arts")
  })
}

// ## Calls that a plan makes needless

test "new text takes the places of the stalled calls that it replaces, and the others carry on" {
  replaced = each(8, 1)
  at_desk(() => {
    names = numbered("p", 8)
    editions = [edition_due("city", from_start(15s), names)]
    submit_plan(editions, names.map(name => covered(name, "stall")))
    process = start_command("run desk")
    wait(3s)
    (mended, stalled) = (names[..replaced], names[replaced..])
    submit_plan(
      editions,
      mended.map(name => covered(name, name)) + stalled.map(name => covered(name, "stall")),
    )
    wait(3s)
    expect mended.all(is_complete)
    wait(13s)
    stop(process)
    expect Peers.print_runs["city"]
      == numbered("P", replaced) + List.filled(stalled.size, Text("standby"))
    expect stalled.all(name => call_count("copy {name}") == 1)
    expect not process.stdout().contains("failed")
  })
}

test "a call that fails after a plan has dropped its page gives no line, and isn't made again" {
  (drop_at, is_stopped) = (each(500ms, 1700ms), each(false, true))
  at_desk(() => {
    submit_plan([], [bare("a", "crash")])
    process = start_command("run desk")
    wait(drop_at)
    submit_plan([], [])
    wait(if is_stopped { 2s - drop_at } else { 6s })
    stop(process)
    expect process.stdout() == "" and call_count("copy a") == 1
  })
}

type Draft = dropped | healthy | stall | crash

type DrawnPage = a | b | c

type Redrafts = List<(DrawnPage, Draft)> where it.size <= 12

// Each page stalls or fails in one place at most, so the calls that are needed leave one free.
test "whatever its earlier drafts do, a new one isn't held up or blamed" (redrafts: Redrafts) {
  at_desk(() => {
    submit_plan([], [])
    process = start_command("run desk --jobs 4")
    wait(100ms)
    var pages = Map<DrawnPage, Text>(), redrafted_at = Map<DrawnPage, Int>()
    for i, (page, draft) in redrafts {
      _ = pages.swap_remove(page)
      if draft is not :dropped { pages[page] = covered(page.name, "{draft.name} {i}") }
      submit_plan([], pages.values())
      redrafted_at[page] = process.stdout().size
      wait(1300ms)
      expect is_complete(page.name) == (draft is :healthy)

      // Only a draft that crashes has a call that fails, and that takes longer than this.
      for other, since in redrafted_at {
        may_fail = other != page and pages.get(other) is some(text) and text.contains("crash")
        expect may_fail or not process.stdout()[since..].contains(" of page {other.name} ")
      }
    }

    stop(process)
  })
}

// ## Calls that give way

// Returns the calls for stuck pages that have been made more than once.
fn repeated_calls() -> List<Text> {
  Set.of(Peers.stage_calls)
    .keys()
    .filter(call => call.contains(" x") and call_count(call) > 1)
    .sorted()
}

test "tonight's page takes the places of next week's stuck ones, once they've had 5 s" {
  (jobs, repeated) = each((8, "copy x4, picture x4"), (1, "copy x1"))
  at_desk(() => {
    stuck = numbered("x", 4)
    next_week = edition_due("next-week", from_start(24h * 7), stuck)
    pages = stuck.map(name => covered(name, name))
    submit_plan([next_week], pages)
    Peers.stuck_pages = stuck
    process = start_command("run desk --jobs {jobs}")
    wait(2s)
    submit_plan(
      [next_week, edition_due("tonight", from_start(17s), ["front"])],
      pages + [bare("front", "storm")],
    )
    wait(2900ms)
    expect Peers.stage_calls.size == jobs
    wait(1400ms)
    expect is_complete("front")
    wait(12s)
    stop(process)
    expect Peers.print_runs["tonight"] == ["STORM"] and repeated_calls().join(", ") == repeated
    expect messages(process.stdout()) == [
      "page front is complete, and goes in edition tonight",
      "edition tonight is frozen, with no fallbacks",
      "edition tonight is printed",
    ]
  })
}

test "a call gives way to a page with no fallback or an urgent one, but not to the plan's order" {
  (front, gives_way) = each(
    (bare("front", "storm"), true),
    (urgent(covered("front", "storm")), true),
    (covered("front", "storm"), false),
  )
  at_desk(() => {
    stuck = numbered("x", 4)
    pages = stuck.map(name => covered(name, name))
    submit_plan([edition_due("tonight", from_start(17s), stuck)], pages)
    Peers.stuck_pages = stuck
    process = start_command("run desk")
    wait(2s)
    submit_plan([edition_due("tonight", from_start(17s), ["front"] + stuck)], [front] + pages)
    wait(6s)
    expect is_complete("front") == gives_way
    wait(11s)
    stop(process)
    expect Peers.print_runs["tonight"][0] == if gives_way { "STORM" } else { "standby" }
    expect repeated_calls().is_empty() != gives_way
  })
}

test "a slow page that gives way to stuck ones gets through once they're troubled" {
  jobs = each(1, 8)
  at_desk(() => {
    Peers.stuck_pages = numbered("x", jobs)
    slow = covered("travel", "slow")
    submit_plan([], [slow])
    process = start_command("run desk --jobs {jobs}")
    wait(1s)
    submit_plan([], Peers.stuck_pages.map(name => bare(name, name)) + [slow])
    wait(5m)
    stop(process)
    expect call_count("copy travel") == 2 and is_complete("travel")
    expect not process.stdout().contains(" of page travel ")
  })
}

type Due = tonight | next_week | unlisted

// How pressing a page is. The lowest key goes first.
data Pressure { due: Due, has_fallback: Bool, is_urgent: Bool }

fn Pressure.key(self) -> (Int, Bool, Bool) { (Int(@due), @has_fallback, not @is_urgent) }

fn submit_pressures(pages: [(Text, Pressure)]) {
  var editions = List<Text>()
  for (due, cutoff) in [(Due.tonight, 30m), (Due.next_week, 50m)] {
    listed = pages.filter(((_, pressure)) => pressure.due == due).map(((name, _)) => name)
    if not listed.is_empty() {
      editions.push(edition_due(due.name, from_start(cutoff), listed))
    }
  }

  submit_plan(editions, pages.map(((name, pressure)) => {
    page = if pressure.has_fallback { covered(name, name) } else { bare(name, name) }
    if pressure.is_urgent { urgent(page) } else { page }
  }))
}

// Each stuck page has two calls, so those that go first fill the places.
test "a healthy page waits about 6 s at most, unless no less pressing call has a place" (
  stuck: [Pressure; 4],
  healthy: Pressure,
) {
  (jobs, arrival) = (each(1, 4, 8), each(300ms, 7500ms))
  at_desk(() => {
    Peers.stuck_pages = numbered("x", 4)
    pages = List.filled_by(4, i => (Peers.stuck_pages[i], stuck[i]))
    submit_pressures(pages)
    process = start_command("run desk --jobs {jobs}")
    wait(arrival)
    submit_pressures([(Text("front"), healthy)] + pages)
    wait(max(5s - arrival, 0s) + 1300ms)

    last_held = stuck.map(pressure => pressure.key()).sorted()[(jobs - 1) / 2]
    expect is_complete("front") == (healthy.key() < last_held)
    for (name, pressure) in pages {
      if pressure.key() <= healthy.key() {
        expect call_count("copy {name}") <= 1 and call_count("picture {name}") <= 1
      }
    }

    stop(process)
    expect not process.stdout().contains("fail")
  })
}

// ## Which pages go first when calls stall

// Pages a1 to a4 have no fallback, and b1 to b80 do. The worker runs for just over 150 s.
fn work_through_hang(editions: [Text], hang: Duration) {
  pages = numbered("a", 4).map(name => bare(name, name))
    + numbered("b", 80).map(name => covered(name, name))
  submit_plan(editions, pages)
  Peers.hangs_until = Clock.now() + hang
  Peers.answer_delay = 2s
  _ = work_for(155s)
}

test "after a hang, tonight's pages still go before next week's" {
  at_desk(() => {
    editions = [
      edition_due("tonight", from_start(150s), numbered("a", 4)),
      edition_due("next-week", from_start(24h * 7), numbered("b", 80)),
    ]
    work_through_hang(editions, 90s)
    expect Peers.print_runs.keys() == ["tonight"]
    expect Peers.print_runs["tonight"] == numbered("A", 4)
  })
}

test "after a hang, pages with no fallback still go before those that have one" {
  (hang, last_page) = each((70s, "B80"), (90s, "standby"))
  at_desk(() => {
    editions = [edition_due("tonight", from_start(150s), numbered("a", 4) + numbered("b", 80))]
    work_through_hang(editions, hang)
    expect Peers.print_runs.keys() == ["tonight"]
    printed = Peers.print_runs["tonight"]
    expect printed.size == 84 and printed[..4] == numbered("A", 4)
    expect printed[4] == "B1" and printed[83] == last_page
    for at, text in numbered("B", 80) {
      expect printed[4 + at] == text or printed[4 + at] == "standby"
    }
  })
}

test "pages that always stall don't shut out the healthy ones behind them" {
  (jobs, stuck_count) = each((8, 20), (1, 2))
  at_desk(() => {
    Peers.stuck_pages = numbered("x", stuck_count)
    names = numbered("x", stuck_count) + numbered("g", 10)
    submit_plan(
      [edition_due("tonight", from_start(3m), names)],
      names.map(name => covered(name, name)),
    )
    _ = work_for(185s, "run desk --timeout 2s --jobs {jobs}")
    expect Peers.print_runs["tonight"]
      == List.filled(stuck_count, Text("standby")) + numbered("G", 10)
  })
}

// Submits an edition of stuck pages, with the healthy page g behind them.
fn submit_behind_stuck(stuck_count: Int, cutoff: Duration) {
  Peers.stuck_pages = numbered("x", stuck_count)
  names = numbered("x", stuck_count) + ["g"]
  submit_plan(
    [edition_due("tonight", from_start(cutoff), names)],
    names.map(name => covered(name, name)),
  )
}

test "after an outage, stuck pages don't shut out the healthy one behind them" {
  (command, stuck_count) = each(("run desk", 10), ("run desk --jobs 1", 1))
  at_desk(() => {
    submit_behind_stuck(stuck_count, 200s)
    Peers.unavailable_until = Clock.now() + 15s
    _ = work_for(205s, command)
    expect Peers.print_runs["tonight"] == List.filled(stuck_count, Text("standby")) + ["G"]
  })
}

test "after a hang, stuck pages don't shut out the healthy one behind them" {
  at_desk(() => {
    submit_behind_stuck(8, 8m)
    Peers.hangs_until = Clock.now() + 300s
    _ = work_for(485s)
    expect Peers.print_runs["tonight"] == List.filled(8, Text("standby")) + ["G"]
  })
}

test "after a plain outage, tonight's pages don't share their places with next week's" {
  at_desk(() => {
    (tonight, next_week) = (numbered("a", 40), numbered("b", 80))
    editions = [
      edition_due("tonight", from_start(105s), tonight),
      edition_due("next-week", from_start(24h * 7), next_week),
    ]
    submit_plan(editions, (tonight + next_week).map(name => covered(name, name)))
    Peers.unavailable_until = Clock.now() + 60s
    Peers.answer_delay = 2s
    _ = work_for(110s)
    expect Peers.print_runs["tonight"] == numbered("A", 40)
  })
}

// ## Stops, restarts and faults

test "a clean stop waits for the printer's answer, so the next run doesn't send the edition" {
  at_desk(() => {
    submit_plan([edition_due("first", from_start(10s), ["front"])], [covered("front", "storm")])
    set_peer("printer", :slow(15s))
    expect work_for(12s).has("edition first is printed")
    expect work_for(1m).is_empty()
    expect Peers.delivery_count == 1
  })
}

test "each of the three signals is a clean stop, which gives the printer all of --timeout" {
  at_desk(() => {
    submit_plan([edition_due("first", from_start(10s), ["front"])], [covered("front", "storm")])
    set_peer("printer", :slow(50s))
    process = start_command("run desk --timeout 1m")
    wait(12s)
    process.signal(each(:term, :int, :hup))
    expect process.wait_for_exit(1m) == 0
    expect shown_status().contains("edition first: printed")
  })
}

test "a stop that can't save the printer's answer exits with 1" {
  at_desk(() => {
    submit_plan([edition_due("first", from_start(10s), ["front"])], [covered("front", "storm")])
    set_peer("printer", :slow(15s))
    process = start_command("run desk")
    wait(15s)
    set_disk_fault(:full)
    process.signal(each(:term, :int, :hup))
    expect process.wait_for_exit(1m) == 1
    expect process.stderr().starts_with("page-runner: ")
  })
}

test "a restart carries on from the stages that were done" {
  at_desk(() => {
    submit_plan([edition_due("first", from_start(1m), ["front"])], [covered("front", "slow")])
    _ = work_for(20s)
    _ = work_for(50s)
    expect Peers.stage_calls.sorted()
      == ["copy front", "picture front", "proof front", "proof front"]
    expect Peers.print_runs["first"] == ["SLOW"]
  })
}

test "an edition whose answers are lost is sent unchanged, across a restart and a replacement" {
  at_desk(() => {
    editions = [edition_due("first", from_start(10s), ["front"])]
    submit_plan(editions, [covered("front", "storm")])
    set_peer("printer", each(:slow(25s), :late(1s)))
    _ = work_for(90s)
    expect alerts().any(line => line.starts_with("ALERT delivery of edition first keeps failing"))

    submit_plan(editions, [covered("front", "flood")])
    set_peer("printer", :ok)
    expect work_for(30s).has("edition first is printed")
    expect Peers.delivery_count > 3 and Peers.print_runs["first"] == ["STORM"]
  })
}

test "nothing is printed until it's saved, and the worker outlasts a full disk" {
  at_desk(() => {
    submit_plan([edition_due("first", from_start(10s), ["front"])], [covered("front", "storm")])
    process = start_command("run desk")
    wait(5s)
    set_disk_fault(:full)
    wait(30s)
    expect Peers.print_runs.is_empty()
    expect process.stdout().count(unusable_folder) == 1

    set_disk_fault(:ok)
    wait(5s)
    stop(process)
    expect Peers.print_runs["first"] == ["STORM"] and alerts().size == 1
  })
}

test "an answer that comes while the disk is full is kept, and each spell of that is an alert" {
  at_desk(() => {
    submit_plan([], [covered("front", "slow")])
    process = start_command("run desk")
    for (spell, calls_made) in [(1, 2), (2, 3)] {
      wait(5s)
      set_disk_fault(:full)
      wait(20s)
      expect Peers.stage_calls.size == calls_made
      set_disk_fault(:ok)
      wait(2s)
      expect alerts().count(line => line.starts_with(unusable_folder)) == spell
    }

    stop(process)
    expect Peers.stage_calls.size == 3 and shown_status() == "page front: complete\n"
  })
}

test "a log that's locked holds up no edition, and gets each alert once when it's free" {
  is_restarted = each(false, true)
  at_desk(() => {
    submit_plan(
      [
        edition_due("first", from_start(5s), ["sport"]),
        edition_due("second", from_start(10s), ["front"]),
      ],
      [covered("front", "storm"), bare("sport", "slow")],
    )
    lock = lock_log()
    var process = start_command("run desk")
    wait(13s)
    alert = "ALERT edition first is blocked: no complete page or approved fallback for sport"
    expect Peers.print_runs["second"] == ["STORM"]
    expect messages(process.stdout()).count(line => line == alert) == 1 and alerts().is_empty()

    if is_restarted {
      process.signal(:kill)
      _ = process.wait_for_exit(1s)
      process = start_command("run desk")
    }

    _ = take lock
    wait(5s)
    stop(process)
    expect alerts().count(line => line == alert) == 1
  })
}

test "a log that's locked doesn't slow the pages" {
  at_desk(() => {
    names = numbered("p", 10)
    submit_plan(
      [
        edition_due("first", from_start(1s), ["sport"]),
        edition_due("second", from_start(5s), names),
      ],
      [bare("sport", "typo")] + names.map(name => bare(name, name)),
    )
    _lock = lock_log()
    process = start_command("run desk --jobs 1")
    wait(7s)
    expect process.stdout().contains("ALERT page sport was rejected")
    expect Peers.print_runs.get("second") == numbered("P", 10)
  })
}

test "a page that's rejected again for the same reason is a new alert" {
  at_desk(() => {
    submit_plan([], [covered("front", "typo")])
    process = start_command("run desk")
    wait(5s)
    submit_plan([], [covered("front", "another typo")])
    wait(5s)
    stop(process)
    expect alerts() == List.filled(2, Text(typo_alert))
  })
}

test "a worker that can't read its state says so in the log, before the cutoff" {
  at_desk(() => {
    submit_plan([edition_due("first", from_start(1m), ["front"])], [covered("front", "storm")])
    process = start_command("run desk")
    wait(5s)
    write_file("desk/state", "junk")
    wait(5s)
    expect process.stdout().count(unusable_folder) == 1
    expect alerts() == [damage_alert]
  })
}

test "a stop logs the alerts that were waiting, even if it can't save" {
  at_desk(() => {
    submit_plan([], [])
    lock = lock_log()
    process = start_command("run desk")
    wait(1s)
    write_file("desk/state", "junk")
    wait(5s)
    process.signal(:term)
    wait(500ms)
    _ = take lock
    expect process.wait_for_exit(30s) == 1
    expect alerts() == [damage_alert]
  })
}

test "each spell of a log that can't be written is one alert in the output" {
  at_desk(() => {
    submit_plan([], [])
    process = start_command("run desk")
    for spell in 1..=2 {
      lock = lock_log()
      submit_plan([], [covered("front", "typo {spell}")])
      wait(5s)
      _ = take lock
      wait(2s)
      expect process.stdout().count("ALERT can't add to the log") == spell
    }

    stop(process)
  })
}

test "a locked log doesn't hide that the worker can't read its state" {
  at_desk(() => {
    submit_plan([], [covered("front", "typo")])
    _lock = lock_log()
    process = start_command("run desk")
    wait(5s)
    write_file("desk/state", "junk")
    wait(5s)
    expect process.stdout().count("the folder's saved state can't be read") == 1
  })
}

test "a page that's rejected again while the log is locked is a new alert" {
  at_desk(() => {
    submit_plan([], [covered("front", "typo")])
    lock = lock_log()
    process = start_command("run desk")
    wait(5s)
    submit_plan([], [covered("front", "another typo")])
    wait(5s)
    _ = take lock
    stop(process)
    expect alerts() == [typo_alert, typo_alert]
  })
}

test "a worker whose output is closed still prints editions and logs alerts" {
  at_desk(() => {
    submit_plan([edition_due("first", from_start(10s), ["front"])], [covered("front", "typo")])
    process = start_command("run desk")
    process.close_output()
    wait(12s)
    stop(process)
    expect Peers.print_runs["first"] == ["standby"] and alerts().size == 1
  })
}

// The fake printer checks that each page was proofed or approved, and that each repeat is the same.
test "whatever fails, the edition is printed with one set of pages, and no alert is lost" {
  set_time_limit(120s)
  at_desk(() => {
    submit_plan(
      [
        edition_due("first", from_start(3s), ["front"]),
        edition_due("second", from_start(4s), ["sport"]),
      ],
      [covered("front", "storm"), bare("sport", "typo")],
    )
    work_through_faults(6s)
    _ = work_for(5s)
    expect Peers.print_runs.keys() == ["first"]
    expect shown_status().contains("edition first: printed")
    expect alerts().any(line => line.starts_with("ALERT edition second is blocked"))

    delivery_count = Peers.delivery_count
    _ = work_for(2s)
    expect Peers.delivery_count == delivery_count
  })
}

// ## Generated nights

type Trouble = rejection | log_locked | log_freed | state_damaged | state_repaired

type Troubles = List<Trouble> where it.size <= 10

test "each alert is printed at once, and is in the log whenever that's free" (troubles: Troubles) {
  at_desk(() => {
    submit_plan([], [])
    process = start_command("run desk")
    wait(1s)
    var lock: io.Lock? = none, good_state: List<u8>? = none, expected = List<Text>()
    for i, trouble in troubles + [Trouble.state_repaired, Trouble.log_freed] {
      match trouble {
        :rejection => if good_state is none {
          submit_plan([], [covered("front", "typo {i}")])
          expected.push(typo_alert)
        }
        :log_locked => if lock is none { lock = lock_log() }
        :log_freed => lock = none
        :state_damaged => if good_state is none {
          good_state = read_file_bytes("desk/state")
          write_file("desk/state", "junk")
          expected.push(damage_alert)
        }
        :state_repaired => if good_state.take() is some(saved) { write_file("desk/state", saved) }
      }

      wait(3s)

      // Whatever the worker says about the log itself is only printed.
      expect messages(process.stdout()).filter(line => not line.contains("alerts.log")) == expected
      if lock is none { expect alerts() == expected }
    }

    stop(process)
  })
}
