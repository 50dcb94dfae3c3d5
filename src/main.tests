// These tests run the real main on a simulated machine.
import io
import sim
import server/scenarios {
  FakeResponse, HostProcess, Peers, main_host, peer_address, read_file, read_file_bytes,
  run_command, set_disk_fault, set_peer, start_command, wait, write_file,
}
import ./desk {
  alerts, damage_alert, damage_refusal, desk_files, lock_log, messages, no_plan_refusal,
  no_plates_alert, printed_lines, refusal, restore_state, shown_status, stop, submit_plan,
  try_submit, typo_alert, unusable_folder, work_for, work_through_faults,
}
import ./fakes { Newsroom, refusing }
import ./plan_text { bare, covered, edition_due, from_start, numbered, plan_of, with_last_call }

with scenarios

with Peers = Newsroom {}

pub fn at_desk(scene: fn()) {
  variables: [Str] = [
    "PRODUCTION_URL={peer_address("production")}",
    "PRODUCTION_TOKEN=production-token",
    "PRINTER_URL={peer_address("printer")}",
    "PRINTER_TOKEN=printer-token",
  ]
  scenarios.run(main, autostart: false, settings: variables, scene)
}

// ## The desk's commands

test "a missing or damaged state is reported, and never replaced" {
  at_desk(() => {
    expect run_command("status desk") == no_plan_refusal
    write_file("desk/state", "junk")
    expect try_submit(plan_of([], [])) == damage_refusal
    expect read_file("desk/state") == "junk"
  })
}

test "a saved paper whose proof is of other text is refused as damaged" {
  at_desk(() => {
    submit_plan([], [bare("front", "storm")])
    _ = work_for(1s)
    saved = read_file_bytes("desk/state") else panic("the worker has saved it")
    at = saved.find_bytes("STORM") else panic("the edited text is saved")
    write_file("desk/state", concat([saved[..at], "FLOOD", saved[at + 5..]]))
    expect run_command("status desk") == damage_refusal

    // With the proof's copy changed too, it's read, so the rule is what refused it.
    write_file("desk/state", saved.replace("STORM", "FLOOD"))
    expect shown_status() == "page front: complete\n"
  })
}

// ## The worker

test "a worker needs a plan, and the folder to itself" {
  at_desk(() => {
    expect run_command("run desk") == no_plan_refusal
    submit_plan([], [])
    expect run_command("run desk --jobs 0").exit_code == 2
    process = start_command("run desk")
    wait(1s)
    expect run_command("run desk") == refusal("another worker is using that folder")
    stop(process)
  })
}

// ## Last call

// The program saved this before it had last calls. Its alert for `town` wasn't announced yet.
const old_state = """
  hJcXK6Qru9j0YkRjaXR5gi8+QpphRWZyb250HgB8aC3wdg5hwu40RHRvd25hRGFydHNkRWVhcmx5ghkFdUmCLz5CmmFFZnJv
  bnQeAFDLwWdkBsHeSmBEdG93boIZBXVJgi8+QpphRGFydHMeAFkIwmdkBsHuNGFEYXJ0c2RFZnJvbnSDK3ta9Mf1hPowVYXE
  2tjzgsTa2PNhRHBpZXJFc3Rvcm3BgqaCxNrY82FJcGllci1jbXlrRVNUT1JNwYKmYUlwaWVyLWNteWvBgqZFU1RPUk0A4ERh
  cnRzgyt7WvTH9YT6MFWFxNrY84LE2tjzYER0eXBvwTieTnRoZXJlJ3MgYSB0eXBvwYKmYMGCpkRUWVBPAOA=
  """

test "a folder from before there were last calls goes on working" {
  at_desk(() => {
    restore_state(old_state)
    Peers.proofed.push(("front", "STORM", ["pier-cmyk"]))
    expect run_command("outlook desk")
      == printed_lines(["edition city would print, with no fallbacks"])
    expect work_for(5s)
      == ["ALERT edition town is blocked: no complete page or approved fallback for arts"]

    editions = [
      edition_due("early", "2027-01-06T14:44:16Z", ["front"]),
      with_last_call(from_start(0s), edition_due("city", from_start(10s), ["front"])),
    ]
    submit_plan(editions, [bare("front", "storm")])
    expect work_for(10s) == ["edition city is frozen, with no fallbacks", "edition city is printed"]
    expect Peers.print_runs.keys() == ["city"] and Peers.stage_calls.is_empty()
  })
}

// ## A folder that's replaced under a worker

const folder_is_taken = "page-runner: another worker is using that folder\n"

fn move_desk_away() { main_host().run_function(() => io.rename("desk", "old")) }

// Starts a worker, and at 2 s puts a new folder in place of its own. Returns that worker.
fn replace_folder_under_worker() -> HostProcess {
  submit_plan([], [])
  first = start_command("run desk")
  wait(2s)
  move_desk_away()
  submit_plan([edition_due("city", from_start(5s), ["front"])], [bare("front", "storm")])
  Peers.printer_failures = List.filled(2, FakeResponse { ..refusing("no plates"), delay_ms: 1500 })
  first
}

test "of two workers, just one goes on with a folder that took the place of the first one's" {
  second_start = each(0s, 1500ms)
  at_desk(() => {
    first = replace_folder_under_worker()
    wait(second_start)
    second = start_command("run desk")
    wait(8s - second_start)
    (running, ended) = if first.exit_code() is none { (first, second) } else { (second, first) }
    expect ended.exit_code() == 1 and ended.stderr() == folder_is_taken
    expect Peers.delivery_count == 1 and alerts().count(line => line == no_plates_alert) == 1
    stop(running)
  })
}

test "a worker alone carries on with the new folder, and leaves the old one free" {
  at_desk(() => {
    first = replace_folder_under_worker()
    wait(8s)
    expect Peers.delivery_count == 1 and alerts().count(line => line == no_plates_alert) == 1
    expect start_command("run desk").wait_for_exit(1s) == 1
    expect work_for(1s, "run old").is_empty()
    stop(first)
  })
}

test "a worker whose lock file is removed still has the folder to itself" {
  at_desk(() => {
    submit_plan([], [])
    process = start_command("run desk")
    wait(1s)
    main_host().run_function(() => io.remove("desk/worker.lock"))
    wait(1100ms)
    expect start_command("run desk").wait_for_exit(1s) == 1
    stop(process)
  })
}

test "a worker that loses its folder waits for the printer, and then saves and logs nothing" {
  at_desk(() => {
    submit_plan([edition_due("city", from_start(1s), ["front"])], [bare("front", "storm")])
    Peers.printer_failures = [FakeResponse { ..refusing("no plates"), delay_ms: 8000 }]
    first = start_command("run desk")
    wait(2500ms)
    move_desk_away()
    wait(2s)
    expect first.stdout().contains("{unusable_folder}: no plan has been submitted to that folder")

    submit_plan([], [])
    second = start_command("run desk")
    wait(3s)
    expect first.exit_code() is none and first.wait_for_exit(3s) == 1
    expect first.stderr() == folder_is_taken and alerts().is_empty()
    stop(second)
  })
}

// The test itself stands in for the new folder's worker, so nothing should happen there at all.
test "whenever its folder is replaced by another worker's, a worker leaves that alone and exits" {
  set_time_limit(120s)
  (operation, is_stopped) = (each(1..=200), each(false, true))
  at_desk(() => {
    submit_plan([edition_due("city", from_start(1s), ["front"])], [bare("front", "storm")])
    process = start_command("run desk")
    (_, replaced) = sim.pause_at_file_operation(
      operation,
      1m,
      () => process.wait_for_exit(10s),
      _ => {
        was_printed = process.stdout().contains("edition city is printed")
        move_desk_away()
        town = edition_due("town", "{Clock.now() + 1s}", ["arts"])
        submit_plan([town], [covered("arts", "opera")])
        lock = main_host().run_function(() => io.lock("desk/worker.lock"))
        wait(2s)
        if is_stopped { process.signal(:term) }
        (lock, desk_files(), was_printed)
      },
    )

    (_lock, before, was_printed) = take replaced else panic("the worker gets that far")
    if operation == 200 { expect was_printed }  // So no step of the night was left out.
    expect process.wait_for_exit(3s) == 1 and process.stderr() == folder_is_taken
    expect desk_files() == before and not run_command("status old").stdout.contains("town")
    expect not Peers.print_runs.has("town") and not Peers.stage_calls.has("copy arts")
  })
}

// ## Stops, restarts and faults

test "a clean stop waits for the printer's answer, so the next run doesn't send the edition" {
  at_desk(() => {
    submit_plan([edition_due("first", from_start(10s), ["front"])], [covered("front", "storm")])
    set_peer("printer", :slow(15s))
    expect work_for(12s).has("edition first is printed")
    expect work_for(1m).is_empty()
    expect Peers.delivery_count == 1
  })
}

test "each of the three signals is a clean stop, which gives the printer all of --timeout" {
  at_desk(() => {
    submit_plan([edition_due("first", from_start(10s), ["front"])], [covered("front", "storm")])
    set_peer("printer", :slow(50s))
    process = start_command("run desk --timeout 1m")
    wait(12s)
    process.signal(each(:term, :int, :hup))
    expect process.wait_for_exit(1m) == 0
    expect shown_status().contains("edition first: printed")
  })
}

test "a stop that can't save the printer's answer exits with 1" {
  at_desk(() => {
    submit_plan([edition_due("first", from_start(10s), ["front"])], [covered("front", "storm")])
    set_peer("printer", :slow(15s))
    process = start_command("run desk")
    wait(15s)
    set_disk_fault(:full)
    process.signal(each(:term, :int, :hup))
    expect process.wait_for_exit(1m) == 1
    expect process.stderr().starts_with("page-runner: ")
  })
}

test "a restart carries on from the stages that were done" {
  at_desk(() => {
    submit_plan([edition_due("first", from_start(1m), ["front"])], [covered("front", "slow")])
    _ = work_for(20s)
    _ = work_for(50s)
    expect Peers.stage_calls.sorted()
      == ["copy front", "picture front", "proof front", "proof front"]
    expect Peers.print_runs["first"] == ["SLOW"]
  })
}

test "an edition whose answers are lost is sent unchanged, across a restart and a replacement" {
  at_desk(() => {
    editions = [edition_due("first", from_start(10s), ["front"])]
    submit_plan(editions, [covered("front", "storm")])
    set_peer("printer", each(:slow(25s), :late(1s)))
    _ = work_for(90s)
    expect alerts().any(line => line.starts_with("ALERT delivery of edition first keeps failing"))

    submit_plan(editions, [covered("front", "flood")])
    set_peer("printer", :ok)
    expect work_for(30s).has("edition first is printed")
    expect Peers.delivery_count > 3 and Peers.print_runs["first"] == ["STORM"]
  })
}

test "nothing is printed until it's saved, and the worker outlasts a full disk" {
  at_desk(() => {
    submit_plan([edition_due("first", from_start(10s), ["front"])], [covered("front", "storm")])
    process = start_command("run desk")
    wait(5s)
    set_disk_fault(:full)
    wait(30s)
    expect Peers.print_runs.is_empty()
    expect process.stdout().count(unusable_folder) == 1

    set_disk_fault(:ok)
    wait(5s)
    stop(process)
    expect Peers.print_runs["first"] == ["STORM"] and alerts().size == 1
  })
}

test "an answer that comes while the disk is full is kept, and each spell of that is an alert" {
  at_desk(() => {
    submit_plan([], [covered("front", "slow")])
    process = start_command("run desk")
    for (spell, calls_made) in [(1, 2), (2, 3)] {
      wait(5s)
      set_disk_fault(:full)
      wait(20s)
      expect Peers.stage_calls.size == calls_made
      set_disk_fault(:ok)
      wait(2s)
      expect alerts().count(line => line.starts_with(unusable_folder)) == spell
    }

    stop(process)
    expect Peers.stage_calls.size == 3 and shown_status() == "page front: complete\n"
  })
}

test "a log that's locked holds up no edition, and gets each alert once when it's free" {
  is_restarted = each(false, true)
  at_desk(() => {
    submit_plan(
      [
        edition_due("first", from_start(5s), ["sport"]),
        edition_due("second", from_start(10s), ["front"]),
      ],
      [covered("front", "storm"), bare("sport", "slow")],
    )
    lock = lock_log()
    var process = start_command("run desk")
    wait(13s)
    alert = "ALERT edition first is blocked: no complete page or approved fallback for sport"
    expect Peers.print_runs["second"] == ["STORM"]
    expect messages(process.stdout()).count(line => line == alert) == 1 and alerts().is_empty()

    if is_restarted {
      process.signal(:kill)
      _ = process.wait_for_exit(1s)
      process = start_command("run desk")
    }

    _ = take lock
    wait(5s)
    stop(process)
    expect alerts().count(line => line == alert) == 1
  })
}

test "a log that's locked doesn't slow the pages" {
  at_desk(() => {
    names = numbered("p", 10)
    submit_plan(
      [
        edition_due("first", from_start(1s), ["sport"]),
        edition_due("second", from_start(5s), names),
      ],
      [bare("sport", "typo")] + names.map(name => bare(name, name)),
    )
    _lock = lock_log()
    process = start_command("run desk --jobs 1")
    wait(7s)
    expect process.stdout().contains("ALERT page sport was rejected")
    expect Peers.print_runs.get("second") == numbered("P", 10)
  })
}

test "a page that's rejected again for the same reason is a new alert" {
  at_desk(() => {
    submit_plan([], [covered("front", "typo")])
    process = start_command("run desk")
    wait(5s)
    submit_plan([], [covered("front", "another typo")])
    wait(5s)
    stop(process)
    expect alerts() == List.filled(2, Text(typo_alert))
  })
}

test "a worker that can't read its state says so in the log, before the cutoff" {
  at_desk(() => {
    submit_plan([edition_due("first", from_start(1m), ["front"])], [covered("front", "storm")])
    process = start_command("run desk")
    wait(5s)
    write_file("desk/state", "junk")
    wait(5s)
    expect process.stdout().count(unusable_folder) == 1
    expect alerts() == [damage_alert]
  })
}

test "a stop logs the alerts that were waiting, even if it can't save" {
  at_desk(() => {
    submit_plan([], [])
    lock = lock_log()
    process = start_command("run desk")
    wait(1s)
    write_file("desk/state", "junk")
    wait(5s)
    process.signal(:term)
    wait(500ms)
    _ = take lock
    expect process.wait_for_exit(30s) == 1
    expect alerts() == [damage_alert]
  })
}

test "each spell of a log that can't be written is one alert in the output" {
  at_desk(() => {
    submit_plan([], [])
    process = start_command("run desk")
    for spell in 1..=2 {
      lock = lock_log()
      submit_plan([], [covered("front", "typo {spell}")])
      wait(5s)
      _ = take lock
      wait(2s)
      expect process.stdout().count("ALERT can't add to the log") == spell
    }

    stop(process)
  })
}

test "a locked log doesn't hide that the worker can't read its state" {
  at_desk(() => {
    submit_plan([], [covered("front", "typo")])
    _lock = lock_log()
    process = start_command("run desk")
    wait(5s)
    write_file("desk/state", "junk")
    wait(5s)
    expect process.stdout().count("the folder's saved state can't be read") == 1
  })
}

test "a page that's rejected again while the log is locked is a new alert" {
  at_desk(() => {
    submit_plan([], [covered("front", "typo")])
    lock = lock_log()
    process = start_command("run desk")
    wait(5s)
    submit_plan([], [covered("front", "another typo")])
    wait(5s)
    _ = take lock
    stop(process)
    expect alerts() == [typo_alert, typo_alert]
  })
}

test "a worker whose output is closed still prints editions and logs alerts" {
  at_desk(() => {
    submit_plan([edition_due("first", from_start(10s), ["front"])], [covered("front", "typo")])
    process = start_command("run desk")
    process.close_output()
    wait(12s)
    stop(process)
    expect Peers.print_runs["first"] == ["standby"] and alerts().size == 1
  })
}

// The fake printer checks that each page was proofed or approved, and that each repeat is the same.
test "whatever fails, the edition is printed with one set of pages, and no alert is lost" {
  set_time_limit(120s)
  at_desk(() => {
    submit_plan(
      [
        edition_due("first", from_start(3s), ["front"]),
        edition_due("second", from_start(4s), ["sport"]),
      ],
      [covered("front", "storm"), bare("sport", "typo")],
    )
    work_through_faults(6s)
    _ = work_for(5s)
    expect Peers.print_runs.keys() == ["first"]
    expect shown_status().contains("edition first: printed")
    expect alerts().any(line => line.starts_with("ALERT edition second is blocked"))

    delivery_count = Peers.delivery_count
    _ = work_for(2s)
    expect Peers.delivery_count == delivery_count
  })
}

// ## Generated nights

type Trouble = rejection | log_locked | log_freed | state_damaged | state_repaired

type Troubles = List<Trouble> where it.size <= 10

test "each alert is printed at once, and is in the log whenever that's free" (troubles: Troubles) {
  at_desk(() => {
    submit_plan([], [])
    process = start_command("run desk")
    wait(1s)
    var lock: io.Lock? = none, good_state: List<u8>? = none, expected = List<Text>()
    for i, trouble in troubles + [Trouble.state_repaired, Trouble.log_freed] {
      match trouble {
        :rejection => if good_state is none {
          submit_plan([], [covered("front", "typo {i}")])
          expected.push(typo_alert)
        }
        :log_locked => if lock is none { lock = lock_log() }
        :log_freed => lock = none
        :state_damaged => if good_state is none {
          good_state = read_file_bytes("desk/state")
          write_file("desk/state", "junk")
          expected.push(damage_alert)
        }
        :state_repaired => if good_state.take() is some(saved) { write_file("desk/state", saved) }
      }

      wait(3s)

      // Whatever the worker says about the log itself is only printed.
      expect messages(process.stdout()).filter(line => not line.contains("alerts.log")) == expected
      if lock is none { expect alerts() == expected }
    }

    stop(process)
  })
}
