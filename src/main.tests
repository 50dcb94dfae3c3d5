// These tests run the real main on a simulated machine.
import io
import sim
import server/scenarios {
  FakeResponse, HostProcess, Peers, main_host, peer_address, read_file, read_file_bytes,
  run_command, set_disk_fault, start_command, wait, write_file,
}
import ./desk {
  alerts, damage_refusal, desk_files, no_plan_refusal, no_plates_alert, printed_lines, refusal,
  restore_state, shown_status, stop, submit_plan, try_submit, unusable_folder, work_for,
}
import ./fakes { Newsroom, refusing }
import ./plan_text { bare, covered, edition_due, from_start, plan_of, with_last_call }

with scenarios

with Peers = Newsroom {}

pub fn at_desk(scene: fn()) {
  variables: [Str] = [
    "PRODUCTION_URL={peer_address("production")}",
    "PRODUCTION_TOKEN=production-token",
    "PRINTER_URL={peer_address("printer")}",
    "PRINTER_TOKEN=printer-token",
  ]
  scenarios.run(main, autostart: false, settings: variables, scene)
}

// ## The desk's commands

test "a missing or damaged state is reported, and never replaced" {
  at_desk(() => {
    expect run_command("status desk") == no_plan_refusal
    write_file("desk/state", "junk")
    expect try_submit(plan_of([], [])) == damage_refusal
    expect read_file("desk/state") == "junk"
  })
}

test "a saved paper whose proof is of other text is refused as damaged" {
  at_desk(() => {
    submit_plan([], [bare("front", "storm")])
    _ = work_for(1s)
    saved = read_file_bytes("desk/state") else panic("the worker has saved it")
    at = saved.find_bytes("STORM") else panic("the edited text is saved")
    write_file("desk/state", concat([saved[..at], "FLOOD", saved[at + 5..]]))
    expect run_command("status desk") == damage_refusal

    // With the proof's copy changed too, it's read, so the rule is what refused it.
    write_file("desk/state", saved.replace("STORM", "FLOOD"))
    expect shown_status() == "page front: complete\n"
  })
}

// ## The worker

test "a worker needs a plan, and the folder to itself" {
  at_desk(() => {
    expect run_command("run desk") == no_plan_refusal
    submit_plan([], [])
    expect run_command("run desk --jobs 0").exit_code == 2
    process = start_command("run desk")
    wait(1s)
    expect run_command("run desk") == refusal("another worker is using that folder")
    stop(process)
  })
}

// ## Last call

// The program saved this before it had last calls. Its alert for `town` wasn't announced yet.
const old_state = """
  hJcXK6Qru9j0YkRjaXR5gi8+QpphRWZyb250HgB8aC3wdg5hwu40RHRvd25hRGFydHNkRWVhcmx5ghkFdUmCLz5CmmFFZnJv
  bnQeAFDLwWdkBsHeSmBEdG93boIZBXVJgi8+QpphRGFydHMeAFkIwmdkBsHuNGFEYXJ0c2RFZnJvbnSDK3ta9Mf1hPowVYXE
  2tjzgsTa2PNhRHBpZXJFc3Rvcm3BgqaCxNrY82FJcGllci1jbXlrRVNUT1JNwYKmYUlwaWVyLWNteWvBgqZFU1RPUk0A4ERh
  cnRzgyt7WvTH9YT6MFWFxNrY84LE2tjzYER0eXBvwTieTnRoZXJlJ3MgYSB0eXBvwYKmYMGCpkRUWVBPAOA=
  """

test "a folder from before there were last calls goes on working" {
  at_desk(() => {
    restore_state(old_state)
    Peers.proofed.push(("front", "STORM", ["pier-cmyk"]))
    expect run_command("outlook desk")
      == printed_lines(["edition city would print, with no fallbacks"])
    expect work_for(5s)
      == ["ALERT edition town is blocked: no complete page or approved fallback for arts"]

    editions = [
      edition_due("early", "2027-01-06T14:44:16Z", ["front"]),
      with_last_call(from_start(0s), edition_due("city", from_start(10s), ["front"])),
    ]
    submit_plan(editions, [bare("front", "storm")])
    expect work_for(10s) == ["edition city is frozen, with no fallbacks", "edition city is printed"]
    expect Peers.print_runs.keys() == ["city"] and Peers.stage_calls.is_empty()
  })
}

// ## A folder that's replaced under a worker

const folder_is_taken = "page-runner: another worker is using that folder\n"

fn move_desk_away() { main_host().run_function(() => io.rename("desk", "old")) }

// Starts a worker, and at 2 s puts a new folder in place of its own. Returns that worker.
fn replace_folder_under_worker() -> HostProcess {
  submit_plan([], [])
  first = start_command("run desk")
  wait(2s)
  move_desk_away()
  submit_plan([edition_due("city", from_start(5s), ["front"])], [bare("front", "storm")])
  Peers.printer_failures = List.filled(2, FakeResponse { ..refusing("no plates"), delay_ms: 1500 })
  first
}

test "of two workers, just one goes on with a folder that took the place of the first one's" {
  second_start = each(0s, 1500ms)
  at_desk(() => {
    first = replace_folder_under_worker()
    wait(second_start)
    second = start_command("run desk")
    wait(8s - second_start)
    (running, ended) = if first.exit_code() is none { (first, second) } else { (second, first) }
    expect ended.exit_code() == 1 and ended.stderr() == folder_is_taken
    expect Peers.delivery_count == 1 and alerts().count(line => line == no_plates_alert) == 1
    stop(running)
  })
}

test "a worker alone carries on with the new folder, and leaves the old one free" {
  at_desk(() => {
    first = replace_folder_under_worker()
    wait(8s)
    expect Peers.delivery_count == 1 and alerts().count(line => line == no_plates_alert) == 1
    expect start_command("run desk").wait_for_exit(1s) == 1
    expect work_for(1s, "run old").is_empty()
    stop(first)
  })
}

test "a worker whose lock file is removed still has the folder to itself" {
  at_desk(() => {
    submit_plan([], [])
    process = start_command("run desk")
    wait(1s)
    main_host().run_function(() => io.remove("desk/worker.lock"))
    wait(1100ms)
    expect start_command("run desk").wait_for_exit(1s) == 1
    stop(process)
  })
}

test "a worker that loses its folder waits for the printer, and then saves and logs nothing" {
  at_desk(() => {
    submit_plan([edition_due("city", from_start(1s), ["front"])], [bare("front", "storm")])
    Peers.printer_failures = [FakeResponse { ..refusing("no plates"), delay_ms: 8000 }]
    first = start_command("run desk")
    wait(2500ms)
    move_desk_away()
    wait(2s)
    expect first.stdout().contains("{unusable_folder}: no plan has been submitted to that folder")

    submit_plan([], [])
    second = start_command("run desk")
    wait(3s)
    expect first.exit_code() is none and first.wait_for_exit(3s) == 1
    expect first.stderr() == folder_is_taken and alerts().is_empty()
    stop(second)
  })
}

// The test itself stands in for the new folder's worker, so nothing should happen there at all.
test "whenever its folder is replaced by another worker's, a worker leaves that alone and exits" {
  set_time_limit(120s)
  (operation, is_stopped) = (each(1..=200), each(false, true))
  at_desk(() => {
    submit_plan([edition_due("city", from_start(1s), ["front"])], [bare("front", "storm")])
    process = start_command("run desk")
    (_, replaced) = sim.pause_at_file_operation(
      operation,
      1m,
      () => process.wait_for_exit(10s),
      _ => {
        was_printed = process.stdout().contains("edition city is printed")
        move_desk_away()
        town = edition_due("town", "{Clock.now() + 1s}", ["arts"])
        submit_plan([town], [covered("arts", "opera")])
        lock = main_host().run_function(() => io.lock("desk/worker.lock"))
        wait(2s)
        if is_stopped { process.signal(:term) }
        (lock, desk_files(), was_printed)
      },
    )

    (_lock, before, was_printed) = take replaced else panic("the worker gets that far")
    if operation == 200 { expect was_printed }  // So no step of the night was left out.
    expect process.wait_for_exit(3s) == 1 and process.stderr() == folder_is_taken
    expect desk_files() == before and not run_command("status old").stdout.contains("town")
    expect not Peers.print_runs.has("town") and not Peers.stage_calls.has("copy arts")
  })
}

// ## Stops, restarts and faults

test "nothing is printed until it's saved, and the worker outlasts a full disk" {
  at_desk(() => {
    submit_plan([edition_due("first", from_start(10s), ["front"])], [covered("front", "storm")])
    process = start_command("run desk")
    wait(5s)
    set_disk_fault(:full)
    wait(30s)
    expect Peers.print_runs.is_empty()
    expect process.stdout().count(unusable_folder) == 1

    set_disk_fault(:ok)
    wait(5s)
    stop(process)
    expect Peers.print_runs["first"] == ["STORM"] and alerts().size == 1
  })
}

test "an answer that comes while the disk is full is kept, and each spell of that is an alert" {
  at_desk(() => {
    submit_plan([], [covered("front", "slow")])
    process = start_command("run desk")
    for (spell, calls_made) in [(1, 2), (2, 3)] {
      wait(5s)
      set_disk_fault(:full)
      wait(20s)
      expect Peers.stage_calls.size == calls_made
      set_disk_fault(:ok)
      wait(2s)
      expect alerts().count(line => line.starts_with(unusable_folder)) == spell
    }

    stop(process)
    expect Peers.stage_calls.size == 3 and shown_status() == "page front: complete\n"
  })
}
