// Only one worker works on a folder, even one that's replaced while it's running.
import io
import sim
import server/scenarios {
  FakeResponse, HostProcess, Peers, main_host, run_command, start_command, wait,
}
import ../desk {
  alerts, desk_files, no_plan_refusal, no_plates_alert, refusal, stop, submit_plan, unusable_folder,
  work_for,
}
import ../fakes { Newsroom, refusing }
import ../main { at_desk }
import ../plan_text { bare, covered, edition_due, from_start }

with scenarios

with Peers = Newsroom {}

const folder_is_taken = "page-runner: another worker is using that folder\n"

fn move_desk_away() { main_host().run_function(() => io.rename("desk", "old")) }

// Starts a worker, and at 2 s puts a new folder in place of its own. Returns that worker.
fn replace_folder_under_worker() -> HostProcess {
  submit_plan([], [])
  first = start_command("run desk")
  wait(2s)
  move_desk_away()
  submit_plan([edition_due("city", from_start(5s), ["front"])], [bare("front", "storm")])
  Peers.printer_failures = List.filled(2, FakeResponse { ..refusing("no plates"), delay_ms: 1500 })
  first
}

test "a worker needs a plan, and the folder to itself" {
  at_desk(() => {
    expect run_command("run desk") == no_plan_refusal
    submit_plan([], [])
    expect run_command("run desk --jobs 0").exit_code == 2
    process = start_command("run desk")
    wait(1s)
    expect run_command("run desk") == refusal("another worker is using that folder")
    stop(process)
  })
}

test "a worker whose lock file is removed still has the folder to itself" {
  at_desk(() => {
    submit_plan([], [])
    process = start_command("run desk")
    wait(1s)
    main_host().run_function(() => io.remove("desk/worker.lock"))
    wait(1100ms)
    expect start_command("run desk").wait_for_exit(1s) == 1
    stop(process)
  })
}

// ## A folder that's replaced under a worker

test "of two workers, just one goes on with a folder that took the place of the first one's" {
  second_start = each(0s, 1500ms)
  at_desk(() => {
    first = replace_folder_under_worker()
    wait(second_start)
    second = start_command("run desk")
    wait(8s - second_start)
    (running, ended) = if first.exit_code() is none { (first, second) } else { (second, first) }
    expect ended.exit_code() == 1 and ended.stderr() == folder_is_taken
    expect Peers.delivery_count == 1 and alerts().count(line => line == no_plates_alert) == 1
    stop(running)
  })
}

test "a worker alone carries on with the new folder, and leaves the old one free" {
  at_desk(() => {
    first = replace_folder_under_worker()
    wait(8s)
    expect Peers.delivery_count == 1 and alerts().count(line => line == no_plates_alert) == 1
    expect start_command("run desk").wait_for_exit(1s) == 1
    expect work_for(1s, "run old").is_empty()
    stop(first)
  })
}

test "a worker that loses its folder waits for the printer, and then saves and logs nothing" {
  at_desk(() => {
    submit_plan([edition_due("city", from_start(1s), ["front"])], [bare("front", "storm")])
    Peers.printer_failures = [FakeResponse { ..refusing("no plates"), delay_ms: 8000 }]
    first = start_command("run desk")
    wait(2500ms)
    move_desk_away()
    wait(2s)
    expect first.stdout().contains("{unusable_folder}: no plan has been submitted to that folder")

    submit_plan([], [])
    second = start_command("run desk")
    wait(3s)
    expect first.exit_code() is none and first.wait_for_exit(3s) == 1
    expect first.stderr() == folder_is_taken and alerts().is_empty()
    stop(second)
  })
}

// The test itself stands in for the new folder's worker, so nothing should happen there at all.
test "whenever its folder is replaced by another worker's, a worker leaves that alone and exits" {
  set_time_limit(120s)
  (operation, is_stopped) = (each(1..=200), each(false, true))
  at_desk(() => {
    submit_plan([edition_due("city", from_start(1s), ["front"])], [bare("front", "storm")])
    process = start_command("run desk")
    (_, replaced) = sim.pause_at_file_operation(
      operation,
      1m,
      () => process.wait_for_exit(10s),
      _ => {
        was_printed = process.stdout().contains("edition city is printed")
        move_desk_away()
        town = edition_due("town", "{Clock.now() + 1s}", ["arts"])
        submit_plan([town], [covered("arts", "opera")])
        lock = main_host().run_function(() => io.lock("desk/worker.lock"))
        wait(2s)
        if is_stopped { process.signal(:term) }
        (lock, desk_files(), was_printed)
      },
    )

    (_lock, before, was_printed) = take replaced else panic("the worker gets that far")
    if operation == 200 { expect was_printed }  // So no step of the night was left out.
    expect process.wait_for_exit(3s) == 1 and process.stderr() == folder_is_taken
    expect desk_files() == before and not run_command("status old").stdout.contains("town")
    expect not Peers.print_runs.has("town") and not Peers.stage_calls.has("copy arts")
  })
}
