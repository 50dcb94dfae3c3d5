// Editions that the printer refuses, and `resend`, which sends one again.
import io
import tasks
import server/scenarios {
  Behavior, CommandResult, FakeResponse, Peers, check_all_or_nothing, check_concurrent, checkpoint,
  main_host, power_loss, run_command, set_disk_fault, set_peer, set_peer_behavior, start_command,
  wait, write_file,
}
import ../desk {
  alerts, city_status, damage_refusal, desk_files, lock_log, messages, no_plan_refusal,
  no_plates_alert, printed_lines, refusal, restore_state, shown_status, stop, submit_plan,
  unusable_folder, work_for, work_through_faults,
}
import ../fakes { Newsroom, refusing, slowly_refusing }
import ../main { at_desk }
import ../plan_text { bare, covered, edition_due, from_start, plan_of, with_last_call }

with scenarios

with Peers = Newsroom {}

const city_is_waiting = "edition city: waiting for the printer, with the fallback for sport"
const city_is_printed = "edition city: printed, with the fallback for sport"

// Submits an edition that's due in 3 s. The calls for its page sport are never answered.
fn submit_city(printer_failures: [FakeResponse], has_fallback: Bool = true) {
  sport = if has_fallback { covered("sport", "draw") } else { bare("sport", "draw") }
  submit_plan(
    [edition_due("city", from_start(3s), ["front", "sport"])],
    [bare("front", "storm"), sport],
  )
  Peers.stuck_pages = ["sport"]
  Peers.printer_failures = copy printer_failures
}

fn resend_city() {
  expect run_command("resend desk city") == printed_lines(["edition city will be sent again"])
}

fn city_is_not_refused(state: Str) -> CommandResult {
  refusal("only a refused edition can be sent again, and edition city is {state}")
}

// Runs a resend that has to leave the folder as it was, so no worker can be running.
fn refused_resend(arguments: Str) -> CommandResult {
  before = desk_files()
  ended = run_command("resend desk {arguments}")
  expect desk_files() == before
  ended
}

fn with_refused_city(scene: fn()) {
  at_desk(() => {
    submit_city([refusing("no plates")])
    _ = work_for(4s)
    scene()
  })
}

// A save syncs the new file, puts it in place, and syncs the folder. If that fails, the worker
// saves the same events again in its next round. This has that happen to the coming refusal.
fn fail_after_saving_refusal() {
  expect city_status() == city_is_waiting
  set_disk_fault(:error_after(1))
  while city_status() == city_is_waiting { wait(100ms) }
  set_disk_fault(:ok)
}

test "an edition that the printer refuses is an alert, and isn't sent again" {
  at_desk(() => {
    submit_plan([edition_due("first", from_start(10s), ["front"])], [covered("front", "storm")])
    set_peer_behavior("printer", Behavior {
      response: :status(422),
      body: `{"reason": "too wide"}`,
    })

    since = checkpoint()
    _ = work_for(1m)
    expect since.outgoing_calls("PUT").size == 1
    expect alerts() == [`ALERT the printer refused edition first: "too wide"`]
    expect shown_status().contains(`edition first: REFUSED by the printer: "too wide"`)
  })
}

test "a refused edition waits for the desk, and then a running worker sends it within a second" {
  at_desk(() => {
    submit_city([refusing("no plates")])
    process = start_command("run desk")
    wait(8s)
    expect Peers.delivery_count == 1
    resend_city()
    wait(1100ms)
    expect Peers.print_runs["city"] == ["STORM", "standby"] and city_status() == city_is_printed
    expect run_command("resend desk city") == city_is_not_refused("printed")
    wait(5s)
    stop(process)
    expect Peers.delivery_count == 2 and alerts() == [no_plates_alert]
    expect messages(process.stdout()) == [
      "page front is complete, and goes in edition city",
      "edition city is frozen, with the fallback for sport",
      no_plates_alert,
      "edition city is printed",
    ]
  })
}

test "each further refusal is an alert, and status has the latest reason" {
  is_log_locked = each(false, true)
  at_desk(() => {
    submit_city([refusing("no plates"), refusing("no plates"), refusing("no paper")])
    var lock: io.Lock? = none
    if is_log_locked { lock = lock_log() }
    process = start_command("run desk")
    wait(5s)
    resend_city()
    wait(3s)
    resend_city()
    wait(2s)
    _ = take lock
    wait(2s)
    no_paper_alert = `ALERT the printer refused edition city: "no paper"`
    expect alerts() == [no_plates_alert, no_plates_alert, no_paper_alert]
    expect Peers.delivery_count == 3
    expect city_status() == `edition city: REFUSED by the printer: "no paper"`
    stop(process)
  })
}

test "resend needs no worker and no service, and the next worker sends until it has an answer" {
  at_desk(() => {
    submit_city([refusing("no plates"), FakeResponse { status: 503 }])
    _ = work_for(5s)
    wait(1s)
    since = checkpoint()
    expect run_command("PRODUCTION_URL= PRINTER_URL= resend desk city")
      == printed_lines(["edition city will be sent again"])
    expect city_status() == city_is_waiting
    expect refused_resend("city") == city_is_not_refused("waiting for the printer")
    wait(2s)
    expect since.outgoing_calls("").is_empty()

    expect work_for(4s) == [
      "delivery of edition city failed, and will be tried again: status 503",
      "edition city is printed",
    ]
    expect Peers.delivery_count == 3 and city_status() == city_is_printed
  })
}

test "a resend while the worker is down causes no last call for another edition" {
  town_alert = "ALERT last call: edition town would print, with the fallback for a"
  (start_after_resend, alert_count) = each((3s, 0), (500ms, 1))
  at_desk(() => {
    town = with_last_call(from_start(4s), edition_due("town", from_start(7s), ["a"]))
    submit_plan([edition_due("city", from_start(1500ms), ["a"]), town], [covered("a", "storm")])
    Peers.stuck_pages = ["a"]
    Peers.printer_failures = [refusing("no plates")]
    _ = work_for(3s)
    wait(2s)
    resend_city()
    wait(start_after_resend)
    expect work_for(4s).filter(line => line.contains("last call"))
      == List.filled(alert_count, Text(town_alert))
    expect Peers.print_runs.keys().sorted() == ["city", "town"]
  })
}

test "resend prints a long name as it is" {
  at_desk(() => {
    name = "late-city_2".repeat(20)
    submit_plan([edition_due(name, from_start(1s), ["front"])], [bare("front", "storm")])
    Peers.printer_failures = [refusing("no plates")]
    _ = work_for(3s)
    expect run_command("resend desk {name}") == printed_lines(["edition {name} will be sent again"])
  })
}

test "a resend whose output is lost says that it was accepted" {
  at_desk(() => {
    submit_city([refusing("no plates")])
    _ = work_for(5s)
    process = start_command("resend desk city")
    process.close_output()
    expect process.wait_for_exit(1s) == 1
    expect process.stderr().starts_with("page-runner: edition city will be sent again, but the")
    expect city_status() == city_is_waiting
  })
}

type Move = resend | new_text | printer_down | printer_up | restart | crash

type Moves = List<Move> where it.size <= 10

// The printer refuses the first three deliveries that reach it.
test "the printer gets one more delivery for each resend that's accepted" (moves: Moves) {
  at_desk(() => {
    submit_plan([edition_due("city", from_start(3s), ["front"])], [bare("front", "storm")])
    Peers.printer_failures = List.filled(3, refusing("no plates"))
    var process = start_command("run desk")
    var answers = 1, is_waiting = false, is_printer_up = true
    wait(5s)
    for i, move in moves + [Move.printer_up] {
      match move {
        :resend => if is_waiting {
          expect run_command("resend desk city") == city_is_not_refused("waiting for the printer")
        } else if answers == 4 {
          expect run_command("resend desk city") == city_is_not_refused("printed")
        } else {
          resend_city()
          is_waiting = true
        }
        :new_text => submit_plan([], [bare("front", "flood {i}")])
        :printer_down | :printer_up => {
          is_printer_up = move is :printer_up
          set_peer("printer", if is_printer_up { :ok } else { :down }, optional: true)
        }
        :restart => {
          stop(process)
          process = start_command("run desk")
        }
        :crash => {
          power_loss()
          process = start_command("run desk")
        }
      }

      wait(18s)  // That's time for the longest retry, and to mark its alert as announced.
      if is_waiting and is_printer_up { (answers, is_waiting) = (answers + 1, false) }
      expect Peers.delivery_count == answers
      expect alerts().count(line => line == no_plates_alert) == min(answers, 3)
      expect (Peers.print_runs.get("city") == ["STORM"]) == (answers == 4)
    }

    stop(process)
  })
}

// ## Resends that are refused

test "a blocked edition can't be resent" {
  at_desk(() => {
    submit_city([], has_fallback: false)
    process = start_command("run desk")
    wait(5s)
    expect run_command("resend desk city") == city_is_not_refused("blocked")
    wait(5s)
    stop(process)
    expect Peers.delivery_count == 0
  })
}

test "a resend that can't be done says why, and changes and creates nothing" {
  at_desk(() => {
    expect refused_resend("city") == no_plan_refusal
    main_host().run_function(() => io.make_folders("desk"))
    expect refused_resend("city") == no_plan_refusal

    (city, pages) = (edition_due("city", from_start(2m), ["front"]), [covered("front", "storm")])
    submit_plan([edition_due("town", from_start(1m), ["front"]), city], pages)
    expect refused_resend("city") == city_is_not_refused("open")
    expect refused_resend("front") == refusal("there is no edition named front")
    expect refused_resend("-- -late_city-2") == refusal("there is no edition named -late_city-2")
    submit_plan([city], pages)
    expect refused_resend("town") == refusal("there is no edition named town")
    for arguments in ["", "city town", "city --force"] {
      wrong = refused_resend(arguments)
      expect wrong.exit_code == 2 and wrong.stdout == ""
    }

    expect run_command("outlook desk")
      == printed_lines(["edition city would print, with the fallback for front"])

    wait(2m)  // A cutoff counts even if no worker has saved it.
    expect refused_resend("city") == city_is_not_refused("waiting for the printer")
    write_file("desk/state", "junk")
    expect refused_resend("city") == damage_refusal
  })
}

// The program saved this before it had `resend`, with `town` refused and `city` waiting.
const state_before_resend = """
  hZcX1zcrpCu72PRgYGBkRHRvd26CGQV1SYMvPpZZQpphRWZyb2504B7yBibUaGQGwU+xSW5vIHBsYXRlc0RjaXR5ghkFdUmD
  Lz6WWUKaYUVmcm9udOAe8gYm1GhkBsHtoaEDFzJ8Uyt7wHMAgsTa2PNgRVNUT1JNRWZyb250YkVmcm9udIMre1r0x/WE+jBV
  hcTa2POCxNrY82BFc3Rvcm3BgqaCxNrY82BFU1RPUk3BgqZgwYKmRVNUT1JNAOA=
  """

test "in a folder from before resend, only an edition that's refused afterwards can be resent" {
  at_desk(() => {
    restore_state(state_before_resend)
    expect refused_resend("town")
      == refusal("edition town can't be sent again, since an older program didn't keep its pages")

    Peers.proofed.push(("front", "STORM", []))
    Peers.printer_failures = [refusing("no plates")]
    expect work_for(2s) == [no_plates_alert]
    resend_city()
    expect work_for(2s) == ["edition city is printed"]
    expect shown_status() == """
      edition town: REFUSED by the printer: "no plates"
      edition city: printed, with no fallbacks
      page front: complete

      """
  })
}

// ## Races and faults

test "whatever fails, a resend is saved whole or not at all" {
  with_refused_city(() => check_all_or_nothing("resend desk city", reads: ["status desk"]))
}

test "a resend and another command at once act as if one ran after the other" {
  other = each("resend desk city", "submit desk next.json")
  with_refused_city(() => {
    write_file("next.json", plan_of([], [bare("arts", "opera")]))
    check_concurrent("resend desk city", other, reads: ["status desk"], busy: ["it's busy"])
  })
}

test "of two resends beside a worker that's saving, one is accepted, and it's sent once" {
  with_refused_city(() => {
    Peers.stuck_pages = []
    simulate(only: [], () => {
      (_, first, second) = tasks.all(
        () => work_for(1s),
        () => run_command("resend desk city"),
        () => run_command("resend desk city"),
      )
      expect [first.exit_code, second.exit_code].sorted() == [0, 1]
    })

    _ = work_for(2s)
    expect Peers.delivery_count == 2 and Peers.print_runs["city"] == ["STORM", "standby"]
    expect shown_status().contains("page sport: complete")
  })
}

test "a resend waits for the worker to save the refusal, and gives up after 10 s" {
  (sync_time, gets_turn) = each((3s, true), (1m, false))
  at_desk(() => {
    submit_city([slowly_refusing("no plates")])
    process = start_command("run desk")
    wait(3200ms)
    set_disk_fault(:slow(sync_time))
    wait(1s)
    set_disk_fault(:ok)

    began = Clock.now()
    if gets_turn {
      resend_city()
    } else {
      resent = run_command("resend desk city")
      expect resent.exit_code == 1 and resent.stderr.contains("it's busy")
      expect 10s <= Clock.now() - began <= 11s
    }

    wait(1m)
    stop(process)
    expect Peers.print_runs.has("city") == gets_turn
  })
}

test "whatever fails, a resent edition is printed" {
  set_time_limit(120s)
  with_refused_city(() => {
    submit_plan([], [])
    resend_city()
    work_through_faults(2s)
    _ = work_for(2s)
    expect city_status() == city_is_printed and Peers.print_runs["city"] == ["STORM", "standby"]
  })
}

test "a refusal that's saved twice doesn't undo a resend that came in between" {
  at_desk(() => {
    submit_city([slowly_refusing("no plates")])
    process = start_command("run desk")
    wait(3200ms)
    fail_after_saving_refusal()
    resend_city()
    wait(3s)
    stop(process)
    expect city_status() == city_is_printed and Peers.delivery_count == 2
    expect alerts().size == 2 and alerts()[0].starts_with(unusable_folder)
    expect alerts()[1] == no_plates_alert
  })
}

test "a refusal that's saved twice is still an alert, straight after the same alert" {
  at_desk(() => {
    submit_city([refusing("no plates"), slowly_refusing("no plates")])
    lock = lock_log()
    process = start_command("run desk")
    wait(5500ms)
    resend_city()

    // The first refusal is logged only now, so it's marked in the same save as the second.
    _ = take lock
    while Peers.delivery_count < 2 { wait(100ms) }
    fail_after_saving_refusal()
    wait(3s)
    stop(process)
    expect alerts().size == 3 and alerts()[1].starts_with(unusable_folder)
    expect alerts().count(line => line == no_plates_alert) == 2
  })
}
