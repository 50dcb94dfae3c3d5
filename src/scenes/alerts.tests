// Each alert is printed and logged, whatever is wrong with the log, the output or the state.
import io
import server/scenarios { Peers, read_file_bytes, start_command, wait, write_file }
import ../desk {
  alerts, damage_alert, lock_log, messages, stop, submit_plan, typo_alert, unusable_folder,
}
import ../fakes { Newsroom }
import ../main { at_desk }
import ../plan_text { bare, covered, edition_due, from_start, numbered }

with scenarios

with Peers = Newsroom {}

test "a page that's rejected again for the same reason is a new alert" {
  at_desk(() => {
    submit_plan([], [covered("front", "typo")])
    process = start_command("run desk")
    wait(5s)
    submit_plan([], [covered("front", "another typo")])
    wait(5s)
    stop(process)
    expect alerts() == List.filled(2, Text(typo_alert))
  })
}

test "a worker whose output is closed still prints editions and logs alerts" {
  at_desk(() => {
    submit_plan([edition_due("first", from_start(10s), ["front"])], [covered("front", "typo")])
    process = start_command("run desk")
    process.close_output()
    wait(12s)
    stop(process)
    expect Peers.print_runs["first"] == ["standby"] and alerts().size == 1
  })
}

test "a worker that can't read its state says so in the log, before the cutoff" {
  at_desk(() => {
    submit_plan([edition_due("first", from_start(1m), ["front"])], [covered("front", "storm")])
    process = start_command("run desk")
    wait(5s)
    write_file("desk/state", "junk")
    wait(5s)
    expect process.stdout().count(unusable_folder) == 1
    expect alerts() == [damage_alert]
  })
}

type Trouble = rejection | log_locked | log_freed | state_damaged | state_repaired

type Troubles = List<Trouble> where it.size <= 10

test "each alert is printed at once, and is in the log whenever that's free" (troubles: Troubles) {
  at_desk(() => {
    submit_plan([], [])
    process = start_command("run desk")
    wait(1s)
    var lock: io.Lock? = none, good_state: List<u8>? = none, expected = List<Text>()
    for i, trouble in troubles + [Trouble.state_repaired, Trouble.log_freed] {
      match trouble {
        :rejection => if good_state is none {
          submit_plan([], [covered("front", "typo {i}")])
          expected.push(typo_alert)
        }
        :log_locked => if lock is none { lock = lock_log() }
        :log_freed => lock = none
        :state_damaged => if good_state is none {
          good_state = read_file_bytes("desk/state")
          write_file("desk/state", "junk")
          expected.push(damage_alert)
        }
        :state_repaired => if good_state.take() is some(saved) { write_file("desk/state", saved) }
      }

      wait(3s)

      // Whatever the worker says about the log itself is only printed.
      expect messages(process.stdout()).filter(line => not line.contains("alerts.log")) == expected
      if lock is none { expect alerts() == expected }
    }

    stop(process)
  })
}

// ## A log that's locked

test "a log that's locked holds up no edition, and gets each alert once when it's free" {
  is_restarted = each(false, true)
  at_desk(() => {
    submit_plan(
      [
        edition_due("first", from_start(5s), ["sport"]),
        edition_due("second", from_start(10s), ["front"]),
      ],
      [covered("front", "storm"), bare("sport", "slow")],
    )
    lock = lock_log()
    var process = start_command("run desk")
    wait(13s)
    alert = "ALERT edition first is blocked: no complete page or approved fallback for sport"
    expect Peers.print_runs["second"] == ["STORM"]
    expect messages(process.stdout()).count(line => line == alert) == 1 and alerts().is_empty()

    if is_restarted {
      process.signal(:kill)
      _ = process.wait_for_exit(1s)
      process = start_command("run desk")
    }

    _ = take lock
    wait(5s)
    stop(process)
    expect alerts().count(line => line == alert) == 1
  })
}

test "a log that's locked doesn't slow the pages" {
  at_desk(() => {
    names = numbered("p", 10)
    submit_plan(
      [
        edition_due("first", from_start(1s), ["sport"]),
        edition_due("second", from_start(5s), names),
      ],
      [bare("sport", "typo")] + names.map(name => bare(name, name)),
    )
    _lock = lock_log()
    process = start_command("run desk --jobs 1")
    wait(7s)
    expect process.stdout().contains("ALERT page sport was rejected")
    expect Peers.print_runs.get("second") == numbered("P", 10)
  })
}

test "each spell of a log that can't be written is one alert in the output" {
  at_desk(() => {
    submit_plan([], [])
    process = start_command("run desk")
    for spell in 1..=2 {
      lock = lock_log()
      submit_plan([], [covered("front", "typo {spell}")])
      wait(5s)
      _ = take lock
      wait(2s)
      expect process.stdout().count("ALERT can't add to the log") == spell
    }

    stop(process)
  })
}

test "a locked log doesn't hide that the worker can't read its state" {
  at_desk(() => {
    submit_plan([], [covered("front", "typo")])
    _lock = lock_log()
    process = start_command("run desk")
    wait(5s)
    write_file("desk/state", "junk")
    wait(5s)
    expect process.stdout().count("the folder's saved state can't be read") == 1
  })
}

test "a page that's rejected again while the log is locked is a new alert" {
  at_desk(() => {
    submit_plan([], [covered("front", "typo")])
    lock = lock_log()
    process = start_command("run desk")
    wait(5s)
    submit_plan([], [covered("front", "another typo")])
    wait(5s)
    _ = take lock
    stop(process)
    expect alerts() == [typo_alert, typo_alert]
  })
}

test "a stop logs the alerts that were waiting, even if it can't save" {
  at_desk(() => {
    submit_plan([], [])
    lock = lock_log()
    process = start_command("run desk")
    wait(1s)
    write_file("desk/state", "junk")
    wait(5s)
    process.signal(:term)
    wait(500ms)
    _ = take lock
    expect process.wait_for_exit(30s) == 1
    expect alerts() == [damage_alert]
  })
}
