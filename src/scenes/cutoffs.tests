// What the worker prints at each cutoff, as pages are finished, replaced or late.
import server/scenarios { Peers, move_clock, power_loss, set_peer, start_command, wait }
import ../desk {
  alerts, is_complete, messages, shown_status, stop, submit_plan, typo_alert, work_for,
}
import ../fakes { Newsroom }
import ../main { at_desk }
import ../plan_text { bare, covered, edition_due, first_and_second, from_start }

with scenarios

with Peers = Newsroom {}

test "pages go through the stages, and their edition is printed once, at its cutoff" {
  at_desk(() => {
    submit_plan(
      [edition_due("first", from_start(1m), ["sport", "front"])],
      [bare("front", "storm"), covered("sport", "draw")],
    )
    process = start_command("run desk --jobs 1")
    wait(55s)
    expect Peers.print_runs.is_empty()
    wait(1m)
    stop(process)

    expect Peers.print_runs["first"] == ["DRAW", "STORM"] and Peers.delivery_count == 1
    expect Peers.stage_calls == [
      "copy front", "picture front", "proof front", "copy sport", "picture sport", "proof sport",
    ]
    expect messages(process.stdout()) == [
      "page front is complete, and goes in edition first",
      "page sport is complete, and goes in edition first",
      "edition first is frozen, with no fallbacks",
      "edition first is printed",
    ]
    expect alerts().is_empty() and process.stderr() == ""
  })
}

test "a replacement that finishes late gives way to the fallback, and goes in the next edition" {
  at_desk(() => {
    editions = first_and_second(["front", "sport"])
    submit_plan(editions, [covered("front", "storm"), bare("sport", "draw")])
    process = start_command("run desk")
    wait(40s)
    submit_plan(editions, [covered("front", "slow flood"), bare("sport", "draw")])
    wait(90s)
    stop(process)

    expect Peers.print_runs["first"] == ["standby", "DRAW"]
    expect Peers.print_runs["second"] == ["SLOW FLOOD", "DRAW"]
    expect process.stdout().contains("page front is complete, and goes in edition second")
    expect Peers.stage_calls.count(call => call == "picture front") == 1
  })
}

test "a proof that's under way when the text changes doesn't count for the new text" {
  at_desk(() => {
    editions = [edition_due("first", from_start(1m), ["front"])]
    submit_plan(editions, [covered("front", "slow storm")])
    process = start_command("run desk")
    wait(20s)
    expect Peers.stage_calls.has("proof front")
    submit_plan(editions, [covered("front", "typo")])
    wait(50s)
    stop(process)

    expect Peers.print_runs["first"] == ["standby"]
    expect alerts() == [typo_alert]
    expect shown_status().contains(`proof REJECTED "a typo"`)
  })
}

test "a page with no fallback blocks its edition and alerts the desk once, and the next goes on" {
  at_desk(() => {
    editions = first_and_second(["front", "sport"])
    submit_plan(editions, [bare("front", "storm"), covered("sport", "draw")])
    wait(70s)  // No worker is running at the first cutoff.
    alert = "ALERT edition first is blocked: no complete page or approved fallback for front"
    expect work_for(1m).has(alert)
    expect work_for(10s).is_empty()
    expect alerts() == [alert]
    expect Peers.print_runs.keys() == ["second"] and Peers.print_runs["second"] == ["STORM", "DRAW"]
  })
}

test "a cutoff follows the clock when it's set, and setting it back prints nothing again" {
  at_desk(() => {
    editions = [edition_due("first", from_start(30m), ["front"])]
    submit_plan(editions, [covered("front", "storm")])
    process = start_command("run desk")
    wait(5s)
    move_clock(1h)
    wait(2s)
    expect Peers.print_runs["first"] == ["STORM"]

    move_clock(-1h)
    submit_plan(editions, [covered("front", "flood")])
    wait(5s)
    expect shown_status().contains("page front: complete")
    move_clock(1h)
    wait(5s)
    stop(process)
    expect Peers.delivery_count == 1
  })
}

type Word = storm | flood | typo

type Mishap = new_text(Word) | production_fails | printer_fails | all_is_well | restart | crash

type Night = List<Mishap> where it.size <= 8

// Something happens every 20 s, and an edition is due 19 s after that. So a page has time to
// finish, even if its call has to wait for a retry, unless production is failing.
test "each edition holds the text that the page had at cutoff, or the fallback" (night: Night) {
  at_desk(() => {
    cutoffs = List.filled_by(night.size, i => Clock.now() + 20s * i + 19s)
    editions = List.filled_by(night.size, i => edition_due("e{i}", "{cutoffs[i]}", ["front"]))
    submit_plan(editions, [covered("front", "storm")])
    var process = start_command("run desk"), expected = Map<Text, List<Text>>()
    var text = Word.storm, is_complete = true, is_production_up = true
    wait(500ms)
    for i, mishap in night {
      match mishap {
        :new_text(word) => {
          submit_plan(editions, [covered("front", word.name)])
          if word != text { (text, is_complete) = (word, false) }
        }
        :production_fails => {
          set_peer("production", :status(500), optional: true)
          is_production_up = false
        }
        :printer_fails => set_peer("printer", :late(1s), optional: true)
        :all_is_well => {
          for service in ["production", "printer"] { set_peer(service, :ok, optional: true) }
          is_production_up = true
        }
        :restart => {
          stop(process)
          process = start_command("run desk")
        }
        :crash => {
          power_loss()
          process = start_command("run desk")
        }
      }

      if is_production_up and text != :typo { is_complete = true }
      expected["e{i}"] = [if is_complete { text.name.upper_ascii() } else { "standby" }]
      wait(cutoffs[i] + 1s - Clock.now())
    }

    set_peer("printer", :ok, optional: true)
    wait(17s)
    stop(process)
    expect Peers.print_runs == expected
    expect shown_status().count(": printed") == night.size
  })
}
