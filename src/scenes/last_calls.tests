// When the desk is told of a last call. ../last_call.tests compares the lines with a model.
import tasks
import server/scenarios { Peers, move_clock, run_command, start_command, wait }
import ../desk {
  alerts, guard_refusal, messages, printed_lines, rehearse_and_submit, stop, submit_plan,
  try_submit, work_for, work_through_faults, would_block,
}
import ../fakes { Newsroom }
import ../main { at_desk }
import ../plan_text { bare, covered, edition_due, from_start, numbered, plan_of, with_last_call }

with scenarios

with Peers = Newsroom {}

const front_alert = "ALERT last call: {would_block("city", "front")}"

// Submits a plan in which only sport has a fallback, and returns its editions. No production call
// is ever answered.
fn submit_stalled_city() -> List<Text> {
  editions = [
    with_last_call(from_start(4s), edition_due("city", from_start(18s), ["front", "sport"])),
  ]
  submit_plan(editions, [bare("front", "storm"), covered("sport", "draw")])
  Peers.stuck_pages = ["front", "sport"]
  editions
}

test "last call alerts the desk on time, and neither a restart nor the same plan repeats it" {
  at_desk(() => {
    editions = submit_stalled_city()
    first = start_command("run desk")
    wait(3900ms)
    expect alerts().is_empty()
    wait(1200ms)
    expect alerts() == [front_alert]
    wait(2900ms)
    stop(first)

    second = start_command("run desk")
    wait(2s)
    submit_plan(editions, [bare("front", "storm"), covered("sport", "draw")])
    wait(3s)
    submit_plan(editions, [covered("front", "storm"), covered("sport", "draw")])
    wait(7s)
    stop(second)
    expect Peers.print_runs["city"] == ["standby", "standby"] and alerts() == [front_alert]
    expect messages(first.stdout() + second.stdout()) == [
      front_alert,
      "last call: edition city would print, with the fallback for front, sport",
      "edition city is frozen, with the fallback for front, sport",
      "edition city is printed",
    ]
  })
}

test "a forced correction after last call is one alert, and the new text is printed" {
  at_desk(() => {
    editions = [with_last_call(from_start(8s), edition_due("city", from_start(22s), ["front"]))]
    submit_plan(editions, [bare("front", "storm")])
    Peers.answer_delay = 1s
    process = start_command("run desk")
    wait(12s)
    expect try_submit(plan_of(editions, [bare("front", "flood")]), "--force")
      == printed_lines([would_block("city", "front")])
    wait(12s)
    stop(process)
    expect Peers.print_runs["city"] == ["FLOOD"] and alerts() == [front_alert]
    expect messages(process.stdout()) == [
      "page front is complete, and goes in edition city",
      front_alert,
      "page front is complete, and goes in edition city",
      "last call: edition city would print, with no fallbacks",
      "edition city is frozen, with no fallbacks",
      "edition city is printed",
    ]
  })
}

test "each plan that adds an incomplete page is an alert, however soon after the same alert" {
  at_desk(() => {
    submit_plan([], [])
    Peers.hangs_until = Clock.now() + 1h
    process = start_command("run desk")
    for count in 0..10 {
      added = numbered("p", count)
      city = with_last_call(from_start(0s), edition_due("city", from_start(1m), added + ["front"]))
      submit_plan([city], added.map(name => covered(name, name)) + [bare("front", "storm")])
      wait(400ms)
    }

    stop(process)
    expect alerts() == List.filled(10, Text(front_alert))
  })
}

test "a last call counts afresh if a plan or the clock puts it in the future" {
  at_desk(() => {
    _ = submit_stalled_city()
    process = start_command("run desk")
    wait(6s)
    if each(true, false) {
      moved =
        with_last_call(from_start(10s), edition_due("city", from_start(18s), ["front", "sport"]))
      submit_plan([moved], [bare("front", "storm"), covered("sport", "draw")])
    } else {
      move_clock(-6s)
    }

    wait(3900ms)
    expect alerts() == [front_alert]
    wait(1200ms)
    expect alerts() == [front_alert, front_alert]
    stop(process)
  })
}

// ## While the worker is down

test "the guard holds with no worker, which alerts when it starts, and a forced cancel alerts too" {
  at_desk(() => {
    _ = submit_stalled_city()
    no_city = plan_of([], [bare("front", "storm"), covered("sport", "draw")])
    wait(6s)
    expect rehearse_and_submit(no_city) == guard_refusal("city", "cancel it")
    wait(3s)
    process = start_command("run desk")
    wait(100ms)
    expect alerts() == [front_alert]

    canceled = printed_lines(["edition city is canceled"])
    expect try_submit(no_city, "--force --dry-run") == canceled
    wait(3900ms)
    expect alerts() == [front_alert]
    expect try_submit(no_city, "--force") == canceled
    wait(7s)
    stop(process)
    expect alerts() == [front_alert, "ALERT last call: edition city is canceled"]
    expect Peers.delivery_count == 0
  })
}

test "a worker that missed both the last call and the cutoff reports only the cutoff" {
  at_desk(() => {
    _ = submit_stalled_city()
    wait(18s)
    expect work_for(5s)
      == ["ALERT edition city is blocked: no complete page or approved fallback for front"]
  })
}

test "a plan that comes while the worker is down comes after the last call that has passed" {
  at_desk(() => {
    editions = submit_stalled_city()
    wait(6s)
    submit_plan(editions, [covered("front", "storm"), covered("sport", "draw")])
    wait(each(3s, 1m))
    expect work_for(1s).filter(line => line.contains("last call"))
      == [front_alert, "last call: edition city would print, with the fallback for front, sport"]
  })
}

// ## Races and faults

test "a last call that the worker and the desk's commands reach at once is one alert" {
  at_desk(() => {
    _ = submit_stalled_city()
    wait(4s)
    simulate(only: [], () => {
      _ = tasks.all(
        () => work_for(1s),
        () => run_command("submit desk plan.json"),
        () => run_command("submit desk plan.json --dry-run"),
      )
    })

    _ = work_for(1s)
    expect alerts() == [front_alert]
  })
}

test "whatever fails, a last call's alert isn't lost" {
  set_time_limit(120s)
  at_desk(() => {
    city = with_last_call(from_start(1s), edition_due("city", "2099-01-06T23:00:00Z", ["front"]))
    submit_plan([city], [bare("front", "storm")])
    Peers.stuck_pages = ["front"]
    work_through_faults(3s)
    _ = work_for(2s)
    expect alerts().has(front_alert)
  })
}
