// Calls that fail or stall are tried again, and hold up no edition.
import server/scenarios {
  Behavior, OutgoingCall, Peers, checkpoint, set_peer, set_peer_behavior, start_command, wait,
}
import ../desk { alerts, stop, submit_plan, work_for }
import ../fakes { Newsroom }
import ../main { at_desk }
import ../plan_text { covered, edition_due, first_and_second, from_start, numbered }

with scenarios

with Peers = Newsroom {}

// Returns the time between each call and the next.
fn pauses(calls: [OutgoingCall]) -> List<Duration> {
  List.filled_by(calls.size - 1, i => Duration.from_ms(calls[i + 1].at - calls[i].at))
}

test "a production service that fails or stalls is tried again, and doesn't hold up a cutoff" {
  at_desk(() => {
    submit_plan(first_and_second(["front"]), [covered("front", "storm")])
    set_peer("production", each(:stall, :down, :drop, :status(500), :status(401)))
    process = start_command("run desk --jobs 2 --timeout 7s")
    wait(62s)
    expect Peers.print_runs["first"] == ["standby"]
    expect alerts().count(line => line.starts_with("ALERT copy of page front keeps failing")) == 1

    set_peer("production", :ok)
    wait(1m)
    stop(process)
    expect Peers.print_runs["second"] == ["STORM"]
  })
}

test "a delivery doesn't wait for production calls that have stalled in every place" {
  at_desk(() => {
    names = numbered("x", 4)
    submit_plan(
      [edition_due("first", from_start(10s), names)],
      names.map(name => covered(name, name)),
    )
    Peers.stuck_pages = names
    process = start_command("run desk --jobs 2 --timeout 1h")
    wait(9900ms)
    expect Peers.print_runs.is_empty()
    wait(1300ms)
    expect Peers.print_runs.keys() == ["first"] and Peers.stage_calls.size == 2
    stop(process)
  })
}

test "a delivery that has stalled holds up neither the pages nor the next edition" {
  at_desk(() => {
    editions = [
      edition_due("first", from_start(1s), ["front"]),
      edition_due("second", from_start(41s), ["front"]),
    ]
    submit_plan(editions, [covered("front", "slow")])
    set_peer("printer", :stall)
    process = start_command("run desk --jobs 1 --timeout 1m")
    wait(40s)
    set_peer("printer", :ok)
    wait(2200ms)
    expect Peers.print_runs.keys() == ["second"] and Peers.print_runs["second"] == ["SLOW"]

    wait(30s)
    stop(process)
    expect Peers.print_runs["first"] == ["standby"]
  })
}

test "with both services flaky all night, every edition is printed" {
  at_desk(() => {
    names = List.filled_by(6, i => "p{i}")
    submit_plan(first_and_second(names), names.map(name => covered(name, name)))
    for service in ["production", "printer"] { set_peer(service, :flaky(40), optional: true) }
    simulate(only: [], () => {
      for _ in 0..3 { _ = work_for(45s) }
    })

    set_peer("printer", :ok)
    _ = work_for(5s)
    expect Peers.print_runs.keys().sorted() == ["first", "second"]
  })
}

// ## The time between tries

test "a failed call is retried after about 1 s at first and 15 s at most, and alerts at its third" {
  at_desk(() => {
    submit_plan([], [covered("front", "storm")])
    set_peer("production", :status(500))
    since = checkpoint()
    process = start_command("run desk")
    for _ in 0..100 {
      wait(100ms)
      is_alerted = alerts().any(line => line.starts_with("ALERT copy of page front keeps failing"))
      expect is_alerted == (since.outgoing_calls("POST /copy").size >= 3)
    }

    wait(5m)
    stop(process)

    // Jitter takes up to half off a delay, and a retry can take a second to be noticed.
    waited = pauses(since.outgoing_calls("POST /copy"))
    expect waited.size > 20 and 500ms <= waited[0] <= 2s
    expect waited.all(pause => pause <= 16s) and waited[4..].all(pause => pause >= 7500ms)
    expect alerts().size == 2  // The other is for the pictures.
  })
}

test "a service that asks for a pause gets it" {
  at_desk(() => {
    submit_plan([], [covered("front", "storm")])
    set_peer_behavior("production", Behavior {
      response: :status(429),
      headers: [("retry-after", "30")],
    })

    since = checkpoint()
    _ = work_for(45s)
    expect since.outgoing_calls("POST /copy").size == 2
  })
}

test "a service can't put a call off for more than a minute" {
  at_desk(() => {
    submit_plan([], [covered("front", "storm")])
    set_peer_behavior("production", Behavior {
      response: :status(503),
      headers: [("retry-after", "86400")],
    })

    since = checkpoint()
    _ = work_for(90s)
    waited = pauses(since.outgoing_calls("POST /copy"))
    expect waited.size == 1 and 1m <= waited[0] <= 61s
  })
}
