// Stops, restarts and crashes, none of which loses work or prints an edition twice.
import server/scenarios { Peers, set_disk_fault, set_peer, start_command, wait }
import ../desk { alerts, shown_status, submit_plan, work_for, work_through_faults }
import ../fakes { Newsroom }
import ../main { at_desk }
import ../plan_text { bare, covered, edition_due, from_start }

with scenarios

with Peers = Newsroom {}

test "a clean stop waits for the printer's answer, so the next run doesn't send the edition" {
  at_desk(() => {
    submit_plan([edition_due("first", from_start(10s), ["front"])], [covered("front", "storm")])
    set_peer("printer", :slow(15s))
    expect work_for(12s).has("edition first is printed")
    expect work_for(1m).is_empty()
    expect Peers.delivery_count == 1
  })
}

test "each of the three signals is a clean stop, which gives the printer all of --timeout" {
  at_desk(() => {
    submit_plan([edition_due("first", from_start(10s), ["front"])], [covered("front", "storm")])
    set_peer("printer", :slow(50s))
    process = start_command("run desk --timeout 1m")
    wait(12s)
    process.signal(each(:term, :int, :hup))
    expect process.wait_for_exit(1m) == 0
    expect shown_status().contains("edition first: printed")
  })
}

test "a stop that can't save the printer's answer exits with 1" {
  at_desk(() => {
    submit_plan([edition_due("first", from_start(10s), ["front"])], [covered("front", "storm")])
    set_peer("printer", :slow(15s))
    process = start_command("run desk")
    wait(15s)
    set_disk_fault(:full)
    process.signal(each(:term, :int, :hup))
    expect process.wait_for_exit(1m) == 1
    expect process.stderr().starts_with("page-runner: ")
  })
}

test "a restart carries on from the stages that were done" {
  at_desk(() => {
    submit_plan([edition_due("first", from_start(1m), ["front"])], [covered("front", "slow")])
    _ = work_for(20s)
    _ = work_for(50s)
    expect Peers.stage_calls.sorted()
      == ["copy front", "picture front", "proof front", "proof front"]
    expect Peers.print_runs["first"] == ["SLOW"]
  })
}

test "an edition whose answers are lost is sent unchanged, across a restart and a replacement" {
  at_desk(() => {
    editions = [edition_due("first", from_start(10s), ["front"])]
    submit_plan(editions, [covered("front", "storm")])
    set_peer("printer", each(:slow(25s), :late(1s)))
    _ = work_for(90s)
    expect alerts().any(line => line.starts_with("ALERT delivery of edition first keeps failing"))

    submit_plan(editions, [covered("front", "flood")])
    set_peer("printer", :ok)
    expect work_for(30s).has("edition first is printed")
    expect Peers.delivery_count > 3 and Peers.print_runs["first"] == ["STORM"]
  })
}

// The fake printer checks that each page was proofed or approved, and that each repeat is the same.
test "whatever fails, the edition is printed with one set of pages, and no alert is lost" {
  set_time_limit(120s)
  at_desk(() => {
    submit_plan(
      [
        edition_due("first", from_start(3s), ["front"]),
        edition_due("second", from_start(4s), ["sport"]),
      ],
      [covered("front", "storm"), bare("sport", "typo")],
    )
    work_through_faults(6s)
    _ = work_for(5s)
    expect Peers.print_runs.keys() == ["first"]
    expect shown_status().contains("edition first: printed")
    expect alerts().any(line => line.starts_with("ALERT edition second is blocked"))

    delivery_count = Peers.delivery_count
    _ = work_for(2s)
    expect Peers.delivery_count == delivery_count
  })
}
