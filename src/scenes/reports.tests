// `status` and `outlook`, which report on the paper and change nothing.
import sim
import server/scenarios {
  CommandResult, Peers, power_loss, read_file_bytes, run_command, set_disk_fault, set_peer,
  start_command, wait, write_file,
}
import ../desk {
  city_status, damage_refusal, desk_files, no_plan_refusal, printed_lines, refusal, shown_status,
  stop, submit_plan, try_submit, work_for, would_block,
}
import ../fakes { Newsroom }
import ../main { at_desk }
import ../plan_text {
  bare, covered, edition_due, from_start, numbered, plan_of, urgent, with_last_call,
}

with scenarios

with Peers = Newsroom {}

test "status shows a submitted plan, and its cutoffs pass even with no worker" {
  at_desk(() => {
    submit_plan(
      [
        edition_due("first", from_start(1m), ["front"]),
        edition_due("second", from_start(2m), ["front", "sport"]),
        edition_due("third", from_start(30m), ["front", "sport"]),
      ],
      [covered("front", "storm"), bare("sport", "draw")],
    )
    wait(3m)
    expect shown_status() == """
      edition first: waiting for the printer, with the fallback for front
      edition second: BLOCKED, no complete page or approved fallback for sport
      edition third: open until 2027-03-01T09:30:00.000Z, 0 of 2 complete
      page front: copy waiting, picture waiting, proof waiting, fallback approved
      page sport: copy waiting, picture waiting, proof waiting, NO APPROVED FALLBACK

      """
  })
}

test "before any cutoff, status shows each plan as it comes, or says why it can't" {
  at_desk(() => {
    expect run_command("status desk") == no_plan_refusal
    next_week = edition_due("next-week", "2099-01-13T23:00:00Z", ["travel"])
    (travel, front) = (covered("travel", "Islands"), urgent(bare("front", "Storm")))
    next_week_line = "edition next-week would print, with the fallback for travel"
    expect try_submit(plan_of([next_week], [travel])) == printed_lines([next_week_line])
    shown: List<Text> = [
      "edition next-week: open until 2099-01-13T23:00:00.000Z, 0 of 1 complete",
      "edition tonight: open until 2099-01-06T23:00:00.000Z, 0 of 1 complete",
      "page travel: copy waiting, picture waiting, proof waiting, fallback approved",
      "page front: copy waiting, picture waiting, proof waiting, NO APPROVED FALLBACK",
    ]
    expect run_command("status desk") == printed_lines([shown[0], shown[2]])

    tonight = edition_due("tonight", "2099-01-06T23:00:00Z", ["front"])
    closing = with_last_call("2020-01-01T00:00:00Z", tonight)
    expect try_submit(plan_of([next_week, closing], [travel, front]))
      == printed_lines([would_block("tonight", "front"), next_week_line])
    expect run_command("status desk") == printed_lines(shown)

    write_file("desk/state", `"junk"`)
    expect run_command("status desk") == damage_refusal
  })
}

test "outlook says what each cutoff will do, nearest first, and changes nothing" {
  at_desk(() => {
    submit_plan(
      [
        edition_due("weekend", from_start(2m), ["travel", "sport", "arts"]),
        edition_due("town", from_start(1m), ["front"]),
        edition_due("city", from_start(1m), ["sport", "front", "news"]),
      ],
      [
        bare("front", "storm"),
        covered("news", "typo"),
        covered("sport", "typo"),
        bare("arts", "typo"),
        bare("travel", "typo"),
      ],
    )
    _ = work_for(5s)
    saved = read_file_bytes("desk/state")
    expect run_command("outlook desk") == printed_lines([
      "edition town would print, with no fallbacks",
      "edition city would print, with the fallback for sport, news",
      would_block("weekend", "travel, arts"),
    ])

    wait(1m)  // A cutoff counts even if no worker has saved it.
    expect run_command("outlook desk") == printed_lines([would_block("weekend", "travel, arts")])
    wait(1m)
    expect run_command("outlook desk") == CommandResult {}
    expect read_file_bytes("desk/state") == saved

    _ = work_for(5s)
    expect shown_status().lines()[..3] == [
      "edition weekend: BLOCKED, no complete page or approved fallback for travel, arts",
      "edition town: printed, with no fallbacks",
      "edition city: printed, with the fallback for sport, news",
    ]
  })
}

test "outlook fails as status does" {
  at_desk(() => {
    expect run_command("outlook").exit_code == 2
    expect run_command("outlook desk") == no_plan_refusal
    write_file("desk/state", "junk")
    expect run_command("outlook desk") == damage_refusal
  })
}

// ## What status says at a cutoff

test "status changes nothing at a cutoff that isn't saved yet" {
  at_desk(() => {
    submit_plan(
      [edition_due("city", from_start(3s), ["front", "sport"])],
      [bare("front", "storm"), covered("sport", "draw")],
    )
    wait(4s)
    before = desk_files()
    expect city_status() is some(line) and line.contains("BLOCKED") and desk_files() == before
  })
}

test "status waits for a proof that's being saved across the cutoff" {
  at_desk(() => {
    stuck = numbered("p", 119)
    submit_plan(
      [edition_due("city", from_start(5s), ["front"] + stuck)],
      [bare("front", "storm")] + stuck.map(name => covered(name, name)),
    )
    Peers.stuck_pages = stuck
    Peers.answer_delay = 1500ms
    process = start_command("run desk")

    // The proof passes at 3 s, and saving it takes until 8 s.
    wait(2500ms)
    set_disk_fault(:slow(5s))
    wait(1s)
    set_disk_fault(:ok)
    wait(2500ms)
    fallbacks = "with the fallback for {stuck.join(", ")}"
    expect city_status() == "edition city: waiting for the printer, {fallbacks}"
    wait(2s)
    expect city_status() == "edition city: printed, {fallbacks}"
    stop(process)
  })
}

test "status gives up after 10 s, as submit does, if a plan is being saved across the cutoff" {
  at_desk(() => {
    editions = [edition_due("city", from_start(6s), ["front"])]
    submit_plan(editions, [bare("front", "storm")])
    _ = work_for(3s)
    write_file("plan.json", plan_of(editions, [bare("front", "flood")]))

    // Its first sync is of the folder, before its turn. The second is of the new state.
    set_disk_fault(:slow(800ms))
    suspended = start_command("submit desk plan.json")
    wait(500ms)
    set_disk_fault(:slow(16s))
    wait(500ms)

    // Until the cutoff, there's nothing to wait for.
    expect city_status() == "edition city: open until 2027-03-01T09:00:06.000Z, 1 of 1 complete"
    wait(3s)
    began = Clock.now()
    shown = run_command("status desk")
    expect shown == refusal(`"desk/state": it's busy`) and 10s <= Clock.now() - began <= 11s

    set_disk_fault(:ok)
    expect suspended.wait_for_exit(1m) == 0
    expect city_status() == "edition city: BLOCKED, no complete page or approved fallback for front"
  })
}

// Whichever of these gets in before the cutoff changes what becomes of the edition.
type Writer = worker | plan_with_fallback | plan_that_cancels | plan_that_postpones

// How a writer that was suspended across the cutoff comes to an end.
type Ending = resumed | resumed_during_status | killed_before_power_cut

test "wherever a writer is suspended across a cutoff, what status says the cutoff did is final" {
  set_time_limit(120s)
  (writer, ending) = (each(Writer.all), each(Ending.all))
  last_operation = if writer is :worker { 200 } else { 60 }
  operation = each(1..=last_operation)
  at_desk(() => {
    (city, pages) = (edition_due("city", from_start(2s), ["front"]), [bare("front", "storm")])
    submit_plan([city], pages)
    set_peer("printer", :down, optional: true)
    write_file("plan.json", match writer {
      :worker | :plan_with_fallback => plan_of([city], [covered("front", "storm")])
      :plan_that_cancels => plan_of([], pages)
      :plan_that_postpones => plan_of([edition_due("city", from_start(30m), ["front"])], pages)
    })

    command = if writer is :worker { "run desk" } else { "submit desk plan.json" }
    began = Clock.now()
    (_, shown) = sim.pause_at_file_operation(
      operation,
      if ending is :resumed_during_status { 5s } else { 1m },
      () => start_command(command).wait_for_exit(15s),
      caller => {
        if Clock.now() - began > 500ms { return none }  // The worker has finished the page.
        wait(3s)
        if ending is :killed_before_power_cut { sim.kill(caller) }
        some(run_command("status desk"))
      },
    )

    some(some(during)) = shown else return
    expect operation < last_operation  // So no operation was left out.
    wait(1s)
    if ending is :killed_before_power_cut { power_loss() }
    if ending is :resumed and during == refusal(`"desk/state": it's busy`) { return }
    expect during.exit_code == 0
    said = during.stdout.lines().first_where(line => line.starts_with("edition city:"))
    if said is some(line) and not line.contains("open until") { expect city_status() == line }
  })
}
