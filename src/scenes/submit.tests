// `submit`: what it prints, which plans it refuses, and that a plan is saved whole.
import tasks
import server/scenarios {
  CommandResult, Peers, check_all_or_nothing, check_concurrent, run_command, set_disk_fault,
  start_command, wait, write_file,
}
import ../desk {
  damage_refusal, desk_files, printed_lines, refusal, rehearse_and_submit, shown_status, stop,
  submit_plan, try_submit, work_for, would_block,
}
import ../fakes { Newsroom }
import ../main { at_desk }
import ../plan_text { bare, covered, edition_due, from_start, plan_of, with_last_call }

with scenarios

with Peers = Newsroom {}

fn with_two_plans(scene: fn()) {
  at_desk(() => {
    submit_plan([edition_due("city", from_start(50m), ["front"])], [covered("front", "storm")])
    write_file(
      "a.json",
      plan_of([edition_due("town", from_start(50m), ["arts"])], [bare("arts", "opera")]),
    )
    write_file("b.json", plan_of([], [bare("sport", "draw")]))
    scene()
  })
}

test "submit names the open editions that it cancels, nearest first, and then the outlooks" {
  at_desk(() => {
    pages = [covered("front", "storm")]
    cutoffs = [("weekend", 30m), ("town", 2m), ("city", 2m), ("early", 1m)]
    submit_plan(
      cutoffs.map(((name, cutoff)) => edition_due(name, from_start(cutoff), ["front"])),
      pages,
    )
    wait(1m)
    expect try_submit(plan_of([edition_due("extra", from_start(90s), ["front"])], pages))
      == printed_lines([
        "edition town is canceled",
        "edition city is canceled",
        "edition weekend is canceled",
        "edition extra would print, with the fallback for front",
      ])
  })
}

test "a submit whose output is lost says that its plan was accepted" {
  at_desk(() => {
    write_file(
      "plan.json",
      plan_of([edition_due("city", from_start(1m), ["front"])], [bare("front", "a")]),
    )
    process = start_command("submit desk plan.json")
    process.close_output()
    expect process.wait_for_exit(1s) == 1
    expect process.stderr().starts_with("page-runner: the plan was accepted, but the output was")
    expect run_command("outlook desk") == printed_lines([would_block("city", "front")])
  })
}

test "a dry run says what submit would, and neither it nor a refusal changes or creates anything" {
  at_desk(() => {
    pages = [bare("front", "storm")]
    late = plan_of([edition_due("city", "2020-01-06T23:00:00Z", ["front"])], pages)
    expect rehearse_and_submit(late) == refusal("the cutoff of edition city is in the past")
    expect rehearse_and_submit(`{"editions": `).exit_code == 1
    expect desk_files() is none

    expect rehearse_and_submit(plan_of([edition_due("city", from_start(1m), ["front"])], pages))
      == printed_lines([would_block("city", "front")])
    expect rehearse_and_submit(late) == refusal("the cutoff of edition city is in the past")
    expect rehearse_and_submit(plan_of([], [])) == printed_lines(["edition city is canceled"])

    write_file("desk/state", "junk")
    expect rehearse_and_submit(plan_of([], [])) == damage_refusal
  })
}

// ## Plans that are refused

test "a plan that's refused changes nothing" {
  at_desk(() => {
    submit_plan([edition_due("first", from_start(1m), ["front"])], [covered("front", "storm")])
    wait(2m)
    before = shown_status()
    pages = [bare("front", "flood")]
    expect try_submit(plan_of([edition_due("first", from_start(30m), ["front"])], pages))
      == refusal("edition first is past its cutoff, so it can't be changed")
    expect try_submit(plan_of([edition_due("second", from_start(90s), ["front"])], pages))
      == refusal("the cutoff of edition second is in the past")
    expect try_submit(plan_of([edition_due("second", from_start(30m), ["back"])], pages))
      == refusal("edition second lists page back, which isn't in the plan")
    expect try_submit(plan_of([edition_due("second", from_start(30m), [])], pages))
      == refusal("edition second has no pages")
    expect try_submit(plan_of([edition_due("second", from_start(30m), ["front", "front"])], pages))
      == refusal("edition second lists page front twice")
    expect try_submit(plan_of([edition_due("the.second", from_start(30m), ["front"])], pages))
      == refusal("the name the.second must be one or more letters, digits, - and _")
    expect try_submit(`{"editions": `).exit_code == 1
    expect shown_status() == before
  })
}

test "a plan that's refused names the page or the edition that's wrong" {
  at_desk(() => {
    cutoff = "2099-01-06T23:00:00Z"
    city = edition_due("city", cutoff, ["front", "sport"])
    front = `"front": {"text": "Storm hits the coast"}`
    sport = `"sport": {"text": "Rovers win"}`
    expect try_submit(plan_of([city], [front, `"sport": {"pictures": ["team"]}`]))
      == refusal(`"pages.sport.text": is needed`)
    expect try_submit(plan_of([city, edition_due("county", "23:00", ["front"])], [front, sport]))
      == refusal(`"editions.county.cutoff": must be a date and time, such as 2026-01-02T03:04:05Z`)
    expect try_submit(plan_of([city], [front, sport, `"sport": {"text": "Rovers lose"}`]))
      == refusal(`"pages.sport": appears twice`)

    repeating = edition_due("city", cutoff, ["front", "sport", "sport", "front"])
    expect try_submit(plan_of([repeating], [front, sport]))
      == refusal("edition city lists page sport twice")
  })
}

test "a refusal keeps its line and its hint, and its * for a name that breaks the rule" {
  (page, message) = each(
    (`"sport": {}`, `"pages.sport.text, line 2": is needed`),
    (`"sport": {"txet": ""}`, `"pages.sport": line 2: txet isn't allowed here. Did you mean text?`),
    (`"sport": {"text": "\ud83c"}`, `"pages.sport.text": has half of a surrogate pair`),
    (`"front.fallback": {}`, `"pages.*.text, line 2": is needed`),
  )
  at_desk(
    () => expect try_submit(plan_of([], [bare("front", "storm"), "\n{page}"])) == refusal(message)
  )
}

test "a plan with a past cutoff and a run with no jobs leave the submitted plan as it was" {
  at_desk(() => {
    next_week = edition_due("next-week", "2099-01-13T23:00:00Z", ["travel"])
    pages: [Text] = [
      `"front": {"text": "Storm hits the coast"}`,
      `"travel": {"text": "By rail", "fallback": {"text": "By sea", "approved_by": "Ann"}}`,
    ]
    tonight = edition_due("tonight", "2099-01-06T23:00:00Z", ["front"])
    expect try_submit(plan_of([tonight, next_week], pages)) == printed_lines([
      would_block("tonight", "front"),
      "edition next-week would print, with the fallback for travel",
    ])

    late = edition_due("tonight", "2020-01-06T23:00:00Z", ["front"])
    expect try_submit(plan_of([late, next_week], pages))
      == refusal("the cutoff of edition tonight is in the past")
    no_jobs = run_command("run desk --jobs 0")
    expect no_jobs.exit_code == 2 and no_jobs.stdout == "" and no_jobs.stderr.contains("jobs")
    expect shown_status() == """
      edition tonight: open until 2099-01-06T23:00:00.000Z, 0 of 1 complete
      edition next-week: open until 2099-01-13T23:00:00.000Z, 0 of 1 complete
      page front: copy waiting, picture waiting, proof waiting, NO APPROVED FALLBACK
      page travel: copy waiting, picture waiting, proof waiting, fallback approved

      """
  })
}

test "a last call has to be before its cutoff, and a closed edition's can change or go" {
  at_desk(() => {
    (city, pages) = (edition_due("city", from_start(1m), ["front"]), [covered("front", "storm")])
    late = plan_of([with_last_call(from_start(each(1m, 61s)), city)], pages)
    refused = refusal("the last call of edition city must be before its cutoff")
    expect rehearse_and_submit(late) == refused
    submit_plan([with_last_call(from_start(59_999ms), city)], pages)

    wait(1m)
    before = shown_status()
    submit_plan([with_last_call(from_start(10s), city)], pages)
    submit_plan([city], pages)
    expect rehearse_and_submit(late) == refused
    expect shown_status() == before
  })
}

// ## Beside faults and other commands

test "whatever fails, the plan is the old one or the new one" {
  with_two_plans(() => check_all_or_nothing("submit desk a.json", reads: ["status desk"]))
}

test "two commands at once act as if one ran after the other" {
  other = each("submit desk b.json", "status desk", "outlook desk")

  // A command gives up, and says so, if the other is suspended in the middle of its change.
  with_two_plans(() => {
    check_concurrent("submit desk a.json", other, reads: ["status desk"], busy: ["it's busy"])
  })
}

test "a submission counts from when it gets its turn, and gives up after 10 s" {
  (sync_time, gets_turn) = each((3s, true), (1m, false))
  at_desk(() => {
    editions = [edition_due("first", from_start(17s), ["front"])]
    submit_plan(editions, [bare("front", "slow")])
    process = start_command("run desk")

    // The copy comes back at 15 s, and the worker is still saving it at the cutoff.
    wait(14s)
    set_disk_fault(:slow(sync_time))
    wait(2s)
    set_disk_fault(:ok)

    began = Clock.now()
    submitted = try_submit(plan_of(editions, [covered("front", "slow")]))
    if gets_turn {
      expect submitted == CommandResult {}
    } else {
      expect submitted.exit_code == 1 and submitted.stderr.contains("it's busy")
      expect 10s <= Clock.now() - began <= 11s
    }

    wait(1m)
    stop(process)
    expect shown_status().starts_with("edition first: BLOCKED")
  })
}

test "no submission is lost while the worker is saving beside it" {
  at_desk(() => {
    editions = [edition_due("first", from_start(40s), ["front"])]
    submit_plan(editions, [covered("front", "storm")])
    simulate(only: [], () => {
      _ = tasks.all(() => work_for(1s), () => submit_plan(editions, [covered("front", "flood")]))
    })

    _ = work_for(45s)
    expect Peers.print_runs["first"] == ["FLOOD"]
  })
}
