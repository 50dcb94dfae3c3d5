// The guard, which refuses a plan that would harm a closing edition.
import server/scenarios { Peers, run_command, start_command, wait }
import ../desk {
  alerts, guard_refusal, no_plan_refusal, printed_lines, refusal, rehearse_and_submit, stop,
  submit_plan, try_submit, would_block,
}
import ../fakes { Newsroom }
import ../main { at_desk }
import ../plan_text {
  bare, covered, edition_due, from_start, numbered, plan_of, unapproved, with_last_call,
}

with scenarios

with Peers = Newsroom {}

test "a closing edition is only canceled or left without a page by force" {
  weekend = edition_due("weekend", "2099-01-09T23:00:00Z", ["arts", "news", "travel"])
  cutoff = "2099-01-06T23:00:00Z"
  town = with_last_call("2099-01-06T22:30:00Z", edition_due("town", cutoff, ["news"]))
  plain_city = edition_due("city", cutoff, ["sport", "news"])
  city = with_last_call("2020-01-06T22:30:00Z", plain_city)

  others: List<Text> = [
    covered("news", "Storm hits the coast"),
    bare("travel", "By rail"),
    unapproved("arts", "First night"),
  ]
  pages = others + [covered("sport", "Rovers win")]
  uncovered = others + [unapproved("sport", "Rovers win")]
  rewritten = others + [unapproved("sport", "Rovers win again")]

  town_line = "edition town would print, with the fallback for news"
  city_line = "edition city would print, with the fallback for sport, news"
  weekend_line = would_block("weekend", "arts, travel")
  at_desk(() => {
    expect rehearse_and_submit(plan_of([weekend, town, city], pages))
      == printed_lines([town_line, city_line, weekend_line])
    expect rehearse_and_submit(plan_of([weekend, town], pages))
      == guard_refusal("city", "cancel it")
    expect rehearse_and_submit(plan_of([weekend, town, plain_city], uncovered))
      == guard_refusal("city", "leave it without sport")
    expect try_submit(plan_of([town], pages), "--dry-run --force")
      == printed_lines(["edition city is canceled", "edition weekend is canceled", town_line])
    expect run_command("outlook desk") == printed_lines([town_line, city_line, weekend_line])

    expect rehearse_and_submit(plan_of([weekend, town, city], uncovered), "--force")
      == printed_lines([town_line, would_block("city", "sport"), weekend_line])
    expect rehearse_and_submit(plan_of([weekend, city], rewritten))
      == printed_lines(["edition town is canceled", would_block("city", "sport"), weekend_line])

    too_late = plan_of([weekend, town, with_last_call(cutoff, plain_city)], pages)
    expect rehearse_and_submit(too_late, "--force")
      == refusal("the last call of edition city must be before its cutoff")
  })
}

test "the other refusals come before the guard's, and --force lifts none of them" {
  options = each("", "--force")
  at_desk(() => {
    pages = [covered("front", "storm")]
    city = with_last_call(from_start(0s), edition_due("city", from_start(30m), ["front"]))
    submit_plan([city, edition_due("early", from_start(1m), ["front"])], pages)
    wait(2m)
    for (edition, message) in [
      (
        edition_due("early", from_start(5m), ["front"]),
        "edition early is past its cutoff, so it can't be changed",
      ),
      (edition_due("town", from_start(1m), ["front"]), "the cutoff of edition town is in the past"),
      (edition_due("town", from_start(5m), []), "edition town has no pages"),
      (
        with_last_call(from_start(5m), edition_due("town", from_start(5m), ["front"])),
        "the last call of edition town must be before its cutoff",
      ),
    ] {
      expect rehearse_and_submit(plan_of([edition], pages), options) == refusal(message)
    }
  })
}

test "the guard names the edition that was nearest, and all its newly missing pages in order" {
  at_desk(() => {
    names = numbered("page-", 1000)
    submit_plan(
      [
        with_last_call(from_start(0s), edition_due("town", from_start(2m), ["front"])),
        with_last_call(from_start(0s), edition_due("city", from_start(1m), names + ["front"])),
      ],
      names.map(name => covered(name, name)) + [bare("front", "storm"), bare("arts", "opera")],
    )

    listed = (names + ["front", "arts"]).reversed()
    stripped =
      plan_of([edition_due("city", from_start(30m), listed)], listed.map(name => bare(name, name)))
    expect rehearse_and_submit(stripped)
      == guard_refusal("city", "leave it without arts, {names.reversed().join(", ")}")
  })
}

test "a correction after last call is refused, and the first text is printed" {
  at_desk(() => {
    editions = [with_last_call(from_start(8s), edition_due("city", from_start(16s), ["front"]))]
    submit_plan(editions, [bare("front", "storm")])
    Peers.answer_delay = 1s
    process = start_command("run desk")
    wait(12s)
    expect try_submit(plan_of(editions, [bare("front", "flood")]))
      == guard_refusal("city", "leave it without front")
    wait(6s)
    stop(process)
    expect Peers.print_runs["city"] == ["STORM"]
    expect alerts().is_empty() and not process.stdout().contains("last call")
  })
}

test "a tie keeps the plan's order in any time zone, and dropping a last call lifts the guard" {
  town = edition_due("town", "2099-01-07T00:30:00+01:30", ["sport"])
  city = edition_due("city", "2099-01-06T23:00:00Z", ["front", "sport"])
  closing = [town, with_last_call("2020-01-06T22:30:00Z", city)]
  front = `"front": {"text": "Storm hits the coast", "fallback": {"text": "Weather"}}`
  sport = covered("sport", "Rovers win")
  outlooks = printed_lines([
    "edition town would print, with the fallback for sport",
    would_block("city", "front"),
  ])
  at_desk(() => {
    expect try_submit(plan_of(closing, [front, sport]), "--dry-run") == outlooks
    expect run_command("outlook desk") == no_plan_refusal
    expect try_submit(plan_of(closing, [front, sport])) == outlooks

    blank_editor = front.replace(`"Weather"`, `"Weather", "approved_by": " "`)
    expect try_submit(plan_of(closing, [blank_editor, sport]))
      == refusal(`"pages.front.fallback.approved_by": must name an editor`)
    expect run_command("status desk") == printed_lines([
      "edition town: open until 2099-01-06T23:00:00.000Z, 0 of 1 complete",
      "edition city: open until 2099-01-06T23:00:00.000Z, 0 of 2 complete",
      "page front: copy waiting, picture waiting, proof waiting, NO APPROVED FALLBACK",
      "page sport: copy waiting, picture waiting, proof waiting, fallback approved",
    ])

    expect try_submit(plan_of([town, city], [front, sport])) == outlooks
    expect try_submit(plan_of([], []))
      == printed_lines(["edition town is canceled", "edition city is canceled"])
    no_time = run_command("run desk --timeout 0s")
    expect no_time.exit_code == 2 and no_time.stdout == "" and no_time.stderr.contains("timeout")
  })
}
