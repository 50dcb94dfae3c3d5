// The desk's side of the tests that run the real main. Each begins on 2027-03-01 at 09:00 UTC.
import json
import server/scenarios { CommandResult, run_command, write_file }

pub fn bare(name: Str, text: Str) -> Text {
  json.quote(name) + `: {"text": ` + json.quote(text) + `, "pictures": ["pier"]}`
}

pub fn covered(name: Str, text: Str) -> Text {
  fallback = `, "fallback": {"text": "standby", "approved_by": "Ann"}}`
  bare(name, text).trim_suffix("}") + fallback
}

pub fn unapproved(name: Str, text: Str) -> Text {
  bare(name, text).trim_suffix("}") + `, "fallback": {"text": "standby"}}`
}

pub fn urgent(page: Str) -> Text { page.trim_suffix("}") + `, "urgent": true}` }

// `cutoff` is the minutes and seconds after 09:00.
pub fn edition_at(name: Str, cutoff: Str, pages: [Text]) -> Text {
  edition_due(name, "2027-03-01T09:{cutoff}Z", pages)
}

pub fn edition_due(name: Str, cutoff: Str, pages: [Text]) -> Text {
  listed = pages.map(page => json.quote(page)).join(", ")
  "\"{name}\": \{\"cutoff\": \"{cutoff}\", \"pages\": [{listed}]\}"
}

// `last_call` is the minutes and seconds after 09:00.
pub fn called_at(last_call: Str, edition: Str) -> Text {
  with_last_call("2027-03-01T09:{last_call}Z", edition)
}

pub fn with_last_call(last_call: Str, edition: Str) -> Text {
  edition.trim_suffix("}") + ", \"last_call\": \"{last_call}\"\}"
}

pub fn plan_of(editions: [Text], pages: [Text]) -> Text {
  "\{\"editions\": \{{editions.join(", ")}\}, \"pages\": \{{pages.join(", ")}\}\}"
}

pub fn try_submit(plan: Str, options: Str = "") -> CommandResult {
  write_file("plan.json", plan)
  run_command("submit desk plan.json {options}")
}

pub fn submit_plan(editions: [Text], pages: [Text]) {
  submitted = try_submit(plan_of(editions, pages))
  expect submitted == CommandResult { stdout: submitted.stdout }
  expect submitted.stdout.lines().all(
    line => line.words().list() is ["edition", _, "would", ..] | ["edition", _, "is", "canceled"]
  )
}

pub fn shown_status() -> Text { run_command("status desk").stdout }
