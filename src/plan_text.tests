// Writes plans as JSON, for the tests that run the real main.
// Each of those begins on 2027-03-01 at 09:00 UTC.
import json

// Returns names such as a1, a2 and a3. Many tests also use a page's name as its text.
pub fn numbered(prefix: Str, count: Int) -> List<Text> {
  List.filled_by(count, i => "{prefix}{i + 1}")
}

pub fn bare(name: Str, text: Str) -> Text {
  json.quote(name) + `: {"text": ` + json.quote(text) + `, "pictures": ["pier"]}`
}

pub fn covered(name: Str, text: Str) -> Text {
  fallback = `, "fallback": {"text": "standby", "approved_by": "Ann"}}`
  bare(name, text).trim_suffix("}") + fallback
}

pub fn unapproved(name: Str, text: Str) -> Text {
  bare(name, text).trim_suffix("}") + `, "fallback": {"text": "standby"}}`
}

pub fn urgent(page: Str) -> Text { page.trim_suffix("}") + `, "urgent": true}` }

// `cutoff` is the minutes and seconds after 09:00.
pub fn edition_at(name: Str, cutoff: Str, pages: [Text]) -> Text {
  edition_due(name, "2027-03-01T09:{cutoff}Z", pages)
}

pub fn edition_due(name: Str, cutoff: Str, pages: [Text]) -> Text {
  listed = pages.map(page => json.quote(page)).join(", ")
  "\"{name}\": \{\"cutoff\": \"{cutoff}\", \"pages\": [{listed}]\}"
}

// `last_call` is the minutes and seconds after 09:00.
pub fn called_at(last_call: Str, edition: Str) -> Text {
  with_last_call("2027-03-01T09:{last_call}Z", edition)
}

pub fn with_last_call(last_call: Str, edition: Str) -> Text {
  edition.trim_suffix("}") + ", \"last_call\": \"{last_call}\"\}"
}

pub fn plan_of(editions: [Text], pages: [Text]) -> Text {
  "\{\"editions\": \{{editions.join(", ")}\}, \"pages\": \{{pages.join(", ")}\}\}"
}

pub fn first_and_second(pages: [Text]) -> List<Text> {
  [edition_at("first", "01:00", pages), edition_at("second", "02:00", pages)]
}
