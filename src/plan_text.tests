// Writes plans as JSON, for the tests that run the real main.
import json

// Returns names such as a1, a2 and a3. Many tests also use a page's name as its text.
pub fn numbered(prefix: Str, count: Int) -> List<Text> {
  List.filled_by(count, i => "{prefix}{i + 1}")
}

pub fn bare(name: Str, text: Str) -> Text {
  json.quote(name) + `: {"text": ` + json.quote(text) + `, "pictures": ["pier"]}`
}

pub fn covered(name: Str, text: Str) -> Text {
  fallback = `, "fallback": {"text": "standby", "approved_by": "Ann"}}`
  bare(name, text).trim_suffix("}") + fallback
}

pub fn unapproved(name: Str, text: Str) -> Text {
  bare(name, text).trim_suffix("}") + `, "fallback": {"text": "standby"}}`
}

pub fn urgent(page: Str) -> Text { page.trim_suffix("}") + `, "urgent": true}` }

// Returns the time that's this long after 2027-03-01T09:00:00Z, which is when each test starts.
pub fn from_start(time: Duration) -> Text { "{Moment.from_seconds(1_803_891_600) + time}" }

expect from_start(90s) == "2027-03-01T09:01:30.000Z"

pub fn edition_due(name: Str, cutoff: Str, pages: [Text]) -> Text {
  listed = pages.map(page => json.quote(page)).join(", ")
  "\"{name}\": \{\"cutoff\": \"{cutoff}\", \"pages\": [{listed}]\}"
}

pub fn with_last_call(last_call: Str, edition: Str) -> Text {
  edition.trim_suffix("}") + ", \"last_call\": \"{last_call}\"\}"
}

pub fn plan_of(editions: [Text], pages: [Text]) -> Text {
  "\{\"editions\": \{{editions.join(", ")}\}, \"pages\": \{{pages.join(", ")}\}\}"
}

pub fn first_and_second(pages: [Text]) -> List<Text> {
  [edition_due("first", from_start(1m), pages), edition_due("second", from_start(2m), pages)]
}
