import random
import time

fn plan_text(pages_listed: Str, pages: Str = `"front": {"text": "storm"}`) -> Text {
  `{"editions": {"first": {"cutoff": "2027-03-01T23:00:00+01:00", "pages": [`
    + pages_listed
    + `]}}, "pages": {`
    + pages
    + `}}`
}

test "a plan is read with all of its fields" {
  pages = `
    "front": {"text": "storm", "pictures": ["pier"], "urgent": true,
      "fallback": {"text": "Standby", "pictures": ["logo"], "approved_by": "Ann"}}
    `
  read_plan = parse(plan_text(`"front"`, pages))
  expect read_plan.editions["first"].cutoff == time.parse("2027-03-01T22:00:00Z")
  expect read_plan.pages["front"] == PlannedPage {
    text: "storm",
    pictures: ["pier"],
    fallback: Fallback { text: "Standby", pictures: ["logo"], approved_by: "Ann" },
    is_urgent: true,
  }
}

test "an edition has to list pages that are in the plan, once each" {
  expect parse(plan_text("")) fails Mistake.no_pages("first")
  expect parse(plan_text(`"front", "back"`)) fails Mistake.unknown_page("first", "back")
  expect parse(plan_text(`"front", "front"`)) fails Mistake.repeated_page("first", "front")
}

test "a name that could change an address is refused" {
  name = each("", "..", "a/b", "a b")
  expect parse(plan_text(`"front"`).replace(each("first", "front"), name)) fails Mistake.bad_name(_)
}

test "a misspelled field, a page given twice and a blank approval are refused" {
  pages = each(
    `"front": {"text": "storm", "fall_back": {"text": "Standby"}}`,
    `"front": {"text": "storm"}, "front": {"text": "flood"}`,
    `"front": {"text": "storm", "fallback": {"text": "Standby", "approved_by": " "}}`,
  )
  expect parse(plan_text(`"front"`, pages)) fails json.Error { .. }
}

// ## A refusal says where the mistake is

// These are pieces of a name: as JSON writes them, and as they read if a name may have them.
const name_pieces: List<(Text, Text?)> = [
  ("sport", "sport"),
  ("text", "text"),
  ("-1_", "-1_"),
  (`\u0041`, "A"),
  ("long".repeat(30), "long".repeat(30)),
  (".", none),
  (".fallback", none),
  ("*", none),
  (`\"`, none),
  ("é", none),
]

const good_page = `{"text": "a } \"b\": {", "fallback": {"text": "é"}}`
const good_edition = `{"cutoff": "2027-03-01T23:00:00Z", "pages": ["p0"]}`

const bad_pages: List<Text> = [
  `{}`,
  `null`,
  `{"text": 1}`,
  `{"text": "a", "text": "b"}`,
  `{"text": "a", "fall_back": {}}`,
  `{"text": "a", "x.y": 1}`,
  `{"text": "a", "pictures": ["b", 1]}`,
  `{"text": "a", "fallback": {"text": "b", "approved_by": " "}}`,
]

const bad_editions: List<Text> = [
  `[]`,
  `{"pages": []}`,
  `{"cutoff": "23:00", "pages": []}`,
  `{"cutoff": "2027-03-01T23:00:00Z", "pages": [1]}`,
  `{"cutof": "2027-03-01T23:00:00Z"}`,
]

fn refusal_of(text: Str) -> Text {
  _ = parse(text) catch e { return "{e}" }
  panic("the plan has a mistake")
}

test "whatever is wrong with a page or an edition, the refusal has its name for the *" (seed: u64) {
  var rng = random.new(seed)
  pieces = List.filled_by(rng.below(4), _ => name_pieces[rng.below(name_pieces.size)])
  written = pieces.map(piece => piece.0).join("")
  is_valid = not pieces.is_empty() and pieces.all(piece => piece.1 is not none)
  shown = if is_valid { pieces.filter_map(piece => piece.1).join("") } else { "*" }

  (section, good, bad, other_section) = each(
    ("pages", good_page, bad_pages, `"editions": {"e0": ` + good_edition + `}`),
    ("editions", good_edition, bad_editions, `"pages": {"p0": ` + good_page + `}`),
  )

  // The name is given a bad value, or else is given twice.
  values: List<Text> = if bad.get(each(0..=bad.size)) is some(value) {
    [value]
  } else {
    [good, good]
  }

  var entries = List.filled_by(rng.below(4), i => "\"p{i}\": {good}")
  for value in values { entries.push("\"{written}\":{value}") }
  rng.shuffle(edit entries)

  separator = if rng.below(2) == 0 { "," } else { " ,\r\n\t" }
  var sections: List<Text> = ["\"{section}\": \{{entries.join(separator)}\}", other_section]
  rng.shuffle(edit sections)
  text = "{["", " \n", "\u{feff}"][rng.below(3)]}\{{sections.join(separator)}\}\n"

  unnamed: Text = {
    _ = json.decode_strict<PlanFile>(text)
    ""
  } catch e {
    "{e}"
  }

  expect unnamed.starts_with("\"{section}.*")
  expect refusal_of(text) == unnamed.replace("*", shown)
}

type Listed = front | sport | arts

test "a page that's listed twice is named, the first to come a second time" (listed: List<Listed>) {
  names = listed.map(page => Text(page.name)) + ["front", "front"]
  pages = Listed.all.map(page => "\"{page.name}\": {good_page}").join(", ")
  var size = 1
  while Set.of(names[..size]).size == size { size += 1 }

  expect refusal_of(plan_text(names.map(name => json.quote(name)).join(", "), pages))
    == "edition first lists page {names[size - 1]} twice"
}
