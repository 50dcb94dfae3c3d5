import time

fn plan_text(pages_listed: Str, pages: Str = `"front": {"text": "storm"}`) -> Text {
  `{"editions": {"first": {"cutoff": "2027-03-01T23:00:00+01:00", "pages": [`
    + pages_listed
    + `]}}, "pages": {`
    + pages
    + `}}`
}

test "a plan is read with all of its fields" {
  pages = `
    "front": {"text": "storm", "pictures": ["pier"], "urgent": true,
      "fallback": {"text": "Standby", "pictures": ["logo"], "approved_by": "Ann"}}
    `
  read_plan = parse(plan_text(`"front"`, pages))
  expect read_plan.editions["first"].cutoff == time.parse("2027-03-01T22:00:00Z")
  expect read_plan.pages["front"] == PlannedPage {
    text: "storm",
    pictures: ["pier"],
    fallback: Fallback { text: "Standby", pictures: ["logo"], approved_by: "Ann" },
    is_urgent: true,
  }
}

test "an edition has to list pages that are in the plan, once each" {
  expect parse(plan_text("")) fails Mistake.no_pages("first")
  expect parse(plan_text(`"front", "back"`)) fails Mistake.unknown_page("first", "back")
  expect parse(plan_text(`"front", "front"`)) fails Mistake.repeated_page("first")
}

test "a name that could change an address is refused" {
  name = each("", "..", "a/b", "a b")
  expect parse(plan_text(`"front"`).replace(each("first", "front"), name)) fails Mistake.bad_name(_)
}

test "a misspelled field, a page given twice and a blank approval are refused" {
  pages = each(
    `"front": {"text": "storm", "fall_back": {"text": "Standby"}}`,
    `"front": {"text": "storm"}, "front": {"text": "flood"}`,
    `"front": {"text": "storm", "fallback": {"text": "Standby", "approved_by": " "}}`,
  )
  expect parse(plan_text(`"front"`, pages)) fails json.Error { .. }
}
