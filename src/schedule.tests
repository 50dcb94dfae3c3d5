import ./plan { Plan, PlannedPage }
import ./samples { at, bare, covered, minute }

test "the nearest cutoff goes first, then a page with no fallback, then an urgent one" {
  urgent = PlannedPage { ..covered("text"), is_urgent: true }
  editions: List<(Text, edition.Edition)> = [
    ("second", at(20, ["later", "plain"])),
    ("first", at(10, ["plain", "urgent", "exposed"])),
  ]
  pages: List<(Text, PlannedPage)> = [
    ("unlisted", PlannedPage { ..bare("text"), is_urgent: true }),
    ("later", PlannedPage { ..bare("text"), is_urgent: true }),
    ("plain", covered("text")),
    ("urgent", urgent),
    ("exposed", bare("text")),
  ]
  var state = Paper.new()
  state.apply(:submitted(Plan.new(Map.of_pairs(editions), Map.of_pairs(pages)), false), minute(0))
  expect pages_by_priority(state) == ["exposed", "urgent", "plain", "later", "unlisted"]

  state.apply(:time_passed, minute(10))
  expect pages_by_priority(state) == ["later", "plain", "unlisted", "exposed", "urgent"]
}
