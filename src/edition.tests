const proofed = Content { text: "Storm", pictures: ["pier-cmyk"] }
const approved = Fallback { text: "Standby", pictures: ["logo"], approved_by: "Ann" }
const unapproved = Fallback { text: "Standby" }

// Returns a page that has been through this many of the three stages.
fn page_after(stages: Int) -> Page {
  var made = Page.new(Content { text: "storm", pictures: ["pier"] })
  if stages >= 1 { expect made.record(:edited("storm", "Storm")) }
  if stages >= 2 { expect made.record(:prepared(["pier"], ["pier-cmyk"])) }
  if stages >= 3 { expect made.record(:passed(proofed)) }
  made
}

fn freeze_all(slots: [(Text, Slot)]) -> Fate {
  Edition { cutoff: Moment.epoch(), pages: slots.map(slot => slot.0) }.freeze(Map.of_pairs(slots))
}

test "a complete page is printed, and an incomplete one gives way to its fallback" {
  sport = Slot { page: page_after(each(0..3)), fallback: approved }
  front = Slot { page: page_after(3), fallback: each(none, approved, unapproved) }
  standby = Content { text: "Standby", pictures: ["logo"] }
  expect freeze_all([("sport", sport), ("front", front)]) == :frozen([
    Sheet { page: "sport", content: standby, source: :fallback("Ann") },
    Sheet { page: "front", content: proofed, source: :proofed },
  ])
}

test "each incomplete page with no approved fallback is named as blocking the edition" {
  expect freeze_all([
    ("front", Slot { page: page_after(3) }),
    ("news", Slot { page: page_after(2) }),
    ("arts", Slot { page: page_after(2), fallback: approved }),
    ("sport", Slot { page: page_after(0), fallback: unapproved }),
  ]) == :blocked(["news", "sport"])
}
