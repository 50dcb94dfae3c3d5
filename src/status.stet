// The reports on where each edition and each page stands.
import ./edition { Fate, Slot }
import ./notice { describe_cancellation, describe_outlook, quoted, what_blocks, with_fallbacks }
import ./page { Stage }
import ./paper { Paper }

pub fn report(state: Paper) -> Text {
  var lines = ""
  for name, closed in state.closed { lines.add("edition {name}: {describe_fate(closed.fate)}\n") }
  for name, planned in state.open {
    complete = planned.pages.count(listed => state.slots[listed].page.finished() is not none)
    lines.add(
      "edition {name}: open until {planned.cutoff}, {complete} of {planned.pages.size} complete\n"
    )
  }

  for name, slot in state.slots { lines.add("page {name}: {describe_slot(slot)}\n") }
  lines
}

pub fn outlooks(state: Paper) -> Text {
  state.open_by_cutoff()
    .map(name => "{describe_outlook(name, state.lineup().outlook(name))}\n")
    .join("")
}

pub fn cancellations(editions: [Text]) -> Text {
  editions.map(name => "{describe_cancellation(name)}\n").join("")
}

fn describe_fate(fate: Fate) -> Text {
  match fate {
    :frozen(sheets) => "waiting for the printer, {with_fallbacks(edition.fallback_pages(sheets))}"
    :blocked(missing) => "BLOCKED, {what_blocks(missing)}"
    :printed(fallbacks) => "printed, {with_fallbacks(fallbacks)}"
    :refused(reason) => "REFUSED by the printer: {quoted(reason)}"
  }
}

fn describe_slot(slot: Slot) -> Text {
  if slot.page.finished() is not none { return "complete" }

  text = describe_stage(slot.page.text)
  pictures = describe_stage(slot.page.pictures)
  proof = describe_stage(slot.page.proof)
  standby = if slot.has_approved_fallback() { "fallback approved" } else { "NO APPROVED FALLBACK" }
  "copy {text}, picture {pictures}, proof {proof}, {standby}"
}

fn describe_stage<T>(stage: Stage<T>) -> Text {
  match stage {
    :waiting => "waiting"
    :done(_) => "done"
    :rejected(reason) => "REJECTED {quoted(reason)}"
  }
}
