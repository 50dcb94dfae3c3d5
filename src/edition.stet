// What an edition holds at its cutoff, and what becomes of it.
import bytes { Bytes }
import json { Json }
import ./page { Content, Page }

// A print run, with the names of its pages in print order.
pub data Edition { cutoff: Moment, pages: List<Text>, last_call: Moment? = none }

pub type Editor = Text where not it.is_blank(), "must name an editor"

// A standby version of a page. It can't be used until an editor has put their name to it.
pub data Fallback { text: Text, pictures: List<Text> = [], approved_by: Editor? = none }

// A named place in the paper: the page that's being made for it, and what stands by.
pub data Slot { page: Page, fallback: Fallback? = none, is_urgent: Bool = false }

pub type Source = proofed | fallback(approved_by: Text)

// A page as it goes to print.
pub data Sheet { page: Text, content: Content, source: Source }

// An edition after its cutoff. The sheets are dropped once it's printed, so that what's saved stays
// small.
pub type Fate =
  | frozen(List<Sheet>)
  | blocked(missing: List<Text>)
  | printed(fallbacks: List<Text>)
  | refused(reason: Text)

pub Edition is Json
pub Fallback is Json
pub Edition is Bytes
pub Slot is Bytes
pub Fate is Bytes

pub fn Edition.is_closing(self, now: Moment) -> Bool {
  @last_call is some(last_call) and last_call <= now < @cutoff
}

pub fn Slot.has_approved_fallback(self) -> Bool {
  @fallback is some(fallback) and fallback.approved_by is not none
}

fn Slot.sheet(self, name: Str) -> Sheet? {
  if @page.finished() is some(content) { return Sheet { page: name, content, source: :proofed } }

  fallback = try @fallback
  content = Content { text: fallback.text, pictures: fallback.pictures }
  Sheet { page: name, content, source: :fallback(try fallback.approved_by) }
}

// The slot has neither a complete page nor an approved fallback.
pub spec fn is_gap(slot: Slot) -> Bool {
  slot.page.proof is not :done(_) and slot.fallback?.approved_by is none
}

// The sheet is the complete page, or else the approved fallback, word for word.
pub spec fn fills(sheet: Sheet, slot: Slot) -> Bool {
  if slot.page.proof is :done(checked) {
    sheet.source is :proofed and sheet.content == checked
  } else {
    slot.fallback is some(fallback)
      and sheet.source is :fallback(editor)
      and fallback.approved_by == editor
      and sheet.content.text == fallback.text
      and sheet.content.pictures == fallback.pictures
  }
}

// Decides the edition's contents from the slots as they stand.
pub fn Edition.freeze(self, slots: Map<Text, Slot>) -> Fate {
  require every name in @pages { slots.has(name) }
  claim result is :frozen(_) | :blocked(_)
  claim (result is :blocked(_)) == any name in @pages { is_gap(slots[name]) }
  claim if result is :frozen(sheets) {
    sheets.size == @pages.size
      and every at, sheet in sheets { sheet.page == @pages[at] and fills(sheet, slots[@pages[at]]) }
  }

  claim if result is :blocked(missing) { missing == @pages.filter(name => is_gap(slots[name])) }

  claim if result is :frozen(sheets) {
    fallback_pages(sheets) == @pages.filter(name => slots[name].page.proof is not :done(_))
  }

  var sheets = List<Sheet>()
  for at, name in @pages {
    invariant sheets.filter(made => made.source is :fallback(_)).map(made => made.page)
      == @pages[..at].filter(done => slots[done].page.proof is not :done(_))

    sheet = slots[name].sheet(name)
      else return :blocked(@pages.filter(other => slots[other].sheet(other) is none))
    sheets.push(sheet)
  }

  :frozen(sheets)
}

// Returns the names of the pages that gave way to their fallbacks.
pub fn fallback_pages(sheets: [Sheet]) -> List<Text> {
  sheets.filter(sheet => sheet.source is :fallback(_)).map(sheet => sheet.page)
}
