// What an open edition's cutoff would do if it came now.
import ./edition { Edition, Slot, fallback_pages }

// Where a page stands, from best to worst.
pub type Standing = complete | covered | missing

pub fn Standing.is_worse_than(self, other: Standing) -> Bool { Int(self) > Int(other) }

pub fn standing(slot: Slot) -> Standing {
  if slot.page.proof is :done(_) { return :complete }
  if slot.has_approved_fallback() { :covered } else { :missing }
}

// The three forms, from best to worst. Their pages are in print order.
pub type Outlook = complete | covered(fallbacks: List<Text>) | blocked(missing: List<Text>)

pub table worst_standing(expected: Outlook) -> Standing {
  :complete   => :complete
  :covered(_) => :covered
  :blocked(_) => :missing
}

// This doesn't call `Edition.freeze`, which would copy every page's text.
pub fn outlook_of(planned: Edition, slots: Map<Text, Slot>) -> Outlook {
  require every name in planned.pages { slots.has(name) }

  // With the same pages, the cutoff does just what this says.
  claim match planned.freeze(slots) {
    :blocked(missing) => result == :blocked(missing)
    :frozen(sheets) if fallback_pages(sheets).is_empty() => result is :complete
    :frozen(sheets) => result is :covered(fallbacks) and fallbacks == fallback_pages(sheets)
    :printed(_) | :refused(_) => false
  }

  claim (result is :complete) == every name in planned.pages { slots[name].page.proof is :done(_) }

  missing = planned.pages.filter(name => standing(slots[name]) is :missing)
  if not missing.is_empty() { return :blocked(missing) }

  fallbacks = planned.pages.filter(name => standing(slots[name]) is :covered)
  if fallbacks.is_empty() { :complete } else { :covered(fallbacks) }
}
