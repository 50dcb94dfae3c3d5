// The plan that the desk writes: its editions, and the current draft of each page.
import json { Json }
import ./edition { Edition, Fallback }

pub data PlannedPage {
  text: Text,
  pictures: List<Text> = [],
  fallback: Fallback? = none,
  is_urgent: Bool = false,
}

PlannedPage is Json { is_urgent as "urgent" }

data PlanFile is Json { editions: Map<Text, Edition>, pages: Map<Text, PlannedPage> }

pub type Plan {
  pub readonly editions: Map<Text, Edition>,
  pub readonly pages: Map<Text, PlannedPage>,
}
  claim every _, planned in @editions {
    every name in planned.pages { @pages.has(name) }
  }

pub type Mistake =
  | bad_name(Text)
  | no_pages(edition: Text)
  | unknown_page(edition: Text, page: Text)
  | repeated_page(edition: Text)

pub Mistake is Shown {
  fn text(self) -> LogLine {
    match self {
      :bad_name(name) => "the name {name} must be one or more letters, digits, - and _"
      :no_pages(name) => "edition {name} has no pages"
      :unknown_page(name, page) => "edition {name} lists page {page}, which isn't in the plan"
      :repeated_page(name) => "edition {name} lists a page twice"
    }
  }
}

// Names go in addresses and log lines, so they're kept plain.
fn is_name(name: Str) -> Bool {
  not name.is_empty() and name.bytes.all(c => c.is_letter() or c.is_digit() or c is '-' | '_')
}

pub fn Plan.new(editions: Map<Text, Edition>, pages: Map<Text, PlannedPage>) -> Plan {
  claim if succeeds {
    identical(result.editions, editions) and identical(result.pages, pages)
  }

  // No edition can go to print empty, or with a page twice.
  claim if succeeds {
    every _, planned in editions {
      not planned.pages.is_empty() and planned.pages.all_distinct(page => page)
    }
  }

  for name in editions.keys() + pages.keys() {
    if not is_name(name) { fail Mistake.bad_name(name) }
  }

  for name, planned in editions {
    if planned.pages.is_empty() { fail Mistake.no_pages(name) }
    if Set.of(planned.pages).size < planned.pages.size { fail Mistake.repeated_page(name) }
    if planned.pages.first_where(page => not pages.has(page)) is some(page) {
      fail Mistake.unknown_page(name, page)
    }
  }

  Plan { editions, pages }
}

// An unknown field is refused, since a misspelled "fallback" would otherwise block an edition.
pub fn parse(text: [u8]) -> Plan {
  file = json.decode_strict<PlanFile>(text)
  Plan.new(file.editions, file.pages)
}
