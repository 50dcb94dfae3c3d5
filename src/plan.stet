// The plan that the desk writes: its editions, and the current draft of each page.
import json { Json }
import system
import ./edition { Edition, Fallback }

pub data PlannedPage {
  text: Text,
  pictures: List<Text> = [],
  fallback: Fallback? = none,
  is_urgent: Bool = false,
}

PlannedPage is Json { is_urgent as "urgent" }

data PlanFile is Json { editions: Map<Text, Edition>, pages: Map<Text, PlannedPage> }

pub type Plan {
  pub readonly editions: Map<Text, Edition>,
  pub readonly pages: Map<Text, PlannedPage>,
}
  claim every _, planned in @editions {
    every name in planned.pages { @pages.has(name) }
  }

pub type Mistake =
  | bad_name(Text)
  | no_pages(edition: Text)
  | unknown_page(edition: Text, page: Text)
  | repeated_page(edition: Text, page: Text)
  | late_last_call(edition: Text)

pub Mistake is Shown {
  fn text(self) -> LogLine {
    match self {
      :bad_name(name) => "the name {name} must be one or more letters, digits, - and _"
      :no_pages(name) => "edition {name} has no pages"
      :unknown_page(name, page) => "edition {name} lists page {page}, which isn't in the plan"
      :repeated_page(name, page) => "edition {name} lists page {page} twice"
      :late_last_call(name) => "the last call of edition {name} must be before its cutoff"
    }
  }
}

// Names go in addresses and log lines, so they're kept plain.
fn is_name(name: Str) -> Bool {
  not name.is_empty() and name.bytes.all(c => c.is_letter() or c.is_digit() or c is '-' | '_')
}

pub fn Plan.new(editions: Map<Text, Edition>, pages: Map<Text, PlannedPage>) -> Plan {
  claim if succeeds {
    identical(result.editions, editions) and identical(result.pages, pages)
  }

  // No edition can go to print empty, or with a page twice.
  claim if succeeds {
    every _, planned in editions {
      not planned.pages.is_empty() and planned.pages.all_distinct(page => page)
    }
  }

  claim if succeeds {
    every _, planned in editions {
      if planned.last_call is some(last_call) { last_call < planned.cutoff }
    }
  }

  for name in editions.keys() + pages.keys() {
    if not is_name(name) { fail Mistake.bad_name(name) }
  }

  for name, planned in editions {
    if planned.pages.is_empty() { fail Mistake.no_pages(name) }
    if first_repeat(planned.pages) is some(page) { fail Mistake.repeated_page(name, page) }
    if planned.pages.first_where(page => not pages.has(page)) is some(page) {
      fail Mistake.unknown_page(name, page)
    }

    if planned.last_call is some(last_call) and last_call >= planned.cutoff {
      fail Mistake.late_last_call(name)
    }
  }

  Plan { editions, pages }
}

// Returns the first name that comes for a second time.
fn first_repeat(names: [Text]) -> Text? {
  claim (result is none) == names.all_distinct(name => name)

  var seen = Set<Text>()
  for at, name in names {
    invariant every other: Text { seen.has(other) == names[..at].has(other) }

    if seen.has(name) { return name }
    seen.add(name)
  }

  none
}

// An unknown field is refused, since a misspelled "fallback" would otherwise block an edition.
pub fn parse(text: [u8]) -> Plan {
  file = json.decode_strict<PlanFile>(text) catch e {
    path = named_path(e, text) else fail e
    fail e.with_logged_path(system.unquoted_line(path))
  }

  Plan.new(file.editions, file.pages)
}

// An error's message has * for a page or an edition. Returns its path with the name instead, or
// none if it isn't about one, or the name breaks the rule.
fn named_path(e: json.Error, text: [u8]) -> Text? {
  starred = e.logged_path()
  if not starred.contains("*") { return none }

  // `e.path` can't give the name. It cuts a long one short, keeps escapes, and is the same for the
  // fallback of page "a" as for a page "a.fallback".
  whole = (try text.utf8()).trim_prefix("\u{feff}")
  (section, entries, from_end) = try member_at(whole, text.size - try e.offset)
  (name, _, _) = try member_at(entries, from_end)
  if section is not "editions" | "pages" or not is_name(name) { return none }

  // For half of a surrogate pair, the * stands for the whole path.
  place = "{section}.{name}"
  if starred == "*" { return place + (e.path.strip_prefix(place) else "") }
  place + try starred.strip_prefix("{section}.*")
}

// Finds the member of a JSON object that holds the byte `from_end` bytes before the object's end.
// Returns its name, its value, and how far that byte is from the value's end.
fn member_at(object: Str, from_end: Int) -> (Text, Str, Int)? {
  var members = json.Parts.of(object)
  while members.next_member() is some((name, value)) {
    if members.bytes_left() < from_end { return (name, value, from_end - members.bytes_left()) }
  }

  none
}
