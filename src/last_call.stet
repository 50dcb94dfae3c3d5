// The rules for an edition's last minutes. `was` is the lineup before a plan, and `next` is the one
// that the plan would leave.
import system
import ./edition { is_gap }
import ./lineup { Lineup, is_closing }
import ./notice { Notice }
import ./outlook { Standing, standing, worst_standing }

// Why a plan needs --force.
pub type Guarded = cancels(edition: Text) | leaves_without(edition: Text, pages: List<Text>)

pub Guarded is Shown {
  fn text(self) -> LogLine {
    (name, harm) = match self {
      :cancels(edition) => (edition, Text("cancel it"))
      :leaves_without(edition, pages) => (edition, "leave it without {pages.join(", ")}")
    }

    system.unquoted_line("edition {name} is closing, and this plan would {harm} (use --force)")
  }
}

// The page is one of the edition's missing pages.
pub spec fn lacks(current: Lineup, name: Text, page: Text) -> Bool {
  planned = current.open.get(name) else return false
  planned.pages.has(page) and current.slots.get(page) is some(slot) and is_gap(slot)
}

// The plan cancels the edition, or gives it a missing page that it didn't have.
pub spec fn harms(was: Lineup, next: Lineup, name: Text) -> Bool {
  planned = next.open.get(name) else return true
  any page in planned.pages { lacks(next, name, page) and not lacks(was, name, page) }
}

// An edition that a plan doesn't harm is still open, and still prints if it would have before.
pub proof fn unharmed_edition_prints(was: Lineup, next: Lineup, name: Text) {
  require was.open.has(name) and not harms(was, next, name)
  claim next.open.has(name)
  claim if was.open[name].freeze(was.slots) is :frozen(_) {
    next.open[name].freeze(next.slots) is :frozen(_)
  }
}

// The last accepted plan decides what's closing, so the new one can't lift the guard by itself.
pub fn refusal(was: Lineup, next: Lineup, now: Moment) -> Guarded? {
  claim (result is none)
    == every name, _ in was.open { not (is_closing(was, name, now) and harms(was, next, name)) }

  claim if result is some(:cancels(name)) { is_closing(was, name, now) and not next.open.has(name) }
  claim if result is some(:leaves_without(name, pages)) {
    is_closing(was, name, now)
      and not pages.is_empty()
      and next.open.get(name) is some(planned)
      and pages
        == planned.pages.filter(page => lacks(next, name, page) and not lacks(was, name, page))
  }

  for name in was.closing_at(now) {
    if not next.open.has(name) { return :cancels(name) }
    lost = newly_missing_pages(was, next, name)
    if not lost.is_empty() { return :leaves_without(name, lost) }
  }

  none
}

fn newly_missing_pages(was: Lineup, next: Lineup, name: Text) -> List<Text> {
  require was.open.has(name) and next.open.has(name)
  claim result
    == next.open[name].pages.filter(page => lacks(next, name, page) and not lacks(was, name, page))
  claim result.is_empty() == not harms(was, next, name)

  missing = Set.of(was.open[name].pages.filter(page => standing(was.slots[page]) is :missing))
  next.open[name].pages.filter(
    page => standing(next.slots[page]) is :missing and not missing.has(page)
  )
}

pub spec fn has_last_call(notices: [Notice], name: Text) -> Bool {
  any news in notices { news is :last_call(called, _) and called == name }
}

spec fn is_complete(current: Lineup, page: Text) -> Bool {
  current.slots.get(page) is some(slot) and slot.page.proof is :done(_)
}

pub spec fn is_unfinished(current: Lineup, name: Text) -> Bool {
  current.open.get(name) is some(planned)
    and any page in planned.pages { not is_complete(current, page) }
}

// The plan adds an incomplete page to the edition, or makes one of its pages worse.
spec fn sets_back(was: Lineup, next: Lineup, name: Text) -> Bool {
  earlier = was.open.get(name) else return false
  planned = next.open.get(name) else return false
  any page in planned.pages {
    not is_complete(next, page)
      and (not earlier.pages.has(page)
        or is_complete(was, page)
        or (lacks(next, name, page) and not lacks(was, name, page)))
  }
}

pub spec fn plan_needs_alert(was: Lineup, next: Lineup, name: Text, now: Moment) -> Bool {
  is_closing(next, name, now)
    and if is_closing(was, name, now) {
      sets_back(was, next, name)
    } else {
      is_unfinished(next, name)
    }
}

pub spec fn clock_needs_alert(current: Lineup, called: Set<Text>, name: Text, now: Moment) -> Bool {
  is_closing(current, name, now) and not called.has(name) and is_unfinished(current, name)
}

// Returns the alerts for the editions that have started closing since last calls were last given,
// when just those in `called` were.
pub fn clock_notices(current: Lineup, called: Set<Text>, now: Moment) -> List<Notice> {
  claim every name: Text {
    has_last_call(result, name) == clock_needs_alert(current, called, name, now)
  }

  started = current.closing_at(now).filter(name => not called.has(name))
  started.filter_map(name => starting_alert(current, name))
}

pub fn plan_notices(was: Lineup, next: Lineup, now: Moment) -> List<Notice> {
  claim every name: Text {
    has_last_call(result, name) == plan_needs_alert(was, next, name, now)
  }

  claim every name: Text {
    result.has(:canceled(name)) == (is_closing(was, name, now) and not next.open.has(name))
  }

  canceled = was.closing_at(now).filter(name => not next.open.has(name))
  canceled.map(name => Notice.canceled(name))
    + next.closing_at(now).filter_map(name => plan_notice(was, next, name, now))
}

// Returns what the desk is told about an edition that's closing under the new plan.
fn plan_notice(was: Lineup, next: Lineup, name: Text, now: Moment) -> Notice? {
  was_closing = was.open.get(name) is some(earlier) and earlier.is_closing(now)
  if not was_closing { return starting_alert(next, name) }
  if worsens_a_page(was, next, name) { return :last_call(name, next.outlook(name)) }
  progress(next, name, worst_standing(was.outlook(name)))
}

// Returns the progress from a page that has just been completed, and stood at `earlier` before. It
// moved an outlook if it was worse than all that's left.
pub fn page_notices(current: Lineup, page: Str, earlier: Standing, now: Moment) -> List<Notice> {
  carriers = current.closing_at(now).filter(name => current.open[name].pages.has(page))
  carriers.filter_map(name => progress(current, name, earlier))
}

fn progress(current: Lineup, name: Text, earlier: Standing) -> Notice? {
  expected = current.outlook(name)
  if earlier.is_worse_than(worst_standing(expected)) { :improved(name, expected) } else { none }
}

fn starting_alert(current: Lineup, name: Text) -> Notice? {
  require current.open.has(name)
  claim (result is not none) == is_unfinished(current, name)
  claim if result is some(news) { news == :last_call(name, current.outlook(name)) }

  expected = current.outlook(name)
  if expected is :complete { none } else { :last_call(name, expected) }
}

// Adding a page that's incomplete counts as making it worse.
fn worsens_a_page(was: Lineup, next: Lineup, name: Text) -> Bool {
  require was.open.has(name) and next.open.has(name)
  claim result == sets_back(was, next, name)

  listed = Set.of(was.open[name].pages)
  next.open[name].pages.any(page => {
    earlier: Standing = if listed.has(page) { standing(was.slots[page]) } else { :complete }
    standing(next.slots[page]).is_worse_than(earlier)
  })
}
