// The rules for an edition's last minutes. `was` is the paper before a plan, and `next` has the
// editions and the pages as that plan would leave them.
import system
import ./notice { Notice }
import ./outlook { Standing, standing, worst_standing }
import ./paper { Paper }

// Why a plan needs --force.
pub type Guarded = cancels(edition: Text) | leaves_without(edition: Text, pages: List<Text>)

pub Guarded is Shown {
  fn text(self) -> LogLine {
    (name, harm) = match self {
      :cancels(edition) => (edition, Text("cancel it"))
      :leaves_without(edition, pages) => (edition, "leave it without {pages.join(", ")}")
    }

    system.unquoted_line("edition {name} is closing, and this plan would {harm} (use --force)")
  }
}

// The last accepted plan decides what's closing, so the new one can't lift the guard by itself.
pub fn refusal(was: Paper, next: Paper, now: Moment) -> Guarded? {
  for name in was.closing_at(now) {
    if not next.open.has(name) { return :cancels(name) }
    lost = worsened_pages(was, next, name).filter(page => standing(next.slots[page]) is :missing)
    if not lost.is_empty() { return :leaves_without(name, lost) }
  }

  none
}

// Returns the alerts for the editions that have started closing since the paper's last change.
pub fn clock_notices(state: Paper, now: Moment) -> List<Notice> {
  started = state.closing_at(now).filter(name => not state.closing.has(name))
  started.filter_map(name => starting_alert(state, name))
}

pub fn plan_notices(was: Paper, next: Paper, now: Moment) -> List<Notice> {
  canceled = was.closing_at(now).filter(name => not next.open.has(name))
  canceled.map(name => Notice.canceled(name))
    + next.closing_at(now).filter_map(name => plan_notice(was, next, name, now))
}

// Returns what the desk is told about an edition that's closing under the new plan.
fn plan_notice(was: Paper, next: Paper, name: Str, now: Moment) -> Notice? {
  was_closing = was.open.get(name) is some(earlier) and earlier.is_closing(now)
  if not was_closing { return starting_alert(next, name) }
  if not worsened_pages(was, next, name).is_empty() { return :last_call(name, next.outlook(name)) }
  progress(next, name, worst_standing(was.outlook(name)))
}

// Returns the progress from a page that has just been completed, and stood at `earlier` before. It
// moved an outlook if it was worse than all that's left.
pub fn page_notices(state: Paper, page: Str, earlier: Standing, now: Moment) -> List<Notice> {
  carriers = state.closing_at(now).filter(name => state.open[name].pages.has(page))
  carriers.filter_map(name => progress(state, name, earlier))
}

fn progress(state: Paper, name: Str, earlier: Standing) -> Notice? {
  expected = state.outlook(name)
  if earlier.is_worse_than(worst_standing(expected)) { :improved(name, expected) } else { none }
}

fn starting_alert(state: Paper, name: Str) -> Notice? {
  expected = state.outlook(name)
  if expected is :complete { none } else { :last_call(name, expected) }
}

// Returns the edition's pages that the plan makes worse, or adds to it incomplete, in print order.
fn worsened_pages(was: Paper, next: Paper, name: Str) -> List<Text> {
  require was.open.has(name) and next.open.has(name)

  listed = Set.of(was.open[name].pages)
  next.open[name].pages.filter(page => {
    earlier: Standing = if listed.has(page) { standing(was.slots[page]) } else { :complete }
    standing(next.slots[page]).is_worse_than(earlier)
  })
}
