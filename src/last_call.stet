// The rules for an edition's last minutes. `was` is the paper before a plan, and `next` has the
// editions and the pages as that plan would leave them.
import system
import ./outlook { Standing, standing }
import ./paper { Paper }

// Why a plan needs --force.
pub type Guarded = cancels(edition: Text) | leaves_without(edition: Text, pages: List<Text>)

pub Guarded is Shown {
  fn text(self) -> LogLine {
    (name, harm) = match self {
      :cancels(edition) => (edition, Text("cancel it"))
      :leaves_without(edition, pages) => (edition, "leave it without {pages.join(", ")}")
    }

    system.unquoted_line("edition {name} is closing, and this plan would {harm} (use --force)")
  }
}

// The last accepted plan decides what's closing, so the new one can't lift the guard by itself.
pub fn refusal(was: Paper, next: Paper, now: Moment) -> Guarded? {
  for name in was.closing_at(now) {
    if not next.open.has(name) { return :cancels(name) }
    lost = worsened_pages(was, next, name).filter(page => standing(next.slots[page]) is :missing)
    if not lost.is_empty() { return :leaves_without(name, lost) }
  }

  none
}

// Returns the edition's pages that the plan makes worse, or adds to it incomplete, in print order.
fn worsened_pages(was: Paper, next: Paper, name: Str) -> List<Text> {
  require was.open.has(name) and next.open.has(name)

  listed = Set.of(was.open[name].pages)
  next.open[name].pages.filter(page => {
    earlier: Standing = if listed.has(page) { standing(was.slots[page]) } else { :complete }
    standing(next.slots[page]).is_worse_than(earlier)
  })
}
