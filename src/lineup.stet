// The part of the paper that a plan replaces: its open editions and its pages.
import ./edition { Edition, Slot }
import ./outlook { Outlook, outlook_of }

// It only borrows them, so a new plan's can be compared with the paper's before it's adopted.
pub type Lineup {
  pub readonly open: read Map<Text, Edition>,
  pub readonly slots: read Map<Text, Slot>,
}
  claim every _, planned in @open {
    every name in planned.pages { @slots.has(name) }
  }

pub fn Lineup.new(open: Map<Text, Edition>, slots: Map<Text, Slot>) -> Lineup {
  proved require every _, planned in open {
    every name in planned.pages { slots.has(name) }
  }

  Lineup { open, slots }
}

pub spec fn is_closing(lineup: Lineup, name: Text, now: Moment) -> Bool {
  planned = lineup.open.get(name) else return false
  planned.last_call is some(last_call) and now >= last_call and now < planned.cutoff
}

// Returns the names of the editions that are closing, nearest cutoff first, with ties in the plan's
// order.
pub fn Lineup.closing_at(self, now: Moment) -> List<Text> {
  claim every name: Text { result.has(name) == is_closing(self, name, now) }

  names =
    @open.filter_map((name, planned) => if planned.is_closing(now) { some(name) } else { none })
  names.sorted_by(name => @open[name].cutoff)
}

pub fn Lineup.outlook(self, name: Str) -> Outlook {
  require @open.has(name)

  outlook_of(@open[name], @slots)
}
