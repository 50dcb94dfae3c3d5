// All that's known about the paper, and the one way that it changes. Nothing here uses a port.
import bytes { Bytes }
import ./edition { Edition, Fate, Sheet, Slot }
import ./last_call { clock_needs_alert, harms, has_last_call, plan_needs_alert }
import ./lineup { Lineup, is_closing }
import ./notice { Notice }
import ./outlook { standing }
import ./page { Content, Outcome, Page }
import ./plan { Plan, PlannedPage }

// An edition whose cutoff has come. It's kept for good, so that its name can't be used again.
pub data Closed {
  edition: Edition,
  fate: Fate,
  // What a refused edition held. It's none if that was refused before there was `resend`.
  refused_sheets: List<Sheet>? = none,
  // How often the desk has resent it. The printer's answer says which sending it's for, by this.
  resends: Int = 0,
}

pub type Paper {
  pub readonly slots: Map<Text, Slot> = Map(),
  pub readonly open: Map<Text, Edition> = Map(),
  pub readonly closed: Map<Text, Closed> = Map(),
  // These are saved with the change that caused them, so a crash can't lose an alert.
  pub readonly unannounced: List<Notice> = [],
  // How many notices came before those.
  pub readonly announced_count: Int = 0,
  // The editions that were closing when last calls were last given, so that each only comes once.
  pub readonly closing: Set<Text> = Set(),
}
  claim every name, _ in @open { not @closed.has(name) }
  claim every _, planned in @open {
    every name in planned.pages { @slots.has(name) }
  }

pub Paper is Bytes { is_saved = true }

pub type Receipt = printed | refused(reason: Text)

pub type Event =
  | time_passed
  | submitted(Plan, is_forced: Bool)
  | worked(page: Text, Outcome)
  | delivered(edition: Text, resends: Int, Receipt)
  | resent(edition: Text)
  | announced(earlier_count: Int, List<Notice>)

// Why a plan isn't accepted.
pub type TooLate = cutoff_passed(edition: Text) | already_closed(edition: Text)

pub TooLate is Shown {
  fn text(self) -> LogLine {
    match self {
      :cutoff_passed(name) => "the cutoff of edition {name} is in the past"
      :already_closed(name) => "edition {name} is past its cutoff, so it can't be changed"
    }
  }
}

// Why an edition can't be sent again.
pub type CannotResend =
  | unknown(edition: Text)
  | open(edition: Text)
  | waiting(edition: Text)
  | blocked(edition: Text)
  | printed(edition: Text)
  | not_kept(edition: Text)

pub CannotResend is Shown {
  fn text(self) -> LogLine {
    rule: LogLine = "only a refused edition can be sent again"
    match self {
      :unknown(name) => "there is no edition named {name}"
      :open(name) => "{rule}, and edition {name} is open"
      :waiting(name) => "{rule}, and edition {name} is waiting for the printer"
      :blocked(name) => "{rule}, and edition {name} is blocked"
      :printed(name) => "{rule}, and edition {name} is printed"
      :not_kept(name) =>
        "edition {name} can't be sent again, since an older program didn't keep its pages"
    }
  }
}

pub fn Paper.new() -> Paper { Paper {} }

// Cutoffs and last calls that are due come before a plan or an answer is looked at. So it doesn't
// matter how long after one the next event comes, or whether the worker was running in between.
pub fn Paper.apply(edit self, event: Event, now: Moment) {
  // ## Every event

  // An edition closes at its cutoff and no earlier, with the pages as they stood before this event.
  // After that, only the printer's answer or the desk's resend changes it. So a printed or blocked
  // edition stays so, a refused one waits for the desk, and no earlier answer can undo a resend.
  claim every name: Text {
    if closed_by(old self, name, now) is some(was) {
      @closed.get(name) is some(closed)
        and closed.edition == was.edition
        and (closed == was
          or is_settled_by(was, name, event, closed)
          or (was.fate is :refused(_) and event == :resent(name) and succeeds))
    } else {
      not @closed.has(name)
    }
  }

  // However often it's refused and resent, it holds the sheets of its cutoff until it's printed.
  claim every name, closed in @closed {
    closed.fate is :printed(_)
      or (closed_by(old self, name, now) is some(was) and held_sheets(closed) == held_sheets(was))
  }

  // Blocking an edition leaves an alert.
  claim alerts_blocked_editions(old self, now, self)

  // A notice stays until it has been announced.
  claim every waiting in old @unannounced {
    @unannounced.has(waiting)
      or (event is :announced(earlier_count, told)
        and earlier_count == old @announced_count
        and told.has(waiting))
  }

  // Except in a resend, the last calls that have come are given.
  claim if event is not :resent(_) { gives_last_calls(old self, now, self) }

  // Only a plan or a resend is ever refused, and a forced plan only for being too late.
  claim if fails { fails TooLate or event is :submitted(_, false) | :resent(_) }

  // Only an accepted plan or a stage's answer changes a page, so a late page is there for the next
  // edition.
  claim if fails or event is not :submitted(_, _) | :worked(_, _) { identical(@slots, old @slots) }

  // Only an accepted plan adds, cancels or moves an edition.
  claim if fails or event is not :submitted(_, _) { leaves_open_until_cutoff(old self, now, self) }

  // ## A plan

  claim (fails TooLate)
    == (event is :submitted(new_plan, _) and is_too_late_for(new_plan, @closed, now))
  claim if succeeds and event is :submitted(new_plan, is_forced) {
    adopts(old self, new_plan, self) and protects_closing_editions(old self, is_forced, now, self)
  }

  // ## A stage's answer

  claim if event is :worked(name, outcome) { records_work(old self, name, outcome, self) }

  // ## The printer's answer

  // It's recorded as it was given, so it ends the deliveries.
  claim if event is :delivered(name, resends, receipt)
      and (old @closed).get(name) is some(was)
      and was.resends == resends
      and was.fate is :frozen(_) {
    match receipt {
      :printed => @closed[name].fate is :printed(_)
      :refused(reason) =>
        @closed[name].fate == :refused(reason) and @unannounced.has(:print_refused(name, reason))
    }
  }

  // ## A resend

  // Just the refused editions whose sheets were kept can be resent, and each is a new sending.
  claim if event is :resent(name) {
    if (old @closed).get(name) is some(was)
        and was.fate is :refused(_)
        and was.refused_sheets is some(sheets) {
      succeeds and @closed[name].fate == :frozen(sheets) and @closed[name].resends > was.resends
    } else {
      fails CannotResend
    }
  }

  // It neither gives a last call nor uses one up. It only tells of the cutoffs that have come.
  claim if event is :resent(_) {
    @closing == old @closing and adds_only_cutoffs(old @unannounced, @unannounced)
  }

  match event {
    :time_passed => @pass_time(now)
    :submitted(new_plan, is_forced) => {
      @pass_time(now)
      @adopt(new_plan, is_forced, now)
    }
    :worked(name, outcome) => {
      @pass_time(now)
      @record_work(name, outcome, now)
    }
    :delivered(name, resends, receipt) => {
      @pass_time(now)
      @record_receipt(name, resends, receipt)
    }
    // The last calls are left to the next event, as the cutoff may come before anyone hears them.
    :resent(name) => {
      @freeze_due(now)
      @resend(name)
    }
    // The marking comes first, so that it can't take a new notice for one that was told.
    :announced(earlier_count, told) => {
      @mark_announced(earlier_count, told)
      @pass_time(now)
    }
  }
}

// ## Questions about the paper

pub fn Paper.lineup(self) -> Lineup {
  // The claims on last calls and the guard read the paper through this, as the code does.
  claim identical(result.open, @open) and identical(result.slots, @slots)

  Lineup.new(@open, @slots)
}

pub fn Paper.next_cutoff(self) -> Moment? {
  // A worker that waits for this misses no cutoff.
  claim every _, planned in @open { result is some(next) and next <= planned.cutoff }
  claim if result is some(next) {
    any _, planned in @open { planned.cutoff == next }
  }

  @open.map((_, planned) => planned.cutoff).min()
}

// Returns the names of the open editions, nearest cutoff first, with ties in the plan's order.
pub fn Paper.open_by_cutoff(self) -> List<Text> {
  @open.keys().sorted_by(name => @open[name].cutoff)
}

// Returns true if the clock has crossed a cutoff or a last call that isn't recorded yet.
pub fn Paper.is_behind(self, now: Moment) -> Bool {
  claim every name, planned in @open {
    if planned.cutoff <= now or clock_needs_alert(@lineup(), @closing, name, now) { result }
  }

  (@next_cutoff() is some(cutoff) and cutoff <= now)
    or @open.any((name, planned) => planned.is_closing(now) != @closing.has(name))
}

// Returns the name of the first open edition that carries this page.
fn Paper.next_edition_for(self, page_name: Str) -> Text? {
  carriers = @open.keys().filter(name => @open[name].pages.has(page_name))
  carriers.min_by(name => @open[name].cutoff)
}

// ## The steps of `apply`

fn Paper.pass_time(edit self, now: Moment) {
  @freeze_due(now)
  @give_last_calls(now)
}

fn Paper.freeze_due(edit self, now: Moment) {
  claim identical(@slots, old @slots) and identical(@closing, old @closing)
  claim leaves_open_until_cutoff(old self, now, self)
  claim every name: Text { @closed.get(name) == closed_by(old self, name, now) }
  claim alerts_blocked_editions(old self, now, self)
  claim every waiting in old @unannounced { @unannounced.has(waiting) }
  claim adds_only_cutoffs(old @unannounced, @unannounced)

  for name, due in @open {
    if due.cutoff > now { continue }
    fate = due.freeze(@slots)
    @unannounced.push(notice_of(name, fate))
    @closed[name] = Closed { edition: due, fate }
  }

  @open.retain((_, planned) => planned.cutoff > now)
}

fn Paper.give_last_calls(edit self, now: Moment) {
  claim identical(self, Paper { ..old self, unannounced: @unannounced, closing: @closing })
  claim every waiting in old @unannounced { @unannounced.has(waiting) }
  claim gives_last_calls(old self, now, self)

  @unannounced.append(last_call.clock_notices(@lineup(), @closing, now))
  @closing = Set.of(@lineup().closing_at(now))
}

// The plan takes the place of the last one, unless it's too late or the guard objects.
fn Paper.adopt(edit self, new_plan: Plan, is_forced: Bool, now: Moment) {
  claim (fails TooLate) == is_too_late_for(new_plan, @closed, now)
  claim if fails {
    identical(self, old self) and (fails TooLate or not is_forced)
  }

  claim identical(@closed, old @closed)
  claim every waiting in old @unannounced { @unannounced.has(waiting) }
  claim if succeeds {
    adopts(old self, new_plan, self)
      and protects_closing_editions(old self, is_forced, now, self)
      and every name: Text { @closing.has(name) == is_closing(@lineup(), name, now) }
  }

  open = @editions_left_open(new_plan, now)
  slots = @revised_slots(new_plan)
  next = Lineup.new(open, slots)
  if not is_forced and last_call.refusal(@lineup(), next, now) is some(reason) { fail reason }
  @unannounced.append(last_call.plan_notices(@lineup(), next, now))
  @closing = Set.of(next.closing_at(now))
  @open = open
  @slots = slots
}

// Returns the plan's editions that haven't closed, or fails if it's too late for any. A plan may go
// on listing closed editions, with the cutoffs and the pages that they had.
fn Paper.editions_left_open(self, new_plan: Plan, now: Moment) -> Map<Text, Edition> {
  claim fails == is_too_late_for(new_plan, @closed, now)
  claim if succeeds {
    every name: Text {
      result.get(name) == if @closed.has(name) { none } else { new_plan.editions.get(name) }
    }
  }

  var open = Map<Text, Edition>()
  for name, planned in new_plan.editions {
    invariant every kept, same in open {
      new_plan.editions.get(kept) == same and not @closed.has(kept)
    }

    if @closed.get(name) is some(closed) {
      if planned.cutoff != closed.edition.cutoff or planned.pages != closed.edition.pages {
        fail TooLate.already_closed(name)
      }
    } else {
      if planned.cutoff <= now { fail TooLate.cutoff_passed(name) }
      open[name] = planned
    }
  }

  open
}

// Returns the plan's pages, each with the work that still counts for its draft.
fn Paper.revised_slots(self, new_plan: Plan) -> Map<Text, Slot> {
  claim result.keys() == new_plan.pages.keys()
  claim every name, _ in new_plan.pages { result.has(name) }
  claim every name, slot in result {
    new_plan.pages.get(name) is some(planned) and follows_plan(slot, planned, @slots.get(name))
  }

  var slots = Map<Text, Slot>()
  for name, planned in new_plan.pages {
    invariant every done, _ in new_plan.pages { _rest.has(done) or slots.has(done) }
    invariant slots.keys() == new_plan.pages.keys()[..slots.size]
      and slots.size + _rest.size() == new_plan.pages.size
    invariant every done, slot in slots {
      new_plan.pages.get(done) is some(asked) and follows_plan(slot, asked, @slots.get(done))
    }

    draft = Content { text: planned.text, pictures: planned.pictures }
    var current = @slots.get(name)?.page else Page.new(draft)
    current.revise(draft)
    slots[name] = Slot { page: current, fallback: planned.fallback, is_urgent: planned.is_urgent }
  }

  slots
}

fn Paper.record_work(edit self, name: Str, outcome: Outcome, now: Moment) {
  claim identical(self, Paper { ..old self, slots: @slots, unannounced: @unannounced })
  claim every waiting in old @unannounced { @unannounced.has(waiting) }
  claim records_work(old self, name, outcome, self)

  edit slot = @slots.get(name) else return  // The desk dropped the page during the call.
  earlier = standing(slot)
  if not slot.page.record(outcome) { return }
  match outcome {
    :edited(_, _) | :prepared(_, _) => {}
    :passed(_) => {
      @unannounced.push(:page_complete(name, @next_edition_for(name)))
      @unannounced.append(last_call.page_notices(@lineup(), name, earlier, now))
    }
    :rejected(work, reason) =>
      @unannounced.push(:page_rejected(name, page.stage_name(work), reason))
  }
}

fn Paper.record_receipt(edit self, name: Str, resends: Int, receipt: Receipt) {
  edit closed = @closed.get(name) else return
  :frozen(sheets) = closed.fate else return

  // A save that seemed to fail is made again, and its refusal mustn't undo a resend since then.
  if resends != closed.resends { return }
  if receipt is :refused(_) { closed.refused_sheets = sheets }
  closed.fate = match receipt {
    :printed => :printed(edition.fallback_pages(sheets))
    :refused(reason) => :refused(reason)
  }

  @unannounced.push(notice_of(name, closed.fate))
}

fn Paper.resend(edit self, name: Str) {
  claim identical(self, Paper { ..old self, closed: @closed })
  claim if succeeds {
    (old @closed).get(name) is some(was)
      and was.fate is :refused(_)
      and was.refused_sheets is some(sheets)
      and @closed[name]
        == Closed { edition: was.edition, fate: :frozen(sheets), resends: was.resends + 1 }
  }

  claim every other: Text {
    if fails or other != name { @closed.get(other) == (old @closed).get(other) }
  }

  if @open.has(name) { fail CannotResend.open(name) }
  edit closed = @closed.get(name) else fail CannotResend.unknown(name)
  match closed.fate {
    :frozen(_) => fail CannotResend.waiting(name)
    :blocked(_) => fail CannotResend.blocked(name)
    :printed(_) => fail CannotResend.printed(name)
    :refused(_) => {}
  }

  // Freezing it afresh would let in pages that came after its cutoff.
  sheets = closed.refused_sheets.take() else fail CannotResend.not_kept(name)
  closed.fate = :frozen(sheets)
  closed.resends += 1
}

// A notice is known by its position among all that there have been. The same one may have been
// added again meanwhile, even by a save of this very event that seemed to fail.
fn Paper.mark_announced(edit self, earlier_count: Int, told: [Notice]) {
  if earlier_count != @announced_count or @unannounced.first_items(told.size) != told { return }
  @unannounced.remove_range(0, told.size)
  @announced_count += told.size
}

fn notice_of(name: Str, fate: Fate) -> Notice {
  match fate {
    :frozen(sheets) => :frozen(name, edition.fallback_pages(sheets))
    :blocked(missing) => :blocked(name, missing)
    :printed(_) => :printed(name)
    :refused(reason) => :print_refused(name, reason)
  }
}

// ## The terms of the claims
// `was` is the paper before an event, and `next` is the paper after it.

// Returns the edition as its cutoff leaves it, or none if that hasn't come by `now`.
spec fn closed_by(was: Paper, name: Text, now: Moment) -> Closed? {
  if was.open.get(name) is some(due) and due.cutoff <= now {
    some(Closed { edition: due, fate: due.freeze(was.slots) })
  } else {
    was.closed.get(name)
  }
}

spec fn leaves_open_until_cutoff(was: Paper, now: Moment, next: Paper) -> Bool {
  every name: Text {
    next.open.get(name)
      == if was.open.get(name) is some(planned) and planned.cutoff > now {
        some(planned)
      } else {
        none
      }
  }
}

// The event is the printer's answer to this very sending of the edition.
spec fn is_settled_by(sent: Closed, name: Text, event: Event, settled: Closed) -> Bool {
  sent.fate is :frozen(_)
    and settled.fate is :printed(_) | :refused(_)
    and settled.resends == sent.resends
    and event is :delivered(answered, resends, _)
    and answered == name
    and resends == sent.resends
}

// What the printer is being sent, or would be after a resend.
spec fn held_sheets(closed: Closed) -> List<Sheet>? {
  if closed.fate is :frozen(sheets) { sheets } else { closed.refused_sheets }
}

// Each alert names just the pages that had neither a proof nor an approved fallback at cutoff.
spec fn alerts_blocked_editions(was: Paper, now: Moment, next: Paper) -> Bool {
  every name, due in was.open {
    if due.cutoff <= now and due.pages.any(listed => edition.is_gap(was.slots[listed])) {
      next.unannounced.has(
        :blocked(name, due.pages.filter(listed => edition.is_gap(was.slots[listed])))
      )
    }
  }
}

spec fn adds_only_cutoffs(earlier: [Notice], notices: [Notice]) -> Bool {
  earlier.is_prefix_of(notices)
    and every at in earlier.size..notices.size { notices[at] is :frozen(_, _) | :blocked(_, _) }
}

// A last call that has come leaves an alert, and is remembered, so that it doesn't come again.
spec fn gives_last_calls(was: Paper, now: Moment, next: Paper) -> Bool {
  alerts = every name: Text {
    if clock_needs_alert(was.lineup(), was.closing, name, now) {
      has_last_call(next.unannounced, name)
    }
  }

  alerts and every name: Text {
    next.closing.has(name) == is_closing(next.lineup(), name, now)
  }
}

spec fn is_too_late_for(new_plan: Plan, closed: Map<Text, Closed>, now: Moment) -> Bool {
  any name, planned in new_plan.editions { is_too_late(planned, closed.get(name), now) }
}

spec fn is_too_late(planned: Edition, closed: Closed?, now: Moment) -> Bool {
  was = closed?.edition else return planned.cutoff <= now
  planned.cutoff != was.cutoff or planned.pages != was.pages
}

spec fn adopts(was: Paper, new_plan: Plan, next: Paper) -> Bool {
  // All of the plan's pages are kept, in its order, which breaks ties between them.
  has_pages = next.slots.keys() == new_plan.pages.keys()
    and every name, _ in new_plan.pages { next.slots.has(name) }

  // Its drafts and fallbacks replace the old ones, and an unchanged page keeps its work.
  has_drafts = every name, slot in next.slots {
    new_plan.pages.get(name) is some(planned) and follows_plan(slot, planned, was.slots.get(name))
  }

  // The open editions are the plan's, as it gives them, apart from those that have closed.
  has_editions = every name: Text {
    next.open.get(name) == if next.closed.has(name) { none } else { new_plan.editions.get(name) }
  }

  has_pages and has_drafts and has_editions
}

// Each stage keeps its result if its input is the same. Otherwise nothing of the old draft is left.
spec fn follows_plan(slot: Slot, planned: PlannedPage, earlier: Slot?) -> Bool {
  made = slot.page
  slot.fallback == planned.fallback
    and slot.is_urgent == planned.is_urgent
    and made.draft.text == planned.text
    and made.draft.pictures == planned.pictures
    and if earlier?.page is some(was) {
      made.text == (if was.draft.text == planned.text { was.text } else { :waiting })
        and made.pictures
          == (if was.draft.pictures == planned.pictures { was.pictures } else { :waiting })
        and made.proof == (if was.draft == made.draft { was.proof } else { :waiting })
    } else {
      made.text is :waiting and made.pictures is :waiting and made.proof is :waiting
    }
}

spec fn protects_closing_editions(was: Paper, is_forced: Bool, now: Moment, next: Paper) -> Bool {
  // Without force, no plan cancels a closing edition, or gives it a new missing page.
  is_guarded = is_forced or every name, _ in was.open {
    if is_closing(was.lineup(), name, now) { not harms(was.lineup(), next.lineup(), name) }
  }

  // A plan leaves an alert if it starts an edition closing, sets a closing one back, or cancels it.
  alerts_setbacks = every name: Text {
    if plan_needs_alert(was.lineup(), next.lineup(), name, now) {
      has_last_call(next.unannounced, name)
    }
  }

  alerts_cancellations = every name: Text {
    if is_closing(was.lineup(), name, now) and not next.open.has(name) {
      next.unannounced.has(:canceled(name))
    }
  }

  is_guarded and alerts_setbacks and alerts_cancellations
}

spec fn records_work(was: Paper, name: Str, outcome: Outcome, next: Paper) -> Bool {
  // An answer changes only its own page, as `Page.record` does.
  is_recorded = next.slots.keys() == was.slots.keys() and every other, earlier in was.slots {
    next.slots.get(other) is some(slot)
      and if other == name {
        page.records(earlier.page, outcome, slot.page)
          and slot == Slot { ..earlier, page: slot.page }
      } else {
        slot == earlier
      }
  }

  // A page that stops at a rejection leaves an alert.
  is_alerted = if outcome is :rejected(work, reason)
      and was.slots.get(name) is some(earlier)
      and earlier.page.needs(work) {
    next.unannounced.has(:page_rejected(name, page.stage_name(work), reason))
  } else {
    true
  }

  is_recorded and is_alerted
}
