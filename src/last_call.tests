// A model of outlooks, last calls and the guard, written from the rules in README.md.
import random { Rng }
import ./edition { Edition }
import ./paper { Event, Paper }
import ./plan { Plan, PlannedPage }
import ./samples { bare, covered, good_outcome, minute }
import ./status

const page_names: List<Text> = ["front", "sport", "arts"]

data Model {
  editions: Map<Text, Edition> = Map(),
  pages: Map<Text, PlannedPage> = Map(),
  complete: Set<Text> = Set(),
  now: Int = 0,
}

// 0 is complete, 1 is covered and 2 is missing.
fn Model.rank(self, page: Str) -> Int {
  if @complete.has(page) { 0 } else if @pages[page].fallback is none { 2 } else { 1 }
}

fn Model.form(self, name: Str) -> Int {
  @editions[name].pages.map(page => @rank(page)).max() else panic("an edition has pages")
}

fn Model.outlook(self, name: Str) -> Text {
  worst = @editions[name].pages.filter(page => @rank(page) == @form(name)).join(", ")
  match @form(name) {
    0 => "edition {name} would print, with no fallbacks"
    1 => "edition {name} would print, with the fallback for {worst}"
    else => "edition {name} would be blocked: no complete page or approved fallback for {worst}"
  }
}

fn Model.open(self) -> List<Text> {
  var names = List<Text>()
  for cutoff in @now + 1..@now + 10 {
    names.append(@editions.keys().filter(name => @editions[name].cutoff == minute(cutoff)))
  }

  names
}

fn Model.closing(self) -> List<Text> {
  @open().filter(name => @editions[name].last_call is some(call) and call <= minute(@now))
}

fn Model.refusal(self, next: Model) -> Text? {
  for name in @closing() {
    start = "edition {name} is closing, and this plan would"
    planned = next.editions.get(name) else return "{start} cancel it (use --force)"
    missing = @editions[name].pages.filter(page => @rank(page) == 2)
    lost = planned.pages.filter(page => next.rank(page) == 2 and not missing.has(page))
    if not lost.is_empty() {
      return "{start} leave it without {lost.join(", ")} (use --force)"
    }
  }

  none
}

// Returns the worker's lines for a step, whether that's a plan, a page or the clock.
fn Model.lines(self, next: Model) -> List<Text> {
  canceled = @closing().filter(name => not next.editions.has(name))
  var lines = canceled.map(name => "ALERT last call: edition {name} is canceled")
  for name in next.closing() {
    was_closing = @closing().has(name)
    is_alert = next.editions[name].pages.any(page => {
      is_new = not was_closing or not @editions[name].pages.has(page)
      if is_new { next.rank(page) != 0 } else { next.rank(page) > @rank(page) }
    })

    if is_alert {
      lines.push("ALERT last call: {next.outlook(name)}")
    } else if was_closing and next.form(name) < @form(name) {
      lines.push("last call: {next.outlook(name)}")
    }
  }

  lines
}

fn any_page(edit rng: Rng) -> Text { page_names[rng.below(page_names.size)] }

// Changes one thing in the plan. Times are close together, so that many of them tie.
fn Model.revise(edit self, edit rng: Rng) {
  name = @open().get(rng.below(3)) else "at-{@now}-{rng.below(2)}"
  var listed = copy page_names
  rng.shuffle(edit listed)
  listed.truncate(1 + rng.below(3))
  match rng.below(8) {
    0 => _ = @editions.swap_remove(name)
    1 | 2 => {
      cutoff = @now + 1 + rng.below(5)
      call: Moment? = if rng.below(5) == 0 { none } else { minute(cutoff - 1 - rng.below(6)) }
      @editions[name] = Edition { cutoff: minute(cutoff), pages: listed, last_call: call }
    }
    3 => if edit @editions.get(name) is some(planned) { planned.pages = listed }
    else => {
      text = if rng.below(4) == 0 { "flood" } else { "storm" }
      page = any_page(edit rng)
      @pages[page] = if rng.below(2) == 0 { bare(text) } else { covered(text) }
    }
  }
}

// Returns the last-call lines that were waiting, as the worker would print them.
fn announce(edit state: Paper, now: Int) -> List<Text> {
  told = copy state.unannounced
  state.apply(:announced(state.announced_count, told), minute(now))
  lines =
    told.map(news => if notice.is_alert(news) { "ALERT {news.message()}" } else { news.message() })
  lines.filter(line => line.contains("last call"))
}

test "every refusal, outlook and last-call line of a drawn night is the model's" (seed: u64) {
  var rng = random.new(seed), state = Paper.new()
  var model = Model { pages: Map.of(page_names, page => (page, bare("storm"))) }
  state.apply(:submitted(Plan.new(model.editions, model.pages), false), minute(0))
  for _ in 0..100 {
    var next = copy model
    match rng.below(6) {
      0 => {
        next.now += 1 + rng.below(2)
        is_behind = next.open() != model.open() or next.closing() != model.closing()
        expect state.is_behind(minute(next.now)) == is_behind
        if is_behind { state.apply(:time_passed, minute(next.now)) }
      }
      1 | 2 => {
        page = any_page(edit rng)
        next.complete.add(page)
        while state.slots[page].page.needed_work().first() is some(work) {
          state.apply(:worked(page, good_outcome(work)), minute(next.now))
        }
      }
      else => {
        for _ in 0..rng.below(4) { next.revise(edit rng) }
        next.complete =
          model.complete.filter(page => next.pages[page].text == model.pages[page].text)
        is_forced = rng.below(2) == 0
        submitted = Event.submitted(Plan.new(next.editions, next.pages), is_forced)
        var refused: Text? = none
        state.apply(submitted, minute(next.now)) catch e { refused = "{e}" }
        expect refused == if is_forced { none } else { model.refusal(next) }
        if refused is not none { next = model }
      }
    }

    expect announce(edit state, next.now) == model.lines(next)
    expect status.outlooks(state) == next.open().map(name => "{next.outlook(name)}\n").join("")
    model = next
  }
}

// Two papers go through the same night, but only one has an edition that keeps being resent.
test "a drawn night has the same last-call lines with resends as without" (seed: u64) {
  var rng = random.new(seed), plain = Paper.new()
  var model = Model { pages: Map.of(page_names, page => (page, covered("storm"))) }
  refused = Map.of_pairs([(Text("refused"), Edition { cutoff: minute(0), pages: ["front"] })])
  plain.apply(:submitted(Plan.new(refused, model.pages), false), minute(-1))
  plain.apply(:delivered("refused", 0, :refused("no plates")), minute(0))

  var resent = copy plain
  for _ in 0..100 {
    now = minute(model.now)
    match rng.below(6) {
      0 | 1 => model.now += 1
      2 => {
        for _ in 0..rng.below(4) { model.revise(edit rng) }
        submitted = Event.submitted(Plan.new(model.editions, model.pages), true)
        plain.apply(submitted, now)
        resent.apply(submitted, now)
      }
      3 | 4 => if resent.closed["refused"].fate is :refused(_) {
        resent.apply(:resent("refused"), now)
      }
      // The worker, which is down for all of the other steps, runs for a moment.
      else => {
        if plain.is_behind(now) { plain.apply(:time_passed, now) }
        resends = resent.closed["refused"].resends
        resent.apply(:delivered("refused", resends, :refused("no plates")), now)
        expect announce(edit resent, model.now) == announce(edit plain, model.now)
      }
    }
  }
}
