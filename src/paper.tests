import ./samples { at, bare, covered, good_outcome, minute }

const two_editions: List<(Text, Edition)> = [
  ("first", at(10, ["front"])),
  ("second", at(20, ["front"])),
]

fn Paper.submit(
  edit self,
  now: Int,
  editions: [(Text, Edition)],
  pages: [(Text, plan.PlannedPage)],
) {
  @apply(:submitted(Plan.new(Map.of_pairs(editions), Map.of_pairs(pages)), false), minute(now))
}

// Does the work that the page can start now, so two calls complete a new page.
fn Paper.advance(edit self, now: Int, name: Str) {
  for work in @slots[name].page.needed_work() {
    @apply(:worked(name, good_outcome(work)), minute(now))
  }
}

fn Paper.complete(edit self, now: Int, name: Str) {
  for _ in 0..2 { @advance(now, name) }
}

// Returns the text of each page of a frozen edition.
fn Paper.texts(self, name: Str) -> List<Text>? {
  :frozen(sheets) = (try @closed.get(name)).fate else return none
  sheets.map(sheet => sheet.content.text)
}

fn started(front: plan.PlannedPage) -> Paper {
  var made = Paper.new()
  made.submit(0, two_editions, [("front", front)])
  made
}

test "a proof just before cutoff is in time, and one at cutoff is held for the next edition" {
  var state = started(covered("storm"))
  state.advance(1, "front")
  (lead, expected) = each((1ms, "STORM"), (0ms, "standby"))
  state.apply(:worked("front", :passed(Content { text: "STORM", pictures: [] })), minute(10) - lead)
  state.apply(:time_passed, minute(20))
  expect state.texts("first") == [expected] and state.texts("second") == ["STORM"]
}

test "an unfinished replacement gives way to the fallback, and not to the older version" {
  var state = started(covered("storm"))
  state.complete(1, "front")
  state.submit(9, two_editions, [("front", covered("flood"))])
  state.complete(11, "front")
  state.apply(:time_passed, minute(20))
  expect state.texts("first") == ["standby"] and state.texts("second") == ["FLOOD"]
}

test "a fallback that's approved after cutoff doesn't unblock the edition" {
  var state = started(bare("storm"))
  state.submit(10, two_editions, [("front", covered("storm"))])
  state.apply(:time_passed, minute(20))
  expect state.closed["first"].fate == :blocked(["front"]) and state.texts("second") == ["standby"]
}

test "an open edition can be moved, but not into the past, and a closed one can't" {
  var state = started(covered("storm"))
  pages: List<(Text, plan.PlannedPage)> = [("front", covered("storm"))]
  expect state.submit(5, [("first", at(5, ["front"]))], pages) fails TooLate.cutoff_passed("first")
  state.submit(5, [("first", at(15, ["front"]))], pages)
  expect state.next_cutoff() == minute(15)
  expect state.submit(15, [("first", at(30, ["front"]))], pages) fails TooLate.already_closed(
    "first"
  )
}

test "a printed edition isn't opened again, even if the clock goes back" {
  var state = started(covered("storm"))
  state.apply(:time_passed, minute(10))
  state.apply(:delivered("first", 0, :printed), minute(11))
  state.submit(1, two_editions, [("front", covered("storm"))])
  state.apply(:time_passed, minute(10))
  expect state.closed["first"].fate == :printed(["front"]) and state.open.keys() == ["second"]
}

test "a late page waits for the next edition that carries it" {
  var state = Paper.new()
  editions: List<(Text, Edition)> = [
    ("third", at(30, ["front"])),
    ("second", at(20, ["arts"])),
    ("first", at(10, ["front"])),
  ]
  state.submit(0, editions, [("front", covered("storm")), ("arts", covered("opera"))])
  expect state.next_edition_for("front") == "first"
  state.complete(11, "front")
  expect state.next_edition_for("front") == "third"
  state.apply(:time_passed, minute(30))
  expect state.texts("second") == ["standby"] and state.texts("third") == ["STORM"]
}

test "the desk is told of each turn once, and a notice waits until it's announced" {
  var state = started(bare("storm"))
  state.complete(11, "front")
  told = copy state.unannounced
  expect told == [:blocked("first", ["front"]), :page_complete("front", "second")]

  state.apply(:announced(0, told), minute(20))
  for _ in 0..2 { state.apply(:delivered("second", 0, :printed), minute(21)) }
  expect state.unannounced == [:frozen("second", []), :printed("second")]
}

test "announcing a notice doesn't drop a later one that's the same" {
  var state = started(covered("storm"))
  state.apply(:worked("front", :rejected(:edit_copy("storm"), "too long")), minute(1))
  told = copy state.unannounced

  state.submit(2, two_editions, [("front", covered("flood"))])
  state.apply(:worked("front", :rejected(:edit_copy("flood"), "too long")), minute(2))
  state.apply(:announced(0, told), minute(2))
  expect state.unannounced == [:page_rejected("front", "copy", "too long")]
}

// That happens if an older copy of the folder is put in its place before the worker's next save.
test "announcing a notice that this paper didn't have doesn't drop the one that its cutoff adds" {
  var state = started(bare("storm"))
  state.apply(:announced(0, [:blocked("first", ["front"])]), minute(10))
  expect state.unannounced == [:blocked("first", ["front"])]
}

test "a rejection is announced only if it's of the current draft" {
  var state = started(covered("flood"))
  for text in ["storm", "flood"] {
    state.apply(:worked("front", :rejected(:edit_copy(text), "no {text}s")), minute(1))
  }

  expect state.unannounced == [:page_rejected("front", "copy", "no floods")]
}

test "an answer for a page that was dropped, or for an edition that's open, changes nothing" {
  var state = started(covered("storm"))
  before = copy state
  state.apply(:worked("sport", :edited("storm", "STORM")), minute(1))
  state.apply(:delivered("first", 0, :printed), minute(1))
  expect state == before
}

test "a resent edition has the pages of its cutoff, whatever came since, and nothing else changes" {
  var state = started(covered("storm"))
  state.apply(:delivered("first", 0, :refused("no plates")), minute(10))
  state.submit(11, two_editions[1..], [("front", bare("flood"))])
  state.complete(12, "front")
  before = copy state
  state.apply(:resent("first"), minute(13))
  expect state.texts("first") == ["standby"] and state == Paper { ..before, closed: state.closed }

  state.apply(:delivered("first", 1, :printed), minute(14))
  expect state.closed["first"].fate == :printed(["front"])
  expect state.closed["first"].refused_sheets is none
}

test "only a refused edition can be resent" {
  var state = started(covered("storm"))
  expect state.apply(:resent("front"), minute(9)) fails CannotResend.unknown("front")
  expect state.apply(:resent("first"), minute(9)) fails CannotResend.open("first")
  expect state.apply(:resent("first"), minute(10)) fails CannotResend.waiting("first")
  state.apply(:delivered("first", 0, :printed), minute(11))
  expect state.apply(:resent("first"), minute(11)) fails CannotResend.printed("first")
  state.submit(12, two_editions, [("front", bare("storm"))])
  expect state.apply(:resent("second"), minute(20)) fails CannotResend.blocked("second")
}

// ## A model, written from the spec

// With only two of each, a generated answer is often for a draft that has come and gone.
type Word = storm | flood
type Place = front | sport
type Standby = absent | unapproved | approved
type Answer = text(Word) | picture(Word) | proof(text: Word, picture: Word) | all_stages

type Step =
  | revise(Place, text: Word, picture: Word, Standby)
  | answer(Place, Answer)
  | wait_five_minutes

data ModelPage {
  text: Word = :storm,
  picture: Word = :storm,
  standby: Standby = :approved,
  is_edited: Bool = false,
  is_prepared: Bool = false,
  is_proofed: Bool = false,
}

fn ModelPage.revise(edit self, text: Word, picture: Word, standby: Standby) {
  if text != @text { (@is_edited, @is_proofed) = (false, false) }
  if picture != @picture { (@is_prepared, @is_proofed) = (false, false) }
  (@text, @picture, @standby) = (text, picture, standby)
}

fn ModelPage.answer(edit self, answer: Answer) {
  match answer {
    :text(text) => if text == @text { @is_edited = true }
    :picture(picture) => if picture == @picture { @is_prepared = true }
    :proof(text, picture) => if @is_edited
        and @is_prepared
        and (text, picture) == (@text, @picture) {
      @is_proofed = true
    }
    :all_stages => (@is_edited, @is_prepared, @is_proofed) = (true, true, true)
  }
}

fn ModelPage.in_print(self) -> Content? {
  if @is_proofed {
    return Content { text: @text.name.upper_ascii(), pictures: [@picture.name] }
  }

  if @standby is :approved { Content { text: "standby", pictures: [] } } else { none }
}

fn ModelPage.planned(self) -> plan.PlannedPage {
  fallback: edition.Fallback? = match @standby {
    :absent => none
    :unapproved => edition.Fallback { text: "standby" }
    :approved => edition.Fallback { text: "standby", approved_by: "Ann" }
  }

  plan.PlannedPage { text: @text.name, pictures: [@picture.name], fallback }
}

fn Paper.answer(edit self, now: Int, name: Str, answer: Answer) {
  work: page.Work = match answer {
    :text(text) => :edit_copy(text.name)
    :picture(picture) => :prepare_pictures([picture.name])
    :proof(text, picture) =>
      :proof(Content { text: text.name.upper_ascii(), pictures: [picture.name] })
    :all_stages => return @complete(now, name)
  }

  @apply(:worked(name, good_outcome(work)), minute(now))
}

test "each edition holds what the model had at its cutoff" (steps: List<Step>) {
  cutoffs = [5, 10, 20]
  editions = cutoffs.map(cutoff => ("at-{cutoff}", at(cutoff, ["front", "sport"])))
  var model = [ModelPage {}, ModelPage {}], at_cutoff = Map<Int, List<Content?>>()
  var state = Paper.new(), now = 0
  for step in [Step.revise(:front, :storm, :storm, :approved)] + steps {
    match step {
      :revise(place, text, picture, standby) => {
        model[Int(place)].revise(text, picture, standby)
        state.submit(now, editions, [("front", model[0].planned()), ("sport", model[1].planned())])
      }
      :answer(place, answer) => {
        model[Int(place)].answer(answer)
        state.answer(now, place.name, answer)
      }
      :wait_five_minutes => {
        now += 5
        at_cutoff[now] = model.map(modeled => modeled.in_print())
      }
    }
  }

  state.apply(:time_passed, minute(now + 20))
  for cutoff in cutoffs {
    expected = at_cutoff.get(cutoff) else model.map(modeled => modeled.in_print())
    match state.closed["at-{cutoff}"].fate {
      :frozen(sheets) => expect sheets.map(sheet => some(sheet.content)) == expected
      :blocked(missing) => {
        gaps = Place.all.filter(place => expected[Int(place)] is none)
        expect not gaps.is_empty() and missing == gaps.map(place => "{place.name}")
      }
      :printed(_) | :refused(_) => panic("nothing was delivered")
    }
  }
}
