// One page on its way through the stages. Copy and picture don't depend on each other, so they run
// side by side, and proof checks what the two produced.
import bytes { Bytes }

// A picture is the id of an image in the production service. An id always means the same image.
pub data Content { text: Text, pictures: List<Text> }

// A stage's work, with all of its input, so that an answer to an older version can be told apart.
pub type Work = edit_copy(Text) | prepare_pictures(List<Text>) | proof(Content)

pub table stage_name(work: Work) -> Str {
  :edit_copy(_)        => "copy"
  :prepare_pictures(_) => "picture"
  :proof(_)            => "proof"
}

// What the production service made of some work.
pub type Outcome =
  | edited(from: Text, to: Text)
  | prepared(from: List<Text>, to: List<Text>)
  | passed(checked: Content)
  | rejected(work: Work, reason: Text)

pub fn Outcome.work(self) -> Work {
  match self {
    :edited(from, _) => :edit_copy(from)
    :prepared(from, _) => :prepare_pictures(from)
    :passed(checked) => :proof(checked)
    :rejected(work, _) => work
  }
}

pub type Stage<T> = waiting | done(T) | rejected(reason: Text)

pub type Page {
  pub readonly draft: Content,
  pub readonly text: Stage<Text> = :waiting,
  pub readonly pictures: Stage<List<Text>> = :waiting,
  pub readonly proof: Stage<Content> = :waiting,
}
  // A proof counts only for the exact text and pictures that it checked.
  claim if @proof is :done(checked) {
    @text == :done(checked.text) and @pictures == :done(checked.pictures)
  }

pub Page is Bytes

pub fn Page.new(draft: Content) -> Page {
  claim result.draft == draft and result.text is :waiting and result.pictures is :waiting

  Page { draft }
}

// Returns what can go to print, or none if the page is incomplete.
pub fn Page.finished(self) -> Content? {
  claim (result is not none) == (@proof is :done(_))
  claim if result is some(content) { @proof == :done(content) }

  if @proof is :done(checked) { checked } else { none }
}

// Replaces the draft. Only the stages whose input has changed start again.
pub fn Page.revise(edit self, draft: Content) {
  claim @draft == draft
  claim @text == if draft.text == old @draft.text { old @text } else { :waiting }
  claim @pictures == if draft.pictures == old @draft.pictures { old @pictures } else { :waiting }
  claim @proof == if draft == old @draft { old @proof } else { :waiting }

  if draft == @draft { return }
  @proof = :waiting
  if draft.text != @draft.text { @text = :waiting }
  if draft.pictures != @draft.pictures { @pictures = :waiting }
  @draft = draft
}

// The stage is waiting, and this is its input: the draft, or what copy and picture made of it.
pub spec fn Page.needs(self, work: Work) -> Bool {
  match work {
    :edit_copy(text) => @text is :waiting and text == @draft.text
    :prepare_pictures(pictures) => @pictures is :waiting and pictures == @draft.pictures
    :proof(content) =>
      @proof is :waiting and @text == :done(content.text) and @pictures == :done(content.pictures)
  }
}

// Returns the work that can start now. A stage that was rejected waits for a new draft.
pub fn Page.needed_work(self) -> List<Work> {
  claim every work: Work { result.has(work) == @needs(work) }
  claim result.all_distinct(work => work)

  // An incomplete page never stands idle, unless a stage rejected it.
  claim if result.is_empty() {
    @proof is :done(_) | :rejected(_) or @text is :rejected(_) or @pictures is :rejected(_)
  }

  var needed = List<Work>()
  if @text is :waiting { needed.push(:edit_copy(@draft.text)) }
  if @pictures is :waiting { needed.push(:prepare_pictures(@draft.pictures)) }
  if @proof is :waiting and @text is :done(text) and @pictures is :done(pictures) {
    needed.push(:proof(Content { text, pictures }))
  }

  needed
}

// An answer that the page needed goes into its own stage, and nothing else changes.
pub spec fn records(was: Page, outcome: Outcome, next: Page) -> Bool {
  if not was.needs(outcome.work()) { return next == was }

  next.draft == was.draft
    and next.text == match outcome {
      :edited(_, text) => :done(text)
      :rejected(:edit_copy(_), reason) => :rejected(reason)
      else => was.text
    }
    and next.pictures == match outcome {
      :prepared(_, pictures) => :done(pictures)
      :rejected(:prepare_pictures(_), reason) => :rejected(reason)
      else => was.pictures
    }
    and next.proof == match outcome {
      :passed(checked) => :done(checked)
      :rejected(:proof(_), reason) => :rejected(reason)
      else => was.proof
    }
}

// Returns false, and changes nothing, if the page no longer needs that work.
pub fn Page.record(edit self, outcome: Outcome) -> Bool {
  claim result == (old self).needs(outcome.work())
  claim records(old self, outcome, self)

  // The rest follow from `records` as it stands, and are here in case it or `needs` is ever wrong.
  // Work on another draft never gets into this one.
  claim if @text != old @text and @text is :done(text) { outcome == :edited(@draft.text, text) }
  claim if @pictures != old @pictures and @pictures is :done(pictures) {
    outcome == :prepared(@draft.pictures, pictures)
  }

  // Only a passed proof completes a page, and no answer, however late, undoes that.
  claim if @proof != old @proof and @proof is :done(checked) { outcome == :passed(checked) }
  claim if old @proof is :done(_) { self == old self }

  if not @needed_work().has(outcome.work()) { return false }
  match outcome {
    :edited(_, text) => @text = :done(text)
    :prepared(_, pictures) => @pictures = :done(pictures)
    :passed(checked) => @proof = :done(checked)
    :rejected(:edit_copy(_), reason) => @text = :rejected(reason)
    :rejected(:prepare_pictures(_), reason) => @pictures = :rejected(reason)
    :rejected(:proof(_), reason) => @proof = :rejected(reason)
  }

  true
}
