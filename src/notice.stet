// What the desk is told.
import bytes { Bytes }
import json
import printf
import ./outlook { Outlook }

pub type Notice =
  | page_complete(page: Text, next_edition: Text?)
  | page_rejected(page: Text, stage: Text, reason: Text)
  | frozen(edition: Text, fallbacks: List<Text>)
  | blocked(edition: Text, missing: List<Text>)
  | printed(edition: Text)
  | print_refused(edition: Text, reason: Text)
  | last_call(edition: Text, Outlook)
  | canceled(edition: Text)
  | improved(edition: Text, Outlook)

pub Notice is Bytes

// An alert needs someone at the desk to act.
pub table is_alert(notice: Notice) -> Bool {
  :page_rejected(_, _, _) or :blocked(_, _) or :print_refused(_, _)       => true
  :last_call(_, _) or :canceled(_)                                        => true
  :page_complete(_, _) or :frozen(_, _) or :printed(_) or :improved(_, _) => false
}

// A reason comes from another service, so it's quoted, and can't pass for a line of ours.
pub fn Notice.message(self) -> Text {
  match self {
    :page_complete(page, some(edition)) => "page {page} is complete, and goes in edition {edition}"
    :page_complete(page, none) => "page {page} is complete, and is held for a later edition"
    :page_rejected(page, stage, reason) => "page {page} was rejected at {stage}: {quoted(reason)}"
    :frozen(edition, fallbacks) => "edition {edition} is frozen, {with_fallbacks(fallbacks)}"
    :blocked(edition, missing) => "edition {edition} is blocked: {what_blocks(missing)}"
    :printed(edition) => "edition {edition} is printed"
    :print_refused(edition, reason) => "the printer refused edition {edition}: {quoted(reason)}"
    :last_call(edition, expected) | :improved(edition, expected) =>
      "last call: {describe_outlook(edition, expected)}"
    :canceled(edition) => "last call: {describe_cancellation(edition)}"
  }
}

pub fn describe_outlook(edition: Str, expected: Outlook) -> Text {
  match expected {
    :complete => "edition {edition} would print, {with_fallbacks([])}"
    :covered(fallbacks) => "edition {edition} would print, {with_fallbacks(fallbacks)}"
    :blocked(missing) => "edition {edition} would be blocked: {what_blocks(missing)}"
  }
}

pub fn describe_cancellation(edition: Str) -> Text { "edition {edition} is canceled" }

pub fn quoted(reason: Str) -> Text { printf.replace_control_chars(json.quote(reason)) }

pub fn with_fallbacks(pages: [Text]) -> Text {
  if pages.is_empty() { "with no fallbacks" } else { "with the fallback for {pages.join(", ")}" }
}

pub fn what_blocks(missing: [Text]) -> Text {
  "no complete page or approved fallback for {missing.join(", ")}"
}

expect Notice.page_rejected("front", "proof", "typo\nALERT").message()
  == `page front was rejected at proof: "typo\nALERT"`
