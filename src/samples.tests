// Small editions and pages for the tests. Their times are minutes after the epoch.
import ./edition { Edition, Fallback }
import ./page { Outcome, Work }
import ./plan { PlannedPage }

pub fn minute(count: Int) -> Moment { Moment.epoch() + 1m * count }

pub fn at(cutoff: Int, pages: [Text]) -> Edition {
  Edition { cutoff: minute(cutoff), pages: copy pages }
}

pub fn bare(text: Str) -> PlannedPage { PlannedPage { text } }

pub fn covered(text: Str) -> PlannedPage {
  PlannedPage { text, fallback: Fallback { text: "standby", approved_by: "Ann" } }
}

// Editing puts the text in capitals, and pictures come back as they were.
pub fn good_outcome(work: Work) -> Outcome {
  match work {
    :edit_copy(text) => :edited(text, text.upper_ascii())
    :prepare_pictures(pictures) => :prepared(pictures, pictures)
    :proof(content) => :passed(content)
  }
}
