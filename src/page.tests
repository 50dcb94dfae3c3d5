const draft = Content { text: "storm", pictures: ["pier"] }
const final = Content { text: "Storm", pictures: ["pier-cmyk"] }

fn ready_for_proof() -> Page {
  var page = Page.new(draft)
  expect page.record(:prepared(draft.pictures, final.pictures))
  expect page.record(:edited(draft.text, final.text))
  page
}

test "copy and picture come first, and the page is complete once their results pass proof" {
  expect Page.new(draft).needed_work() == [:edit_copy("storm"), :prepare_pictures(["pier"])]

  var page = ready_for_proof()
  expect page.needed_work() == [:proof(final)] and page.finished() is none
  expect page.record(:passed(final))
  expect page.needed_work().is_empty() and page.finished() == final
}

test "a proof of other text or other pictures doesn't count" {
  var page = ready_for_proof()
  checked = each(
    Content { ..final, text: "Storm " },
    Content { ..final, pictures: [] },
    Content { ..final, pictures: ["pier-cmyk", "pier-cmyk"] },
  )
  expect not page.record(:passed(checked))
  expect page.finished() is none
}

test "new text needs copy and proof again, and keeps the prepared pictures" {
  var page = ready_for_proof()
  expect page.record(:passed(final))
  page.revise(draft)
  expect page.finished() == final

  page.revise(Content { ..draft, text: "flood" })
  expect page.finished() is none and page.needed_work() == [:edit_copy("flood")]
  expect not page.record(:edited("storm", "Storm"))
  expect page.record(:edited("flood", "Flood"))
  expect not page.record(:passed(final))
  expect page.needed_work() == [:proof(Content { ..final, text: "Flood" })]
}

test "rejected work isn't sent again until the draft changes" {
  var page = ready_for_proof()
  expect page.record(:rejected(:proof(final), "wrong caption"))
  expect page.needed_work().is_empty() and page.finished() is none

  page.revise(Content { ..draft, pictures: ["harbour"] })
  expect page.needed_work() == [:prepare_pictures(["harbour"])]
}

test "a rejected copy or picture holds up the proof, and runs again only when its input changes" {
  var page = Page.new(draft)
  expect page.record(:rejected(:prepare_pictures(draft.pictures), "too dark"))
  expect page.needed_work() == [:edit_copy("storm")]
  expect page.record(:rejected(:edit_copy(draft.text), "too long"))
  expect page.needed_work().is_empty()

  page.revise(Content { ..draft, text: "flood" })
  expect page.needed_work() == [:edit_copy("flood")] and page.pictures == :rejected("too dark")
}
