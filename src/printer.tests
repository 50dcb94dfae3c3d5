fn answered_with(status: u16, body: Str) -> Receipt {
  var http = web.FakeHttp { replies: [web.reply(status, body)] }
  printer = Printer { api: web.Client { site: web.site("https://printer.example") } }
  with Http = edit http { printer.deliver("first", []) }
}

test "an edition counts as printed only when the service confirms it by name" {
  expect answered_with(each(200, 201), `{"edition": "first"}`) == :printed
  expect answered_with(200, each(`{"edition": "second"}`, "")) fails Setback { .. }
  expect answered_with(409, `{"reason": "other pages"}`) == :refused("other pages")
  expect answered_with(401, `{"reason": "bad token"}`) fails Setback { reason: "status 401", .. }
}
