import ./page { Content }

fn answered_with(status: u16, body: Str) -> Receipt {
  var http = web.FakeHttp { replies: [web.reply(status, body)] }
  printer = Printer { api: web.Client { site: web.site("https://printer.example") } }
  with Http = edit http { printer.deliver("first", []) }
}

test "an edition counts as printed only when the service confirms it by name" {
  expect answered_with(each(200, 201), `{"edition": "first"}`) == :printed
  expect answered_with(200, each(`{"edition": "second"}`, "")) fails Setback { .. }
  expect answered_with(409, `{"reason": "other pages"}`) == :refused("other pages")
  expect answered_with(401, `{"reason": "bad token"}`) fails Setback { reason: "status 401", .. }
}

test "the request is the one in SERVICES.md, with a fallback's own pictures and its editor" {
  sheets = [
    Sheet {
      page: "sport",
      content: Content { text: "Preview", pictures: ["team"] },
      source: :fallback("Ann"),
    },
    Sheet {
      page: "front",
      content: Content { text: "Storm", pictures: ["pier", "map"] },
      source: :proofed,
    },
  ]

  // An upgrade mustn't change these bytes either, since it may repeat an earlier run's delivery.
  expect request_body(sheets)
    == `{"pages":[{"name":"sport","text":"Preview","pictures":["team"],"fallback_approved_by":"Ann"},`
      + `{"name":"front","text":"Storm","pictures":["pier","map"]}]}`
}
