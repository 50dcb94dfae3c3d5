const content = Content { text: "Storm", pictures: ["pier"] }

fn answered_with(work: Work, status: u16, body: Str) -> Outcome {
  var http = web.FakeHttp { replies: [web.reply(status, body)] }
  production = Production { api: web.Client { site: web.site("https://production.example") } }
  with Http = edit http { production.perform("front", work) }
}

test "each stage's answer is tied to the work that was sent" {
  expect answered_with(:edit_copy("storm"), 200, `{"text": "Storm"}`) == :edited("storm", "Storm")
  expect answered_with(:prepare_pictures(["a"]), 200, `{"pictures": ["b"]}`)
    == :prepared(["a"], ["b"])
  expect answered_with(:proof(content), 200, `{"text": "Storm", "pictures": ["pier"]}`)
    == :passed(content)
  expect answered_with(:proof(content), 422, `{"reason": "typo"}`)
    == :rejected(:proof(content), "typo")
}

test "a proof of anything else, or an answer that isn't the service's, is a setback" {
  (status, body) = each(
    (200, `{"text": "Flood", "pictures": ["pier"]}`),
    (200, `{"text": "Storm", "pictures": []}`),
    (200, "<html>"),
    (202, `{"text": "Storm", "pictures": ["pier"]}`),
    (422, "<html>"),
    (503, `{"reason": "restarting"}`),
  )
  expect answered_with(:proof(content), u16(status), body) fails Setback { .. }
}

test "a picture can't go missing" {
  expect answered_with(:prepare_pictures(["a", "b"]), 200, `{"pictures": ["a"]}`) fails Setback {
    reason: "the wrong number of pictures",
    ..,
  }
}

test "a refused copy or picture is a rejection of that work" {
  work: Work = each(:edit_copy("storm"), :prepare_pictures(["a"]))
  expect answered_with(work, each(409, 422), `{"reason": "no"}`) == :rejected(work, "no")
}
