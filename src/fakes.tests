// The two services, as SERVICES.md describes them. The printer also checks the rules on each call.
import json { Json }
import server/scenarios { FakeResponse, PeerRequest, Peers }

data Sent is Json { text: Text = "", pictures: List<Text> = [] }
data SentPage { name: Text, text: Text, pictures: List<Text>, fallback_approved_by: Text? }
data SentEdition is Json { pages: List<SentPage> }

pub shared type Newsroom {
  // The stage and the page of each call, in order, such as "copy front".
  pub stage_calls: List<Text> = [],
  // The text of each page of each print run.
  pub print_runs: Map<Text, List<Text>> = Map(),
  pub delivery_count: Int = 0,
  pub first_bodies: Map<Text, Text> = Map(),
  pub proofed: List<(Text, Text, List<Text>)> = [],
  // A production call that starts before this is answered with 503 at once, whatever its page.
  pub unavailable_until: Moment = Moment.epoch(),
  // A production call that starts before this is never answered, and nor is one for a stuck page.
  pub hangs_until: Moment = Moment.epoch(),
  pub stuck_pages: List<Text> = [],
  pub answer_delay: Duration = 0s,
  // The printer answers its next deliveries with these, and doesn't print them.
  pub printer_failures: List<FakeResponse> = [],
}

pub fn refusing(reason: Str) -> FakeResponse {
  FakeResponse { status: 422, body: json.object().put("reason", reason).finish() }
}

pub fn slowly_refusing(reason: Str) -> FakeResponse {
  FakeResponse { ..refusing(reason), delay_ms: 500 }
}

pub Newsroom is Peers {
  fn respond(edit self, request: PeerRequest) -> FakeResponse {
    if request.header("authorization") != "Bearer {request.peer}-token" {
      return FakeResponse { status: 401 }
    }

    match (request.peer[..], request.route[..]) {
      ("production", ["POST", stage]) => @work(stage, request)
      ("printer", ["PUT", "editions", name]) => @print(name, request.body)
      else => FakeResponse { status: 404 }
    }
  }
}

// Text with "slow" in it takes 15 s at copy and again at proof, and text with "typo" fails proof.
// Text with "stall" in it is never answered, and text with "crash" gets 503 after 2 s.
fn Newsroom.work(edit self, stage: Str, request: PeerRequest) -> FakeResponse {
  page = request.text_at("page")
  var sent = json.try_decode<Sent>(request.body) else return FakeResponse { status: 400 }
  @stage_calls.push("{stage} {page}")
  if request.at < @unavailable_until { return FakeResponse { status: 503 } }
  if sent.text.contains("crash") { return FakeResponse { status: 503, delay_ms: 2000 } }
  if request.at < @hangs_until or @stuck_pages.has(page) or sent.text.contains("stall") {
    return FakeResponse { status: 0, delay_ms: 24h.ms() }
  }

  match stage {
    "copy" => sent.text = sent.text.upper_ascii()
    "picture" => sent.pictures = sent.pictures.map(picture => "{picture}-cmyk")
    "proof" if sent.text.contains("TYPO") => return refusing("a typo")
    "proof" => @proofed.push((page, sent.text, sent.pictures))
    else => return FakeResponse { status: 404 }
  }

  FakeResponse {
    body: json.encode(sent),
    delay_ms: if sent.text.contains("SLOW") { 15_000 } else { @answer_delay.ms() },
  }
}

fn Newsroom.print(edit self, name: Str, body: Str) -> FakeResponse {
  sent = json.try_decode<SentEdition>(body) else return FakeResponse { status: 400 }
  for page in sent.pages {
    if page.fallback_approved_by is some(editor) {
      expect (page.text, editor) == ("standby", "Ann")
    } else {
      expect @proofed.has((page.name, page.text, page.pictures))
    }
  }

  // A repeat is the same to the byte, so the service can always tell that it is one.
  expect @first_bodies.get_or_insert(name, body) == body
  @delivery_count += 1
  if not @printer_failures.is_empty() { return @printer_failures.remove(0) }
  @print_runs[name] = sent.pages.map(page => page.text)
  FakeResponse { status: 201, body: json.object().put("edition", name).finish() }
}
