// The printing service. SERVICES.md has its API.
import json { Json }
import web
import ./edition { Sheet }
import ./paper { Receipt }
import ./service { Setback }

pub data Printer { api: web.Client }

data PrintedPage { name: Text, text: Text, pictures: List<Text>, fallback_approved_by: Text? }
data PrintRequest is Json { pages: List<PrintedPage> }
data Confirmation is Json { edition: Text }

fn printed_page(sheet: Sheet) -> PrintedPage {
  PrintedPage {
    name: sheet.page,
    text: sheet.content.text,
    pictures: sheet.content.pictures,
    fallback_approved_by: if sheet.source is :fallback(editor) { editor } else { none },
  }
}

fn request_body(sheets: [Sheet]) -> Text {
  // The printer reads each sheet in order, word for word, with the editor's name on a fallback.
  claim json.try_decode<PrintRequest>(result) is some(request)
    and request.pages.size == sheets.size
    and every at, sent in request.pages {
      sent.name == sheets[at].page
        and sent.text == sheets[at].content.text
        and sent.pictures == sheets[at].content.pictures
        and match sheets[at].source {
          :proofed => sent.fallback_approved_by is none
          :fallback(editor) => sent.fallback_approved_by == editor
        }
    }

  json.encode(PrintRequest { pages: sheets.map(printed_page) })
}

// The service prints each name once, so an attempt whose answer was lost can be repeated. Nothing
// in the request may vary from one attempt to the next, or it would be refused as a conflict.
pub fn Printer.deliver(self, name: Str, sheets: [Sheet]) -> Receipt {
  // The body depends on nothing but the sheets.
  claim before service.ask(_, method, _, sent) { method == "PUT" and sent == request_body(sheets) }

  // A setback is never taken for a refusal, which would end the deliveries.
  claim if succeeds and result is :refused(reason) {
    any service.ask<Confirmation>(_, _, _, _) returned answer {
      answer is :refused(given) and given == reason
    }
  }

  // An edition counts as printed only once the service has confirmed it by name.
  claim if succeeds and result is :printed {
    any service.ask<Confirmation>(_, _, _, _) returned answer {
      answer is :accepted(confirmation) and confirmation.edition == name
    }
  }

  body = request_body(sheets)
  match service.ask<Confirmation>(@api, "PUT", "/editions/{name}", body) {
    :accepted(confirmation) if confirmation.edition == name => :printed
    :accepted(_) => fail Setback { reason: "a confirmation of another edition" }
    :refused(reason) => :refused(reason)
  }
}
