// The printing service. SERVICES.md has its API.
import json { Json }
import web
import ./edition { Sheet }
import ./paper { Receipt }
import ./service { Setback }

pub data Printer { api: web.Client }

data PrintedPage { name: Text, text: Text, pictures: List<Text>, fallback_approved_by: Text? }
data PrintRequest is Json { pages: List<PrintedPage> }
data Confirmation is Json { edition: Text }

fn printed_page(sheet: Sheet) -> PrintedPage {
  PrintedPage {
    name: sheet.page,
    text: sheet.content.text,
    pictures: sheet.content.pictures,
    fallback_approved_by: if sheet.source is :fallback(editor) { editor } else { none },
  }
}

// The service prints each name once, so an attempt whose answer was lost can be repeated. Nothing
// in the request may vary from one attempt to the next, or it would be refused as a conflict.
pub fn Printer.deliver(self, name: Str, sheets: [Sheet]) -> Receipt {
  body = json.encode(PrintRequest { pages: sheets.map(printed_page) })
  match service.ask<Confirmation>(@api, "PUT", "/editions/{name}", body) {
    :accepted(confirmation) if confirmation.edition == name => :printed
    :accepted(_) => fail Setback { reason: "a confirmation of another edition" }
    :refused(reason) => :refused(reason)
  }
}
