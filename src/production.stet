// The production service, which does the work of each stage. SERVICES.md has its API.
import json { Json }
import web
import ./page { Content, Outcome, Work }
import ./service { Setback }

pub data Production { api: web.Client }

data CopyRequest is Json { page: Text, text: Text }
data EditedCopy is Json { text: Text }
data PictureRequest is Json { page: Text, pictures: List<Text> }
data PreparedPictures is Json { pictures: List<Text> }
data ProofRequest is Json { page: Text, text: Text, pictures: List<Text> }
data PassedProof is Json { text: Text, pictures: List<Text> }

pub fn Production.perform(self, page: Str, work: Work) -> Outcome {
  claim if succeeds { result.work() == work }
  claim if succeeds { service.ask returned _ }

  // A proof passes only if the service accepted it, and named this very text and these pictures.
  claim if succeeds and result is :passed(content) {
    any service.ask<PassedProof>(_, _, _, _) returned answer {
      answer is :accepted(checked)
        and checked.text == content.text
        and checked.pictures == content.pictures
    }
  }

  match work {
    :edit_copy(text) => @edit_copy(page, text)
    :prepare_pictures(pictures) => @prepare_pictures(page, pictures)
    :proof(content) => @check_proof(page, content)
  }
}

fn Production.edit_copy(self, page: Str, text: Str) -> Outcome {
  body = json.encode(CopyRequest { page, text })
  match service.ask<EditedCopy>(@api, "POST", "/copy", body) {
    :accepted(edited) => :edited(text, edited.text)
    :refused(reason) => :rejected(:edit_copy(text), reason)
  }
}

fn Production.prepare_pictures(self, page: Str, pictures: List<Text>) -> Outcome {
  body = json.encode(PictureRequest { page, pictures })
  match service.ask<PreparedPictures>(@api, "POST", "/picture", body) {
    :accepted(ready) if ready.pictures.size == pictures.size => :prepared(pictures, ready.pictures)
    :accepted(_) => fail Setback { reason: "the wrong number of pictures" }
    :refused(reason) => :rejected(:prepare_pictures(pictures), reason)
  }
}

// The service says what it checked, so a cached or mixed-up answer can't pass another version.
fn Production.check_proof(self, page: Str, content: Content) -> Outcome {
  body = json.encode(ProofRequest { page, text: content.text, pictures: content.pictures })
  match service.ask<PassedProof>(@api, "POST", "/proof", body) {
    :accepted(checked) if checked.text == content.text and checked.pictures == content.pictures =>
      :passed(content)
    :accepted(_) => fail Setback { reason: "a proof of other text or pictures" }
    :refused(reason) => :rejected(:proof(content), reason)
  }
}
