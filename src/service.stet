// What the two services have in common: how a call is made, and how it's refused or fails.
import json { Json }
import web

// A service can't put the worker off for longer than this, since a cutoff may be near.
const longest_retry_after = 1m

// A call that got no usable answer. Every call is safe to make again.
pub data Setback { reason: Text, retry_after: Duration = 0s }

// A refusal is final, so the same request would be refused again.
pub type Answer<T> = accepted(T) | refused(reason: Text)

data Refusal is Json { reason: Text }

// Makes one attempt, within the client's time limit. Retries are the worker's job, so that a call
// that's waiting for one doesn't hold a place that another page could use.
pub fn ask<T: Json + Owned>(api: web.Client, method: Str, path: Url, body: Str) -> Answer<T> {
  claim before web.Client.send(to, _, request) {
    to.timeout == api.timeout and request.method == method and request.body == :json(body)
  }

  claim web.Client.send.calls.size == 1

  // Only the statuses in SERVICES.md settle a call. Anything else is a setback, and is tried again.
  claim if succeeds {
    any web.Client.send(_, _, _) returned answer {
      answer is :response(response)
        and if result is :accepted(_) {
          response.status is 200 | 201
        } else {
          response.status is 409 | 422
        }
    }
  }

  sent = api.send(path, web.Request { method, body: :json(body), effect: :repeatable })
  :response(response) = sent else fail Setback { reason: sent.describe() }

  // Without its reason, the status may be a proxy's, and isn't taken as final.
  if response.status is 409 | 422 and decode<Refusal>(response.body) is some(refusal) {
    return :refused(refusal.reason)
  }

  if response.status is not 200 | 201 {
    retry_after = response.retry_after(Clock.now(), longest_retry_after) else 0s
    fail Setback { reason: "status {response.status}", retry_after }
  }

  :accepted(decode<T>(response.body) else fail Setback { reason: "an unreadable answer" })
}

fn decode<T: Json + Owned>(body: [u8]) -> T? { json.try_decode<T>(try body.utf8()) }
