# The two services
Requests and answers are JSON, of up to 16 MiB for an answer. If the worker has a token for a
service, it sends it as `Authorization: Bearer`.

- **200 or 201**, with the body below, means that the work is done.
- **409 or 422**, with `{"reason": "…"}`, is a refusal, and isn't retried. The desk is alerted.
- **Anything else**, or no answer in time, is tried again. `Retry-After` is followed for up to a
  minute. So every request has to be safe to repeat.

## Production
A picture is the id of an image that this service holds. An id must always mean the same image, so
a changed image gets a new id.

| Request | Body | Answer |
|-|-|-|
| `POST /copy` | `{"page", "text"}` | `{"text"}`, as edited |
| `POST /picture` | `{"page", "pictures"}` | `{"pictures"}`, as prepared, one for each |
| `POST /proof` | `{"page", "text", "pictures"}` | `{"text", "pictures"}`, exactly as checked |

A page that fails its proof is a refusal.

## Printing
| Request | Body | Answer |
|-|-|-|
| `PUT /editions/NAME` | `{"pages": [{"name", "text", "pictures"}]}` | `{"edition": NAME}` |

The pages are in print order, and a fallback also has `"fallback_approved_by"`.

**The service must print each NAME once,** and remember it for good. It confirms a repeat with the
same body without printing again, and refuses one with another body with 409. A worker whose answer
was lost can't know whether the edition was printed, so it depends on this.

A refusal mustn't use up the NAME, since the desk may `resend` the edition, with the same body.
