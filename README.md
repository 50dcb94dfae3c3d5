# Edition deadline page runner

A worker that moves newspaper pages through copy, picture and proof, and delivers each edition to
the printer at its cutoff. An incomplete page gives way to its approved fallback, and if it has
none, the edition is blocked and the desk is alerted. A page that finishes late goes in the next
edition. [SERVICES.md](SERVICES.md) has the two services' APIs, and [NOTES.md](NOTES.md) the finer
rules.

## Try it
Build it with `stet build`, which writes tmp/main. Then this prints an edition in 10 seconds, with
a fallback for the page that fails its proof.

```sh
python3 demo/services.py 8080 20 &
cat > tmp/plan.json <<END
{
  "editions": {
    "monday-city": {"cutoff": "$(date -u -d '+10 seconds' +%FT%TZ)", "pages": ["front", "sport"]}
  },
  "pages": {
    "front": {"text": "Storm hits the coast", "pictures": ["pier"], "urgent": true},
    "sport": {
      "text": "A report with a typo",
      "fallback": {"text": "Season preview", "pictures": ["team"], "approved_by": "Ann"}
    }
  }
}
END
tmp/main submit tmp/desk tmp/plan.json
export PRODUCTION_URL=http://127.0.0.1:8080 PRINTER_URL=http://127.0.0.1:8080
timeout 15 tmp/main run tmp/desk
tmp/main status tmp/desk
```

An edition's name can only be used once, so remove tmp/desk before you try it again.

## Commands
| Command | What it does |
|-|-|
| `submit DESK PLAN` | Replaces the plan that's kept in the folder DESK, whether or not the worker is running. To replace a page, change it and submit the whole plan again. |
| `run DESK` | Works until SIGTERM, SIGHUP or Ctrl-C. `--jobs` is how many production calls it makes at once (8), and `--timeout` is how long each call may take (20s). |
| `status DESK` | Shows where each edition and page stands. |

`run` needs `PRODUCTION_URL` and `PRINTER_URL`, and sends `PRODUCTION_TOKEN` and `PRINTER_TOKEN` if
they're set. It prints its progress and its alerts, and adds the alerts to DESK/alerts.log. A
command exits with 0 if it worked or was stopped cleanly, 1 if it failed, and 2 for a wrong command
line.

## Which call goes first
`--jobs` is the number of places for production calls. A call is *ready* if it's needed, isn't under
way and isn't waiting for its retry. A free place goes to the first ready call in this order,
however often that call has failed, and no place stays empty while a call is ready.

1. Pages with the nearest cutoff go first, and pages that no open edition lists go last.
2. Among those, pages with no approved fallback come first, since they can block the edition.
3. Then come the `urgent` ones.
4. Then the order of the plan's `pages` decides, with a page's copy before its picture.

One exception keeps stuck pages from shutting out the rest. A call is *troubled* once it has failed
three times in a row. While an untroubled call is ready, no troubled call starts if troubled calls
already hold half of the places, rounded down. With `--jobs 1` they take turns instead: while an
untroubled call is ready, no troubled call starts straight after a troubled one.

Among troubled calls only the order counts, so stuck pages can still keep out a later page whose
calls became troubled in an outage. Restarting the worker clears that.

Deliveries take no place, and never wait for one.

## How we know it works
Proved, of the rules in src/page, edition, paper and schedule:
- A page is complete only once a proof has passed its exact edited text and prepared pictures. A
  changed draft is incomplete again, and an answer about other text or pictures changes nothing.
- A frozen edition has each of its pages in order: the complete page, or else its approved fallback.
  An edition is blocked exactly when some page has neither.
- An edition doesn't close early. Work or a plan that arrives at or after its cutoff can't get into
  it, and from then on only the printer's answer changes it.
- A cutoff throws no page away, and nor does a plan that lists the page unchanged.
- Blocking an edition records an alert, which is kept until the worker marks it as announced.
- A delivery is only scheduled with an edition's frozen contents, and not once the printer's answer
  is recorded.
- Production calls never hold more places than there are, and no place is left empty while a call is
  ready.
- Given the ready calls in order, and which of them are troubled, a free place goes to the first,
  apart from the exception above, which is always applied.

Only tested, mostly by running the real program against fake services, with lost answers, kills,
power cuts and a failing disk: that the worker follows those rules and saves their results, that
alerts reach the log, that every frozen edition is delivered, reading the plan, the HTTP calls,
retries and timeouts, putting the calls in order, and keeping track of which are ready or troubled
and whose turn came last. test/night.py runs the built program on 120 pages of 20 KB.

**That no edition is printed twice also depends on the printing service,** which has to print each
name once. It's tested that every repeat has the same name and the same bytes.
