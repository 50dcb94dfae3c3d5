# Edition deadline page runner

This is a command for a newspaper's production desk to leave running overnight, so that each edition
goes to print on time.

The desk submits a *plan*, which lists the pages and the *editions*, or print runs, that carry them.
The *worker* then has a production service edit each page's text (*copy*), prepare its images
(*picture*) and check both (*proof*). A page that has passed its proof is *complete*. At an
edition's *cutoff*, the worker delivers it to a printing service. An incomplete page is replaced by
its *fallback*, a standby version that an editor has approved. If it has none, the edition is
*blocked* and the desk is alerted. A page that finishes late goes in the next edition.

[SERVICES.md](SERVICES.md) has the two services' APIs, and [NOTES.md](NOTES.md) has the finer rules.
[How we know it works](#how-we-know-it-works) says what's proved and what's only tested.

## Try it
Run this from the top of the project, on Linux with Python 3. It builds the program, starts
stand-ins for both services, and runs the worker for 15 seconds, through a cutoff.

```sh
stet build
python3 demo/services.py 8080 60 &
until python3 -c 'import socket; socket.create_connection(("127.0.0.1", 8080))' 2> /dev/null
do sleep 0.1; done  # Wait for the services to start.

cat > tmp/plan.json <<END
{
  "editions": {
    "monday-city": {"cutoff": "$(date -u -d '+10 seconds' +%FT%TZ)", "pages": ["front", "sport"]}
  },
  "pages": {
    "front": {"text": "Storm hits the coast", "pictures": ["pier"], "urgent": true},
    "sport": {
      "text": "A report with a typo",
      "fallback": {"text": "Season preview", "pictures": ["team"], "approved_by": "Ann"}
    }
  }
}
END
rm -rf tmp/desk  # A folder only lets an edition's name be used once.
tmp/main submit tmp/desk tmp/plan.json
export PRODUCTION_URL=http://127.0.0.1:8080 PRINTER_URL=http://127.0.0.1:8080
timeout --preserve-status 15 tmp/main run tmp/desk
tmp/main status tmp/desk
kill $!
```

`submit` warns that the edition would be blocked, since no work has been done yet. The worker then
completes the front page. The sport page fails its proof, so the desk is alerted and its fallback is
printed. At the end, `status` says:

    edition monday-city: printed, with the fallback for sport
    page front: complete
    page sport: copy done, picture done, proof REJECTED "there's a typo", fallback approved

## The plan
A plan is a JSON object with two fields, `editions` and `pages`. Both are needed, and each is an
object that maps names to entries, and may be empty. A name is made of ASCII letters, digits, `-`
and `_`. A plan with any field that isn't listed here is refused.

| Entry | Field | Needed | What it holds |
|-|-|-|-|
| Edition | `cutoff` | Yes | This is when its contents freeze, as in `2027-03-01T23:00:00Z` or `2027-03-02T00:00:00+01:00`. |
| | `pages` | Yes | This lists its pages' names in print order. There must be at least one, all from the plan's `pages`, and none twice. |
| | `last_call` | No | This is when the desk is warned of incomplete pages. See [Last call](#last-call). |
| Page | `text` | Yes | This is the text to edit. |
| | `pictures` | No | This lists the ids of its images in the production service. There are none by default. |
| | `urgent` | No | If this is `true`, the page goes ahead of others that are otherwise as pressing. |
| | `fallback` | No | This is its standby version, with the three fields below. |
| Fallback | `text` | Yes | This is printed as it stands, without going through the stages. |
| | `pictures` | No | This lists the ids of its images. There are none by default. |
| | `approved_by` | No | This names the editor who approved it, and is taken on trust. It can't be blank. Without it, the fallback is never printed. |

## Commands
| Command | What it does |
|-|-|
| `submit DESK PLAN` | Replaces the plan that's kept in the folder DESK, whether or not the worker is running. To replace a page, change it and submit the whole plan again. `--dry-run` and `--force` are described below. |
| `run DESK` | Works until SIGTERM, SIGHUP or Ctrl-C. `--jobs` is how many production calls it makes at once (8), and `--timeout` is how long each call may take (20s). |
| `status DESK` | Shows where each edition and page stands, and changes nothing. What it says a cutoff did is final, so at a cutoff it waits for a save that's under way. After 10 s it gives up, and says that the state is busy. |
| `outlook DESK` | Shows each open edition's outlook, nearest cutoff first, with ties in the plan's order. |
| `resend DESK EDITION` | Puts an edition that the printer refused back to waiting for the printer. |

`run` needs `PRODUCTION_URL` and `PRINTER_URL`, and sends `PRODUCTION_TOKEN` and `PRINTER_TOKEN` if
they're set. It prints its progress and its alerts, and adds the alerts to DESK/alerts.log. A
command exits with 0 if it worked or was stopped cleanly, 1 if it failed, and 2 for a wrong command
line. If a stop leaves half a line in output that's paused, it exits with 101.

Folders from before there were last calls or `resend` go on working, but an older program can't read
what this one saves. So restart the worker with this one before you use its `submit` or `resend`.

## How large a paper it can take
The worker slows down sharply beyond a few hundred pages, because it saves the whole paper each time
that answers come. These times are for pages of 20 KB, the default `--jobs` and services that answer
at once.

| Pages | Time to proof them all |
|-|-|
| 120 | They took under 3 s. |
| 400 | They took 14 to 25 s, and the worker wrote 4.9 GB. |
| 2,000 | Only 1,238 were proofed in 180 s. |

A higher `--jobs` helps if the service can take it, since each save then covers more answers. With
`--jobs 200`, the 2,000 pages took about 20 s.

## Sending a refused edition again
Once the printer's trouble is mended, `resend desk city` prints `edition city will be sent again`.
It calls no service itself. A running worker sends the edition within about a second, and a stopped
one when it's next started, under the same name and with the pages that it had at cutoff. From then
on it's a delivery like any other. Each further refusal alerts the desk, which may resend again.

Otherwise `resend` says why not, exits with 1, and changes and creates nothing:

    there is no edition named town
    only a refused edition can be sent again, and edition city is open
    edition city can't be sent again, since an older program didn't keep its pages

The first is also for a canceled edition. The second ends in `open`, `blocked`, `printed` or
`waiting for the printer`. The third is for an edition that was refused before there was `resend`,
which needs a new edition in its place.

A refused edition's pages stay in the folder's saved state until it's printed.

## The outlook
From best to worst, a page is *complete*, *covered* by an approved fallback, or *missing*. An open
edition's *outlook* is what its cutoff would do if it came now. It has three forms, best first, with
pages in print order:

    edition city would print, with no fallbacks
    edition city would print, with the fallback for sport, travel
    edition city would be blocked: no complete page or approved fallback for front, arts

An accepted `submit` prints `edition NAME is canceled` for each open edition that it drops, in the
order that `outlook` had them, and then the new outlooks. `submit --dry-run` prints and exits as
that `submit` would, but changes and creates nothing.

## Last call
An edition may have a `"last_call"`, written like its cutoff. It has to be before the cutoff, and
may be in the past. Changing or dropping a closed edition's last call doesn't count as changing the
edition.

From its last call until its cutoff, an open edition is *closing*. One with no last call never is.

The desk gets an alert, `last call: ` and then the outlook:
- when an edition starts closing, by the clock or by a plan, with any page that isn't complete;
- when a plan keeps it closing, and makes one of its pages worse or adds an incomplete page to it.
  That's one alert for the edition, however many pages changed.

Neither a clean restart nor the same plan again repeats an alert. A last call that's moved into the
future counts afresh when it comes. If the worker was down at last call, and is back before the
cutoff, it alerts then.

When a closing edition's outlook moves to a better form, and no alert says so, the worker prints the
same kind of line as progress.

### The guard
`submit` refuses a plan if it would cancel a closing edition, or give it a missing page that wasn't
one of its missing pages before:

    edition city is closing, and this plan would cancel it (use --force)
    edition city is closing, and this plan would leave it without front, arts (use --force)

The message names the first such edition in the order that `outlook` had them, and just its newly
missing pages. Every other refusal comes first. The last accepted plan decides what's closing, so
moving or dropping the last call in the same plan doesn't lift the guard. But a plan that drops a
last call does lift the guard for the next plan. `submit --force` lifts these two refusals and no
other. Canceling a closing edition then alerts the desk: `last call: edition city is canceled`.

## Which call goes first
`--jobs` is the number of places for production calls. A call is *ready* if it's needed, isn't under
way and isn't waiting for its retry. A free place goes to the first ready call in this order,
however often that call has failed, and no place stays empty while a call is ready.

1. Pages with the nearest cutoff go first, and pages that no open edition lists go last.
2. Among those, pages with no approved fallback come first, since they can block the edition.
3. Then come the `urgent` ones.
4. Then the order of the plan's `pages` decides, with a page's copy before its picture.

Two exceptions keep stuck pages from shutting out the rest. A call is *troubled* once it has failed
three times in a row.

**Troubled calls leave room for the others.** While an untroubled call is ready, no troubled call
starts if troubled calls already hold half of the places, rounded down. With `--jobs 1` they take
turns instead: while an untroubled call is ready, no troubled call starts straight after a troubled
one.

**Troubled calls take turns while they keep failing.**
- A production call that was troubled when it started, and fails again, earns one *spare turn*,
  unless it started on a spare turn itself.
- Whenever the order and the first exception would give a place to a troubled call, and there's a
  spare turn, one is spent. The place then goes to the ready troubled call whose last failure is the
  oldest. Ties go by the order.
- That call counts as troubled in the first exception. A place that's due to an untroubled call
  still goes to it.
- Spare turns belong to no page, and are kept until they're spent or the worker restarts. Once calls
  stop failing, no more than `--jobs` further calls start on them.

**A less pressing call gives way.** When no place is free, a ready untroubled call takes the place
of a less pressing one that has been under way for 5 s or more, within about a second.
- *Less pressing* means behind it by steps 1 to 3 of the order, and never by the plan's order alone.
- Ready calls take such places in the order, and the last in the order gives way first. The worker
  hangs up on it before the new call starts.
- Giving way isn't a failure. It prints nothing, earns no spare turn, leaves the call's failures as
  they were, and makes it ready again at once.

**A needless call is dropped.** Once a plan makes a production call needless, the worker hangs up on
it within about a second, and its place is free. If it fails first, that gives no line, alert or
spare turn. A call that the plan still needs carries on.

Deliveries take no place, never wait for one and never give way, and there's no limit on how many
run at once.

## How we know it works
In short, the program's decisions are proved, and carrying them out is only tested.

- **It's proved** that an edition freezes with just the proofed pages or approved fallbacks that it
  had at its cutoff, or else is blocked, and that nothing late gets into it. It's also proved that a
  cutoff does what the outlook said, that an unforced plan can't cancel a closing edition or give it
  a new missing page, and that calls are chosen in the order above.
- **It's only tested** that editions really reach the printer on time, that saves survive a crash,
  that alerts reach the desk, and that two workers can't share a folder. The same goes for all else
  that depends on time, the disk or the network.
- **It isn't guaranteed** by this program alone that no edition is printed twice. The printing
  service has to recognize a repeated delivery.

`stet prove --thorough` checks the proofs, and `stet test --thorough --scripts` runs the tests. The
rest of this section has the details.

### Proved
The *paper* is all that the folder keeps about pages and editions. A *change* to it is a plan, a
service's answer, a resend or time passing. The proofs cover what one change does to the paper, and
the alerts that it records there.

**Pages and editions** (src/page, edition, plan and paper).
- A page is complete only once a proof has passed its exact edited text and prepared pictures.
- An answer that a page needs is kept in its own stage, and changes no other page. One about other
  text or pictures changes no page.
- A plan that's accepted sets the open editions and the pages as it gives them, in its order of
  pages. New text drops the edited text and the proof, new pictures drop the prepared pictures and
  the proof, and all other work is kept.
- No plan is accepted if an edition is empty, lists a page twice or has a last call that isn't
  before its cutoff.
- A plan that has been read is refused as too late exactly when it changes a closed edition's cutoff
  or pages, or gives any other edition a cutoff that has passed.
- A refused plan changes nothing of the last plan.
- A frozen edition has each of its pages in order: the complete page, or else its approved fallback.
  An edition is blocked exactly when some page has neither.
- An edition doesn't close early, and only a plan moves or cancels it. Work or a plan that arrives
  at or after its cutoff can't get into it, and from then on only the printer's answer or a resend
  changes it.
- A refused edition stays refused until it's resent. Any refused edition can be resent, unless an
  older program threw its pages away, and no other edition can.
- A resend changes no page and no other edition. Like any change, it first records the cutoffs that
  have come. It neither gives a last call nor uses one up.
- However often an edition is refused and resent, it keeps the pages of its cutoff until it's
  printed. An answer to an earlier sending can't undo a resend.
- A cutoff throws no page away.
- Blocking an edition records an alert that names just the missing pages. A rejected stage and a
  refused edition record one too. Each is kept until the worker marks it as reported.

**Outlooks, last calls and the guard** (src/outlook, lineup, last_call, paper and main).
- With the same pages, a cutoff does what the outlook said: it's blocked by the same pages, or
  prints with the same fallbacks, in the same order.
- Unless it's forced, no accepted plan cancels a closing edition or gives it a new missing page. So
  one that would have printed still would.
- The guard's check objects to nothing else, and names just an edition's newly missing pages.
- Whenever "Last call" above promises an alert, any change but a resend records one for that
  edition.
- A dry run writes no file and makes no folder.

**Which calls are made** (src/schedule and dispatcher). The worker goes in *rounds*: it saves the
answers that have come, and then starts calls. These are about one round.
- The needed calls are exactly one delivery of each frozen edition, with its frozen contents, and
  one call for each waiting stage whose input is there. The printer's confirmation ends an edition's
  deliveries, and so does its refusal, until a resend. An incomplete page always needs a call,
  unless a stage rejected it.
- Only needed, ready calls start, and none is under way twice. A ready delivery always starts.
- Production calls never hold more places than there are, and no place is left empty while a call is
  ready.
- The free places go out in the order above, with its two exceptions, which are always applied.
- Calls give way as described above: only to more pressing, untroubled ones, only after 5 s, and in
  that order. That changes no call's failures, no spare turn and no delivery. Afterwards no ready,
  untroubled call is waiting behind a less pressing one that has had its 5 s.
- Only a failure earns a spare turn, as described above, and each call that starts on one uses it
  up. There are never more spare turns than places.
- A call that ends gives up its place. One that failed is ready again at its retry time, and its
  failures are counted for as long as it's needed.
- Before any call starts, every needless one loses its place. If one has failed, it isn't retried or
  reported, and earns no spare turn.

**The worker and the services** (src/worker, locked_folder, printer, production, service, store and
main).
- A round sends off just the calls that were chosen, once each, and chooses them from the paper as
  it was loaded or saved. Answers that are waiting to be saved are kept if the save fails.
- Before that, it asks to hang up on just the calls that lost their places.
- The loop that runs the rounds never writes to standard output, and adds to the log without
  waiting for its lock.
- No alert is marked as reported while lines are waiting for alerts.log, and those lines are kept
  until they're written.
- A delivery's body depends only on the frozen pages, and has each of them in order, word for word,
  with the editor's name on a fallback.
- Only a 200, 201, 409 or 422 settles a call. A proof passes only if the answer names the same text
  and pictures, and an edition counts as printed only if the answer names it.
- `resend` only says that an edition will be sent again once its save has reported success, and it
  calls no service.
- The saved format loses nothing: any paper that's written in it reads back the same.
- The compiler checks that files are only written by the store and the reporter, apart from the
  desk's folder and the worker's lock, and that every HTTP call goes through `service.ask`.

### Only tested
These steps lie right beside the proved rules, but are only tested:
- That a change reaches the disk, and that each alert gets its line and reaches the desk just once.
- That a good plan is accepted, and that `submit` gives the guard's refusal only when the guard's
  check objects.
- That a last-call alert has the right outlook, and that there are no other last-call alerts.
- That `--jobs` sets the number of places.

The proofs also stop at time, tasks, the disk and the network. These are tested, mostly by running
the real program against fake services, with lost answers, kills, power cuts and a failing disk:
- That rounds keep coming, that a call which was sent off runs without waiting for another, and
  that its answer comes back. So it's only tested that an edition really is delivered, and on time.
- That hanging up ends a call, and does so before another takes its place.
- That a healthy page gets its turn in the end, whatever failed before and however many are stuck.
- That the store applies each change whole, in its turn and at that turn's time, and that it lasts.
- That what `status` says a cutoff did is final, wherever a save is suspended or killed.
- Which notices are alerts, and that each is printed and logged, even if the log is locked for a
  while or the state is damaged.
- That a refused plan leaves the folder as it was and causes no alert, and that a dry run says what
  `submit` would.
- That a last call's alert comes on time, and just once through restarts and repeated plans.
- The wording and the order of outlooks, cancellations and last-call lines, which edition the guard
  names first, and when progress is printed. Most of these are compared with a model.
- That the worker never resends an edition by itself, that one which the desk resent is delivered
  through stops and crashes, and that each further refusal is one more alert.
- That a refused `resend` leaves the folder as it was, and which reason it gives.
- That a folder from before there were last calls or `resend` still works.
- That a locked log or paused output slows no page and holds up no edition.
- That only one worker works on a folder, even one that's replaced while a worker is running.
- Timeouts, the delays between retries, stops, their exit codes and restarts.
- Each request's address and token, the production requests' bodies, and that a good answer is
  accepted and read correctly.
- Reading the plan's JSON, what a refusal names, the rule for names, the command line and `status`.

The scripts in test/ run the built program, on real sockets and pipes. Among them, night.py takes
120 pages of 20 KB through a night, and last_call.py has 20 closing editions of 2,000 pages.

### Checked as it runs
A saved paper that breaks the rules on its types, such as a proof of other text, is refused as
damaged when it's read. Reading also refuses a blank `approved_by`. Damage that breaks no rule, such
as a changed letter in a fallback's text, isn't noticed.

### Not guaranteed
**That no edition is printed twice also depends on the printing service,** which has to print each
name once. It's tested that every repeat has the same name and the same bytes.

A worker that dies before it has saved a refusal sends that edition again when it's back, without a
`resend`, as it would if the answer had been lost. So does a second worker that's started on a copy
of the folder while that delivery is under way.

A folder that's restored from an older copy forgets what was printed since, and may report a printed
edition as blocked. Submitting that edition under a new name would print it twice.

`status` goes by the clock for a cutoff that isn't saved yet. If the clock is set back to before it,
and nothing has saved it meanwhile, that edition is open again. And `status` can't wait for an
older program's save.

A healthy page's turn can still come after its cutoff. A stuck call that's as pressing holds its
place for the whole of `--timeout`, and a troubled call takes no other's place.

Enough stalled deliveries can hold up a cutoff. Each holds a file open, and only 64 are kept spare.
If the printer stalls with more editions waiting than there are files left, the worker can't open
its state until some time out. That takes a low `ulimit -Hn` or a `--jobs` near it, such as 300
editions with a limit of 256.

## Finding your way in the code
| Where | What's there |
|-|-|
| src/main | It reads the command line, and runs each command. |
| src/paper | `Paper.apply` makes every change to the paper. It builds on page, edition, plan, lineup, outlook, last_call and notice. None of these does any input or output. |
| src/store and locked_folder | They read and save the paper, and keep a second worker out of its folder. |
| src/schedule and dispatcher | The first lists the needed calls in order, and the second chooses which start. |
| src/worker | It runs the rounds. It hangs up through switchboard, and tells the desk through reporter. |
| src/production, printer and service | They call the two services. |
| src/status | It words the reports of `status`, `outlook` and `submit`. |
| src/scenes/ | These tests run the whole program on a simulated machine, with a file for each subject. They share the helpers in src/desk.tests, plan_text.tests and fakes.tests. |
| test/ | Each script says at its top what it tests. The Python ones share harness.py. |
