# Notes

## Rules that must always hold
1. No edition is printed twice, whatever is retried, stopped or restarted.
2. Nothing that finishes or is submitted at or after an edition's cutoff changes that edition. A
   replacement that finishes late isn't lost, and goes in the next edition.
3. A page that's complete at cutoff is printed, as the exact text and pictures that passed proof.
   One that isn't is printed as its approved fallback. If it has none, the whole edition is blocked,
   and the desk is alerted.
4. A call that fails or stalls is tried again, and never holds up a cutoff or a delivery. The one
   exception is if so many deliveries stall that they use up the open files, since there's no limit
   on how many run at once, and none is hung up on before its timeout.
5. Earlier failures never cost a pressing page its turn for good, nor let pages that always stall
   shut out healthy ones. No needless or less pressing call keeps an untroubled one waiting beyond
   about 6 s.
6. No more production calls run at once than `--jobs` allows, and once calls stop failing, no more
   than that many further calls start on spare turns.
7. What the desk is told of a cutoff is true. If no page or plan changes after an outlook, the
   cutoff does just what it said, and what `status` says a cutoff did, fallbacks included, is what
   it did.
8. Without `--force`, no plan cancels a closing edition, or blocks one that would have printed.
9. A dry run or a refused plan changes nothing, and causes no alert.
10. Once its refusal is saved, an edition is sent again only when the desk asks. It's then sent
    until the printer confirms or refuses it, through any stop and restart. That `resend` changes no
    other edition, no page and no last-call line.
11. Only one worker works on a folder at a time.

## Other rules
### Pages and editions
- Copy and picture run side by side. A stage counts from the moment that its answer is saved, and
  one that was rejected runs again only when its input changes.
- If a page was complete but its replacement isn't at cutoff, the fallback prints. The older version
  never comes back by itself.
- "The next edition" is the next one that carries the page. A late page stays in the editions after
  that too, until the desk replaces it.
- A blocked edition stays blocked. The desk submits a new edition, with a new name.
- An edition is sent within about a second of its cutoff. If the worker or the printer was down
  then, it's still printed, however late. One that's being retried can be printed after a later one.

### Plans
- A plan may leave out closed editions. An open edition that it leaves out is canceled, and a page
  that it leaves out is dropped with its work. Of two submissions, the later one wins.
- A last call has to be before its cutoff even in a closed edition. That's checked with the plan's
  own mistakes, so before any cutoff is compared with the clock.
- A refusal names the page or the edition that's wrong, as in `"pages.sport.text": is needed`. In
  such a path, a name that breaks the rule is shown as `*`. Of pages that an edition lists twice,
  it names the first to come a second time. A syntax error gives only its position.
- A refused plan doesn't create the desk's folder. A dry run only reads, so it can't tell that a
  save would fail or find the state busy.

### The desk's commands
- A `submit` or a `resend` that has waited 10 s for another command's change gives up, and says that
  the state is busy. `status` only waits if a cutoff has come that isn't saved yet, and needs no
  right to write. `outlook` never waits.
- A `submit` or a `resend` that can't print its lines exits with 1, and says that the plan was
  accepted or that the edition will be sent again. If the disk fails while a `resend` saves, it
  exits with 1, and `status` shows whether it counted.
- An edition can be resent even if the plan now leaves it out. Its failures are counted afresh, and
  the worker prints no line for the `resend` itself. Until the worker has saved a refusal, that
  edition is still waiting for the printer.

### Last calls
- Each last-call line has the outlook from when its cause happened. A plan that's accepted while the
  worker is down comes after any last call that has passed, and the worker gives the lines of both
  when it's back, even after the cutoff. Without such a plan, a worker that missed both the last
  call and the cutoff reports only the cutoff.
- Last-call lines with one cause come in the order of `submit`'s output. A progress line needs the
  edition to be closing both before and after the change.
- A plan that drops a last call, or moves it into the future, gives no alert for that edition, even
  if it's forced. Moving it to another time in the past keeps the edition closing. If the clock is
  set back to before a last call, that counts afresh.

### Calls
- A failed call is retried for as long as it's needed, after about 1 s at first and at most 15 s,
  unless the service asks for longer. Its third failure in a row alerts the desk. A retry that has
  come due, like a new plan, is noticed within about a second.
- A failure is only reported and counted once the worker has read the plan and still needs the call,
  so those lines wait while it can't use its folder. A call's failures are forgotten when it's no
  longer needed, and when the worker restarts.
- A call's place, or its turn with `--jobs 1`, counts as troubled if the call was troubled when it
  started.
- A spare turn is spent even if it goes to the call that was first in the order anyway, or to one
  that later gives way. A refusal isn't a failure, and earns none.
- A call's 5 s before it can give way count from its latest start. An answer that comes just as the
  worker hangs up is kept if the page still needs it.

### The worker
- `run` refuses to start if a token would go over plain http to another machine, or if `--jobs`
  leaves fewer than 64 of the process's open files (`ulimit -Hn`) to spare.
- A clean stop waits for a delivery that's under way, and abandons production calls, which the next
  run makes again. One that can't save, or can't log an alert, exits with 1. After that or a crash,
  an alert may be repeated.
- Lines wait while the output is paused, and a stop drops those that it can't print in a second.
- If the worker can't read or save its state, it alerts the desk, starts no calls and keeps trying.
  If it can't add to alerts.log, it says so in its output alone, carries on, and adds the alerts
  when it can.
- If another folder takes the name of a worker's own, the worker moves to it within about a second,
  with any answers that it hasn't saved, and leaves the old one free. If another worker got there
  first, it exits with 1 instead, once any delivery has ended, and saves nothing more.
