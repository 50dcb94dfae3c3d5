# Notes

## Open questions about the spec
None.

## Rules that must always hold
1. No edition is printed twice, whatever is retried, stopped or restarted.
2. Nothing that finishes or is submitted at or after an edition's cutoff changes that edition.
3. A page is printed only as the exact text and pictures that passed proof, or as its approved
   fallback.
4. A page that's complete at cutoff is printed. One that isn't gives way to its approved fallback.
5. An incomplete page with no approved fallback blocks the whole edition, and the desk is alerted.
6. A replacement that finishes late isn't lost. It goes in the next edition.
7. A call that fails or stalls is tried again, and never holds up a cutoff or a delivery.
8. Earlier failures never cost a pressing page its turn for good.
9. Pages that always stall never shut out healthy ones, whatever failed before.
10. No more production calls run at once than `--jobs` allows.
11. Once calls stop failing, no more than `--jobs` further calls start on spare turns.
12. There's no limit on deliveries at once. That outranks rule 7 if so many stall that they use up
    the open files, as README.md describes.
13. If no page or plan changes after an outlook, the cutoff does just what it said.
14. Without `--force`, no plan cancels a closing edition, or blocks one that would have printed.
15. A dry run or a refused plan changes nothing, and causes no alert.
16. Once its refusal is saved, an edition is sent again only when the desk asks.
17. Once `resend` is accepted, the edition is sent until the printer confirms or refuses it, through
    any stop and restart.
18. `resend` changes no other edition, and no page. Last-call lines are the same with it as without.
19. What `status` says a cutoff did, fallbacks included, is what it did.
20. Only one worker works on a folder at a time.
21. No needless or less pressing call keeps an untroubled one waiting beyond about 6 s.
22. No delivery is hung up on before its timeout.

## Other rules
- A blocked edition stays blocked. The desk submits a new edition, with a new name.
- If a page was complete but its replacement isn't at cutoff, the fallback prints. The older version
  never comes back by itself.
- "The next edition" is the next one that carries the page. A late page stays in the editions after
  that too, until the desk replaces it.
- If the worker or the printer was down at cutoff, the edition is still printed, however late, with
  the contents that it had at cutoff.
- A plan is accepted or refused as a whole. It's refused if it has an unknown field, gives an open
  edition a cutoff that has passed, or changes the cutoff or the page list of a closed one.
- A last call has to be before its cutoff even in a closed edition. That's checked with the plan's
  own mistakes, so before any cutoff is compared with the clock.
- A plan may leave out closed editions. Unless the guard refuses it, an open edition that it leaves
  out is canceled, and a page that it leaves out is dropped with its work. Of two submissions, the
  later one wins.
- A refused plan doesn't create the desk's folder. A dry run only reads, so it can't tell that a
  save would fail or find the state busy.
- `status` only waits if a cutoff has come that isn't saved yet, and needs no right to write.
  `outlook` never waits, since it doesn't say what a cutoff did.
- A `submit` that can't print its outlooks exits with 1, and says that the plan was accepted.
- Each last-call line has the outlook from when its cause happened. A plan that's accepted while the
  worker is down comes after any last call that has passed, and the worker gives the lines of both
  when it's back, even after the cutoff. Without such a plan, a worker that missed both the last
  call and the cutoff reports only the cutoff.
- Last-call lines with one cause come in the order of `submit`'s output. A progress line needs the
  edition to be closing both before and after the change.
- A plan that drops a last call, or moves it into the future, gives no alert for that edition, even
  if it's forced. Moving it to another time in the past keeps the edition closing. If the clock is
  set back to before a last call, that counts afresh.
- Names are ASCII letters, digits, `-` and `_`. An edition lists at least one page, and none twice.
- A refusal names the page or the edition that's wrong, as in `"pages.sport.text": is needed`. In
  such a path, a name that breaks the rule is shown as `*`. Of pages that an edition lists twice,
  it names the first to come a second time. A syntax error gives only its position.
- A fallback is approved if the plan gives its `approved_by`, which is taken on trust. It's printed
  as it stands, without going through the stages.
- A stage counts from the moment that its answer is saved. Exactly at the cutoff is late.
- Copy and picture run side by side. New text repeats copy and proof, and new pictures repeat
  picture and proof. A stage that was rejected runs again only when its input changes.
- A failed call is retried for as long as it's needed, after about 1 s at first and at most 15 s,
  unless the service asks for longer. Its third failure in a row alerts the desk. A retry that has
  come due, like a new plan, is noticed within about a second.
- A call's place, or its turn with `--jobs 1`, counts as troubled if the call was troubled when it
  started.
- A call's 5 s before it can give way count from its latest start. Free places are given out first.
  An answer that comes just as the worker hangs up is kept if the page still needs it. A call that
  gives way doesn't get back a spare turn that it started on.
- A failure is only reported and counted once the worker has read the plan and still needs the call.
  So while it can't use its folder, those lines wait.
- A spare turn is spent even if it goes to the call that was first in the order anyway. A refusal
  isn't a failure, and earns none.
- A call's failures are forgotten when it's no longer needed, and when the worker restarts.
- An edition is sent within about a second of its cutoff. Editions are delivered independently, so
  one that's being retried can be printed after a later one.
- An edition that's resent has the contents that it had at cutoff, whatever plans came since, and
  even if they leave it out. Its failures are counted afresh, and the worker prints no line for the
  `resend` itself.
- An edition counts as refused once the worker has saved the refusal. Until then it's waiting for
  the printer, so a worker that dies in between sends it again when it's back.
- A `resend` that can't print its line exits with 1, and says that the edition will be sent again.
  If the disk fails during its save, it exits with 1, and `status` shows whether it counted.
- A clean stop waits for a delivery that's under way, and abandons production calls, which the next
  run makes again. One that can't save, or can't log an alert, exits with 1. After that or a crash,
  an alert may be repeated.
- Lines wait while the output is paused, and a stop drops those that it can't print in a second.
- If the worker can't read or save its state, it alerts the desk, starts no calls and keeps trying.
- If it can't add to alerts.log, it says so in its output alone, carries on, and adds the alerts
  when it can.
- `run` refuses a `--jobs` that leaves fewer than 64 of the process's open files (`ulimit -Hn`) to
  spare, since stalled calls could then hold up a cutoff.
- `run` refuses to start if a token would go over plain http to another machine.
- If another folder takes the name of a worker's own, the worker moves to it within about a second,
  with any answers that it hasn't saved, and leaves the old one free. If another worker got there
  first, it exits with 1 instead, once any delivery has ended, and saves nothing more.
- A `submit` that has waited 10 s for another command's change gives up, and says that the state is
  busy.
