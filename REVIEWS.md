# Reviews

## 2027-01-06, at 620cad3
I ran the built program against fake services, and found four bugs. None of them gave the printer a
wrong page, or two different bodies for one edition.

### What I tried
- **Plans:** odd times, names, approvals and text, repeated keys, a file that's cut short, doubled
  or piped in, and the guard on 3,000 pages.
- **Folders:** linked, nested and replaced while in use, a state cut short at every byte or with
  single bits changed, and a log that's a link or a pipe.
- **Services:** stalls in 700 places, an outage with 2,000 pages, redirects, chunked and unsized
  answers, an early refusal, control characters in a reason, and TLS failures with output paused.
- **Restarts:** 200 editions with changing pages, through 355 clean stops, and again through 359
  kills. With clean stops, each was sent once, and each refusal was one alert.
- **`resend`:** six at once, ten times over, among new plans and restarts. One was accepted each
  time, and every delivery had the same pages.

### Bugs, worst first
**1. A large plan takes minutes where seconds would do, which can block its edition.**
- Input: one edition of 2,000 pages of 20 KB, with no fallbacks and a cutoff 3 minutes away. `run`
  has its default options, and the services answer at once.
- Right: it prints. The same service answers 6,000 such calls, eight at a time, in 11 s.
- Seen: 1,369 pages were complete at cutoff, so the edition was blocked. All 2,000 took 305 s, and
  the worker wrote 120 GB for this 40 MB plan.
- It takes a very large paper: 120 pages took 1.5 s, 400 took 14 s and 1,000 took 86 s. With
  `--jobs 200`, the 2,000 took 14 s. README.md gives no limit or warning.

**2. Two workers can use one folder, if it's replaced while the first is running.**
- Input: start `run desk`. Then `mv desk old`, submit a plan to `desk` with a cutoff 2 s away, and
  start another `run desk`. The printer takes 1.5 s to refuse a delivery.
- Right: only one of them works on the new folder, as NOTES.md says.
- Seen: both did, with no warning. The printer got the edition twice with no failure or `resend`,
  and both workers alerted the desk. Only the printer's own check stands between this and printing
  twice.

**3. A `resend` can cause a last-call alert for another edition, after that one's cutoff.**
- Input: `city` has been refused. `town` has an incomplete page with a fallback, a last call at 4 s
  and a cutoff at 7 s. Stop the worker at 3 s, run `resend desk city` at 5 s, and start it at 8 s.
- Right: no last call for `town`. NOTES.md says that unless a plan was accepted meanwhile, "a worker
  that missed both the last call and the cutoff reports only the cutoff". Without the `resend`, it
  does.
- Seen: at 8 s it printed and logged `ALERT last call: edition town would print, with the fallback
  for a`. README.md does say that a resend saves the last calls that were due, so the owner may
  prefer to change the rule.

**4. The worker promises a retry that never comes.**
- Input: while the copy of page `a` is under way, submit a plan without `a`. The call then gets 503.
- Right: no line that says it will be tried again, since the page is gone.
- Seen: `copy of page a failed, and will be tried again: status 503`, and rightly no further call.

### For the owner to decide
README.md or NOTES.md names each of these gaps. I tried them, and they could hurt.
- **Next week's stuck pages can block tonight's edition.** Four pages that were due in a week
  stalled in all eight places. A healthy page that was then submitted, 15 s before its cutoff, got
  no call in time, and its edition was blocked. Should it take a place from a less pressing call?
- **A proof that passes in time is late if it can't be saved in time.** With the state unreadable
  across the cutoff, a page that had passed about 3 s before it blocked its edition.
- **An approval outlasts the text that was approved.** A plan that rewrote a closing edition's
  fallback and left `approved_by` alone was accepted, and the new text printed as approved by Ann.
- **An edition prints however late.** A worker that was started 18 s after a cutoff printed at once.
  Nothing limits that delay, and the desk can't withdraw an edition that's waiting for the printer.
- **A killed worker sends again unasked.** Killed while the printer was refusing an edition, it sent
  that again when it was back. The 359 kills caused 21 repeated deliveries, and repeated alerts.
- **Stalled deliveries can hold up a cutoff.** With 300 of them and a limit of 256 open files, the
  next edition went 16 s late.
- **An older worker prints nothing after a new `submit`.** It alerts that it can't read the state,
  but `submit` exits with 0. The edition missed its cutoff, and printed once the new worker started.
- **An edition that the older program saw refused can't be resent.** That's NOTES.md's open question.

These weren't named anywhere.
- **Damage inside a saved text isn't noticed.** With one letter of a fallback changed in the state
  file, the changed text was printed as approved.
- **Restoring an older state forgets what was printed.** With a copy from before the page's proof
  put back, a printed edition was reported as blocked. A desk that then submits it under a new name
  would print it twice.
- **`resend` and odd names.** An edition named `-late` needs `resend desk -- -late`. A name of 70
  letters is put in quotes in `resend`'s refusals.

### What's called proved
In a scratch copy, all 189 claims were still proved with these seven slips in place together. I
didn't run the tests on it. README.md now says which part of each rule is only tested.
- Every plan with a page is refused for its names.
- Every unforced plan with a page is refused as if by the guard.
- A closing edition's last call is repeated at every change.
- The alert for a plan that sets an edition back says that it would print with no fallbacks.
- The worker has 1,000 places, whatever smaller number `--jobs` gives.
- The reporter skips every new notice, which is then marked as announced.
- The store saves an empty paper, and reports the change as made.

## 2027-01-07, at 043281e
I ran the built program against fake services, where the review above didn't look, and found one
more bug. The printer never got a wrong page. The code hasn't changed, so the four above still stand.

### What I tried
- **Around a cutoff:** `status` during a save, a worker or a `submit` suspended across it, a plan
  just after it, and a stop just before it.
- **Settings:** addresses with paths and queries, a token for each service, and odd tokens, timeouts
  and folder names.
- **Signals and https:** `nohup`, each stop signal sent to the whole process group during a delivery,
  the TLS helper killed or missing, and `--jobs` at the limit on open files with every call stalled.
- **Answers:** extra, repeated and null fields, bad encodings, 1xx first, a short body, and odd values
  of `Retry-After`.
- **Folders:** ones that the two earlier releases left in mid-work, a rotated log, a limit on file
  size, what 40 kills leave behind, and `submit` beside a worker that never stops saving.
- **Size and age:** a page of 15 MB, 200,000 pictures, every Unicode character, a folder with 3,650
  printed editions, and 95,000 flaky calls, through which memory stayed at about 13 MB.

### Bug
**5. `status` can give an edition one fate, and then it gets another.**
- Input: `city` has 120 pages of 20 KB with approved fallbacks and stalled calls, except `front`,
  which is short and has none. Its proof passes 2 to 30 ms before the cutoff. Run `status` at the
  cutoff, and again a second later.
- Right: they agree. NOTES.md says that "a blocked edition stays blocked".
- Seen, in 3 of 25 runs: `edition city: BLOCKED, no complete page or approved fallback for front`,
  and then `edition city: printed`, with no alert. The desk's cure for a blocked edition is a new
  name, so it would then print the paper twice.
- With 400 such pages and instant services, so that work was still going on at cutoff, `status` named
  other fallbacks than were printed in 7 of 20 runs.
- It takes a save that spans the cutoff, which is usually a matter of milliseconds. To see it every
  time, send the worker SIGSTOP once the folder's `.state.*.saving~` has bytes in it, and SIGCONT
  after `status`.
- It goes the other way too. With a `submit` of new text suspended like that, `status` said `waiting
  for the printer` 14 s after the cutoff. The `submit` then went through, and the edition was blocked.

### For the owner to decide
README.md or NOTES.md names each of these rules. I tried them, and they could hurt.
- **A rejected stage can't be tried again.** A picture was refused with `no such image`, and the
  service then got the image. Neither the same plan nor a restart asked again, and the edition was
  blocked. Should pages have something like `resend`?
- **Yesterday's page prints again, unnoticed.** Two editions listed `front`, and the desk didn't
  replace it. The second printed the first one's text, and its last call gave no alert.
- **Undoing a slip doesn't bring the proof back.** With production down, a complete page was changed
  and changed straight back. Its edition, which had no last call, was blocked.
- **Renaming an edition just too late prints both.** A plan that renamed `ctiy` to `city`, with a
  later cutoff, came 0.3 s after the first cutoff. `submit` exited with 0, and said nothing of `ctiy`.
- **The guard lets a closing edition lose a page, or be put off for years.** One plan took the first
  page off its list, and another moved its cutoff to 2072. Neither needed `--force` or gave an alert.
- **A pause can outlast the cutoff.** A service asked for 30 s and was well after 1 s. The edition was
  blocked at 20 s, with no earlier alert. Should there be a last try before a cutoff?
- **A suspended `submit` can stop all printing.** Suspended during its save, it held up a delivery
  until it was resumed. The worker alerted after 10 s, and said only that the state was busy.

These weren't named anywhere.
- **An outage buries the alert that matters.** With 120 pages and every call answered with 429, the
  log got 240 `keeps failing` alerts and one for the blocked edition. `Retry-After` held back only
  the call that got it, so all 240 were sent within 4 s.
- **A wrong `PRINTER_URL` isn't noticed until the cutoff.** Its first alert came 3 s after it.
- **A quick restart can leave no worker.** While a stop waited for the printer, a new `run` exited
  with 1. Another edition's cutoff came during that wait, and it was left unsent, with no alert.
