# Notes

## Open questions about the spec
- **Can a blocked edition be rescued?** Not here. Its contents froze at cutoff, and a fallback has
  to be approved in advance, so it stays blocked. The desk submits a new edition, with a new name.
- **A page was complete, but its replacement isn't at cutoff. Which version prints?** The fallback.
  The desk may have pulled the older version for a reason, so it never comes back by itself.
- **What is "the next edition" if that one doesn't carry the page?** The next one that does. A late
  page then stays in the editions after that too, until the desk replaces it.
- **Is an edition still printed if the worker or the printer was down at cutoff?** Yes, however
  late, and with the contents that it had at cutoff.

## Rules that must always hold
1. No edition is printed twice, whatever is retried, stopped or restarted.
2. Nothing that finishes or is submitted at or after an edition's cutoff changes that edition.
3. A page is printed only as the exact text and pictures that passed proof, or as its approved
   fallback.
4. A page that's complete at cutoff is printed. One that isn't gives way to its approved fallback.
5. An incomplete page with no approved fallback blocks the whole edition, and the desk is alerted.
6. A replacement that finishes late isn't lost. It goes in the next edition.
7. A call that fails or stalls is tried again, and never holds up a cutoff or a delivery.
