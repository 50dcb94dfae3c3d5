#!/usr/bin/env -S python3 -B
# Runs the built program, $PROGRAM, on 20 closing editions of 2,000 pages. Every line has to name
# all of its pages, however long that makes it.
import os

from harness import ALERTS, Running, try_command, try_submit


def submit_all(page, *options):
    edition = {"cutoff": "2099-01-06T23:00:00Z", "last_call": "2020-01-06T22:30:00Z", "pages": names}
    return try_submit(dict.fromkeys(editions, edition), dict.fromkeys(names, page), *options)


def outlooks(form):
    return "".join(f"edition {name} would {form} for {listed}\n" for name in editions)


editions = [f"e{number}" for number in range(20)]
names = [f"page-{number}" for number in range(2000)]
listed = ", ".join(names)
bare = {"text": "storm"}
covered = {"text": "storm", "fallback": {"text": "Standby", "approved_by": "Ann"}}
printing = outlooks("print, with the fallback")
blocked = outlooks("be blocked: no complete page or approved fallback")

assert submit_all(covered, "--dry-run") == (0, printing, "")
assert not os.path.exists("desk")
assert submit_all(covered) == (0, printing, "")

refusal = f"edition e0 is closing, and this plan would leave it without {listed} (use --force)"
assert submit_all(bare) == (1, "", f"page-runner: {refusal}\n")
assert submit_all(bare, "--force", "--dry-run") == (0, blocked, "")
assert try_command("outlook", "desk") == (0, printing, "")
assert submit_all(bare, "--force") == (0, blocked, "")

# No service is running, so no page is ever complete.
with Running("run", "desk") as worker:
    worker.wait_until(ALERTS.exists, seconds=60)
    worker.stop()

lines = ALERTS.read_text().splitlines(keepends=True)
assert "".join(line.partition(" ALERT last call: ")[2] for line in lines) == printing + blocked
