#!/usr/bin/env python3
# Runs the built program, $PROGRAM, on 20 closing editions of 2,000 pages. Every line has to name
# all of its pages, however long that makes it.
import json
import os
import pathlib
import subprocess
import time


def command(*arguments):
    ended = subprocess.run([program, *arguments], capture_output=True, text=True, timeout=60)
    return ended.returncode, ended.stdout, ended.stderr


def submit(page, *options):
    edition = {"cutoff": "2099-01-06T23:00:00Z", "last_call": "2020-01-06T22:30:00Z", "pages": names}
    plan = {"editions": dict.fromkeys(editions, edition), "pages": dict.fromkeys(names, page)}
    pathlib.Path("plan.json").write_text(json.dumps(plan))
    return command("submit", *options, "desk", "plan.json")


def outlooks(form):
    return "".join(f"edition {name} would {form} for {listed}\n" for name in editions)


program = os.environ["PROGRAM"]
editions = [f"e{number}" for number in range(20)]
names = [f"page-{number}" for number in range(2000)]
listed = ", ".join(names)
bare = {"text": "storm"}
covered = {"text": "storm", "fallback": {"text": "Standby", "approved_by": "Ann"}}
printing = outlooks("print, with the fallback")
blocked = outlooks("be blocked: no complete page or approved fallback")

assert submit(covered, "--dry-run") == (0, printing, "")
assert not os.path.exists("desk")
assert submit(covered) == (0, printing, "")

refusal = f"edition e0 is closing, and this plan would leave it without {listed} (use --force)"
assert submit(bare) == (1, "", f"page-runner: {refusal}\n")
assert submit(bare, "--force", "--dry-run") == (0, blocked, "")
assert command("outlook", "desk") == (0, printing, "")
assert submit(bare, "--force") == (0, blocked, "")

# Nothing answers at $URL, so no page is ever complete.
os.environ["PRODUCTION_URL"] = os.environ["PRINTER_URL"] = os.environ["URL"]
log = pathlib.Path("desk/alerts.log")
worker = subprocess.Popen([program, "run", "desk"], stdout=subprocess.DEVNULL)
try:
    deadline = time.monotonic() + 60
    while not log.exists():
        assert worker.poll() is None and time.monotonic() < deadline
        time.sleep(0.1)
    worker.terminate()
    assert worker.wait(40) == 0
finally:
    worker.kill()
    worker.wait()

lines = log.read_text().splitlines(keepends=True)
assert "".join(line.partition(" ALERT last call: ")[2] for line in lines) == printing + blocked
