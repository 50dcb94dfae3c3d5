#!/usr/bin/env python3
# Runs the built program, $PROGRAM, against a service that sees when the worker hangs up, which the
# fakes can't. It never answers a call for a stuck draft, nor the first delivery.
import datetime
import json
import os
import pathlib
import select
import subprocess
import sys
import time

sys.dont_write_bytecode = True
sys.path.insert(0, str(pathlib.Path(__file__).resolve().parent.parent / "demo"))
from services import Handler, Services

JOBS = 4


class Stalling(Handler):
    def do_POST(self):
        sent = json.loads(self.rfile.read(int(self.headers["Content-Length"])))
        name = f"{self.path[1:]} {sent.get('page', '')}".strip()
        with self.server.lock:
            # The worker has to have hung up on a call before another takes its place.
            if self.command == "POST" and len(held("copy") + held("picture")) >= JOBS:
                over_jobs.append(name)
            is_stuck = self.command == "PUT" or "stuck" in str(sent)
            if is_stuck:
                stalled.append((name, self.connection.dup()))
        if is_stuck:
            select.select([self.connection], [], [], 100)
            return

        body = json.dumps(self.server.answer(self.path, sent)[1]).encode()
        self.send_response(200)
        self.send_header("Content-Length", str(len(body)))
        self.end_headers()
        self.wfile.write(body)

    do_PUT = do_POST


def held(prefix):
    """Returns the stalled calls that the worker hasn't hung up on. Those have nothing to read."""
    calls = [(name, line) for name, line in stalled if name.startswith(prefix)]
    return sorted(name for name, line in calls if not select.select([line], [], [], 0)[0])


def submit(editions, pages):
    pathlib.Path("plan.json").write_text(json.dumps({"editions": editions, "pages": pages}))
    subprocess.run([program, "submit", "desk", "plan.json"], check=True)


def is_complete(page):
    shown = subprocess.run([program, "status", "desk"], check=True, stdout=subprocess.PIPE, text=True)
    return f"page {page}: complete" in shown.stdout


def wait_until(is_done):
    deadline = time.monotonic() + 30
    while not is_done():
        assert worker.poll() is None and time.monotonic() < deadline, held("")
        time.sleep(0.05)


program = os.environ["PROGRAM"]
stalled, over_jobs = [], []
services = Services(int(os.environ["PORT"]))
services.RequestHandlerClass = Stalling
os.environ["PRODUCTION_URL"] = os.environ["PRINTER_URL"] = f"http://127.0.0.1:{services.server_port}"

cutoff = (datetime.datetime.now(datetime.timezone.utc) + datetime.timedelta(seconds=3)).isoformat()
stuck = {"text": "stuck", "pictures": ["stuck"], "fallback": {"text": "Standby", "approved_by": "Ann"}}
submit({"city": {"cutoff": cutoff, "pages": ["a"]}}, {"a": stuck, "b": stuck})

with open("output", "w") as output:
    worker = subprocess.Popen([program, "run", "desk", "--jobs", str(JOBS), "--timeout", "2m"], stdout=output)
try:
    wait_until(lambda: held("") == ["copy a", "copy b", "editions/city", "picture a", "picture b"])

    # A plan drops one page and changes the other's text, so only that one's picture carries on.
    submit({}, {"b": {**stuck, "text": "Storm"}, "c": {"text": "Flood"}})
    wait_until(lambda: is_complete("c"))
    assert held("") == ["editions/city", "picture b"] and len(stalled) == 5

    # Two more stuck pages fill the places, and the one that isn't urgent gives way to a page that is.
    urgent = {**stuck, "urgent": True}
    pages = {"b": {**urgent, "text": "Storm"}, "d": urgent, "e": {**stuck, "pictures": []}}
    submit({}, pages)
    filled = ["copy d", "copy e", "editions/city", "picture b", "picture d"]
    wait_until(lambda: held("") == filled)
    submit({}, {**pages, "f": {**urgent, "text": "Gale", "pictures": []}})
    wait_until(lambda: is_complete("f") and held("") == filled)
    assert [name for name, _ in stalled[8:]] == ["copy e"]

    assert not over_jobs
    assert "fail" not in pathlib.Path("output").read_text()
finally:
    worker.kill()
    worker.wait()
