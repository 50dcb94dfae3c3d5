#!/usr/bin/env -S python3 -B
# Runs the built program, $PROGRAM, against a service that sees when the worker hangs up, which the
# fakes can't. It never answers a call for a stuck draft, nor the first delivery.
import json
import pathlib
import select

from harness import Handler, Running, after, serve, status, submit

JOBS = 4


class Stalling(Handler):
    def do_POST(self):
        sent = json.loads(self.rfile.read(int(self.headers["Content-Length"])))
        name = f"{self.path[1:]} {sent.get('page', '')}".strip()
        with self.server.lock:
            # The worker has to have hung up on a call before another takes its place.
            if self.command == "POST" and len(held("copy") + held("picture")) >= JOBS:
                over_jobs.append(name)
            is_stuck = self.command == "PUT" or "stuck" in str(sent)
            if is_stuck:
                stalled.append((name, self.connection.dup()))
        if is_stuck:
            select.select([self.connection], [], [], 100)
            return

        body = json.dumps(self.server.answer(self.path, sent)[1]).encode()
        self.send_response(200)
        self.send_header("Content-Length", str(len(body)))
        self.end_headers()
        self.wfile.write(body)

    do_PUT = do_POST


def held(prefix):
    """Returns the stalled calls that the worker hasn't hung up on. Those have nothing to read."""
    calls = [(name, line) for name, line in stalled if name.startswith(prefix)]
    return sorted(name for name, line in calls if not select.select([line], [], [], 0)[0])


def is_complete(page):
    return f"page {page}: complete" in status()


stalled, over_jobs = [], []
serve(handler=Stalling)

stuck = {"text": "stuck", "pictures": ["stuck"], "fallback": {"text": "Standby", "approved_by": "Ann"}}
submit({"city": {"cutoff": after(3), "pages": ["a"]}}, {"a": stuck, "b": stuck})

output = open("output", "w")
options = ["--jobs", str(JOBS), "--timeout", "2m"]
with Running("run", "desk", *options, output=output, explain=lambda: held("")) as worker:
    worker.wait_until(lambda: held("") == ["copy a", "copy b", "editions/city", "picture a", "picture b"])

    # A plan drops one page and changes the other's text, so only that one's picture carries on.
    submit({}, {"b": {**stuck, "text": "Storm"}, "c": {"text": "Flood"}})
    worker.wait_until(lambda: is_complete("c"))
    assert held("") == ["editions/city", "picture b"] and len(stalled) == 5

    # Two more stuck pages fill the places, and the one that isn't urgent gives way to a page that is.
    urgent = {**stuck, "urgent": True}
    pages = {"b": {**urgent, "text": "Storm"}, "d": urgent, "e": {**stuck, "pictures": []}}
    submit({}, pages)
    filled = ["copy d", "copy e", "editions/city", "picture b", "picture d"]
    worker.wait_until(lambda: held("") == filled)
    submit({}, {**pages, "f": {**urgent, "text": "Gale", "pictures": []}})
    worker.wait_until(lambda: is_complete("f") and held("") == filled)
    assert [name for name, _ in stalled[8:]] == ["copy e"]

    assert not over_jobs
    assert "fail" not in pathlib.Path("output").read_text()
