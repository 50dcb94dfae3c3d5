#!/usr/bin/env -S python3 -B
# Runs the built program, $PROGRAM, through stalls that only real sockets and pipes can show. Nobody
# reads its output, and the one host that has both services never finishes a production answer.
import time

from harness import ALERTS, Handler, Running, after, full_pipe, serve, submit


class Trickling(Handler):
    def do_POST(self):
        self.rfile.read(int(self.headers["Content-Length"]))
        calls.append(time.monotonic())
        self.send_response(200)
        self.send_header("Content-Length", "100000")
        self.end_headers()
        try:
            while True:
                self.wfile.write(b" ")
                time.sleep(0.1)
        except OSError:
            pass


calls = []
services = serve(handler=Trickling)

fallback = {"text": "Standby", "approved_by": "Ann"}
editions = {
    "county": {"cutoff": after(3), "pages": ["sport"]},
    "city": {"cutoff": after(5), "pages": ["front"]},
}
submit(editions, {"front": {"text": "Storm", "fallback": fallback}, "sport": {"text": "Draw"}})

_reader, output = full_pipe()
with Running("run", "desk", "--jobs", "3", "--timeout", "15s", output=output) as worker:
    # The edition goes out while the first calls still hold every place.
    worker.wait_until(lambda: services.print_runs and len(calls) >= 3, seconds=40)
    assert list(services.print_runs) == ["city"] and len(calls) == 3

    # The timeout covers a whole answer, so those calls time out, though bytes keep coming.
    worker.wait_until(lambda: len(calls) > 3, seconds=40)
    worker.stop()
    assert "ALERT edition county is blocked" in ALERTS.read_text()
