#!/usr/bin/env python3
# Runs the built program, $PROGRAM, through stalls that only real sockets and pipes can show. Nobody
# reads its output, and the one host that has both services never finishes a production answer.
import datetime
import json
import os
import pathlib
import subprocess
import sys
import time

sys.dont_write_bytecode = True
sys.path.insert(0, str(pathlib.Path(__file__).resolve().parent.parent / "demo"))
from services import Handler, Services


class Trickling(Handler):
    def do_POST(self):
        self.rfile.read(int(self.headers["Content-Length"]))
        calls.append(time.monotonic())
        self.send_response(200)
        self.send_header("Content-Length", "100000")
        self.end_headers()
        try:
            while True:
                self.wfile.write(b" ")
                time.sleep(0.1)
        except OSError:
            pass


def full_pipe():
    reader, writer = os.pipe()
    os.set_blocking(writer, False)
    try:
        while True:
            os.write(writer, b"\n")
    except BlockingIOError:
        os.set_blocking(writer, True)
        return reader, writer


def wait_until(is_done):
    deadline = time.monotonic() + 40
    while not is_done():
        assert worker.poll() is None and time.monotonic() < deadline
        time.sleep(0.05)


def after(seconds):
    return (datetime.datetime.now(datetime.timezone.utc) + datetime.timedelta(seconds=seconds)).isoformat()


program = os.environ["PROGRAM"]
calls = []
services = Services(int(os.environ["PORT"]))
services.RequestHandlerClass = Trickling
os.environ["PRODUCTION_URL"] = os.environ["PRINTER_URL"] = f"http://127.0.0.1:{services.server_port}"

fallback = {"text": "Standby", "approved_by": "Ann"}
pathlib.Path("plan.json").write_text(json.dumps({
    "editions": {
        "county": {"cutoff": after(3), "pages": ["sport"]},
        "city": {"cutoff": after(5), "pages": ["front"]},
    },
    "pages": {"front": {"text": "Storm", "fallback": fallback}, "sport": {"text": "Draw"}},
}))
subprocess.run([program, "submit", "desk", "plan.json"], check=True)

_reader, output = full_pipe()
worker = subprocess.Popen([program, "run", "desk", "--jobs", "3", "--timeout", "15s"], stdout=output)
try:
    # The edition goes out while the first calls still hold every place.
    wait_until(lambda: services.print_runs and len(calls) >= 3)
    assert list(services.print_runs) == ["city"] and len(calls) == 3

    # The timeout covers a whole answer, so those calls give way, though bytes keep coming.
    wait_until(lambda: len(calls) > 3)
    worker.terminate()
    assert worker.wait(40) == 0
    assert "ALERT edition county is blocked" in pathlib.Path("desk/alerts.log").read_text()
finally:
    worker.kill()
    worker.wait()
