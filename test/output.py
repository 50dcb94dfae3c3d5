#!/usr/bin/env python3
# Runs the built program, $PROGRAM, with its output paused, as by a pager or Ctrl-S. The pipe fills
# up in the middle of a long line.
import datetime
import json
import os
import pathlib
import subprocess
import sys
import threading
import time

sys.dont_write_bytecode = True
sys.path.insert(0, str(pathlib.Path(__file__).resolve().parent.parent / "demo"))
from services import Services


def nearly_full_pipe():
    reader, writer = os.pipe()
    os.set_blocking(writer, False)
    try:
        while True:
            os.write(writer, b"\n")
    except BlockingIOError:
        os.set_blocking(writer, True)
        os.read(reader, 4096)
        return reader, writer


def after(seconds):
    return (datetime.datetime.now(datetime.timezone.utc) + datetime.timedelta(seconds=seconds)).isoformat()


def wait_until(is_done):
    deadline = time.monotonic() + 30
    while not is_done():
        assert worker.poll() is None and time.monotonic() < deadline
        time.sleep(0.05)


def read_messages():
    for line in os.fdopen(reader):
        if line != "\n":
            messages.append(line.rstrip("\n").partition(" ")[2])


program = os.environ["PROGRAM"]
services = Services(int(os.environ["PORT"]))
os.environ["PRODUCTION_URL"] = os.environ["PRINTER_URL"] = f"http://127.0.0.1:{services.server_port}"

long_name = "x" * 5000
names = [long_name] + [f"p{number}" for number in range(20)]
pathlib.Path("plan.json").write_text(json.dumps({
    "editions": {"city": {"cutoff": after(12), "pages": names}},
    "pages": {name: {"text": "Storm"} for name in names},
}))
subprocess.run([program, "submit", "desk", "plan.json"], check=True)

reader, output = nearly_full_pipe()
messages = []
worker = subprocess.Popen([program, "run", "desk", "--jobs", "1"], stdout=output)
try:
    # A second lost on each page would block the edition.
    log = pathlib.Path("desk/alerts.log")
    wait_until(lambda: services.print_runs or log.exists())
    assert list(services.print_runs) == ["city"], log.read_text()

    # Once the output moves again, every line is there, whole and in order.
    threading.Thread(target=read_messages, daemon=True).start()
    wait_until(lambda: "edition city is printed" in messages)
    assert messages == [f"page {name} is complete, and goes in edition city" for name in names] + [
        "edition city is frozen, with no fallbacks",
        "edition city is printed",
    ]
    worker.terminate()
    assert worker.wait(40) == 0
finally:
    worker.kill()
    worker.wait()

# A status that's paused in the middle of its report on a cutoff holds up no other command.
pathlib.Path("plan.json").write_text(json.dumps({
    "editions": {"town": {"cutoff": after(3), "pages": names}},
    "pages": {name: {"text": "Flood"} for name in names},
}))
subprocess.run([program, "submit", "desk", "plan.json"], check=True)
time.sleep(3)
reader, output = nearly_full_pipe()
status = subprocess.Popen([program, "status", "desk"], stdout=output)
try:
    time.sleep(1)
    subprocess.run([program, "submit", "desk", "plan.json"], check=True)
    assert status.poll() is None
finally:
    status.kill()
    status.wait()
