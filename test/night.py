#!/usr/bin/env python3
# Runs the built program, $PROGRAM, over real sockets with a paper of 120 pages of 20 KB. Some
# answers are lost, and the worker is stopped and then killed around the cutoff. The printer
# refuses the edition at first, and the desk resends it.
import datetime
import json
import os
import pathlib
import subprocess
import sys
import time

sys.dont_write_bytecode = True
sys.path.insert(0, str(pathlib.Path(__file__).resolve().parent.parent / "demo"))
from services import Services


class Unreliable(Services):
    calls = 0
    deliveries = 0
    confirms_deliveries = False
    has_plates = False

    def answer(self, path, sent):
        if path.startswith("/editions/") and not self.has_plates:
            return 422, {"reason": "no plates"}
        answer = super().answer(path, sent)
        if path.startswith("/editions/"):
            self.deliveries += 1
            return answer if self.confirms_deliveries else None
        self.calls += 1
        return None if self.calls % 50 == 0 else answer


def command(*arguments):
    return subprocess.run([program, *arguments], check=True, stdout=subprocess.PIPE, text=True).stdout


def submit(editions):
    pathlib.Path("plan.json").write_text(json.dumps({"editions": editions, "pages": pages}))
    command("submit", "desk", "plan.json")


def work_until(is_done, is_killed=False):
    worker = subprocess.Popen([program, "run", "desk"], stdout=subprocess.DEVNULL)
    try:
        deadline = time.monotonic() + 60
        while not is_done():
            assert worker.poll() is None and time.monotonic() < deadline, command("status", "desk")
            time.sleep(0.1)
        if not is_killed:
            worker.terminate()
            assert worker.wait(40) == 0
    finally:
        worker.kill()
        worker.wait()


program = os.environ["PROGRAM"]
services = Unreliable(int(os.environ["PORT"]))
os.environ["PRODUCTION_URL"] = os.environ["PRINTER_URL"] = f"http://127.0.0.1:{services.server_port}"

names = [f"p{number}" for number in range(120)]
pages = {name: {"text": f"{name} café " * 2000, "pictures": [name]} for name in names}
pages["weather"] = {"text": "typo", "fallback": {"text": "Standby", "approved_by": "Ann"}}
pages["letters"] = {"text": "typo"}
submit({})
work_until(lambda: services.calls >= 100)
work_until(lambda: command("status", "desk").count(": complete\n") == len(names))

cutoff = (datetime.datetime.now(datetime.timezone.utc) + datetime.timedelta(seconds=5)).isoformat()
submit({
    "city": {"cutoff": cutoff, "pages": names + ["weather"]},
    "county": {"cutoff": cutoff, "pages": names + ["letters"]},
})
work_until(lambda: "edition city: REFUSED" in command("status", "desk"))
services.has_plates = True
assert command("resend", "desk", "city") == "edition city will be sent again\n"
work_until(lambda: services.deliveries >= 2, is_killed=True)

services.confirms_deliveries = True
work_until(lambda: "edition city: printed" in command("status", "desk"))

expected = [
    {"name": name, "text": pages[name]["text"].upper(), "pictures": [f"{name}-cmyk"]} for name in names
]
expected.append({"name": "weather", "text": "Standby", "pictures": [], "fallback_approved_by": "Ann"})
assert services.print_runs == {"city": expected}
assert "ALERT edition county is blocked" in pathlib.Path("desk/alerts.log").read_text()
