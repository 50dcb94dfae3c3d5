#!/usr/bin/env -S python3 -B
# Runs the built program, $PROGRAM, over real sockets with a paper of 120 pages of 20 KB. Some
# answers are lost, and the worker is stopped and then killed around the cutoff. The printer
# refuses the edition at first, and the desk resends it.
from harness import ALERTS, Running, Services, after, command, serve, status, submit


class Unreliable(Services):
    calls = 0
    deliveries = 0
    confirms_deliveries = False
    has_plates = False

    def answer(self, path, sent):
        if path.startswith("/editions/") and not self.has_plates:
            return 422, {"reason": "no plates"}
        answer = super().answer(path, sent)
        if path.startswith("/editions/"):
            self.deliveries += 1
            return answer if self.confirms_deliveries else None
        self.calls += 1
        return None if self.calls % 50 == 0 else answer


def work_until(is_done, is_killed=False):
    with Running("run", "desk") as worker:
        worker.wait_until(is_done, seconds=60)
        if not is_killed:
            worker.stop()


services = serve(Unreliable)

names = [f"p{number}" for number in range(120)]
pages = {name: {"text": f"{name} café " * 2000, "pictures": [name]} for name in names}
pages["weather"] = {"text": "typo", "fallback": {"text": "Standby", "approved_by": "Ann"}}
pages["letters"] = {"text": "typo"}
submit({}, pages)
work_until(lambda: services.calls >= 100)
work_until(lambda: status().count(": complete\n") == len(names))

cutoff = after(5)
editions = {
    "city": {"cutoff": cutoff, "pages": names + ["weather"]},
    "county": {"cutoff": cutoff, "pages": names + ["letters"]},
}
submit(editions, pages)
work_until(lambda: "edition city: REFUSED" in status())
services.has_plates = True
assert command("resend", "desk", "city") == "edition city will be sent again\n"
work_until(lambda: services.deliveries >= 2, is_killed=True)

services.confirms_deliveries = True
work_until(lambda: "edition city: printed" in status())

expected = [
    {"name": name, "text": pages[name]["text"].upper(), "pictures": [f"{name}-cmyk"]} for name in names
]
expected.append({"name": "weather", "text": "Standby", "pictures": [], "fallback_approved_by": "Ann"})
assert services.print_runs == {"city": expected}
assert "ALERT edition county is blocked" in ALERTS.read_text()
