#!/usr/bin/env -S python3 -B
# Runs the built program, $PROGRAM, with its output paused, as by a pager or Ctrl-S. The pipe fills
# up in the middle of a long line.
import os
import threading

from harness import ALERTS, Running, after, full_pipe, serve, submit


def read_messages():
    for line in os.fdopen(reader):
        if line != "\n":
            messages.append(line.rstrip("\n").partition(" ")[2])


services = serve()

long_name = "x" * 5000
names = [long_name] + [f"p{number}" for number in range(20)]
submit({"city": {"cutoff": after(12), "pages": names}}, dict.fromkeys(names, {"text": "Storm"}))

reader, output = full_pipe(room=4096)
messages = []
with Running("run", "desk", "--jobs", "1", output=output) as worker:
    # A second lost on each page would block the edition.
    worker.wait_until(lambda: services.print_runs or ALERTS.exists())
    assert list(services.print_runs) == ["city"], ALERTS.read_text()

    # Once the output moves again, every line is there, whole and in order.
    threading.Thread(target=read_messages, daemon=True).start()
    worker.wait_until(lambda: "edition city is printed" in messages)
    assert messages == [f"page {name} is complete, and goes in edition city" for name in names] + [
        "edition city is frozen, with no fallbacks",
        "edition city is printed",
    ]
    worker.stop()
