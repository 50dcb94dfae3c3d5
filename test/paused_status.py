#!/usr/bin/env -S python3 -B
# Runs the built program, $PROGRAM, with a `status` that's paused in the middle of its report on a
# cutoff. That must hold up no other command.
import time

from harness import Running, after, full_pipe, submit

names = ["x" * 5000] + [f"p{number}" for number in range(20)]
editions = {"town": {"cutoff": after(3), "pages": names}}
pages = dict.fromkeys(names, {"text": "Flood"})
submit(editions, pages)
time.sleep(3)

_reader, output = full_pipe(room=4096)
with Running("status", "desk", output=output) as paused:
    time.sleep(1)
    submit(editions, pages)
    assert paused.is_running()
