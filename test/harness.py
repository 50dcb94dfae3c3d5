"""What the Python scripts here share. Each runs the built program, $PROGRAM, in an empty folder."""
import datetime
import json
import os
import pathlib
import subprocess
import sys
import time

sys.path.insert(0, str(pathlib.Path(__file__).resolve().parent.parent / "demo"))
from services import Handler, Services

PROGRAM = os.environ["PROGRAM"]
ALERTS = pathlib.Path("desk/alerts.log")

# Both services are at $URL, where nothing answers unless the script calls `serve`.
os.environ["PRODUCTION_URL"] = os.environ["PRINTER_URL"] = os.environ["URL"]


def serve(kind=Services, handler=Handler):
    services = kind(int(os.environ["PORT"]))
    services.RequestHandlerClass = handler
    return services


def after(seconds):
    """Returns the time that's this long from now, as a plan writes it."""
    now = datetime.datetime.now(datetime.timezone.utc)
    return (now + datetime.timedelta(seconds=seconds)).isoformat()


def try_command(*arguments):
    """Returns the exit code, the output and the errors."""
    ended = subprocess.run([PROGRAM, *arguments], capture_output=True, text=True, timeout=60)
    return ended.returncode, ended.stdout, ended.stderr


def command(*arguments):
    """Returns the output of a command that has to work."""
    code, output, errors = try_command(*arguments)
    assert code == 0, errors
    return output


def try_submit(editions, pages, *options):
    pathlib.Path("plan.json").write_text(json.dumps({"editions": editions, "pages": pages}))
    return try_command("submit", *options, "desk", "plan.json")


def submit(editions, pages):
    code, _, errors = try_submit(editions, pages)
    assert code == 0, errors


def status():
    return command("status", "desk")


def full_pipe(room=0):
    """Returns both ends of a pipe that's full of empty lines, apart from this many bytes."""
    reader, writer = os.pipe()
    os.set_blocking(writer, False)
    try:
        while True:
            os.write(writer, b"\n")
    except BlockingIOError:
        os.set_blocking(writer, True)
        os.read(reader, room)
        return reader, writer


class Running:
    """A command that runs during a `with` block, and is killed at its end if it hasn't stopped."""

    def __init__(self, *arguments, output=subprocess.DEVNULL, explain=status):
        self.explain = explain
        self.process = subprocess.Popen([PROGRAM, *arguments], stdout=output)

    def __enter__(self):
        return self

    def __exit__(self, *_):
        self.process.kill()
        self.process.wait()

    def is_running(self):
        return self.process.poll() is None

    def wait_until(self, is_done, seconds=30):
        """Fails, with what `explain` returns, if the command ends or the time runs out first."""
        deadline = time.monotonic() + seconds
        while not is_done():
            assert self.is_running() and time.monotonic() < deadline, self.explain()
            time.sleep(0.05)

    def stop(self):
        self.process.terminate()
        assert self.process.wait(40) == 0
