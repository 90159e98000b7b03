# What the scripts share for running the built program, $PROGRAM. Each script starts in an empty folder.
import contextlib
import json
import os
import subprocess
import time


def run(*arguments, exit_code=0):
    """Returns what the program prints."""
    result = subprocess.run([os.environ["PROGRAM"], *arguments], capture_output=True, encoding="utf-8")
    assert result.returncode == exit_code, (result.returncode, result.stderr)
    return result.stdout


def write(path, text):
    with open(path, "w", encoding="utf-8") as file:
        file.write(text)


def make(english, *options):
    """Saves the catalog as en.json, and returns its imitation."""
    write("en.json", json.dumps(english))
    return json.loads(run("make", "en.json", *options))


@contextlib.contextmanager
def timed(name):
    started = time.monotonic()
    yield
    print(f"{name}: {time.monotonic() - started:.1f} s")
