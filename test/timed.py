"""Runs the built program, $PROGRAM, on a file of the given lines, with a time limit."""
import os
import subprocess
import time

# No run takes over a few seconds. One whose time grew with the square of its file would take minutes.
TIME_LIMIT = 30


def run(lines, command, *operands, exit_code=0, ribbons="red green gold blue white"):
    with open("ordo", "w") as file:
        file.write("\n".join([f"ribbons: {ribbons}", *lines]))

    start = time.monotonic()
    arguments = [os.environ["PROGRAM"], command, "ordo", *operands]
    done = subprocess.run(arguments, capture_output=True, text=True, timeout=TIME_LIMIT)
    print(f"{command}, {len(lines)} lines: {time.monotonic() - start:.1f} s")
    assert done.returncode == exit_code, done.stderr[:1000]
    return done.stdout + done.stderr
