#!/usr/bin/env python3
"""Runs the built program, $PROGRAM, on a pseudo-terminal, with ten years of notes behind it and a
very long one open. It picks a predicted word, saves and picks a line, by the two switches alone."""
import datetime
import fcntl
import os
import pty
import random
import select
import struct
import subprocess
import termios
import time

random.seed(1)
vocabulary = ["".join(random.choices("abcdefghijklmnopqrstuvwxy", k=7)) for _ in range(20_000)]
weights = [1 / (rank + 1) for rank in range(len(vocabulary))]
pool = random.choices(vocabulary, weights, k=1_100_000)
today = datetime.datetime.now(datetime.timezone.utc).date()

os.mkdir("notes")
for age in range(1, 3651):
    words = pool[age * 300 : age * 300 + 300]
    with open(f"notes/{today - datetime.timedelta(days=age)}.txt", "w") as file:
        file.write(" ".join(words) + ".\nZesty zebra.")

# Tomorrow has the same note, in case midnight passes as the program starts.
text = " ".join(pool[:10_000]) + ". Zesty "
for day in (today, today + datetime.timedelta(days=1)):
    with open(f"notes/{day}.txt", "w") as file:
        file.write(text)
with open("notes/pace", "w") as file:
    file.write("1000")

keyboard, terminal = pty.openpty()
fcntl.ioctl(terminal, termios.TIOCSWINSZ, struct.pack("4H", 24, 80, 0, 0))
program = subprocess.Popen(
    [os.environ["PROGRAM"], "notes", "--hold", "0s"],
    stdin=terminal,
    stdout=terminal,
    env={**os.environ, "TZ": "UTC0", "TERM": "xterm"},
)
os.close(terminal)


def wait_for(expected):
    """Reads until the program writes this, and returns how long that took. Only the cells that
    change are written, apart from rows with a border, so look for text in those."""
    start, output = time.monotonic(), b""
    while expected.encode() not in output:
        assert select.select([keyboard], [], [], 60)[0], f"it never showed {expected}"
        output += os.read(keyboard, 65536)
    taken = time.monotonic() - start

    # React no faster than a person. A key that comes with a slow frame is taken to be from before it.
    time.sleep(0.3)
    return taken


try:
    print(f"started in {wait_for('zebra'):.2f} s")
    os.write(keyboard, b"\r  ")
    print(f"chose a word in {wait_for('not saved'):.2f} s")

    # A row is drawn in reverse video, which is code 7, when the highlight reaches it.
    wait_for("7;33m   Save")
    os.write(keyboard, b"  ")
    wait_for("· saved")

    # No line begins with the long one that's open, so it takes a new line to get any.
    wait_for("7;33m   Save")
    os.write(keyboard, b" ")
    wait_for("7;33m  Lines")
    os.write(keyboard, b" ")
    print(f"opened the lines in {wait_for('offer.'):.2f} s")
    os.write(keyboard, b" ")
    wait_for("7;33m New line")
    os.write(keyboard, b" ")
    print(f"offered lines in {wait_for('7;33m Zesty zebra.'):.2f} s")
    os.write(keyboard, b"  ")

    # The top line is now a long one, which is shown above the board in cyan, code 36.
    print(f"chose a line in {wait_for('36m'):.2f} s")
    os.write(keyboard, b"\x03")
    try:
        while os.read(keyboard, 65536):
            pass
    except OSError:
        pass  # On Linux, this is how a read says that the program has closed the terminal.
    assert program.wait() == 130
finally:
    program.kill()

saved = [open(f"notes/{day}.txt").read() for day in (today, today + datetime.timedelta(days=1))]
assert text + "zebra \n\nPresses saved by prediction: 10\n" in saved
[draft] = [name for name in os.listdir("notes") if name.endswith(".draft")]
assert open(f"notes/{draft}").read() == (
    text + "zebra\nZesty zebra.\n\n\nPresses saved by prediction: 32\n"
)
