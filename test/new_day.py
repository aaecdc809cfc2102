#!/usr/bin/env python3
"""Runs the built program, $PROGRAM, through midnight, with ten years of notes behind it. It turns
once by itself, and once at a press, with more presses waiting while it learns from the notes."""
import datetime
import fcntl
import os
import pty
import random
import select
import struct
import subprocess
import termios
import time

random.seed(1)
vocabulary = ["".join(random.choices("abcdefghijklmnopqrstuvwxy", k=7)) for _ in range(20_000)]
today = datetime.datetime.now(datetime.timezone.utc).date()

os.mkdir("notes")
for age in range(3650):
    with open(f"notes/{today - datetime.timedelta(days=age)}.txt", "w") as file:
        file.write(" ".join(random.choices(vocabulary, k=300)))
with open("notes/pace", "w") as file:
    file.write("200")
names = sorted(os.listdir("notes"))


def wait_for(keyboard, expected):
    """Reads until the program writes this, and returns all that it wrote."""
    output = b""
    while expected.encode() not in output:
        assert select.select([keyboard], [], [], 60)[0], f"it never showed {expected}"
        output += os.read(keyboard, 65536)
    return output.decode(errors="replace")


def pass_midnight(presses):
    # In this time zone, midnight is five seconds away. The first scan lasts about as long.
    midnight = int(time.time()) + 5
    behind = midnight % 86400
    zone = f"AAA{behind // 3600}:{behind // 60 % 60:02}:{behind % 60:02}"

    keyboard, terminal = pty.openpty()
    fcntl.ioctl(terminal, termios.TIOCSWINSZ, struct.pack("4H", 24, 80, 0, 0))
    program = subprocess.Popen(
        [os.environ["PROGRAM"], "notes", "--hold", "0s"],
        stdin=terminal,
        stdout=terminal,
        env={**os.environ, "TZ": zone, "TERM": "xterm"},
    )
    os.close(terminal)
    try:
        wait_for(keyboard, "slower")
        time.sleep(max(midnight - time.time(), 0) + 1)
        start = time.monotonic()
        for _ in range(presses):
            os.write(keyboard, b" ")
            time.sleep(0.02)
        wait_for(keyboard, "new day.")
        print(f"turned in {time.monotonic() - start:.2f} s, with {presses} presses")
        assert time.time() < midnight + 60

        # A press that chose anything would leave a draft.
        time.sleep(1)
        assert sorted(os.listdir("notes")) == names
    finally:
        program.kill()
        program.wait()


pass_midnight(presses=0)
pass_midnight(presses=4)
