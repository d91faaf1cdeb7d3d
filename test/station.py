"""Runs the built wrapper, $PROGRAM, on a real pseudo-terminal, for the scripts in this folder."""
import fcntl
import json
import os
import select
import struct
import subprocess
import tempfile
import termios
import time

WRAPPER = os.path.abspath(os.environ["PROGRAM"])


class Station:
    """A session in a new folder of its own. Use it in a `with`, so that it's always stopped."""

    def __init__(self, rules, command, name="test", log="log", environment=None):
        self.folder = tempfile.mkdtemp(dir=os.getcwd())
        self.log = os.path.join(self.folder, log)
        self.output = b""
        with open(os.path.join(self.folder, "rules"), "w") as file:
            file.write(rules)
        self.terminal, inside = os.openpty()
        self.resize(80, 25)
        self.process = subprocess.Popen(
            [WRAPPER, "run", "--rules", "rules", "--station", name, "--log", log, *command],
            stdin=inside, stdout=inside, stderr=inside, cwd=self.folder, start_new_session=True,
            env={**os.environ, "TERM": "xterm", **(environment or {})},
            preexec_fn=lambda: fcntl.ioctl(0, termios.TIOCSCTTY, 0))
        self.terminal_name = os.ttyname(inside)
        os.close(inside)

    def __enter__(self):
        return self

    def __exit__(self, *failure):
        self.process.kill()
        self.process.wait()
        self.hang_up()

    def resize(self, columns, rows):
        fcntl.ioctl(self.terminal, termios.TIOCSWINSZ, struct.pack("4H", rows, columns, 0, 0))

    def hang_up(self):
        if self.terminal is not None:
            os.close(self.terminal)
            self.terminal = None

    def hold_screen(self):
        """Has the terminal take no more output, as Scroll Lock does."""
        inside = os.open(self.terminal_name, os.O_RDWR | os.O_NOCTTY)
        termios.tcflow(inside, termios.TCOOFF)
        os.close(inside)

    def type(self, keys):
        os.write(self.terminal, keys.encode())

    def pause(self, seconds):
        end = time.monotonic() + seconds
        while (left := end - time.monotonic()) > 0:
            try:
                if self.terminal is None:
                    time.sleep(left)
                elif select.select([self.terminal], [], [], left)[0]:
                    self.output += os.read(self.terminal, 65536)
            except OSError:  # The session has ended.
                time.sleep(left)

    def wait_until(self, condition, seconds=60):
        end = time.monotonic() + seconds
        while not condition():
            assert time.monotonic() < end, (self.received(), self.refusals(), self.output[-600:])
            self.pause(0.02)

    def wait_for(self, text):
        self.wait_until(lambda: text.encode() in self.output)

    def exit_code(self):
        self.wait_until(lambda: self.process.poll() is not None)
        self.pause(0.05)
        return self.process.returncode

    def lines_of(self, name):
        try:
            with open(os.path.join(self.folder, name)) as file:
                return file.read().split("\n")[:-1]
        except (FileNotFoundError, IsADirectoryError):
            return []

    def received(self):
        """What the line program says that it got."""
        return self.lines_of("received")

    def entries(self):
        return [json.loads(line) for line in self.lines_of(self.log)]

    def refusals(self):
        return [(entry["typed"], entry["reason"]) for entry in self.entries()]

    def report(self):
        return subprocess.check_output([WRAPPER, "report", self.log]).decode()

    def expect(self, received, log=(), seconds=60, lasting=0.3):
        """Waits for the program to have got just this, and for the log to have just these entries.

        An entry is its screens, what was typed and why. Nothing may be added for `lasting` seconds.
        """
        def found():
            return self.received(), [(*each["screens"], each["typed"], each["reason"]) for each in self.entries()]

        expected = received, list(log)
        self.wait_until(lambda: found() == expected, seconds)
        self.pause(lasting)
        same(found(), expected)

    def type_and_expect(self, keys, received, log=(), seconds=60):
        """Types, and waits as `expect` does. After a refusal, that's until typing is taken again."""
        self.type(keys)
        self.expect(received, log, seconds, lasting=1 if log else 0.3)

    def type_and_be_refused(self, keys):
        """Types keys that end in a dropped one, and waits until typing is taken again."""
        before = len(self.refusals())
        self.type(keys)
        self.wait_until(lambda: len(self.refusals()) == before + 2)
        return self.refusals()[before]


def same(actual, expected):
    assert actual == expected, f"expected {expected!r}, but got {actual!r}"
