#!/usr/bin/env python3
"""After a key with `leads`, typing waits for the screen that it names, even behind a relay."""
import contextlib
import re
import sys
import time

sys.dont_write_bytecode = True
from programs import python_program
from station import Station, same

RULES = """
{settings}
screen Menu
  landmark 1 1 Menu
  leads 2 to Status
  leads 1 to Oven Error
screen Status
  landmark 1 1 Status
screen Error
  landmark 1 1 Error
screen Oven
  landmark 1 1 Oven
  field heat 2 1 5
  leads 1 enter to Menu
screen Confirm
  landmark 5 1 Sure?
  leads n to Menu
  leads 1 to Error
screen Password
  landmark cursor 1 Password:
  field password cursor 11 20
  leads enter to Menu
screen Heat
  landmark cursor 1 Heat:
  field heat cursor 7 6
  leads enter to Speed
screen Speed
  landmark cursor 1 Speed:
  field speed cursor 8 6
  leads enter to Heat
station s
  on Menu
    allow 1 2 n enter
  on Status
    allow b
  on Error
    allow b
  on Oven
    edit 0-9 backspace
    allow enter
    range heat 150 220
  on Confirm
    allow n 1
  on Password
    edit a-z
    allow enter
    free password
  on Heat
    edit 0-9
    allow enter
    range heat 150 220
  on Speed
    edit 0-9
    allow enter
    range speed 1 4
"""

# Each case's program comes after this. Once that has run, it records whatever else it's sent.
RELAY_AND_READ = r"""
import socket

def relay():
    tty.setraw(0)
    near, far = socket.socketpair()
    if os.fork() == 0:
        near.close()
        os.dup2(far.fileno(), 0)
        os.dup2(far.fileno(), 1)
        return
    while True:
        for source in select.select([0, near.fileno()], [], [])[0]:
            os.write(near.fileno() if source == 0 else 1, os.read(source, 4096))

def read(size=1):
    text = os.read(0, size).decode() or os._exit(0)
    note(text.strip() or "enter")
    return text
"""


@contextlib.contextmanager
def session(program, burst, settings=""):
    command = python_program(f"{RELAY_AND_READ}\n{program}\nwhile True: read()")
    with Station(RULES.format(settings=settings), command, "s") as station:
        station.pause(2)
        station.type(burst)
        yield station


EXPECTED, DROPPED = "expected Oven or Error", "typed on after a refusal"

# The menu seems to have answered, and stays up for a while.
SLOW = 'relay(); draw("Menu"); read(); write(" wait"); time.sleep(1.5); draw("Status")'
for settings in ["", "timing-only"]:
    with session(SLOW, "21", settings) as station:
        # Only the cells that change are drawn, so the spaces may be moves of the cursor.
        station.wait_until(lambda: re.search(rb"waiting.{1,8}for.{1,8}Status", station.output))
        station.expect(["2"], [("Status", "1", "not allowed on Status")])

# An unknown screen comes first. The 1 in 210 is an edit, so it starts no wait.
OVEN = r"""
relay(); draw("Menu"); read(); draw("Please wait"); time.sleep(1.5)
heat = "180"
while draw(f"Oven\r\n{heat}") or (key := os.read(0, 1).decode()) != "\r":
    heat = heat[:-1] if key == "\x7f" else heat + key
note("saved", heat); draw("Menu")
"""
with session(OVEN, "1\x7f\x7f\x7f210\r") as station:
    station.expect(["1", "saved 210"], [], seconds=4)
with session(OVEN, "1\x7f\x7f\x7f310\r") as station:
    station.expect(["1"], [("Oven", "enter", "heat 310 is outside 150 to 220")])

# The key is ignored.
for burst, count in [("122", [("Menu", "2 more keys", DROPPED)]), ("1", [])]:
    with session('relay(); draw("Menu")', burst, "give-up 2000ms") as station:
        started = time.monotonic()
        station.wait_for("\a")
        assert 1.9 < time.monotonic() - started < 4
        log = [("Menu", "typing after 1", EXPECTED), *count]
        station.expect(["1"], log)
        station.pause(1)
        station.type("2")
        station.expect(["1", "2"], log)

# The kernel shows that the wrong screen is final, or that the program is still busy.
DIRECT = 'tty.setraw(0); draw("Menu"); read(); '
with session(DIRECT + 'draw("Status")', "1b") as station:
    log = [("Status", "typing after 1", EXPECTED), ("Status", "1 more key", DROPPED)]
    station.expect(["1"], log, seconds=2)
with session(DIRECT + 'time.sleep(3); draw("Error")', "1b", "give-up 2000ms") as station:
    station.expect(["1", "b"], [])

# Lines don't wait for `patience`.
PROMPTS = """
for prompt in ["Heat: ", "Speed: "] * 4:
    write(prompt)
    while not select.select([0], [], [], 0.05)[0]:
        pass
    note(prompt + os.read(0, 99).decode().strip())
"""
with session(PROMPTS, "180\r2\r190\r3\r200\r4\r") as station:
    answers = ["Heat: 180", "Speed: 2", "Heat: 190", "Speed: 3", "Heat: 200", "Speed: 4"]
    station.expect(answers, [], seconds=3)

# A line is named as in any refusal.
with session('draw("Menu"); read(99); draw("Status")', "1\r") as station:
    station.expect(["1"], [("Status", 'typing after the line "1"', EXPECTED)])
LOGIN = 'os.system("stty -echo"); draw("Password: "); read(99); draw("Status")'
with session(LOGIN, "swordfish\r") as station:
    station.expect(["swordfish"], [("Status", "typing after a hidden line", "expected Menu")])
    assert "swordfish" not in str(station.lines_of(station.log)) + str(station.output)

# The named screen matches all along, under a question.
ASKING = r'relay(); draw("Menu\x1b[5HSure?"); read(); '
ERASING = r"""write("\x1b[H"); time.sleep(1)
note("early" if select.select([0], [], [], 0)[0] else "erased")
write("\x1b[5H\x1b[K"); read(); draw("Status")"""
with session(ASKING + ERASING, "n2") as station:
    station.expect(["n", "erased", "2"], [])
with session(ASKING + r'draw("Oven\r\n18")', "15", "give-up 2000ms") as station:
    log = [("Oven", "typing after 1", f"{EXPECTED}, and Error"), ("Oven", "1 more key", DROPPED)]
    station.expect(["1"], log)
