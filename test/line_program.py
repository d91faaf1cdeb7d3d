"""A small line program that records each key with the screen that got it.

Its arguments say how it waits for a key, and what it does for 0.4 s between two screens.
"""
import os
import select
import socket
import subprocess
import sys
import termios
import threading
import time
import tty

READER, STALL = sys.argv[1:]
DELAY = 0.4
controller, _other_end = socket.socketpair()


def read():
    return os.read(0, 1)


def polled(descriptor, timeout_ms=None):
    poll = select.poll()
    poll.register(descriptor, select.POLLIN)
    return poll.poll(timeout_ms)


def epolled(descriptor, timeout=None):
    with select.epoll() as epoll:
        epoll.register(descriptor, select.EPOLLIN)
        return epoll.poll(timeout)


def read_after(wait):
    while not wait():
        pass
    return read()


def set_read_limits(least_bytes, tenths):
    modes = termios.tcgetattr(0)
    modes[6][termios.VMIN], modes[6][termios.VTIME] = least_bytes, tenths
    termios.tcsetattr(0, termios.TCSANOW, modes)


def read_for_a_while():
    set_read_limits(0, int(DELAY * 10))
    if early := read():
        print("nowhere", early, file=received)
    set_read_limits(1, 0)


def read_several(tenths):
    """Returns the first of the keys that one read gets, and records any others."""
    set_read_limits(2, tenths)
    keys = os.read(0, 64)
    if keys[1:]:
        print("nowhere", keys[1:], file=received)
    return keys[:1]


def spin():
    end = time.monotonic() + DELAY
    while time.monotonic() < end:
        pass


READERS = {
    "read": read,
    "tty": lambda: open("/dev/tty", "rb", buffering=0).read(1),
    "select": lambda: read_after(lambda: select.select([0], [], [])[0]),
    "poll": lambda: read_after(lambda: polled(0)),
    "epoll": lambda: read_after(lambda: epolled(0)),
    "timed": lambda: read_after(lambda: polled(0, 50)),
    "both": lambda: read_after(lambda: 0 in select.select([0, controller], [], [])[0]),
    "several": lambda: read_several(int(DELAY * 10)),
    "pairs": lambda: read_several(0),
    "naps": lambda: read_after(lambda: time.sleep(0.02) or polled(0, 0)),
}
STALLS = {
    "none": lambda: None,
    "sleep": lambda: time.sleep(DELAY),
    "long": lambda: time.sleep(2.5),
    "spin": spin,
    "select": lambda: select.select([controller], [], [], DELAY),
    "poll": lambda: polled(controller, DELAY * 1000),
    "epoll": lambda: epolled(controller, DELAY),
    "read": read_for_a_while,
    "child": lambda: subprocess.run(["sleep", str(DELAY)]),
}


def show(name):
    global screen
    screen = name
    os.write(1, f"\x1b[2J\x1b[H{name}\r\n".encode())


tty.setraw(0)
show("Menu")
with open("received", "w", buffering=1) as received:
    while (key := READERS[READER]().decode()) != "q":
        print(screen, key, file=received)
        target = {"Menu1": "Status", "Menu2": "Alarm", "Statusb": "Menu"}.get(screen + key)
        if target and STALL == "thread":
            threading.Timer(DELAY, show, [target]).start()
        elif target:
            os.write(1, b"wait")  # This looks like an answer, but the old screen is still up.
            STALLS[STALL]()
            show(target)
        if screen == "Alarm":
            while not os.path.exists("cleared"):
                if polled(0, 50):
                    print(screen, read(), file=received)
            show("Menu")
sys.exit(7)
