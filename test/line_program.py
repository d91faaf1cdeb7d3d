"""A small line program that records each key with the screen that got it.

Its arguments say how it waits for a key, and what it does for 0.4 s between two screens.
"""
import os
import select
import socket
import subprocess
import sys
import threading
import time
import tty

READER, STALL = sys.argv[1:]
DELAY = 0.4
controller, _other_end = socket.socketpair()


def read():
    return os.read(0, 1)


def polled(descriptor, timeout_ms=None):
    poll = select.poll()
    poll.register(descriptor, select.POLLIN)
    return poll.poll(timeout_ms)


def epolled(descriptor, timeout=None):
    with select.epoll() as epoll:
        epoll.register(descriptor, select.EPOLLIN)
        return epoll.poll(timeout)


def read_after(wait):
    while not wait():
        pass
    return read()


def spin():
    end = time.monotonic() + DELAY
    while time.monotonic() < end:
        pass


READERS = {
    "read": read,
    "tty": lambda: open("/dev/tty", "rb", buffering=0).read(1),
    "select": lambda: read_after(lambda: select.select([0], [], [])[0]),
    "poll": lambda: read_after(lambda: polled(0)),
    "epoll": lambda: read_after(lambda: epolled(0)),
    "timed": lambda: read_after(lambda: polled(0, 50)),
    "both": lambda: read_after(lambda: 0 in select.select([0, controller], [], [])[0]),
    "naps": lambda: read_after(lambda: time.sleep(0.02) or polled(0, 0)),
}
STALLS = {
    "none": lambda: None,
    "sleep": lambda: time.sleep(DELAY),
    "long": lambda: time.sleep(2.5),
    "spin": spin,
    "select": lambda: select.select([controller], [], [], DELAY),
    "poll": lambda: polled(controller, DELAY * 1000),
    "epoll": lambda: epolled(controller, DELAY),
    "child": lambda: subprocess.run(["sleep", str(DELAY)]),
}


def show(name):
    global screen
    screen = name
    os.write(1, f"\x1b[2J\x1b[H{name}\r\n".encode())


tty.setraw(0)
show("Menu")
with open("received", "w", buffering=1) as received:
    while (key := READERS[READER]().decode()) != "q":
        print(screen, key, file=received)
        target = {"Menu1": "Status", "Menu2": "Alarm", "Statusb": "Menu"}.get(screen + key)
        if target and STALL == "thread":
            threading.Timer(DELAY, show, [target]).start()
        elif target:
            os.write(1, b"wait")  # This looks like an answer, but the old screen is still up.
            STALLS[STALL]()
            show(target)
        if screen == "Alarm":
            while not os.path.exists("cleared"):
                if polled(0, 50):
                    print(screen, read(), file=received)
            show("Menu")
sys.exit(7)
