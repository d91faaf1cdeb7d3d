"""What every source that's given to `python_program` or `key_program` can use."""
import os, select, signal, sys, termios, threading, time, tty

keys = iter(lambda: os.read(0, 1).decode(), "")


def write(text):
    os.write(1, text.encode())


def draw(screen):
    """Clears the screen, and writes this from its top."""
    write("\x1b[2J\x1b[H" + screen)


def note(*words):
    """Adds a line to what `Station.received` returns."""
    with open("received", "a") as received:
        print(*words, file=received)
