#!/usr/bin/env python3
"""A stand-in for a factory's old line program. It's slow, and it lets anyone do anything."""
import curses
import time

settings = {"Temperature": "180", "Belt speed": "2.5"}
trays = 1204


def page(window, title, lines):
    window.erase()
    window.box()
    window.addstr(0, 2, f" BAKELINE 3.1 - {title} ")
    for row, line in enumerate(lines, 2):
        window.addstr(row, 3, line)


def oven(window):
    names, values = list(settings), list(settings.values())
    current, at = 0, len(values[0])
    while True:
        boxes = [f"{name:<12} [{value:_<5.5}]" for name, value in zip(names, values)]
        page(window, "OVEN", boxes + ["", "Recipe limits: 90 to 310 C, 0.1 to 9 m/min", "",
                                      "Tab next   Enter save   Esc back"])
        key, value = window.getch(2 + current, 17 + min(at, 5)), values[current]
        if key == 10:
            settings.update(zip(names, values))
        if key in (10, 27):
            return
        if key == 9:
            current = 1 - current
            at = len(values[current])
        elif key == curses.KEY_LEFT:
            at = max(at - 1, 0)
        elif key == curses.KEY_RIGHT:
            at = min(at + 1, len(value))
        elif key in (curses.KEY_BACKSPACE, 127) and at > 0:
            values[current], at = value[:at - 1] + value[at:], at - 1
        elif 32 <= key < 127:
            values[current], at = value[:at] + chr(key) + value[at:], at + 1


def status(window):
    global trays
    while True:
        page(window, "STATUS", [f"Trays today: {trays}", "", "1 Reset the count   Esc back"])
        key = window.getch()
        if key == 27:
            return
        if key == ord("1"):
            trays = 0


def maintenance(window):
    page(window, "MAINTENANCE", ["Door interlock code: 4471", "", "Any key goes back"])
    window.getch()


def main(window):
    curses.set_escdelay(100)
    while True:
        page(window, "MAIN MENU", ["1 Oven", "2 Status", "3 Maintenance", "q Quit"])
        choice = window.getkey()
        if choice == "q":
            return
        time.sleep(0.3)  # The menu stays up meanwhile, which is the gap for a fast typist.
        {"1": oven, "2": status, "3": maintenance}.get(choice, lambda _: None)(window)


curses.wrapper(main)
print(f"{settings['Temperature']} C, {settings['Belt speed']} m/min, {trays} trays")
