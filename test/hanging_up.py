#!/usr/bin/env python3
"""When a session ends, the program has time to save its work, however it was started."""
import signal
import sys
import threading
import time

sys.dont_write_bytecode = True
from programs import JOB, LINE_RULES, PIPELINE, SCRIPT, key_program, python_program
from station import Station, same


def is_running(pid):
    try:
        with open(f"/proc/{pid}/stat") as stat:
            return stat.read().rpartition(")")[2].split()[0] not in "ZX"
    except OSError:
        return False


def close_terminal(station):
    """Returns how many seconds the program then took to go."""
    started = time.monotonic()
    station.hang_up()
    station.wait_until(lambda: not is_running(station.lines_of("pid")[0]))
    seconds = time.monotonic() - started
    station.exit_code()
    return seconds


# After SIGHUP, it takes as many seconds and prints as many lines as its arguments say, and then saves.
SAVING = r"""
signal.pthread_sigmask(signal.SIG_BLOCK, [signal.SIGHUP])
print(os.getpid(), file=open("pid", "w"), flush=True)
write("Menu")
signal.sigtimedwait([signal.SIGHUP], 60)
time.sleep(float(sys.argv[1]))
for _ in range(int(sys.argv[2])):
    write("x" * 60 + "\r\n")
note("saved")
"""
for launcher in [[], SCRIPT, SCRIPT + SCRIPT, PIPELINE]:
    for seconds, expected in [("0.3", ["saved"]), ("30", [])]:
        print(launcher, seconds)
        with Station(LINE_RULES, launcher + python_program(SAVING, seconds, "0")) as station:
            station.wait_for("Menu")
            station.hang_up()
            station.exit_code()
            station.wait_until(lambda: not is_running(station.lines_of("pid")[0]))
            same(station.received(), expected)

for launcher in [[], SCRIPT, JOB]:
    for lines, expected in [(500, ["saved"]), (5000, ["saved"]), (10**12, [])]:
        print(launcher, lines)
        with Station(LINE_RULES, launcher + key_program(SAVING, "0", str(lines))) as station:
            station.wait_for("Menu")
            assert close_terminal(station) < 3
            same(station.received(), expected)

# It ignores SIGHUP, and takes Enter or the end of its input as the end of a value.
HEAT = r"""
signal.signal(signal.SIGHUP, signal.SIG_IGN)
print(os.getpid(), file=open("pid", "w"), flush=True)
write("Heat: ")
try:
    while (key := next(keys)) not in "\r\n":
        write(key)
        note(key)
finally:
    note("set")
"""
HEAT_RULES = """
screen Heat
  landmark 1 1 Heat:
  field heat 1 7 6
station test
  on Heat
    edit 0-9 backspace
    allow enter
    range heat 150 220
"""
for launcher, is_terminated in [([], False), (SCRIPT, False), (JOB, False), ([], True)]:
    print(launcher, is_terminated)
    with Station(HEAT_RULES, launcher + key_program(HEAT)) as station:
        station.type("999")
        station.wait_until(lambda: len(station.received()) == 3)
        if is_terminated:  # A login manager may send this soon after the terminal has closed.
            threading.Timer(0.5, station.process.terminate).start()
        assert close_terminal(station) < 3
        same(station.received(), ["9", "9", "9"])

# However the session ends, the program is hung up on.
TRAP = 'trap "echo hup >> received; exit" HUP; echo Menu; while :; do sleep 0.1; done'
for ending in [signal.SIGTERM, signal.SIGHUP, signal.SIGKILL]:
    with Station(LINE_RULES, ["sh", "-c", TRAP]) as station:
        station.wait_for("Menu")
        station.hang_up() if ending == signal.SIGHUP else station.process.send_signal(ending)
        same(station.exit_code(), -ending)
        station.wait_until(lambda: station.received()[:1] == ["hup"])
