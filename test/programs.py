"""Commands for the wrapper to run, which stand in for a factory's program."""
import os
import sys

HERE = os.path.dirname(os.path.abspath(__file__))

# Each of these goes in front of a command, and starts it as a shell script might.
SCRIPT = ["sh", "-c", '"$@"; exit $?', "sh"]
JOB = ["sh", "-c", 'set -m; "$@"; exit $?', "sh"]
PIPELINE = ["sh", "-c", '"$@" | cat', "sh"]


def after_stty(modes, command):
    return ["sh", "-c", f'stty {modes} && exec "$@"', "sh", *command]


def python_program(source, *arguments):
    """Runs the source after prelude.py. Its terminal starts in line mode."""
    with open(f"{HERE}/prelude.py") as prelude:
        return [sys.executable, "-c", prelude.read() + source, *arguments]


def key_program(source, *arguments):
    """A Python program that takes single keys, unechoed."""
    return python_program("tty.setraw(0)\n" + source, *arguments)


LINE_RULES = """
screen Menu
  landmark 1 1 Menu
screen Status
  landmark 1 1 Status
station test
  on Menu
    allow 1 2 x q
  on Status
    allow b
"""


def line_program(reader="read", stall="none"):
    return [sys.executable, f"{HERE}/line_program.py", reader, stall]
