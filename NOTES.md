# Notes

## What must always hold
The known exceptions are under [Limits](README.md#limits) in README.md.

1. Every key is judged against the screen that will receive it, however fast I type, and however
   busy the machine is. See the [limits on keys](README.md#a-key-can-reach-the-wrong-screen).
2. A value outside my station's range is never submitted, however I edited it, whichever Backspace
   the program uses, even as part of my answer to another prompt, and even if I close the terminal.
   Nor does Enter ever keep one that's offered. See the
   [limits on values](README.md#a-value-can-get-through).
3. When a screen matches several descriptions, only keys that all of them allow get through.
4. Nothing that I type reaches a screen that nobody has described. This has rule 1's limits.
5. Once a key is refused, the keys that I typed after it don't land on the wrong screen.
6. The supervisor can see everything that was refused, and why. See the
   [limits on the report](README.md#other-limits).
7. What's hidden from my station doesn't appear just because its screen is no longer recognized. See
   the [limits on hiding](README.md#hidden-text-can-be-seen), such as a shared description or a failed log.
8. After a key with `leads`, nothing more that I type is sent until a screen that it names has come,
   or the wait has been given up and logged. What was held for a screen that didn't come is never
   sent, and `leads` never lets through a key or value that my station's rules forbid.
9. Keeping an offered value sends the program nothing but Enter. A `default` changes nothing for any
   other field, or for anything but Enter alone.

## Other rules that a user would notice

### Keys and lines
- After a refusal, the terminal beeps, and keys are dropped until typing has stopped for half a
  second. Time spent waiting for the log doesn't count. The log gets their number, and not the keys.
- Keys that are typed while the program is busy are judged at the screen where it next asks for input.
  If that's unknown, they're refused and aren't kept, except during a wait for `leads`.
- Straight after Esc, `[` and `O` are refused unless the screen has become another, as they could
  spell a function key.
- Ctrl-C and Ctrl-Z are keys like any other. Alt with a key is Esc and then that key. The mouse
  doesn't work.
- `ESC[?67h` lasts until `ESC[?67l` or a full reset, `ESC c`. A soft reset leaves it, as in an xterm.
- At a line prompt only characters, Backspace and Enter work, and a change of screen discards the
  unfinished line.
- A line is refused if the program's terminal would split or change it, as with a comma after
  `stty eol ,`, or with anything but ASCII after `stty istrip`. For `iuclc` and `inlcr`, see the
  [limits on keys](README.md#a-key-can-reach-the-wrong-screen).
- `one-key` doesn't apply while the cursor is in a field of any matching description. Its character is
  handed over by the terminal's end-of-file character. If the program has turned that off, as by
  `stty eof undef`, its terminal is given one, which the operator can't send.

### Where a key leads
- Each matching description decides for itself which key a line counts as for `leads`. In one of its
  fields that's `enter`, unless the line is a single `cancel` key. If several `leads` lines apply, the
  bar and the log give them all, as in "expected Oven or Error, and Alarm".
- `patience` doesn't put off giving up, even if it's longer than `give-up`. It does still hold back
  what's typed afterwards.

### Values
- A number is digits, with an optional minus and up to six places. Zeros after those count for
  nothing. Spaces and `_` around a number are padding.
- A field that touches a digit outside its box, or has `-` before it or `.` after it, can't be read,
  so it can't be submitted or filled.
- An offered value is read by those same rules, but may be wider than its field. A blank field is out
  of range unless Enter is keeping its value, so a form with several such fields needs `move enter`.
- The character that fills a ranged field has to leave it in range, since some programs submit then.
  A full field takes no more until something is deleted, unless it overtypes.
- Left, Right or Backspace at the edge of a field whose value is out of range is skipped, and isn't
  logged, unless another description forbids it.
- In a field, or on a form whose cursor is hidden, digits, `.`, `-`, `_` and Space pass only as
  `edit` keys.

### The screen
- For a landmark, a character's marks include those that take a column, such as Hindi's ी and Thai's ำ,
  and whatever else joins it, such as a joiner or the rest of an emoji. A zero-width space is ignored.
  The screen keeps at most 15 marks in a cell.
- An unknown screen keeps the hiding of all the descriptions that stopped matching within half a second
  of each other, with no wait for a key in between. That includes one whose landmark was overwritten
  as soon as it was drawn, or while the session was held up. What the screen before that one hid may
  then stay hidden as well.
- Unless the kernel shows that the program can only wait for a key, its output is shown half a
  second late. What can't give anything away is shown at once: a cover, a move of the cursor or the
  highlight, the echo of an `edit` key in its field, and all of it at a station with nothing hidden.
  If the session is held up, as by the log or by Scroll Lock, the wait begins again.
- A bar shows the station and its screen if the terminal has a spare row. It doesn't mention an unknown
  screen during a wait for `leads`, even under a cover. A smaller terminal crops the screen.
- A refusal is shown in the bar, or over the last row, for four seconds or until a key passes. It
  leaves out the value of a field that's hidden, or an offered value that is, which the log has.

### The rules file, the log and the report
- The rules are read once, at the start. `run` doesn't give the warnings of `check`. For those, a
  station has each screen that it names with `on`, even with `hide all` or no keys.
- If the log fails during a session, the station works on with a warning, and the log is tried again
  every five seconds. A write that fails partway is followed by a line of 4 KB of spaces, and the
  report skips blank lines.
- The log's picture has a wide character twice, followed by any marks. The report prints it once.
- The report's times are local, and so is the day of `--since`.

### The end of a session
- Keys that are still waiting aren't logged, and nor is a wait for `leads` that's cut short.
- A program that's run by a script may get SIGHUP twice. With job control, the job in the foreground is
  hung up on and killed too. During the two seconds, what the program prints isn't shown, its questions
  to the terminal aren't answered, and the wrapper ignores SIGTERM, SIGINT, SIGHUP and SIGQUIT.
- The program's last screen before SIGHUP is printed, as the station may see it, unless a signal ended
  the session.
- Until the session ends, an orphan of the program becomes a child of the wrapper, and not of init.
