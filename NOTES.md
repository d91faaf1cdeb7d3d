# Notes

## What must always hold
1. Every key is judged against the screen that will receive it, however fast I type, and however
   busy the machine is.
2. A value outside my station's range is never submitted, however I edited it, whichever Backspace
   the program uses, even as part of my answer to another prompt, and even if I close the terminal.
   Nor does Enter ever keep one that's offered.
3. When a screen matches several descriptions, only keys that all of them allow get through.
4. Nothing that I type reaches a screen that nobody has described.
5. Once a key is refused, the keys that I typed after it don't land on the wrong screen.
6. The supervisor can see everything that was refused, and why.
7. What's hidden from my station doesn't appear just because its screen is no longer recognized.
8. After a key with `leads`, nothing more that I type is sent until a screen that it names has come,
   or the wait has been given up and logged.
9. What was held for a screen that didn't come is never sent.
10. `leads` never lets through a key or value that my station's rules forbid.
11. Keeping an offered value sends the program nothing but Enter.
12. A `default` changes nothing for any other field, or for anything but Enter alone.

## Other rules that a user would notice
- After a refusal, the terminal beeps, and keys are dropped until typing has stopped for half a
  second. Time spent waiting for the log doesn't count. The log gets their number, and not the keys.
- Keys that are typed at an unknown screen are refused, and aren't kept, except during the wait after
  a key with `leads`. If only a key can close that screen, the station has to be restarted. There's
  no override.
- Keys that are typed while the program is busy wait for it, however long, and are judged at the
  screen where it next asks for input. Those still waiting when the session ends aren't logged.
- Each matching description decides for itself which key a line counts as for `leads`. In one of its
  fields that's `enter`, unless the line is a single `cancel` key.
- If several `leads` lines apply, the bar and the log give them all, as in "expected Oven or Error,
  and Alarm". The bar doesn't mention an unknown screen during a wait, even under a cover.
- `patience` doesn't put off giving up, even if it's longer than `give-up`. It does still hold back
  what's typed afterwards. A wait that the end of the session cuts short isn't logged.
- For the warnings of `check`, a station has each screen that it names with `on`, even with `hide all`
  or no keys. `run` doesn't warn.
- For a landmark, a character's marks include those that take a column, such as Hindi's ी and Thai's ำ,
  and whatever else joins it, such as a joiner or the rest of an emoji. A zero-width space is ignored.
  The screen keeps at most 15 marks in a cell.
- The log's picture has a wide character twice, followed by any marks. The report prints it once.
- A number is digits, with an optional minus and up to six places. Zeros after those count for
  nothing. A blank field is out of range, unless Enter is keeping what's offered for it. Spaces and
  `_` around a number are padding.
- A field that touches a digit outside its box, or has `-` before it or `.` after it, can't be read,
  so it can't be submitted or filled.
- In a field with a range, an offered value is read and refused just as one in the field would be,
  with the same words. So it can't be kept if it touches a digit outside its cells, or has a leading
  zero without `zero-padded`. It may be wider than the field.
- Enter only keeps the value of the field that has the cursor. Another blank field of the form is
  out of range even if it has a `default`, so such a form needs `move enter`.
- The character that fills a ranged field has to leave it in range, since some programs submit then.
  A full field takes no more until something is deleted, unless it overtypes. So a field that fills
  from the right, as a calculator's does, takes only one digit.
- Left, Right or Backspace at the edge of a field whose value is out of range is skipped, and isn't
  logged, unless another description forbids it.
- In a field, or on a form whose cursor is hidden, digits, `.`, `-`, `_` and Space pass only as
  `edit` keys.
- Straight after Esc, `[` and `O` are refused unless the screen has become another, as they could
  spell a function key.
- Ctrl-H is Backspace, and Ctrl-J is Enter. Ctrl-C and Ctrl-Z are keys like any other. Alt with a
  key is Esc and then that key. The mouse doesn't work.
- `ESC[?67h` lasts until `ESC[?67l` or a full reset, `ESC c`. A soft reset leaves it, as in an xterm.
- At a line prompt only characters, Backspace and Enter work, and a change of screen discards the
  unfinished line. A line that's typed unseen isn't logged.
- A line is refused if the program's terminal would split or change it, as with a comma after
  `stty eol ,`, or with anything but ASCII after `stty istrip`.
- `one-key` doesn't apply while the cursor is in a field of any matching description.
- A `one-key` character is handed over by the terminal's end-of-file character. If the program has
  turned that off, as by `stty eof undef`, its terminal is given one, which the operator can't send.
- Hiding goes by landmarks, so a screen that takes over half a second to draw may be seen before its
  landmarks are there. So may one that's never finished.
- If a screen's descriptions stop matching within half a second of each other, with no wait for a
  key in between, what any of them hid stays hidden on the unknown screen.
- A screen whose landmark is overwritten as soon as it's drawn, or while the session is held up, is
  hidden too. What the screen before it hid may then stay hidden as well.
- Unless the kernel shows that the program can only wait for a key, its output is shown half a
  second late. What can't give anything away is shown at once: a cover, a move of the cursor or the
  highlight, the echo of an `edit` key in its field, and all of it at a station with nothing hidden.
  If the session is held up, as by the log or by Scroll Lock, the wait begins again.
- A bar shows the station and its screen if the terminal has a spare row. A refusal is shown there,
  or over the last row, for four seconds or until a key passes. It leaves out the value of a field
  that's hidden, or an offered value that is, which the log has. A smaller terminal crops the screen.
- If the log fails during a session, the station works on with a warning, and the log is tried again
  every five seconds. What's still unsaved at the end is printed on standard error. A write that
  fails partway is followed by a line of 4 KB of spaces, and the report skips blank lines.
- When the session ends, a program that's run by a script may get SIGHUP twice. What it prints after
  SIGHUP isn't shown, and its questions to the terminal aren't answered. Its last screen before that
  is printed, as the station may see it, unless a signal ended the session.
- With job control, the job in the foreground is hung up on and killed too, but not one in the
  background. During those two seconds, the wrapper ignores SIGTERM, SIGINT, SIGHUP and SIGQUIT.
- While the session lasts, an orphan of the program becomes a child of the wrapper, and not of init.
- The rules are read once, at the start. The report's times are local.
