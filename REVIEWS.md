# Reviews

## 2027-01-08, at 5a19dae

I ran the built program on real terminals, around small C, Python and shell programs. I tried offered
values at and past the ends of a range, with lines, single keys and readline; odd keys; 59 ways of
drawing, compared with tmux; text that isn't ASCII; long listings; hanging up; odd rules files; and a
log that's shared, linked, moved while in use, cut short, piped or 500,000 lines long. I found no
bug in `default`.

### Bugs, worst first

1. **Keys reach a screen that nobody described, if its title differs from a landmark only in
   combining marks.** Those are the vowels and tones of ordinary Thai and Hindi.
   - Input: `screen Rice` has `landmark 1 1 ข้าว` ("rice"), and the station has `allow 1` on it. The
     program takes single keys, and draws ข่าว ("news") there. Type 1.
   - Right: it's refused, since the landmark isn't there (NOTES.md, rule 4).
   - Seen: the bar says Rice, the program reads the 1, and nothing is logged. मूल also matches मेल.
     If ข่าว is described too, as News, the real Rice screen is covered, and 1 is "not allowed on
     News". The report's picture of an unknown screen loses the marks: อุณหภูมิ becomes อณหภม.
2. **A PIN that the program conceals is shown as it's typed, and logged if it's refused.**
   - Input: the program is `sh -c "printf 'PIN: \033[8m'; read pin"`. The rules have
     `landmark 1 1 PIN`, `field pin 1 6 8`, `edit 0-9`, `allow enter` and `free pin`. Type 9876, and
     then x and Enter.
   - Right: the digits can't be seen, as on the xterm that README.md promises the program, and a line
     that's typed unseen isn't logged (NOTES.md). Text that the program itself draws after `ESC[8m`
     is concealed.
   - Seen: "PIN: 9876" on the screen, and then `the line "9876x"` in the bar, the log and the report.
3. **A long listing with combining marks freezes the station.**
   - Input: the rules describe a screen by `landmark 1 1 Service`, and the station doesn't name it. An
     allowed key makes the program print 30,000 lines of "Batch N Speed 2.5 oven recipe ⚠️", which end
     in U+26A0 U+FE0F, and then a described prompt. No description matches while they scroll.
   - Right: a second or two. It takes 1.6 s with ! for the sign, and 1.1 s if nothing is hidden.
   - Seen: 92 s, with none of the listing shown meanwhile. 5,000 lines of Thai, with a Thai landmark,
     take 23 s.
4. **A program that's started with job control outlives its session.**
   - Input: `bash -c 'set -m; PROGRAM; echo x'`, where PROGRAM catches SIGHUP and goes on. Close the
     operator's terminal.
   - Right: it gets SIGKILL two seconds after SIGHUP (NOTES.md), as it does without `set -m`.
   - Seen: it got SIGHUP, and was still running three seconds after the wrapper had exited.
5. **One long refused line makes the whole report unreadable.**
   - Input: 20,000 characters and Enter at a line prompt, as when something rests on a key for eleven
     minutes. The log has 20,000 ordinary entries too.
   - Right: the supervisor can still read the other refusals (NOTES.md, rule 6). They take 1.2 MB.
   - Seen: 401 MB. Every row has 20,000 spaces between what was typed and why it was refused.

### For the owner to decide

README.md or NOTES.md names or allows each of these. I tried them all, and each could hurt a user.

Values:
- With the ticket's own rules, and a program that reads the heat by `scanf("%d")`, 200.1 passes at
  Heat, and **sets the speed to 0.1**, outside 1 to 4 and unlogged. README.md warns of characters
  that end a value, but its example is a comma, and `.` is easy to miss.
- With a `default`, and a program that takes single keys without showing them, 999 and Enter all
  pass as keeping 180.
- If a program's Backspace moves back without erasing, then 200, Backspace and Enter pass as 200,
  though the program has 20.
- Where keys go singly, Enter passes at a blank field that the station can't edit, even with no
  `default`. A program may take that as 0. At a line prompt it's refused.
- With a `default` at a `scanf` prompt, Enter only moves the cursor to a blank row. The screen is then
  unknown, and the station has to be restarted.
- Wrongly given, `zero-padded` lets 0200 set 128, and `whole-line` lets "ann 999" set the heat to 999.

Hiding:
- **A description that several screens share lets an alarm uncover them.** Frame matches the banner
  on row 1, and Oven the title on row 2. When an alarm overwrites the title, Frame still matches, so
  Oven's hidden limits appear. If Oven was covered, the cover goes, and Frame's keys reach it.
  README.md only promises hiding on an unknown screen, but rule 7 of NOTES.md reads wider.
- A hidden row is shown once the screen scrolls.
- If a program reads a password key by key, a refused character of it is in the bar and the log.

Keys that were judged at one screen and read at the next:
- after a change of screen that's slower than `pace`, or than `give-up`
- after an Esc that the program only acts on when another key comes
- after a screen is erased as a rectangle
- with `timing-only` and `stty min 2 time 0`
- the Enter at a screen that needs `one-key` and lacks it

Two more, which nothing mentions:
- `report --station` with a misspelled name says "Nothing was refused."
- The program's output is taken as UTF-8. Latin-1 or CP437 text is garbled, and its columns may shift.
