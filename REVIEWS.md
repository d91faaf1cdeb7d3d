# Reviews

Bugs 1, 6, 7 and 12 have since been mended, and so has `landmark cursor` with a hidden cursor. Bug 4
is mended for a job in the foreground. The owner decided that the program of bug 7 gets no end of
input. The rest are open.

## 2027-01-08, at 5a19dae

I ran the built program on real terminals, around small C, Python and shell programs. I tried offered
values at and past the ends of a range, with lines, single keys and readline; odd keys; 59 ways of
drawing, compared with tmux; text that isn't ASCII; long listings; hanging up; odd rules files; and a
log that's shared, linked, moved while in use, cut short, piped or 500,000 lines long. I found no
bug in `default`.

### Bugs, worst first

1. **Keys reach a screen that nobody described, if its title differs from a landmark only in
   combining marks.** Those are the vowels and tones of ordinary Thai and Hindi.
   - Input: `screen Rice` has `landmark 1 1 ข้าว` ("rice"), and the station has `allow 1` on it. The
     program takes single keys, and draws ข่าว ("news") there. Type 1.
   - Right: it's refused, since the landmark isn't there (NOTES.md, rule 4).
   - Seen: the bar says Rice, the program reads the 1, and nothing is logged. मूल also matches मेल.
     If ข่าว is described too, as News, the real Rice screen is covered, and 1 is "not allowed on
     News". The report's picture of an unknown screen loses the marks: อุณหภูมิ becomes อณหภม.
2. **A PIN that the program conceals is shown as it's typed, and logged if it's refused.**
   - Input: the program is `sh -c "printf 'PIN: \033[8m'; read pin"`. The rules have
     `landmark 1 1 PIN`, `field pin 1 6 8`, `edit 0-9`, `allow enter` and `free pin`. Type 9876, and
     then x and Enter.
   - Right: the digits can't be seen, as on the xterm that README.md promises the program, and a line
     that's typed unseen isn't logged (NOTES.md). Text that the program itself draws after `ESC[8m`
     is concealed.
   - Seen: "PIN: 9876" on the screen, and then `the line "9876x"` in the bar, the log and the report.
3. **A long listing with combining marks freezes the station.**
   - Input: the rules describe a screen by `landmark 1 1 Service`, and the station doesn't name it. An
     allowed key makes the program print 30,000 lines of "Batch N Speed 2.5 oven recipe ⚠️", which end
     in U+26A0 U+FE0F, and then a described prompt. No description matches while they scroll.
   - Right: a second or two. It takes 1.6 s with ! for the sign, and 1.1 s if nothing is hidden.
   - Seen: 92 s, with none of the listing shown meanwhile. 5,000 lines of Thai, with a Thai landmark,
     take 23 s.
4. **A program that's started with job control outlives its session.**
   - Input: `bash -c 'set -m; PROGRAM; echo x'`, where PROGRAM catches SIGHUP and goes on. Close the
     operator's terminal.
   - Right: it gets SIGKILL two seconds after SIGHUP (NOTES.md), as it does without `set -m`.
   - Seen: it got SIGHUP, and was still running three seconds after the wrapper had exited.
5. **One long refused line makes the whole report unreadable.**
   - Input: 20,000 characters and Enter at a line prompt, as when something rests on a key for eleven
     minutes. The log has 20,000 ordinary entries too.
   - Right: the supervisor can still read the other refusals (NOTES.md, rule 6). They take 1.2 MB.
   - Seen: 401 MB. Every row has 20,000 spaces between what was typed and why it was refused.

### For the owner to decide

README.md or NOTES.md names or allows each of these. I tried them all, and each could hurt a user.

Values:
- With the ticket's own rules, and a program that reads the heat by `scanf("%d")`, 200.1 passes at
  Heat, and **sets the speed to 0.1**, outside 1 to 4 and unlogged. README.md warns of characters
  that end a value, but its example is a comma, and `.` is easy to miss.
- With a `default`, and a program that takes single keys without showing them, 999 and Enter all
  pass as keeping 180.
- If a program's Backspace moves back without erasing, then 200, Backspace and Enter pass as 200,
  though the program has 20.
- Where keys go singly, Enter passes at a blank field that the station can't edit, even with no
  `default`. A program may take that as 0. At a line prompt it's refused.
- With a `default` at a `scanf` prompt, Enter only moves the cursor to a blank row. The screen is then
  unknown, and the station has to be restarted.
- Wrongly given, `zero-padded` lets 0200 set 128, and `whole-line` lets "ann 999" set the heat to 999.

Hiding:
- **A description that several screens share lets an alarm uncover them.** Frame matches the banner
  on row 1, and Oven the title on row 2. When an alarm overwrites the title, Frame still matches, so
  Oven's hidden limits appear. If Oven was covered, the cover goes, and Frame's keys reach it.
  README.md only promises hiding on an unknown screen, but rule 7 of NOTES.md reads wider.
- A hidden row is shown once the screen scrolls.
- If a program reads a password key by key, a refused character of it is in the bar and the log.

Keys that were judged at one screen and read at the next:
- after a change of screen that's slower than `pace`, or than `give-up`
- after an Esc that the program only acts on when another key comes
- after a screen is erased as a rectangle
- with `timing-only` and `stty min 2 time 0`
- the Enter at a screen that needs `one-key` and lacks it

Two more, which nothing mentions:
- `report --station` with a misspelled name says "Nothing was refused."
- The program's output is taken as UTF-8. Latin-1 or CP437 text is garbled, and its columns may shift.

## 2027-01-08, a second look, at b2786d6

The code hasn't changed, so the bugs above are still open. I ran the built program on real terminals,
and looked elsewhere: other `stty` modes, programs of several processes or threads, a crowded machine,
the end of a session, and hiding when the log fails.

I found nothing wrong with:
- random editing of a real ncurses form, set up in eight ways. All 267 saves were in range
- 400 screens of random bytes, or of wide, joined and broken characters. None caused a panic
- typing ahead in the demo, behind `script`, `tee`, `timeout` or `flock`
- a terminal that's resized, from 0 by 0 to 500 by 300, or a wrapper that's stopped and continued
- the Linux console's function keys, and the arguments, environment and descriptors that the program gets
- `report --since` at midnight and at a change of the clocks, and control characters in the log

### Bugs, worst first

6. **Where the program's Backspace is Ctrl-H, a value outside the range is submitted.**
   - Input: the program is started after `stty erase ^H`, and asks "Heat: ". It takes single keys,
     erases on the terminal's erase character, keeps and echoes any byte from Space up, and reads the
     result by `atoi`. The rules have `field heat 1 7 6`, `edit 0-9 backspace`, `allow enter` and
     `range heat 150 220`. Type 2, Ctrl-H, 0, 0 and Enter.
   - Right: the 2 is erased, as it is without the wrapper, and 00 is refused (NOTES.md, rule 2 and
     "Ctrl-H is Backspace").
   - Seen: the program reads 0x7F for the Ctrl-H, and the screen shows 200. Enter passes, **the heat
     is set to 2**, and nothing is logged. No typo can be rubbed out in such a program. It gets 0x7F
     even if the rules say `ctrl+h`, and it has asked for Ctrl-H by `ESC[?67h`.
7. **A program that saves its work when the terminal closes is killed before it can.**
   - Input: the program catches SIGHUP, prints 500 lines of 60 characters, and then saves a file.
     Close the operator's terminal.
   - Right: the file is saved, as it is without the wrapper. That takes far less than the two seconds
     that NOTES.md gives it.
   - Seen: there's no file. With 300 lines there is. A program that ignores SIGHUP, prints nothing,
     and saves when its input ends loses its file too, and only under the wrapper.
8. **A failed log shows the operator a covered screen.**
   - Input: `screen Service` has `landmark 1 1 Service`, and the station doesn't name it. The program
     draws it, with "Door code 4471" on row 2, and then writes ALARM over the title. Once the session
     has started, hold a shared `flock` on the log, or put a folder in its place. Type 1, and let the
     program end.
   - Right: the operator never sees the code (NOTES.md, rule 7). Unsaved refusals are meant to go to
     standard error, but for a login command that's the operator's terminal.
   - Seen: "Service isn't available at this station.", and under it the log's entry, which ends in
     `"picture":["ALARM","Door code 4471"]`.
9. **A key runs ahead to the next screen, if a child reads it while its parent has the alarm.**
   - Input: after Esc at Oven, the program forks a child to read the rest of a sequence. It catches
     SIGALRM, calls `alarm(1)` and `waitpid`, and kills the child when the alarm comes. It then draws
     Menu, which takes any key that the child read. The rules have `pace 3000ms`, `patience 3000ms`,
     `allow esc 3` on Oven and `allow 1` on Menu. Type Esc and 3 at once.
   - Right: 3 is "not allowed on Menu". README.md says that those times apply to a program that
     catches SIGALRM.
   - Seen: Menu gets the 3, and nothing is logged. With `leads esc to Menu`, the wait is given up and
     logged instead, though Menu comes in a second.
10. **A line that the program's terminal changes isn't always refused.**
    - Input: the program is `sh -c 'stty iuclc; printf "Menu "; read x'`, and the station has
      `allow M enter`. Type M and Enter.
    - Right: "A line is refused if the program's terminal would split or change it" (NOTES.md).
    - Seen: the program reads m, which the station isn't allowed, and nothing is logged. After
      `stty inlcr`, an allowed line passes but never ends, and each Enter only adds ^M to the screen.
11. **Ctrl-S stops the station and its program for good.**
    - Input: a curses program redraws a count every 300 ms, in cbreak mode. The station has
      `allow ctrl+s ctrl+q`, to pause it. Type Ctrl-S, and a second later Ctrl-Q.
    - Right: the count goes on, as it does without the wrapper.
    - Seen: 20 s later, the program hadn't moved, and the bar said "waiting for the program".
12. **Unrelated processes on the machine keep a station from getting any key.**
    - Input: the program waits in `getchar`, and has a second thread that sleeps 5 ms at a time, as
      for polling a controller. Start 900 idle `sleep` processes outside the session. Type an allowed key.
    - Right: it's sent in about 0.1 s, as it is with only 100 processes on the machine.
    - Seen: it was neither sent nor logged in 90 s. A curses program with `timeout(5)` got no key in
      8 s, and nor did a 2 ms thread among 400 processes. `timing-only` gets round it.
13. **One character too many in a `free` field can't be rubbed out, but can be submitted.**
    - Input: the program is `bash -c 'read -e -p "Name: " n'`. The rules have `field name 1 7 5`,
      `edit a-z backspace left`, `allow enter` and `free name`. Type abcdef. Then type Backspace, Left
      and Enter, a second apart.
    - Right: either the f is refused, as such a line is at a line prompt, or Backspace removes it.
    - Seen: the f passes, Backspace and Left are "not allowed on Name", and Enter submits abcdef.

### For the owner to decide

I saw each of these. An owner might accept them, but each could hurt a user.

- **`landmark cursor` never matches while the cursor is hidden,** which README.md doesn't say. In an
  ncurses menu, a second description with `landmark cursor 4 Service` and no `enter` forbids that item.
  After `curs_set(0)`, Enter opens it, unlogged. `highlighted` still works.
- If "press any key" only waits for a key, by `select`, and leaves it unread, the next screen reads it
  unjudged. Nothing mentions that.
- Bug 9 also happens if the child sets the alarm itself and dies of it, with no handler anywhere.
- `allow ctrl+j`, as for a program where that's Down, allows Enter, and sends Enter for both keys.
- A background job holds every key for as long as it computes. With a 20 s `gzip &` in the start
  script, the demo's menu took 19 s to get a key.
- A job that the program starts by `nohup JOB &` is killed halfway when the operator quits normally.
  Without the wrapper it finishes.
- A program that's run by `setsid -w` stays at "waiting for the program". README.md's list of those
  that need `timing-only` leaves it out.
- A label that's sent to the terminal's printer, between `ESC[5i` and `ESC[4i`, is drawn on the screen
  instead, and isn't printed.
