// Looks at the program, to find the screen that it's showing and whether it's ready for a step.
part of program

// `is_ready` means that a step sent now will be read at this prompt, and `is_settled` that the
// program can't draw any more until then.
pub data Look { prompt: Prompt, is_ready: Bool, is_settled: Bool }

// Whether the last look found that the program can do nothing until it gets one more step.
spec fn was_seen_waiting() -> Bool {
  last activity.observe returned :waiting
    and last Exec.modes returned :ok(modes)
    and (modes.has(:icanon) or modes.character(:min) == 1)
}

// Returns the screen, unless the program is still working on it.
pub fn Program.look(edit self, skips_patience: Bool = false) -> Look? {
  claim before Program.write(_, bytes) { bytes.size == 0 }
  claim identical(self, Program { ..old self, unsent: @unsent })

  // First its input is seen to be empty, then it's seen to be asking for more, and then its output
  // is seen to be empty.
  claim before activity.observe(_) {
    last Net.peek(peeked) returned :quiet
      and old @processes.inside is some(inside)
      and peeked == inside.input
  }

  claim if result is not none {
    @unsent.size == 0
      and @processes.inside is some(inside)
      and Net.peek(inside.input) returned :quiet
      and (@pacing.is_by_timing or activity.observe(inside.process) returned :waiting | :listening)
      and after activity.observe(_) returned _ { Net.peek(@processes.master) returned :quiet }
      and last Net.peek(@processes.master) returned :quiet
  }

  claim if result is some(look) {
    look.prompt.shown == Grid.of(@pane)
      and last Exec.modes(@processes.master) returned :ok(modes)
      and look.prompt.mode == mode_of(modes)
      and look.prompt.reserved == reserved_bytes(modes)
  }

  claim if result is some(look) and look.is_settled { was_seen_waiting() }

  // A program that might be in the middle of something is given the times in the rules.
  claim if result is some(look) and look.is_ready and not was_seen_waiting() {
    last Clock.monotonic returned now
      and now - @last_output >= @pacing.quiet
      and now - @last_step >= @pacing.pace
      and (skips_patience or now - @last_step >= @pacing.patience or @answer is :drawn)
  }

  // Another screen is expected until the program can only wait for a key, or `give-up` has passed.
  claim if result is some(look) {
    last Clock.monotonic returned now
      and look.prompt.is_final == (was_seen_waiting() or now - @last_step >= @pacing.give_up)
  }

  @write([])
  inside = try @processes.inside
  shown = Grid.of(@pane)

  // The order matters. The program has taken all its input, then it's seen to be asleep and asking
  // for more, and then there's no output left that `shown` lacks. Each peek also makes the kernel
  // finish delivering whatever is on its way through the terminal.
  if not @unsent.is_empty() or Net.peek(inside.input) is not :quiet { return none }
  observed = if @pacing.is_by_timing { none } else { activity.observe(inside.process) }
  :ok(modes) = Exec.modes(@processes.master) else return none
  if Net.peek(@processes.master) is not :quiet { return none }
  found = observed.map(each => allow_for_modes(each, modes)) else :listening

  // The kernel's echo is no answer, and it may have been turned on just as the step was sent.
  is_answered = @answer is :drawn and not modes.has(:echo)
  now = Clock.monotonic()
  elapsed = Elapsed { since_output: now - @last_output, since_step: now - @last_step, is_answered }
  if not @pacing.is_drawn(found, elapsed) { return none }
  is_final = @pacing.is_final(found, elapsed)
  Look {
    prompt: Prompt { shown, mode: mode_of(modes), reserved: reserved_bytes(modes), is_final },
    is_ready: @pacing.is_ready(found, elapsed, skips_patience),
    is_settled: found is :waiting,
  }
}
