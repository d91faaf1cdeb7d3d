// Decides when the program has finished with one step, so that the next can be judged.
import ./activity { Activity }

// The times only matter for a program that's `listening`, where the kernel can't say that it's
// done.
pub data Pacing {
  quiet: Duration = 30ms,       // the least time since its last output
  pace: Duration = 100ms,       // the least time since the last step
  patience: Duration = 1500ms,  // the same, if it hasn't answered that step
  give_up: Duration = 10s,      // the most time for a step to bring the screen that it leads to
  is_by_timing: Bool = false,   // whether to take it as always listening, and not ask the kernel
}

// `is_answered` means that the program has drawn something in response to the last step.
pub data Elapsed { since_output: Duration, since_step: Duration, is_answered: Bool }

// Returns whether the screen is complete enough to show.
pub fn Pacing.is_drawn(self, activity: Activity, elapsed: Elapsed) -> Bool {
  match activity {
    :busy => false
    :listening => elapsed.since_output >= @quiet
    :waiting => true
  }
}

// `skips_patience` is for a step with `leads`, where the screen says when the program is done.
pub fn Pacing.is_ready(
  self,
  activity: Activity,
  elapsed: Elapsed,
  skips_patience: Bool = false,
) -> Bool {
  // No amount of time makes a busy program ready.
  claim if activity is :busy { not result }

  is_patience_over = skips_patience or elapsed.is_answered or elapsed.since_step >= @patience
  is_paced = elapsed.since_step >= @pace and is_patience_over
  @is_drawn(activity, elapsed) and (activity is :waiting or is_paced)
}

// Returns whether it's no use waiting for another screen than the one at which the program is
// ready.
pub fn Pacing.is_final(self, activity: Activity, elapsed: Elapsed) -> Bool {
  activity is :waiting or elapsed.since_step >= @give_up
}

test "a program that can only wait is ready at once, and a busy one never" {
  expect Pacing {}.is_ready(:waiting, Elapsed {
    since_output: 0s,
    since_step: 0s,
    is_answered: false,
  })

  expect not Pacing {}.is_ready(:busy, Elapsed {
    since_output: 1h,
    since_step: 1h,
    is_answered: true,
  })
}

test "a listening program has to have answered and gone quiet, or been given time" {
  done = Elapsed { since_output: 30ms, since_step: 100ms, is_answered: true }
  expect Pacing {}.is_ready(:listening, done)
  expect not Pacing {}.is_ready(:listening, Elapsed { ..done, since_output: 29ms })
  expect not Pacing {}.is_ready(:listening, Elapsed { ..done, since_step: 99ms })
  expect not Pacing {}.is_ready(:listening, Elapsed {
    ..done,
    since_step: 1499ms,
    is_answered: false,
  })

  expect Pacing {}.is_ready(:listening, Elapsed { ..done, since_step: 1500ms, is_answered: false })
}
