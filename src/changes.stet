// The screens that one read of output goes through, which may be gone by the end of it.
import extra/tui
import ./grid { Grid }

// One read of the program's output, with the pane as it was before.
pub data Change { before: tui.Pane, output: List<u8> = [] }

// Returns false only if no stage can show these characters. It's much quicker than trying them all.
pub fn Change.may_show(self, chars: [Char]) -> Bool {
  earlier = @before.snapshot(0)
  chars.all(
    char => char is not '!'..='~' or @output.contains("{char}") or earlier.contains("{char}")
  )
}

// Passes on the screens that the output goes through: one wherever a control interrupts the text.
pub fn Change.each_stage(self, visit: fn(Grid)) {
  var pane = copy @before, drawn = 0
  for at in 1..@output.size {
    if @output[at] < ' ' and @output[at - 1] >= ' ' {
      _ = pane.push(@output[drawn..at])
      drawn = at
      visit(Grid.of(pane))
    }
  }
}
