import ./machine { modes_without }

test mode_of {
  modes_without([])               => :lines
  modes_without([:echo])          => :hidden_lines
  modes_without([:icanon])        => :keys
  modes_without([:icanon, :echo]) => :keys
}
