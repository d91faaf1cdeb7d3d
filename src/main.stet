// operator-screens check RULES
import cli
import io
import system
import ./rules_file
import ./stations { Rules }

const program_name = "operator-screens"

// Confines a terminal program to the screens, keys and values that a station is allowed.
type Invocation =
  | check(rules: cli.File)  // look for mistakes in a rules file

Invocation is cli.Cli

// A reason that a command can't start, in words for its user.
data CannotStart { message: Text }

fn complain(exit_code: u8, message: Str) -> u8 {
  io.report(exit_code, "operator-screens: {system.unquoted_line(message)}")
}

fn read_rules(path: Path) -> Rules {
  text = io.read_text(path) catch e { fail CannotStart { message: "{e}" } }
  rules_file.parse(text) catch e {
    fail CannotStart { message: "{path.display()}:{e.line_number}: {e.message}" }
  }
}

fn check_rules(path: Path) -> u8 {
  names = read_rules(path).stations.map(station => station.name)
  Console.print("The rules are valid. Stations: {names.join(", ")}")
  0
}

fn main() -> u8 {
  invocation = cli.read<Invocation>(program_name) catch e { return cli.report(e) }
  match invocation {
    :check(rules) => check_rules(rules.path())
  } catch e {
    complain(2, e.message)
  }
}
