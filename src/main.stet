// operator-screens check RULES
// operator-screens report LOG [--station NAME] [--since DATE]
import cli
import io
import system
import time
import zone
import ./journal
import ./report
import ./rules_file
import ./stations { Rules }

const program_name = "operator-screens"

// Confines a terminal program to the screens, keys and values that a station is allowed.
type Invocation =
  | check(rules: cli.File)                // look for mistakes in a rules file
  | report(log: cli.File, ReportOptions)  // list what was refused, and why

data ReportOptions {
  station: Text?,     // only this station
  since: time.Date?,  // only from this day on, as in 2027-01-31
}

Invocation is cli.Cli
ReportOptions is cli.Cli { station as "--station NAME", since as "--since DATE" }

// A reason that a command can't start, in words for its user.
data CannotStart { message: Text }

fn complain(exit_code: u8, message: Str) -> u8 {
  io.report(exit_code, "operator-screens: {system.unquoted_line(message)}")
}

fn read_rules(path: Path) -> Rules {
  text = io.read_text(path) catch e { fail CannotStart { message: "{e}" } }
  rules_file.parse(text) catch e {
    fail CannotStart { message: "{path.display()}:{e.line_number}: {e.message}" }
  }
}

fn check_rules(path: Path) -> u8 {
  names = read_rules(path).stations.map(station => station.name)
  Console.print("The rules are valid. Stations: {names.join(", ")}")
  0
}

fn print_report(path: Path, options: ReportOptions) -> u8 {
  local = zone.local(system.time_zone()) catch e { fail CannotStart { message: "{e}" } }
  contents = journal.load(path, entry => {
    (options.station is none or options.station == entry.station)
      and not (options.since is some(day) and entry.at < local.start_of_day(day))
  }) catch e {
    fail CannotStart { message: "{e}" }
  }

  Stdout.write(report.render(contents.entries, local))
  for number in contents.damaged_lines {
    _ = complain(1, "{path.display()}:{number}: this line is damaged")
  }

  if contents.damaged_lines.is_empty() { 0 } else { 1 }
}

fn main() -> u8 {
  invocation = cli.read<Invocation>(program_name) catch e { return cli.report(e) }
  match invocation {
    :check(rules) => check_rules(rules.path())
    :report(log, options) => print_report(log.path(), options)
  } catch e {
    complain(2, e.message)
  }
}
