// operator-screens run --rules FILE --station NAME --log FILE PROGRAM [ARGUMENT...]
// operator-screens check RULES
// operator-screens report LOG [--station NAME] [--since DATE]
import cli
import exec
import io
import system
import terminal
import time
import unix { Process }
import zone
import ./gate { Gate }
import ./journal { Journal }
import ./keys
import ./numbers
import ./program { Program }
import ./report
import ./rules_file
import ./session { Session }
import ./stations { Rules, Station }

// Typing only reaches the program through the one function that's proved to judge it first.
claim never uses Program.send except [session.take_step]
claim never uses Program.write except [Program.send, Program.absorb, Program.look]
claim never uses Net.write except [Program.write]

// Refusals only arise in the functions that are proved to log them.
claim never uses Gate.advance except [Session.handle]
claim never uses Gate.end_dropping except [Session.handle, Session.flush_log]

const program_name = "operator-screens"

// Confines a terminal program to the screens, keys and values that a station is allowed.
type Invocation =
  | run(program: cli.Setting, arguments: cli.Rest, RunOptions)  // run a program for a station
  | check(rules: cli.File)                                      // look for mistakes in a rules file
  | report(log: cli.File, ReportOptions)                        // list what was refused, and why

data RunOptions {
  rules: cli.File,  // the screens, and what each station may do on them
  station: Text,    // which station this is
  log: cli.File,    // where to record refusals
}

data ReportOptions {
  station: Text?,     // only this station
  since: time.Date?,  // only from this day on, as in 2027-01-31
}

Invocation is cli.Cli
RunOptions is cli.Cli { station as "--station NAME" }
ReportOptions is cli.Cli { station as "--station NAME", since as "--since DATE" }

// A reason that a command can't start, in words for its user.
data CannotStart { message: Text }

fn complain(exit_code: u8, message: Str) -> u8 {
  io.report(exit_code, "operator-screens: {system.unquoted_line(message)}")
}

fn read_rules(path: Path) -> Rules {
  text = io.read_text(path) catch e { fail CannotStart { message: "{e}" } }
  rules_file.parse(text) catch e {
    fail CannotStart { message: "{path.display()}:{e.line_number}: {e.message}" }
  }
}

fn start_session(command: Command, rules: Rules, station_name: Str, log: Path) -> Session {
  station = rules.stations.first_where(each => each.name == station_name)
    else fail CannotStart { message: "the rules have no station {station_name}" }
  if not Terminal.is_terminal(:input) or not Terminal.is_terminal(:output) {
    fail CannotStart { message: "input and output have to be a terminal" }
  }

  if not rules.pacing.is_by_timing and Process.uname(:machine) != :ok("x86_64") {
    fail CannotStart { message: "only x86-64 programs can be watched, so use `timing-only`" }
  }

  opened = Journal.open(log) catch e { fail CannotStart { message: "{e}" } }
  started = Program.start(command, rules) catch e {
    fail CannotStart { message: "the program can't be run: {e.reason}" }
  }

  Session.new(station, started, opened)
}

// Returns the exit code. The session has been finished by then, however it ended.
fn run_on_terminal(edit running: Session) -> u8 {
  palette = terminal.palette(:output)
  (_, signal) = terminal.full_screen(10s, screen => running.run(screen, palette)) catch e {
    _ = running.finish()
    return complain(1, "the terminal failed: {e}")
  }

  exit_code = running.finish()
  last_screen = running.curtain.picture.text().trim_end()
  if signal is some(received) {
    Signals.exit_with_signal(received)
  } else {
    if running.take_last_bell() { Stdout.write("\u{7}") }

    // The last screen may say why the program ended.
    if not last_screen.is_empty() { Console.print(last_screen) }
  }

  exit_code
}

fn run_session(edit running: Session) -> u8 {
  // The last refusals are saved, or else printed.
  claim after Session.run(_, _, _) returned _ { Session.finish called }
  claim running.journal.unsaved.is_empty()
    or (result == 3 and io.print_error(running.journal.unsaved.trim_end()) called)

  exit_code = run_on_terminal(edit running)
  if running.journal.unsaved.is_empty() { return exit_code }
  io.print_error(running.journal.unsaved.trim_end())
  complain(3, "those refusals couldn't be written to the log")
}

fn warn_of_dead_ends(station: Station) {
  for screen in station.screens {
    for key in station.dead_ends(screen) {
      io.print_error(
        "warning: {station.name}: {keys.name_of(key)} on {screen.name} "
          + "leads only to screens that this station doesn't have"
      )
    }
  }
}

fn warn_of_narrow_fields(station: Station) {
  for screen in station.screens {
    for field in screen.fields {
      if field.limit is :within(range) and not range.fits_in(field.width) {
        io.print_error(
          "warning: {station.name}: {field.name} on {screen.name} is {field.width} wide, too narrow "
            + "for any number from {numbers.format(range.low)} to {numbers.format(range.high)}"
        )
      }
    }
  }
}

fn check_rules(path: Path) -> u8 {
  rules = read_rules(path)
  for station in rules.stations {
    warn_of_dead_ends(station)
    warn_of_narrow_fields(station)
  }

  names = rules.stations.map(station => station.name)
  Console.print("The rules are valid. Stations: {names.join(", ")}")
  0
}

fn print_report(path: Path, options: ReportOptions) -> u8 {
  local = zone.local(system.time_zone()) catch e { fail CannotStart { message: "{e}" } }
  contents = journal.load(path, entry => {
    (options.station is none or options.station == entry.station)
      and not (options.since is some(day) and entry.at < local.start_of_day(day))
  }) catch e {
    fail CannotStart { message: "{e}" }
  }

  Stdout.write(report.render(contents.entries, local))
  for number in contents.damaged_lines {
    _ = complain(1, "{path.display()}:{number}: this line is damaged")
  }

  if contents.damaged_lines.is_empty() { 0 } else { 1 }
}

fn main() -> u8 {
  invocation = cli.read<Invocation>(program_name) catch e { return cli.report(e) }
  match invocation {
    :run(name, arguments, options) => {
      command = exec.any_program(name.setting(), arguments.texts())
      rules = read_rules(options.rules.path())
      var running = start_session(command, rules, options.station, options.log.path())
      run_session(edit running)
    }
    :check(rules) => check_rules(rules.path())
    :report(log, options) => print_report(log.path(), options)
  } catch e {
    complain(2, e.message)
  }
}
