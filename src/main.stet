// permit-day RULEBOOK [AMENDMENTS...]
//
// Shows a city's rules as they stood on a permit's date.
import cli
import io
import printf
import screen_io { ScreenIo }
import system
import terminal
import extra/term_ui as ui
import ./app { App }
import ./library
import ./problems
import ./rules { Rules }
import ./view

// Shows a rulebook as it stood on a permit's date, with local amendments worked into the text.
data Options {
  rulebook: cli.File,          // any edition of the code
  amendments: List<cli.File>,  // files of amendments, other editions, or folders of them
  check: Bool,                 // list the changes that can't be made, and exit
}

Options is cli.Cli { rulebook as "RULEBOOK", amendments as "AMENDMENTS" }

// How long the program has to finish after a signal such as SIGTERM.
const time_to_stop = 5s

// With the mouse off, the terminal lets her select a passage and copy it into a report.
const screen_options = ui.Options { uses_mouse: false, uses_alt: false }

// Takes over the terminal, runs the view until it ends, and then puts the terminal back.
fn run_on_screen(edit app: App) -> ui.Ending {
  (ending, received) = terminal.full_screen(time_to_stop, screen => with ScreenIo = screen.io() {
    ui.run(edit app, screen_options, (edit draft, edit provider) => with ui.View = edit provider {
      view.show(edit draft)
    })
  })

  // If a signal stopped the program, it exits by that signal once main has returned.
  if received is some(signal) { Signals.exit_with_signal(signal) }
  ending
}

// Prints each change that can't be made, in any edition, and returns the exit code.
fn check(rules: Rules) -> u8 {
  unmade = rules.lapsed_problems + rules.problems
  for problem in unmade {
    line = "{problems.file_and_line(rules, problem)}: {problems.describe(rules, problem)}"
    Console.print(printf.replace_control_chars(line))
  }

  failed = unmade.size
  made = rules.laws.sum(law => if law is :amendment(amendment) {
    amendment.changes.size
  } else {
    0
  }) - failed

  Console.print("{made.with_noun("change", "changes")} made, {failed} not made.")
  if failed == 0 { 0 } else { 1 }
}

fn main() -> u8 {
  options = cli.read<Options>("permit-day") catch e { return cli.report(e) }
  loaded = library.load(
    options.rulebook.path(),
    options.amendments.map(file => file.path()),
  ) catch e {
    return io.report(2, "permit-day: {system.unquoted_line(e.message)}")
  }

  if options.check { return check(loaded.latest()) }
  var app = App(loaded)
  ending = run_on_screen(edit app) catch e {
    return io.report(2, "permit-day: can't use the terminal: {e}")
  }

  match ending {
    :quit => 0
    :interrupted => 130  // as a shell reports Ctrl-C
  }
}
