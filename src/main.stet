// againstlast LAST DRAFT
import cli
import io
import screen_io { ScreenIo }
import terminal
import extra/term_ui as ui
import ./app { App }
import ./draft { Draft }
import ./files
import ./scales
import ./view

// Edits the statement in DRAFT, marking how it differs from the one in LAST.
data Options {
  last: cli.File,     // the last statement, which is only read
  draft: cli.File,    // the new one, which starts as a copy if it's missing
  scales: cli.File?,  // your scales, in lines such as "pace: slight < moderate < strong"
}

Options is cli.Cli { last as "LAST", draft as "DRAFT" }

// How long the program has to finish after a signal such as SIGTERM.
const time_to_stop = 5s

fn open(options: Options) -> App {
  last = files.read(options.last.path())
  text = files.read(options.draft.path()) catch io.Error { reason: :missing, .. } { last }
  ours = if options.scales is some(file) {
    scales.parse(files.read(file.path()))
  } else {
    scales.defaults()
  }

  App(Draft(last, text, ours))
}

fn run_on_screen(edit app: App, title: Text) -> ui.Ending {
  (ending, received) = terminal.full_screen(time_to_stop, screen => with ScreenIo = screen.io() {
    ui.run(edit app, (edit current, edit provider) => with ui.View = edit provider {
      view.show(edit current, title)
    })
  })

  // If a signal stopped the program, it exits by that signal once main has returned.
  if received is some(signal) { Signals.exit_with_signal(signal) }
  ending
}

fn main() -> u8 {
  options = cli.read<Options>("againstlast") catch e { return cli.report(e) }
  var app = open(options) catch e {
    return match e {
      io.Error(reason) => io.report(1, "againstlast: {reason}")
      scales.Invalid(at) =>
        io.report(1, "againstlast: line {at.line_number} of the scales: {at.problem.message}")
    }
  }

  ending = run_on_screen(edit app, "{options.draft.text()} against {options.last.text()}") catch e {
    return io.report(1, "againstlast: can't use the terminal: {e}")
  }

  match ending {
    :quit => 0
    :interrupted => 130  // as a shell reports Ctrl-C
  }
}
