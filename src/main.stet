// againstlast LAST DRAFT
import cli
import io
import screen_io { ScreenIo }
import system
import terminal
import extra/term_ui as ui
import ./app { App }
import ./desk { Desk }
import ./draft { Draft }
import ./files { DraftFile, IsLastStatement }
import ./scales

// Edits the statement in DRAFT, marking how it differs from the one in LAST.
data Options {
  last: cli.File,     // the last statement, which is only read
  draft: cli.File,    // the new one, which starts as a copy if it's missing
  scales: cli.File?,  // your scales, in lines such as "pace: slight < moderate < strong"
  export: cli.File?,  // where Ctrl-E writes the comparison, if not comparison.html
}

Options is cli.Cli { last as "LAST", draft as "DRAFT" }

// How long the program has to finish after a signal such as SIGTERM.
const time_to_stop = 5s

// Nothing is written but the draft, its copy and the export, and their own claims say when.
claim never uses files except [files.read, DraftFile.save, DraftFile.save_copy, Desk.write_export]
claim never uses DraftFile.save except [Desk.save]

// Another program's text is only overwritten while the warning is up.
claim before Desk.save(desk, overwrites) {
  if overwrites { desk.failure is :changed_elsewhere(:shown(_)) }
}

fn open(options: Options) -> Desk {
  // Saving and exporting are both told which file is the last statement's.
  claim if succeeds {
    result.file.path == options.draft.path()
      and result.file.last_path == options.last.path()
      and any input in result.inputs { input == options.last.path() }
  }

  // Editing starts from the draft in the file, which the first save would otherwise replace.
  claim if succeeds {
    files.read_wording(options.last.path()) returned result.app.draft.last
      and last DraftFile.open returned opened
      and result.app.draft.text == (opened.1 else result.app.draft.last)
  }

  last = files.read_wording(options.last.path())
  (draft_file, saved) = DraftFile.open(options.draft.path(), options.last.path())
  ours = if options.scales is some(file) {
    scales.parse(files.read_wording(file.path()))
  } else {
    scales.defaults()
  }

  Desk {
    app: App(Draft(last, saved else last, ours)),
    title: "{options.draft.text()} against {options.last.text()}",
    file: draft_file,
    export_path: if options.export is some(file) { file.path() } else { "comparison.html" },
    inputs: [some(options.last), some(options.draft), options.scales].filter_map(
      file => file?.path()
    ),
  }
}

fn run_on_screen(edit desk: Desk) -> ui.Ending {
  (ending, received) = terminal.full_screen(time_to_stop, screen => with ScreenIo = screen.io() {
    ui.run(edit desk, (edit current, edit provider) => with ui.View = edit provider {
      current.show()
    })
  })

  // If a signal stopped the program, it exits by that signal once main has returned.
  if received is some(signal) { Signals.exit_with_signal(signal) }
  ending
}

// A terminal would act on a control character, and could erase the words before it.
fn printable(draft: Str) -> Text {
  var shown = ""
  for char in draft.replace("\r\n", "\n").chars {
    shown.push_char(match char {
      '\t' => char
      '\n'..='\r' | '\u{85}' => '\n'
      '\u{0}'..='\u{1f}' | '\u{7f}'..='\u{9f}' => '\u{fffd}'
      else => char
    })
  }

  shown
}

// Returns what the closing message says of the copy.
fn copy_draft(desk: Desk) -> Text {
  path = desk.file.save_copy(desk.app.draft.text) catch e {
    return "No copy could be written: {e.unquoted()}"
  }

  "There's a copy in {path.display()}"
}

pub fn main() -> u8 {
  // However the editing ends, the draft is then saved, or else it's copied and printed, and the
  // code is 1.
  claim after run_on_screen(ended) returned _ {
    DraftFile.save(text: ended.app.draft.text, overwrites: false) returned _
      or (DraftFile.save_copy(text: ended.app.draft.text) called
        and Console.print(printable(ended.app.draft.text)) called
        and result == 1)
  }

  // The copy comes first, since printing to a terminal that has closed can end the program.
  claim before DraftFile.save_copy(_, _) { Console.print never called }

  options = cli.read<Options>("againstlast") catch e { return cli.report(e) }
  var desk = open(options) catch e {
    return match e {
      io.Error(reason) => io.report(1, "againstlast: {reason}")
      IsLastStatement(_) => io.report(1, "againstlast: the draft needs a file of its own")
      scales.Invalid(at) =>
        io.report(1, "againstlast: line {at.line_number} of the scales: {at.problem.message}")
    }
  }

  ending = run_on_screen(edit desk) catch e {
    return io.report(1, "againstlast: can't use the terminal: {e}")
  }

  desk.save()
  if desk.failure is some(failure) {
    about_copy = copy_draft(desk)
    Console.print(printable(desk.app.draft.text))
    reason = system.unquoted_line("{failure.reason()}. {about_copy}")
    return io.report(1, "againstlast: the draft isn't saved, so it's printed above: {reason}")
  }

  match ending {
    :quit => 0
    :interrupted => 130  // as a shell reports Ctrl-C
  }
}
