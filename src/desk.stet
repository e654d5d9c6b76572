// The editor together with its files: saving, exporting, and quitting only once the draft is safe.
import io
import extra/term_ui as ui
import ./app { App }
import ./export
import ./files { ChangedElsewhere, DraftFile }
import ./view

const save_interval = 1s

pub type SaveFailure = changed_elsewhere | disk(reason: Text)

pub fn SaveFailure.reason(self) -> Str {
  if self is :disk(reason) { reason } else { "the file was changed elsewhere" }
}

fn SaveFailure.warning(self) -> Text {
  "Not saved: {@reason()}." + if self is :changed_elsewhere { " Ctrl-S overwrites it." } else { "" }
}

pub data Desk {
  app: App,
  title: Text,
  file: DraftFile,
  export_path: Path,
  // The files that an export mustn't replace.
  inputs: List<Path>,
  failure: SaveFailure? = none,
  is_confirming_quit: Bool = false,
}

pub fn Desk.show(edit self) {
  is_saved = @file.holds(@app.draft.text)
  view.show(
    edit @app,
    if is_saved { @title } else { "{@title} *" },
    @failure.map(failure => failure.warning()),
  )

  if not is_saved and ui.every("save", save_interval) { @save() }
  if ui.is_pressed(:char('s'), mods: :ctrl) {
    @save(overwrites: @failure == :changed_elsewhere)
    if @failure is none { @app.tell("Saved.") }
  }

  if ui.is_pressed(:char('e'), mods: :ctrl) { @export() }
  if ui.is_pressed(:char('q'), mods: :ctrl) {
    @save()
    if @failure is none { ui.quit() } else { @is_confirming_quit = true }
  }

  if @is_confirming_quit { @quit_dialog() }
}

pub fn Desk.save(edit self, overwrites: Bool = false) {
  @file.save(@app.draft.text, overwrites) catch e {
    @failure = match e {
      ChangedElsewhere(_) => :changed_elsewhere
      io.Error(reason) => :disk("{reason}")
    }

    return
  }

  (@failure, @is_confirming_quit) = (none, false)
}

fn Desk.quit_dialog(edit self) {
  ui.dialog("quit", "The draft isn't saved", () => {
    ui.text("If you quit now, it will be printed in the terminal.")
    if ui.is_pressed(:char('y'), help: "quit") { ui.quit() }
    if ui.is_pressed(:escape, help: "keep editing") { @is_confirming_quit = false }
    ui.key_help()
  })
}

type IsAnInput {}

fn Desk.export(edit self) {
  // A draft that has no file yet couldn't be recognized as the export's file.
  @save()
  @write_export() catch e {
    return @app.tell(match e {
      IsAnInput(_) => "Not exported: that would replace a statement or the scales."
      io.Error(reason) => "Not exported: {reason}."
    })
  }

  @app.tell("Exported to {@export_path.display()}")
}

fn Desk.write_export(self) {
  for input in @inputs {
    if io.is_same_file(input, @export_path) { fail IsAnInput {} }
  }

  io.save(@export_path, export.page(@app.draft, @title).text())
}
