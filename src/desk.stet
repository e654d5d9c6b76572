// The editor together with its files: saving, exporting, and quitting only once the draft is safe.
import io
import tasks
import extra/term_ui as ui
import ./app { App }
import ./export
import ./files { ChangedElsewhere, DraftFile, IsLastStatement }
import ./view

const save_interval = 1s
const saved_notice = "Saved."

// The warning that lets Ctrl-S overwrite is held back until no key has come for this long, so that
// keys which were typed ahead, as during a slow save, can't pass for an answer to it.
const type_ahead_time = 10ms

pub type Warning = behind_keys | due(MonotonicTime) | shown(since: Duration)
pub type SaveFailure = changed_elsewhere(Warning) | disk(reason: Text)

pub fn SaveFailure.reason(self) -> Str {
  if self is :disk(reason) { reason } else { "the file was changed elsewhere" }
}

fn SaveFailure.warning(self) -> Text? {
  match self {
    :changed_elsewhere(:behind_keys | :due(_)) => none
    :changed_elsewhere(:shown(_)) => "Not saved: {@reason()}. Ctrl-S overwrites it."
    :disk(_) => "Not saved: {@reason()}."
  }
}

// Takes a warning that isn't shown yet through this pass.
fn Warning.advanced(self) -> Warning {
  var has_key = false
  ui.intercept_keys(_ => {
    has_key = true
    false
  })

  is_beat = ui.every("warn", type_ahead_time)
  match self {
    _ if has_key => :behind_keys
    :behind_keys if is_beat => :due(Clock.monotonic() + type_ahead_time)
    :due(time) if is_beat and Clock.monotonic() >= time => :shown(ui.elapsed())
    else => self
  }
}

pub data Desk {
  app: App,
  title: Text,
  file: DraftFile,
  export_path: Path,
  // The files that an export mustn't replace.
  inputs: List<Path>,
  failure: SaveFailure? = none,
  is_quitting: Bool = false,
  // When typing that isn't saved yet has waited long enough.
  save_by: MonotonicTime? = none,
}

pub fn Desk.show(edit self) {
  // A key only overwrites if the warning went up in an earlier frame.
  claim before Desk.save(desk, overwrites) {
    if overwrites {
      desk.failure is :changed_elsewhere(:shown(since))
        and last ui.elapsed returned now
        and since < now
    }
  }

  // Only Esc withdraws Ctrl-Q's question, so its answer can't land in the draft.
  claim if old @is_quitting and not @is_quitting { ui.is_pressed(:escape) returned true }

  // A signal only arrives at a wait, and there's none between the keys of one frame.
  if not tasks.yield_now() { return ui.quit() }

  is_saved = @file.last_held(@app.draft.text)
  if is_saved { @save_by = none }
  if not is_saved and @app.notice == saved_notice { @app.tell("") }
  view.show(edit @app, if is_saved { @title } else { "{@title} *" }, @failure?.warning())

  if @failure is :changed_elsewhere(warning) and warning is not :shown(_) {
    @failure = :changed_elsewhere(warning.advanced())
  } else if not is_saved and @is_save_due() {
    @save()
  }

  if ui.is_pressed(:char('s'), mods: :ctrl) { @save_and_tell() }
  if ui.is_pressed(:char('e'), mods: :ctrl) { @export() }
  if ui.is_pressed(:char('q'), mods: :ctrl) {
    @save()
    @is_quitting = true
  }

  // A save that works while the question shows leaves nothing to ask.
  if @is_quitting {
    if @failure is none { ui.quit() } else { @quit_dialog() }
  }
}

// The timer only fires between frames, so this goes by the clock too.
fn Desk.is_save_due(edit self) -> Bool {
  now = Clock.monotonic()
  deadline = @save_by else (now + save_interval)
  @save_by = deadline
  ui.every("save", save_interval) or now >= deadline
}

fn Desk.save_and_tell(edit self) {
  // It only says "Saved." once the draft on the screen has been saved.
  claim before App.tell(app, _) { DraftFile.save(text: app.draft.text) returned _ }

  @save(overwrites: @has_warned())
  if @failure is none { @app.tell(saved_notice) }
}

// The events of one frame have the same time, and are all handled before it's drawn.
fn Desk.has_warned(self) -> Bool {
  @failure is :changed_elsewhere(:shown(since)) and since < ui.elapsed()
}

pub fn Desk.save(edit self, overwrites: Bool = false) {
  claim before DraftFile.save(_, text, is_forced) {
    text == old @app.draft.text and is_forced == overwrites
  }

  @save_by = none
  @file.save(@app.draft.text, overwrites) catch e {
    @failure = match e {
      ChangedElsewhere(_) if @failure is :changed_elsewhere(:shown(_)) => return
      ChangedElsewhere(_) => :changed_elsewhere(:due(Clock.monotonic() + type_ahead_time))
      IsLastStatement(_) => :disk("the file is now the last statement's too")
      io.Error(reason) => :disk("{reason}")
    }

    return
  }

  @failure = none
}

fn Desk.quit_dialog(edit self) {
  ui.dialog("quit", "The draft isn't saved", () => {
    ui.text("If you quit now, it will be printed in the terminal.")
    ui.text("A copy will go in the folder {files.unsaved_folder.display()}.")
    if ui.is_pressed(:char('y'), help: "quit") { ui.quit() }
    if ui.is_pressed(:escape, help: "keep editing") { @is_quitting = false }
    ui.key_help()
  })
}

type IsAnInput {}

fn Desk.export(edit self) {
  // A draft that has no file yet is only known by its name, which a disk may match in any case.
  @save()
  @write_export() catch e {
    return @app.tell(match e {
      IsAnInput(_) => "Not exported: that would replace a statement or the scales."
      io.Error(reason) => "Not exported: {reason}."
    })
  }

  @app.tell("Exported to {@export_path.display()}")
}

fn Desk.write_export(self) {
  // It only writes once it has seen that its file is none of the inputs.
  claim never uses files except [files.read, io.save]
  claim before io.save(path) {
    every input in @inputs { files.is_same(path, input) returned false }
  }

  for input in @inputs {
    if files.is_same(@export_path, input) { fail IsAnInput {} }
  }

  io.save(@export_path, export.page(@app.draft, @title).text())
}
