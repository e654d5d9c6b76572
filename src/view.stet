// The whole screen, and the keys that aren't for typing.
import extra/term_ui as ui
import ./app { App }
import ./page

pub fn show(edit app: App) {
  page.show(edit app)
  if ui.is_pressed(:char('z'), mods: :ctrl) { app.update((edit draft) => draft.undo()) }
  if ui.is_pressed(:char('y'), mods: :ctrl) { app.update((edit draft) => draft.redo()) }
  if ui.is_pressed(:char('q'), mods: :ctrl) { ui.quit() }
}
