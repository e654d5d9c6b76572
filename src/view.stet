// The whole screen, and the keys that aren't for typing.
import extra/term_ui as ui
import extra/tui { Style }
import ./app { App }
import ./caret_panel
import ./changes
import ./help
import ./page
import ./tone_panel

const hints = "Tab next change  ^R put back  ^Z undo  ^E export  ^Q quit  F1 help"
const notice_time = 4s

// A smaller screen leaves out a panel, to make room for the draft.
const min_rows_for_caret_panel = 12
const min_columns_for_tone_panel = 60
const min_rows_for_page = 8

pub fn show(edit app: App, title: Str, warning: Text? = none) {
  ui.row(gap: 2, padding: (1, 0), style: Style { reverse: true }, () => {
    ui.label(title, style: Style { bold: true }, width: :fill)
    ui.label(changes.summary(app.draft.passages.value))
  })

  ui.with_size((columns, rows) => {
    ui.row(height: :fill, () => {
      page.show(edit app)
      if columns >= min_columns_for_tone_panel { tone_panel.show(app, min(columns / 3, 36)) }
    })

    if rows >= min_rows_for_caret_panel {
      caret_panel.show(app, columns, (rows / 4).clamp(4, 6), rows - min_rows_for_page)
    }
  })

  if warning is some(text) { ui.text(text, style: Style { color: :red, bold: true }) }
  status_line(edit app)
  if app.is_showing_help { app.is_showing_help = help.show() }

  ui.on_event(event => {
    match event {
      :key(:tab, mods) => app.jump_to_change(is_forward: not mods.has_shift)
      :key(:char('r'), :ctrl) => app.put_back()
      :key(:char('x'), :ctrl) => app.cut()
      :key(:char('v'), :ctrl) => app.paste()
      :key(:char('z'), :ctrl) => app.update((edit draft) => draft.undo())
      :key(:char('y'), :ctrl) => app.update((edit draft) => draft.redo())
      :key(:function(1), _) => app.is_showing_help = true
      else => return false
    }

    true
  })
}

fn status_line(edit app: App) {
  if app.notice.is_empty() { return ui.label(" {hints}", style: Style { dim: true }) }
  ui.text(app.notice, style: Style { color: :yellow, bold: true })
  if ui.after(app.notice, notice_time) { app.tell("") }
}
