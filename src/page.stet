// The part of the screen where the draft is edited: how it's drawn, and the keys that edit it.
import extra/term_ui as ui
import extra/tui { Frame, Style }
import ./app { App }
import ./redline { Ink }
import ./tone_panel

const left_margin = 3
const right_margin = 2
const wheel_rows = 3

// Each ink has an attribute as well as a color, so that it can be told apart without colors.
pub table style_of(ink: Ink) -> Style {
  :same or :spacer      => Style {}
  :added or :break_sign => Style { color: :green, underline: true }
  :removed              => Style { color: :red, strike: true }
  :moved                => Style { color: :cyan, italic: true }
  :moved_away           => Style { color: :cyan, dim: true, strike: true }
  :move_number          => Style { color: :cyan, bold: true }
}

pub fn show(edit app: App) {
  ui.with_size((columns, rows) => {
    app.fit(max(columns - left_margin - right_margin, 1), rows)
    ui.canvas((edit frame) => draw(app, edit frame))
    ui.on_event(event => handle(edit app, event))
  })
}

fn draw(app: App, edit frame: Frame) {
  for row in app.top_row..min(app.top_row + frame.rows, app.layout.rows.size) {
    frame.put_row(left_margin, row - app.top_row, runs_of(app, row))
  }

  // Each direction has a column of the margin, since one row may have both.
  for index, shift in app.draft.shifts {
    is_stronger = shift.is_stronger(app.draft.scales.value)
    frame.put(
      if is_stronger { 0 } else { 1 },
      app.layout.row_of(app.redline.terms[index]) - app.top_row,
      "{shift.arrow(app.draft.scales.value)}",
      tone_panel.style_of(is_stronger),
    )
  }

  // Spaces at the end of a row may pass the edge.
  column = min(left_margin + app.layout.column_of(app.place), frame.columns - 1)
  frame.cursor = (column, app.caret_row() - app.top_row)
}

fn runs_of(app: App, row: Size) -> List<tui.Run> {
  places = app.layout.rows[row]
  styles = app.redline.marks_in(places).map(mark => tui.StyledRange {
    start: mark.places.start,
    end: mark.places.end,
    style: style_of(mark.ink),
  })

  tui.styled_runs(app.layout.row_text(row), styles, places.start)
}

fn handle(edit app: App, event: tui.Event) -> Bool {
  match event {
    :key(:up, :plain) => app.move_by_rows(-1)
    :key(:down, :plain) => app.move_by_rows(1)
    :key(:page_up, :plain) => app.move_by_rows(-app.rows)
    :key(:page_down, :plain) => app.move_by_rows(app.rows)
    :key(:home, :plain) => app.move_to_cell(app.caret_row(), 0)
    :key(:end, :plain) => app.move_to_cell(app.caret_row(), Int.max_value())
    :key(:home, :ctrl) => app.move_to(0)
    :key(:end, :ctrl) => app.move_to(app.redline.text.size)
    :key(:enter, :plain) | :key(:char('j'), :ctrl) => app.update((edit draft) => draft.insert("\n"))
    :paste(text) => app.update((edit draft) => draft.insert(text))
    :key(key, mods) if is_editing_key(key, mods) =>
      app.update((edit draft) => draft.press(key, mods))
    :mouse(mouse) => match mouse.act {
      :press(:left) => app.move_to_cell(app.top_row + mouse.row, mouse.column - left_margin)
      :scroll_up => app.move_by_rows(-wheel_rows)
      :scroll_down => app.move_by_rows(wheel_rows)
      else => return false
    }
    else => return false
  }

  true
}

table is_editing_key(key: tui.Key, mods: tui.Mods) -> Bool {
  :char(_)                                 | :plain => true
  :left or :right or :backspace or :delete | _      => true
  :char('h') or :char('w')                 | :ctrl  => true
  _                                        | _      => false
}
