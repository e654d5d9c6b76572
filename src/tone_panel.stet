// Lists the shifts in tone, each with its step along its scale.
import extra/term_ui as ui
import extra/tui { Frame, Run, Style }
import ./app { App }
import ./scales { Scale }
import ./shift { Shift }

pub fn style_of(is_stronger: Bool) -> Style {
  Style { color: if is_stronger { :yellow } else { :magenta }, bold: true }
}

pub fn show(app: App, columns: Size) {
  stronger = app.draft.shifts.count(shift => shift.is_stronger(app.draft.scales.value))
  title = "Tone ▲{stronger} ▼{app.draft.shifts.size - stronger}"
  ui.panel(title, width: :fixed(columns), height: :fill, padding: (1, 0), () => {
    if app.draft.shifts.is_empty() { return ui.text("No shifts.", style: Style { dim: true }) }
    ui.canvas((edit frame) => draw(app, edit frame))
  })
}

// A list that's too long for the panel follows the caret.
fn draw(app: App, edit frame: Frame) {
  shifts = app.draft.shifts
  nearest = app.redline.terms.find_min_by(place => (place - app.place).abs()) else return
  current = app.passage_at_caret()
  var rows = List<List<Run>>(), hidden: Size = 0
  for index in max(nearest - frame.rows, 0)..min(nearest + frame.rows, shifts.size) {
    shift = shifts[index]
    rows += entry(shift, app.draft.scales.value, shift.passage == current, frame.columns)
    if index == nearest { hidden = max(rows.size - frame.rows, 0) }
    rows.push([])
  }

  for row, runs in rows[hidden..] { frame.put_row(0, row, runs) }
}

fn entry(shift: Shift, scales: [Scale], is_current: Bool, columns: Size) -> List<List<Run>> {
  runs = [
    Run {
      text: "{shift.arrow(scales)} {scales[shift.scale].name} ",
      style: style_of(shift.is_stronger(scales)),
    },
    Run { text: "{shift.ladder(scales)}\n" },
    Run { text: shift.wording(scales), style: Style { reverse: is_current } },
  ]
  tui.wrap(runs, columns)
}
