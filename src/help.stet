// The list of keys and marks that F1 shows.
import extra/term_ui as ui
import extra/tui { Run, Style }
import ./page
import ./redline { Ink }

const keys: List<(Text, Text)> = [
  ("Tab, Shift-Tab", "go to the next or the previous change"),
  ("Ctrl-R", "put back the change at the caret"),
  ("Ctrl-X, Ctrl-V", "cut the sentence at the caret, and paste it"),
  ("Ctrl-Left, -Right", "move by a word"),
  ("Ctrl-Home, -End", "go to the start or the end"),
  ("Ctrl-W", "delete the word before the caret"),
  ("Ctrl-Z, Ctrl-Y", "undo and redo"),
  ("Ctrl-E", "export the marked comparison"),
  ("Ctrl-S", "save now (it also saves every second)"),
  ("Ctrl-Q", "save and quit"),
]

const marks: List<(Ink, Text)> = [
  (:removed, "removed"),
  (:added, "added"),
  (:moved_away, "[1→]moved from here"),
  (:moved, "[→1]moved to here"),
]

// Returns false once it's closed.
pub fn show() -> Bool {
  var is_open = true
  ui.dialog("help", "Help · Esc closes it", width: :fixed(68), () => {
    for (key, effect) in keys {
      ui.styled_text([
        Run { text: key.pad_end(19), style: Style { bold: true } },
        Run { text: effect },
      ])
    }

    ui.separator()
    ui.row(gap: 2, () => {
      for (ink, meaning) in marks { ui.label(meaning, style: page.style_of(ink)) }
    })

    ui.text("▲ stronger  ▼ weaker  ○ last grade  ● new grade")
    if ui.is_pressed(:escape) or ui.is_pressed(:function(1)) { is_open = false }
  })

  is_open
}
