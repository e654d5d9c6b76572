// The draft that's being edited, with its comparison against the last statement.
import cores
import extra/tui { Editor }
import ./changes { Change, Revision }
import ./comparison { Passage }
import ./line_break { LineBreak }
import ./moves
import ./put_back_rule
import ./scales { Scale }
import ./shift { Shift }
import ./tone

// Longer texts are compared on another thread, which is slower, but lets a signal interrupt it.
const max_quick_bytes = 50_000

// The screen's loop copies its state for each key, so the large parts are frozen.
pub type Draft {
  pub readonly last: Text,
  pub readonly scales: Frozen<List<Scale>>,
  editor: Editor,
  pub readonly text: Text,
  pub readonly passages: Frozen<List<Passage>>,
  pub readonly shifts: List<Shift>,
}
  // Whatever was typed, undone or put back, the comparison is that of the two texts as they stand.
  claim @text == @editor.text()
  claim @passages.value == comparison.compare(@last, @text)
  claim @shifts == tone.shifts(@passages.value, @scales.value)
  claim comparison.draft_of(@passages.value) == @text and moves.are_whole(@passages.value)
  // No edit changes what the draft is compared with.
  claim every method { @last == old @last and @scales.value == old @scales.value }

pub fn Draft.new(last: Str, text: Str, take scales: List<Scale>) -> Draft {
  var editor = Editor.with_text(text, [])
  editor.set_cursor(0)
  (passages, shifts) = compared(last, text, scales)
  Draft { last, scales: Frozen.of(scales), editor, text, passages, shifts }
}

pub fn Draft.caret(self) -> Size { @editor.before_cursor.size }

pub fn Draft.set_caret(edit self, offset: Size) {
  @apply((edit editor) => editor.set_cursor(offset))
}

// Handles a key as a line editor does, such as a letter, Backspace or Left.
pub fn Draft.press(edit self, key: tui.Key, mods: tui.Mods = :plain) {
  @apply((edit editor) => { _ = editor.handle_event(:key(key, mods)) })
}

// Line breaks take the last statement's form, so that retyping one shows no change.
pub fn Draft.line_break(self) -> LineBreak {
  if @last.contains("\r\n") { :crlf } else { :lf }
}

pub fn Draft.insert(edit self, text: Str) {
  lines = text.replace("\r\n", "\n").replace("\r", "\n").replace("\n", @line_break().text)
  at = @caret()
  @apply((edit editor) => {
    editor.end_undo_step()
    _ = editor.replace(at, at, lines)
    editor.end_undo_step()
  })
}

pub fn Draft.undo(edit self) {
  @apply((edit editor) => { _ = editor.undo() })
}

pub fn Draft.redo(edit self) {
  @apply((edit editor) => { _ = editor.redo() })
}

pub fn Draft.put_back(edit self, change: Change) {
  claim put_back_rule.holds(old @passages.value, change, @line_break(), @text)
    or compared_unless_signaled returned none

  @revise(changes.put_back(@passages.value, @text, change, @line_break()))
}

// This replaces the whole text, since the editor would round a smaller range to whole graphemes.
pub fn Draft.revise(edit self, revision: Revision) {
  claim @text == revision.text or compared_unless_signaled returned none
  claim @last == old @last

  size = @text.size
  @apply((edit editor) => {
    editor.end_undo_step()
    _ = editor.replace(0, size, revision.text)
    editor.set_cursor(revision.caret)
  })
}

fn Draft.apply(edit self, action: fn(edit Editor)) {
  action(edit @editor)
  text = @editor.text()
  if text == @text { return }

  // A signal drops this edit, which the screen hasn't shown, so that there's time to save the rest.
  (passages, shifts) = compared_unless_signaled(@last, text, @scales.value) else {
    @editor = Editor.with_text(@text, [])
    return
  }

  (@text, @passages, @shifts) = (text, passages, shifts)
}

pub type Compared = (Frozen<List<Passage>>, List<Shift>)

pub fn compared_unless_signaled(last: Str, text: Str, scales: [Scale]) -> Compared? {
  claim if result is some(found) { found == compared(last, text, scales) }
  claim if result is none { last.size + text.size > max_quick_bytes }

  if last.size + text.size <= max_quick_bytes { return compared(last, text, scales) }
  cores.compute(() => compared(last, text, scales))
}

fn compared(last: Str, text: Str, scales: [Scale]) -> Compared {
  passages = Frozen.of(comparison.compare(last, text))
  (passages, tone.shifts(passages.value, scales))
}
