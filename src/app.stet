// The draft as it's shown: its marked text in rows, the caret, and how far it's scrolled.
import ./changes { Change }
import ./clipboard
import ./draft { Draft, compared_unless_signaled }
import ./extent { Extent }
import ./layout { Layout }
import ./put_back_rule
import ./redline { Redline }

pub type App {
  pub readonly draft: Draft,
  pub readonly redline: Frozen<Redline>,
  pub readonly layout: Frozen<Layout>,
  // The caret's place in the marked text.
  pub readonly place: Size = 0,
  // The column that Up and Down aim for, which they keep across short rows.
  goal_column: Size? = none,
  pub readonly top_row: Size = 0,
  pub readonly columns: Size,
  pub readonly rows: Size = 1,
  pub readonly notice: Text = "",
  cut_sentence: Text? = none,
  pub is_showing_help: Bool = false,
}

pub fn App.new(take draft: Draft) -> App {
  (redline, columns) = (Frozen.of(Redline(draft.passages.value, draft.shifts)), 80)
  App { draft, layout: Frozen.of(Layout(redline.text, columns)), redline, columns }
}

// Runs an editing action, and then marks the draft again and follows its caret.
pub fn App.update(edit self, action: fn(edit Draft)) {
  (text, caret) = (copy @draft.text, @draft.caret())
  action(edit @draft)
  if @draft.text != text {
    @redline = Frozen.of(Redline(@draft.passages.value, @draft.shifts))
    @layout = Frozen.of(Layout(@redline.text, @columns))
  } else if @draft.caret() == caret {
    return
  }

  @place = @redline.place_of(@draft.caret())
  @goal_column = none
}

// Wraps the text for a window of this size, and scrolls as little as will show the caret.
pub fn App.fit(edit self, columns: Size, rows: Size) {
  if columns != @columns { @layout = Frozen.of(Layout(@redline.text, columns)) }
  (@columns, @rows) = (columns, max(rows, 1))

  row = @caret_row()
  last_top = max(@layout.rows.size - @rows, 0)
  @top_row = min(@top_row, last_top).clamp(max(row + 1 - @rows, 0), row)
}

pub fn App.caret_row(self) -> Size { @layout.row_of(@place) }

pub fn App.move_to(edit self, place: Size) {
  @draft.set_caret(@redline.offset_at(place))
  @place = place
  @goal_column = none
}

pub fn App.move_to_cell(edit self, row: Int, column: Int) {
  @move_to(@layout.place_at(row.clamp(0, @layout.rows.size - 1), column))
}

pub fn App.move_by_rows(edit self, count: Int) {
  column = @goal_column else @layout.column_of(@place)
  @move_to_cell(@caret_row() + count, column)
  @goal_column = column
}

pub fn App.change_at_caret(self) -> Change? { @redline.change_at(@place) }

pub fn App.passage_at_caret(self) -> Size? {
  if @change_at_caret() is some(change) { return change.passage }

  // Between two sentences, the caret belongs to the one before it.
  index = (try @redline.mark_at(@place)).passage
  if index > 0 and @draft.passages.value[index] is :spacing(_) { index - 1 } else { index }
}

pub fn App.jump_to_change(edit self, is_forward: Bool) {
  @move_to(@redline.next_change(@place, is_forward) else return @tell("There are no changes."))
}

pub fn App.put_back(edit self) {
  // It's the change at the caret that goes back. With none there, the draft stays as it is.
  claim if (old self).change_at_caret() is some(change) {
    put_back_rule.holds(old @draft.passages.value, change, @draft.line_break(), @draft.text)
      or compared_unless_signaled returned none
  } else {
    @draft.text == old @draft.text
  }

  change =
    @change_at_caret() else return @tell("There's no change at the caret. Tab goes to the next.")
  @update((edit draft) => draft.put_back(change))
}

pub fn App.cut(edit self) {
  if @is_in_struck_text() { return @tell("That isn't here in the draft.") }

  (revision, sentence) = clipboard.cut(@draft.text, @draft.caret())
    else return @tell("There's no sentence at the caret.")
  @cut_sentence = sentence
  @update((edit draft) => draft.revise(revision))
  @tell("Ctrl-V pastes the sentence that was cut.")
}

// Whether struck text lies between the caret and the sentence that it touches in the draft.
fn App.is_in_struck_text(self) -> Bool {
  sentence = clipboard.sentence_at(@draft.text, @draft.caret()) else return false
  start = @redline.place_of_byte(sentence.start)
  marks = @redline.marks_in(Extent { start: min(@place, start), end: max(@place, start + 1) })
  marks.any(mark => mark.passage != marks[0].passage)
}

pub fn App.paste(edit self) {
  sentence = @cut_sentence else return @tell("Cut a sentence with Ctrl-X first.")
  revision = clipboard.paste(@draft.text, @draft.caret(), sentence, @draft.line_break())
  @update((edit draft) => draft.revise(revision))
}

pub fn App.tell(edit self, message: Str) { @notice = message }
