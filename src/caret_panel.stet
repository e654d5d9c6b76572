// Shows what the last statement said where the caret is, and what putting back would do there.
import extra/term_ui as ui
import extra/tui { Run, Style }
import ./app { App }
import ./changes { Change }
import ./comparison { Passage }
import ./sentences
import ./spans

const frame_rows = 2
const frame_columns = 4

// For a split or a join, the panel grows towards `most_rows`, to show all of the pair's old side.
pub fn show(app: App, columns: Size, usual_rows: Size, most_rows: Size) {
  passages = app.draft.passages.value
  offer = if app.change_at_caret() is some(change) {
    " · Ctrl-R {effect(change, passages)}"
  } else {
    ""
  }

  var runs = List<Run>(), rows = usual_rows
  if app.passage_at_caret() is some(index) {
    runs = last_wording(passages[index])
    if has_parts(passages[index]) {
      needed = tui.wrap(runs, max(columns - frame_columns, 1)).size + frame_rows
      rows = needed.clamp(usual_rows, most_rows)
    }
  }

  ui.panel("Last statement{offer}", height: :fixed(rows), padding: (1, 0), () => {
    ui.styled_text(runs)
  })
}

fn has_parts(passage: Passage) -> Bool {
  [spans.last_text(passage.spans()), spans.draft_text(passage.spans())].any(
    side => sentences.split(side).size > 1
  )
}

fn effect(change: Change, passages: [Passage]) -> Text {
  match change.kind(passages) {
    :moved => "moves this sentence back"
    :added => "takes out this sentence"
    :removed => "puts back this sentence"
    :respaced => "puts back the spacing"
    :reworded | :split | :joined => {
      span = passages[change.passage].spans()[change.span else panic("a rewording is a span")]
      if span.regrouping is some(regrouping) and regrouping.is_alone {
        if regrouping.way is :split { "joins these sentences" } else { "splits this sentence" }
      } else if span.last.is_blank() {
        "takes out “{one_line(span.draft).trim()}”"
      } else {
        "puts back “{one_line(span.last).trim()}”"
      }
    }
  }
}

fn last_wording(passage: Passage) -> List<Run> {
  match passage {
    :kept(parts) | :moved_here(parts, ..) => parts.map(span => Run {
      text: one_line(span.last),
      style: if span.is_changed() { Style { color: :red, bold: true } } else { Style {} },
    })
    :removed(text, _) | :moved_away(text, ..) => [Run { text: one_line(text) }]
    :added(..) => [Run { text: "It had no such sentence.", style: Style { dim: true } }]
    :spacing(_) => []
  }
}

fn one_line(text: Str) -> Text { text.replace("\r\n", " ").replace("\n", " ") }
