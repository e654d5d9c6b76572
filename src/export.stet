// Writes the comparison as a web page. The text of its <main> is the last statement if every <ins>
// is left out, and the draft if every <del> is, so signs and numbers there come from the styles.
//
// Wording that differs only in the style of its marks is in a <span>, and the last statement has
// that span's data-last there. A hidden <del> would show in a viewer that ignores the styles.
import markup
import ./changes
import ./comparison { Passage }
import ./draft { Draft }
import ./shift { locations }
import ./spans { Span }
import ./words

const style: Html = embed "export_style.html"

pub fn page(draft: Draft, title: Str) -> Html {
  passages = draft.passages.value
  """
    <!doctype html>
    <meta charset="utf-8">
    <title>{title}</title>
    {style}
    <h1>{title}</h1>
    <p>{changes.summary(passages)}</p>
    <p>Key: <del>removed</del>, <ins>added</ins>, <del class="moved">moved from here</del>,
    <ins class="moved">moved to here</ins></p>
    <main>{passages.map(marked_passage)}</main>
    <h2>Shifts in tone</h2>
    {shift_table(draft)}

    """
}

fn marked_passage(passage: Passage) -> Html {
  match passage {
    :spacing(parts) | :kept(parts) => "{parts.map(marked_span)}"
    :removed(text, padding) => deleted(padding.around(text))
    :added(text, padding) => inserted(padding.around(text))
    :moved_away(text, padding, number) => {
      sentence: Html = "<del class='moved' data-move='{number}'>{text}</del>"
      "{deleted(padding.before)}{sentence}{deleted(padding.after)}"
    }
    :moved_here(parts, padding, number) => {
      sentence: Html = "<ins class='moved' data-move='{number}'>{parts.map(marked_span)}</ins>"
      "{inserted(padding.before)}{sentence}{inserted(padding.after)}"
    }
  }
}

fn marked_span(span: Span) -> Html {
  if span.last == span.draft { return "{span.draft}" }
  if not span.is_changed() {
    return "<span data-last='{markup.attribute_text(span.last)}'>{span.draft}</span>"
  }

  if not span.is_spacing() { return "{deleted(span.last)}{inserted(span.draft)}" }

  removed: Html = "<del class='spacing' data-sign='{signs(span.last)}'>{span.last}</del>"
  "{removed}<ins class='spacing' data-sign='{signs(span.draft)}'>{span.draft}</ins>"
}

fn signs(spacing: Str) -> markup.AttributeValue {
  markup.attribute_text(words.spacing_signs(spacing))
}

fn deleted(text: Str) -> Html {
  if text.is_empty() { "" } else { "<del>{text}</del>" }
}

fn inserted(text: Str) -> Html {
  if text.is_empty() { "" } else { "<ins>{text}</ins>" }
}

fn shift_table(draft: Draft) -> Html {
  if draft.shifts.is_empty() { return "<p>None.</p>" }

  (scales, passages) = (draft.scales.value, draft.passages.value)
  terms = locations(draft.shifts, passages)
  var rows = List<Html>()
  for index, shift in draft.shifts {
    side = spans.draft_text(passages[shift.passage].spans())
    rows.push("""
      <tr><td>{scales[shift.scale].name}<br>{shift.ladder(scales)}</td>
      <td>{shift.arrow(scales)} {shift.wording(scales)}</td>
      <td>{terms[index].sentence.text_in(side)}</td></tr>
      """)
  }

  "<table><tr><th>Scale</th><th>Shift</th><th>Sentence</th></tr>{rows}</table>"
}
