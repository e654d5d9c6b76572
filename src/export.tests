import ./samples { Statement }
import ./scales

fn exported(last: Str, draft: Str) -> Text {
  page(Draft(last, draft, scales.defaults()), "May against March").into_text()
}

test "the page marks words and moves, and lists the shifts" {
  html = exported("Growth was slight. One. Two.", "One. Two. Growth was strong.")
  expect html.contains("<del class='moved' data-move='1'>Growth was slight.</del>")
  expect html.contains("data-move='1'>Growth was <del>slight</del><ins>strong</ins>.</ins>")
  expect html.contains("1 reworded, 1 moved") and html.contains("▲ slight → strong")
}

expect not exported("", "<script>alert(1)</script>").contains("<script")

// Reads the text of <main>, leaving out all that's inside one kind of element.
fn text_without(html: Str, element: Str) -> Text {
  body = html.cut_text("</main>").0.cut_text("<main").1 else panic("there's no <main>")
  var text = "", depth = 0
  for piece in body.split('<') {
    (tag, some(content)) = piece.cut('>') else panic("a tag isn't closed")
    if tag.starts_with(element) { depth += 1 }
    if tag == "/{element}" { depth -= 1 }
    if depth == 0 { text.add(content) }
  }

  text.replace("&lt;", "<").replace("&gt;", ">").replace("&amp;", "&")
}

test "both statements can be rebuilt from the page" (last: Statement, draft: Statement) {
  html = exported(last.text(), draft.text())
  expect text_without(html, "ins") == last.text() and text_without(html, "del") == draft.text()
}
