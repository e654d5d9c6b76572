import html as tokenizer
import ./samples { Jumble, Regrouped, Statement, Styles, jobs_joined, jobs_split, restyled }
import ./scales

fn exported(last: Str, draft: Str) -> Text {
  page(Draft(last, draft, scales.defaults()), "May against March").into_text()
}

test "the page marks words and moves, and lists the shifts" {
  html = exported("Growth was slight. One. Two.", "One. Two. Growth was strong.")
  expect html.contains("<del class='moved' data-move='1'>Growth was slight.</del>")
  expect html.contains("data-move='1'>Growth was <del>slight</del><ins>strong</ins>.</ins>")
  expect html.contains("1 reworded, 1 moved") and html.contains("▲ slight → strong")
}

test "the page marks a break, and quotes only the part that has the new term" {
  html = exported(jobs_joined, jobs_split)
  expect html.contains("<del>strong</del><ins>modest</ins><del>, and the</del><ins>. The</ins>")
  expect html.contains("<td>Job gains have been modest.</td>")
  expect exported(jobs_joined, jobs_split.replace("low", "high"))
    .contains("▲ low → high</td>\n<td>The unemployment rate has remained high.</td>")
}

test "a mark's style isn't marked, and the page reads as the draft does" {
  html = exported("The Bank's rate is low.", "The Bank’s rate is low.")
  expect html.contains("<p>no changes</p>")
  expect html.contains(
    "<main><span data-last='The Bank&#39;s rate is low.'>The Bank’s rate is low.</span></main>"
  )
}

expect exported("Growth was strong.", "Growth was slight.").contains("▼ strong → slight")
expect not exported("", "<script>alert(1)</script>").contains("<script")

// Reads the text of <main> as a browser does, leaving out all that's inside one kind of element.
// Without <ins>, a <span> is read in the last statement's form.
fn text_without(html: Str, element: Str) -> Text {
  var text = "", is_in_main = false, depth = 0

  // A browser loses any CR that isn't escaped.
  for token in tokenizer.tokens(html.replace("\r\n", "\n").replace("\r", "\n")) {
    match token {
      :start(tag) if tag.name == "main" => is_in_main = true
      :end("main") => return text
      :start(tag) if tag.name == "span" and element == "ins" => {
        if depth == 0 {
          text.add(tag.get("data-last") else panic("it has no old form"))
        }

        depth += 1
      }
      :end("span") if element == "ins" => depth -= 1
      :start(tag) => if tag.name == element { depth += 1 }
      :end(name) => if name == element { depth -= 1 }
      :text(content) => if is_in_main and depth == 0 { text.add(content) }
      :comment(_) => {}
    }
  }

  panic("there's no </main>")
}

fn expect_rebuilt(last: Str, draft: Str) {
  html = exported(last, draft)
  expect text_without(html, "ins") == last and text_without(html, "del") == draft
}

test "both statements can be rebuilt from the page" (last: Statement, draft: Statement) {
  expect_rebuilt(last.text(), draft.text())
}

test "split and joined sentences can be rebuilt from the page" (both: Regrouped) {
  expect_rebuilt(both.last(), both.draft())
}

test "any jumble of marks and markup can be rebuilt from the page" (last: Jumble, draft: Jumble) {
  expect_rebuilt(last.text(), draft.text())
}

test "each statement's own style of marks can be rebuilt from the page" (
  last: Statement,
  draft: Statement,
  jumble: Jumble,
  styles: [Styles; 2],
) {
  expect_rebuilt(
    restyled(last.text() + jumble.text(), styles[0]),
    restyled(draft.text() + jumble.text(), styles[1]),
  )
}

test "each kind of passage keeps its quotation marks and its CR LF" {
  quoted = "The Bank's \"core\"\r\ngauge was “slight”."
  reworded = quoted.replace("“slight”", "'strong'")
  texts: List<Text> = [
    "{quoted}\r\n\r\nOne. Two.\r\n",
    "{reworded}\r\nOne.\r\nTwo.",
    "One. Two.\r\n\r\n{reworded}\r\n",
    "One.\rTwo.\n",
  ]
  expect_rebuilt(each(texts), each(texts))
}
