fn after_cut(draft: Str, caret: Size) -> Text? { (try cut(draft, caret)).0.text }

test "cutting leaves the paragraphs as they were" {
  draft = "One. Two.\n\nSix. Ten.\n"
  expect after_cut(draft, 0) == "Two.\n\nSix. Ten.\n"
  expect after_cut(draft, 9) == "One.\n\nSix. Ten.\n"
  expect after_cut(draft, 12) == "One. Two.\n\nTen.\n"
  expect after_cut(draft, 17) == "One. Two.\n\nSix.\n"
  expect after_cut(draft, 10) is none
}

test "cutting takes one item of a lettered list" {
  (first, rest) = each(
    ("a) Prices rose.", "b) Hiring slowed.\nc) Output fell."),
    ("(i) prices rose;", "(ii) hiring slowed;\n(iii) output fell."),
  )
  expect after_cut("{first}\n{rest}", 0) == rest
}

test "pasting doesn't split a sentence" {
  expect paste("One. Two.", 0, "New.", :lf).text == "New. One. Two."
  expect paste("One. Two.", each(1..=5), "New.", :lf).text == "One. New. Two."
  expect paste("One.\n\n", 6, "New.", :lf).text == "One.\n\nNew."
}

test "whatever is cut can be pasted anywhere" (source: Text, before: Text, after: Text) {
  for place in sentences.split(source).first_items(3) {
    (_, sentence) = try cut(source, place.start)
    pasted = paste(before + after, before.size, sentence, each(LineBreak.all))
    expect pasted.text[pasted.caret..].starts_with(sentence)
  }
}
