import ./samples { laid_out }

// In the answer, "1-3=0-2" is a section that has two sentences, and has moved to the top.
fn found(last: Str, draft: Str) -> Text {
  (before, after) = (laid_out(last), laid_out(draft))
  find(
    sentences.with_gaps(before, sentences.split(before)),
    sentences.with_gaps(after, sentences.split(after)),
  )
    .map(one => "{one.last.start}-{one.last.end}={one.draft.start}-{one.draft.end}")
    .join(" ")
}

test "a section runs to the next heading, and what comes before the first is one too" {
  expect found("We met. ¶ Boston ¶ One. Two. ¶ St. Louis", "St. Louis ¶ New. ¶ Boston ¶ One.")
    == "0-1=0-0 1-4=2-4 4-5=0-2"
}

test "a heading has no stop, is a paragraph by itself, and is in each statement once" {
  other =
    each("Dallas ¶ One. Two.", "One. Boston ¶ Two.", "Boston ⏎ - One. Two.", "Boston ¶ One. Boston")
  expect found("Boston ¶ One. Two.", other) == "0-3=0-3"
  expect found(other, "Boston ¶ One. Two.") == "0-3=0-3"

  stopped = "Boston{each(".", "?", "!”", ".[1]")} ¶ One."
  expect found(stopped, stopped) == "0-2=0-2"
}
