// Types into 4,000 reworded sentences in the built program. Those that differ only by a number once
// took nine times as long as others. Comparing the two doesn't depend on the machine's speed.
import ./editor { Editor }

// Returns the time that the quickest of ten keys took.
fn time_for_a_key(sentence: fn(Int) -> Text) -> Duration {
  last = List.filled_by(4_000, number => sentence(number)).join(" ")
  var session = Editor.start(last, last.replace("modest", "strong"))
  session.press("", "4000 reworded")

  var typed = "", quickest: Duration = forever
  for key in "QWERTYUIOP".chars {
    start = Clock.monotonic()
    typed.push_char(key)
    session.press("{key}", "{typed}Prices")
    quickest = min(quickest, Clock.monotonic() - start)
  }

  session.press("", "Tone ▲4000 ▼0")
  session.quit()
  quickest
}

fn main() {
  alike = time_for_a_key(n => "Prices in region {n} grew at a modest pace.")
  distinct = time_for_a_key(n => "Prices of goods{n} and crops{n} in town{n} zone{n} were modest.")
  if alike > distinct * 4 {
    panic("a key took {alike}, against {distinct} for distinct sentences")
  }
}
