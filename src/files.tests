import system { FakeDisk }

with Fs, Disk, FileInfo, FileControl = FakeDisk.new()

fn opened(contents: Str) -> DraftFile {
  io.save("last.txt", "Last.")
  io.save("draft.txt", contents)
  DraftFile.open("draft.txt", "last.txt").0
}

test "a power cut leaves one whole draft, and the new one if it counted as saved" {
  var file = opened("Old.")
  Disk.power_loss_after = each(0..12)
  file.save("New.", overwrites: false) catch _ {}
  Disk.restart(each(0..10))

  found = io.read_text("draft.txt")
  expect found == "New." or (found == "Old." and not file.last_held("New."))
}

test "a save that fails partway isn't taken for another program's" {
  var file = opened("Old.")
  Fs.failing_changes = [each(0..12)]
  file.save("New.", overwrites: false) catch io.Error(_) {}
  Fs.failing_changes = []

  text = each("Old.", "New.", "Newer.")
  file.save(text, overwrites: false)
  expect io.read_text("draft.txt") == text
}

test "an earlier draft that's been restored is another program's text, and so are stray bytes" {
  var file = opened("Old.")
  file.save("New.", overwrites: false)
  theirs: List<u8> = if each(true, false) { "Old.".bytes } else { [0xff] }
  io.save("draft.txt", theirs)

  expect file.save(each("New.", "Newer."), overwrites: false) fails ChangedElsewhere {}
  expect io.read("draft.txt") == theirs
}

test "the draft is still saved if the last statement is out of reach" {
  var file = opened("Old.")
  Fs.denied = ["last.txt"]
  file.save("New.", overwrites: false)
  expect io.read_text("draft.txt") == "New."
}
