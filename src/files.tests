import system { FakeDisk }

with Fs, Disk, FileInfo, FileControl = FakeDisk.new()

fn opened(contents: Str) -> DraftFile {
  io.save("last.txt", "Last.")
  io.save("draft.txt", contents)
  DraftFile.open("draft.txt", "last.txt").0
}

test "a power cut leaves one whole draft, and the new one if it counted as saved" {
  var file = opened("Old.")
  Disk.power_loss_after = each(0..12)
  file.save("New.", overwrites: false) catch _ {}
  Disk.restart(each(0..10))

  found = io.read_text("draft.txt")
  expect found == "New." or (found == "Old." and not file.last_held("New."))
}

test "a save that fails partway isn't taken for another program's" {
  var file = opened("Old.")
  Fs.failing_changes = [each(0..12)]
  file.save("New.", overwrites: false) catch io.Error(_) {}
  Fs.failing_changes = []

  text = each("Old.", "New.", "Newer.")
  file.save(text, overwrites: false)
  expect io.read_text("draft.txt") == text
}

test "an earlier draft that's been restored is another program's text, and so are stray bytes" {
  var file = opened("Old.")
  file.save("New.", overwrites: false)
  theirs: List<u8> = if each(true, false) { "Old.".bytes } else { [0xff] }
  io.save("draft.txt", theirs)

  expect file.save(each("New.", "Newer."), overwrites: false) fails ChangedElsewhere {}
  expect io.read("draft.txt") == theirs
}

test "the draft is still saved if the last statement is out of reach" {
  var file = opened("Old.")
  Fs.denied = ["last.txt"]
  file.save("New.", overwrites: false)
  expect io.read_text("draft.txt") == "New."
}

// What has a name already.
type Holder = file | folder | link_to_file | link_to_nothing
type Holders = List<Holder?> where it.size <= 5

test "a copy is exact and private, and leaves whatever has the other names" (
  holders: Holders,
  text: Text,
  has_mark: Bool,
) {
  mark = if has_mark { byte_order_mark } else { "" }
  file = opened("{mark}Old.")
  for index, holder in holders {
    io.make_folders("unsaved-drafts")
    path: Path = "unsaved-drafts/{index + 1}.txt"
    match holder else continue {
      :file => io.save(path, "Earlier.")
      :folder => io.make_folders(path)
      :link_to_file => file_details.make_symlink("../last.txt", path)
      :link_to_nothing => file_details.make_symlink("../other.txt", path)
    }
  }

  name = "unsaved-drafts/{(holders.find(none) else holders.size) + 1}.txt"
  var expected = copy Fs.files
  expected[name] = (mark + text).into_bytes()
  written = file.save_copy(text)
  expect written.display() == name and Fs.files == expected
  expect file_details.metadata(written, follow: false)?.mode == 0o600
}

test "a copy doesn't take the name of a missing last statement" {
  io.make_folders("unsaved-drafts")
  (file, _) = DraftFile.open("draft.txt", "unsaved-drafts/1.txt")
  if each(true, false) { io.remove("unsaved-drafts") }
  expect file.save_copy("New.").display() == "unsaved-drafts/2.txt"
  expect not io.exists("unsaved-drafts/1.txt")
}

test "a copy is made wherever the last statement has gone" {
  file = opened("Old.")
  io.remove("last.txt")
  file_details.make_symlink(each(".", "unsaved-drafts", "last.txt", "march/last.txt"), "last.txt")
  expect io.read_text(file.save_copy("New.")) == "New."
}

test "a power cut leaves a whole copy or none, and one if it counted as written" {
  file = opened("Old.")
  Disk.power_loss_after = each(0..12)
  written = some(file.save_copy("New.")) catch _ { none }
  Disk.restart(each(0..10))

  if written is not none or io.exists("unsaved-drafts/1.txt") {
    expect io.read_text("unsaved-drafts/1.txt") == "New."
  }
}
