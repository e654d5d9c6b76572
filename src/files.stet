// Reads the statements and the scales, and saves the draft.
import io

// This says how a file is encoded, and isn't part of its wording.
const byte_order_mark = "\u{feff}"

pub fn read(path: Path) -> Text { io.read_text(path).trim_prefix(byte_order_mark) }

pub type DraftFile {
  pub readonly path: Path,
  // The file's byte-order mark, if it had one.
  prefix: Text = "",
  // What the file is known to hold.
  saved: Text? = none,
  // What it may hold if nobody else has written it. A save that failed may still have been made.
  own_versions: List<Text> = [],
}

pub data ChangedElsewhere {}

// Also returns the draft, or none if there's no such file yet.
pub fn DraftFile.open(path: Path) -> (DraftFile, Text?) {
  contents = io.read_text(path) catch io.Error { reason: :missing, .. } {
    return (DraftFile { path }, none)
  }

  text = contents.trim_prefix(byte_order_mark)
  prefix = contents[..contents.size - text.size]
  (DraftFile { path, prefix, saved: text, own_versions: [contents] }, text)
}

pub fn DraftFile.holds(self, text: Str) -> Bool { @saved is some(saved) and saved == text }

// Saves the draft. It replaces someone else's changes only if `overwrites` is true.
pub fn DraftFile.save(edit self, text: Str, overwrites: Bool) {
  if @holds(text) { return }

  contents = @prefix + text
  @saved = none
  @own_versions.push_unique(contents)
  io.update(@path, found => {
    is_foreign = found is some(bytes) and not @own_versions.any(version => version.bytes == bytes)
    if is_foreign and not overwrites { fail ChangedElsewhere {} }
    copy contents.bytes
  })

  (@saved, @own_versions) = (text, [contents])
}
