// Reads the statements and the scales, and saves the draft.
import io

// This says how a file is encoded, and isn't part of its wording.
const byte_order_mark = "\u{feff}"

pub fn read(path: Path) -> Text { io.read_text(path).trim_prefix(byte_order_mark) }

pub type DraftFile {
  pub readonly path: Path,
  // The file's byte-order mark, if it had one.
  prefix: Text = "",
  // The draft that the file held when it was last looked at.
  saved: Text? = none,
  // What it may hold if nobody else has written it. A save that failed may still have been made.
  own_versions: List<Text> = [],
}

pub data ChangedElsewhere {}

// Also returns the draft, or none if there's no such file yet.
pub fn DraftFile.open(path: Path) -> (DraftFile, Text?) {
  contents = io.read_text(path) catch io.Error { reason: :missing, .. } {
    return (DraftFile { path }, none)
  }

  text = contents.trim_prefix(byte_order_mark)
  prefix = contents[..contents.size - text.size]
  (DraftFile { path, prefix, saved: text, own_versions: [contents] }, text)
}

pub fn DraftFile.last_held(self, text: Str) -> Bool { @saved is some(saved) and saved == text }

// Succeeds only if the file now holds the draft. It replaces someone else's changes only if
// `overwrites` is true.
pub fn DraftFile.save(edit self, text: Str, overwrites: Bool) {
  was_saved = @last_held(text)
  @saved = none

  // An update needs a folder that can be written, even if it changes nothing.
  if not (was_saved and holds(@path, text)) { @write(text, overwrites) }
  @saved = text
}

fn holds(path: Path, text: Str) -> Bool {
  found = read(path) catch io.Error { reason: :missing | :not_utf8, .. } { return false }
  found == text
}

fn DraftFile.write(edit self, text: Str, overwrites: Bool) {
  contents = @prefix + text
  @own_versions.push_unique(contents)
  io.update(@path, found => {
    is_foreign = found is some(bytes) and not @own_versions.any(version => version.bytes == bytes)
    if is_foreign and not overwrites { fail ChangedElsewhere {} }
    copy contents.bytes
  })

  @own_versions = [contents]
}
