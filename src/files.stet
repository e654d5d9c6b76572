// Reads the statements and the scales, and saves the draft.
import io

// This says how a file is encoded, and isn't part of its wording.
const byte_order_mark = "\u{feff}"

pub fn read(path: Path) -> Text { io.read_text(path).trim_prefix(byte_order_mark) }

// Whether two paths lead to one file, or to one name where there's no file now.
pub fn is_same(first: Path, second: Path) -> Bool {
  io.is_same_file(first, second) or io.is_within(first, second)
}

pub type DraftFile {
  pub readonly path: Path,
  // The last statement's file, which a link could make `path` lead to at any time.
  pub readonly last_path: Path,
  // The file's byte-order mark, if it had one.
  prefix: Text = "",
  // The draft that the file held when it was last looked at.
  saved: Text? = none,
  // What it may hold if nobody else has written it. A save that failed may still have been made.
  own_versions: List<Text> = [],
}

pub data ChangedElsewhere {}
pub data IsLastStatement {}

// Also returns the draft, or none if there's no such file yet.
pub fn DraftFile.open(path: Path, last_path: Path) -> (DraftFile, Text?) {
  if is_same(path, last_path) { fail IsLastStatement {} }
  contents = io.read_text(path) catch io.Error { reason: :missing, .. } {
    return (DraftFile { path, last_path }, none)
  }

  text = contents.trim_prefix(byte_order_mark)
  prefix = contents[..contents.size - text.size]
  (DraftFile { path, last_path, prefix, saved: text, own_versions: [contents] }, text)
}

pub fn DraftFile.last_held(self, text: Str) -> Bool { @saved is some(saved) and saved == text }

// Succeeds only if the file now holds the draft. It replaces someone else's changes only if
// `overwrites` is true.
pub fn DraftFile.save(edit self, text: Str, overwrites: Bool) {
  was_saved = @last_held(text)
  @saved = none

  // An update needs a folder that can be written, even if it changes nothing.
  if not (was_saved and holds(@path, text)) { @write(text, overwrites) }
  @saved = text
}

fn holds(path: Path, text: Str) -> Bool {
  found = read(path) catch io.Error { reason: :missing | :not_utf8, .. } { return false }
  found == text
}

fn DraftFile.write(edit self, text: Str, overwrites: Bool) {
  if is_same(@path, @last_path) { fail IsLastStatement {} }

  contents = @prefix + text
  @own_versions.push_unique(contents)
  io.update(@path, found => {
    is_foreign = found is some(bytes) and not @own_versions.any(version => version.bytes == bytes)
    if is_foreign and not overwrites { fail ChangedElsewhere {} }
    copy contents.bytes
  })

  @own_versions = [contents]
}
