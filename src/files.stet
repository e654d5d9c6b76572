// Reads the statements and the scales, and saves the draft or a copy of it.
import file_details
import io

// This says how a file is encoded, and isn't part of its wording.
const byte_order_mark = "\u{feff}"

// Where a draft goes that can't be saved when the editing ends.
pub const unsaved_folder: Path = "unsaved-drafts"

pub fn read_wording(path: Path) -> Text { io.read_text(path).trim_prefix(byte_order_mark) }

// Whether two paths lead to one file, or to one name where there's no file now.
pub fn is_same(first: Path, second: Path) -> Bool {
  claim if succeeds and not result { io.is_same_file(first, second) returned false }

  io.is_same_file(first, second) or io.is_within(followed(first), followed(second))
}

// A save follows a link that leads to nothing yet, though `io.is_within` doesn't. Following one is
// denied where no save could go, as for an input that's a link to a file elsewhere.
fn followed(path: Path) -> Path {
  file_details.resolve_link(path) catch io.Error { reason: :denied, .. } { path }
}

pub type DraftFile {
  pub readonly path: Path,
  // The last statement's file, which a link could make `path` lead to at any time.
  pub readonly last_path: Path,
  // The file's byte-order mark, if it had one.
  prefix: Text = "",
  // The draft that the file held when it was last looked at.
  saved: Text? = none,
  // What it may hold if nobody else has written it. A save that failed may still have been made.
  own_versions: List<Text> = [],
}
  claim every method { @path == old @path and @last_path == old @last_path }

pub data ChangedElsewhere {}
pub data IsLastStatement {}

// Also returns the draft, or none if there's no such file yet.
pub fn DraftFile.open(path: Path, last_path: Path) -> (DraftFile, Text?) {
  // At first, only what the file held counts as the user's own text.
  claim if succeeds {
    every version in result.0.own_versions { io.read_text(path) returned version }
  }

  claim if succeeds {
    every io.read_text(_) returned held { result.1 == held.trim_prefix(byte_order_mark) }
  }

  if is_same(path, last_path) { fail IsLastStatement {} }
  contents = io.read_text(path) catch io.Error { reason: :missing, .. } {
    return (DraftFile { path, last_path }, none)
  }

  text = contents.trim_prefix(byte_order_mark)
  prefix = contents[..contents.size - text.size]
  (DraftFile { path, last_path, prefix, saved: text, own_versions: [contents] }, text)
}

pub fn DraftFile.last_held(self, text: Str) -> Bool { @saved is some(saved) and saved == text }

pub fn DraftFile.save(edit self, text: Str, overwrites: Bool) {
  // It only writes the draft's file, and only once it has seen that that isn't the last
  // statement's, or that the last statement's can't be reached.
  claim never uses files except [files.read, io.update]
  claim never uses io.update except [DraftFile.write]
  claim before io.update(path) {
    path == old @path
      and (last is_same(path, old @last_path) returned false
        or (is_same(path, old @last_path) failed _
          and (io.stat(old @last_path) returned none or io.stat(old @last_path) failed _)))
  }

  // The draft only counts as saved if it was found in the file, or was written there.
  claim if succeeds { @saved == text } else { @saved is none }
  claim if succeeds {
    read_wording(@path) returned text or DraftFile.write(text: text) returned _
  }

  claim before DraftFile.write(file, written, is_forced) {
    written == text and is_forced == overwrites and file.own_versions == old @own_versions
  }

  // Nothing but this draft comes to count as the user's own text.
  claim every version in @own_versions {
    version == @prefix + text or (old @own_versions).has(version)
  }

  was_saved = @last_held(text)
  @saved = none

  // An update needs a folder that can be written, even if it changes nothing.
  if not (was_saved and holds(@path, text)) { @write(text, overwrites) }
  @saved = text
}

fn holds(path: Path, text: Str) -> Bool {
  found = read_wording(path) catch io.Error { reason: :missing | :not_utf8, .. } { return false }
  found == text
}

fn is_in_reach(path: Path) -> Bool {
  found = io.stat(path) catch io.Error(_) { return false }
  found is not none
}

fn DraftFile.write(edit self, text: Str, overwrites: Bool) {
  claim if succeeds { io.update(@path) returned _ }
  claim every version in @own_versions {
    version == @prefix + text or (old @own_versions).has(version)
  }

  // The last statement's folder or drive may have gone, which mustn't stop the draft being saved.
  is_last = is_same(@path, @last_path) catch e {
    if is_in_reach(@last_path) { fail e }
    false
  }

  if is_last { fail IsLastStatement {} }

  @own_versions.push_unique(@prefix + text)
  io.update(@path, found => {
    // Someone else's text is replaced only if `overwrites` is true, and nothing else is refused.
    claim succeeds
      == (overwrites
        or if found is some(bytes) {
          any version in @own_versions { version.bytes == bytes }
        })

    claim if succeeds { result == @prefix.bytes + text.bytes }

    is_foreign = found is some(bytes) and not @own_versions.any(version => version.bytes == bytes)
    if is_foreign and not overwrites { fail ChangedElsewhere {} }
    (@prefix + text).into_bytes()
  })

  @own_versions = [@prefix + text]
}

// Writes what a save would have, under the first free name in `unsaved_folder`. Returns its path.
pub fn DraftFile.save_copy(self, text: Str) -> Path {
  // The copy is private and replaces nothing. Nor does it take a missing last statement's name.
  claim never uses files except [files.read, io.make_folders, io.save_new_private]
  claim before io.save_new_private(path) { is_name_of_missing(path, @last_path) returned false }

  // It has the draft's very bytes, and only the disk's refusal stops it.
  claim if succeeds {
    io.save_new_private(result, @prefix.bytes + text.bytes) returned _
  } else {
    io.make_folders failed _ or io.save_new_private failed _
  }

  claim not fails io.Error { reason: :exists, .. } or io.make_folders failed _

  io.make_folders(unsaved_folder)
  var number = 0
  loop {
    number += 1
    path: Path = "{unsaved_folder}/{number}.txt"
    if is_name_of_missing(path, @last_path) { continue }
    io.save_new_private(path, @prefix + text) catch io.Error { reason: :exists, .. } { continue }
    return path
  }
}

// Whether `other` is missing, and leads to this very name. If its folder has gone too, it doesn't.
fn is_name_of_missing(path: Path, other: Path) -> Bool {
  if is_in_reach(other) { return false }

  {
    target = followed(other)
    io.is_within(path, target) and io.is_within(target, path)
  } catch io.Error(_) {
    false
  }
}
