// Reads the statements and the scales.
import io

const byte_order_mark = "\u{feff}"

// A byte-order mark says how a file is encoded, and isn't part of its wording.
pub fn read(path: Path) -> Text { io.read_text(path).trim_prefix(byte_order_mark) }
