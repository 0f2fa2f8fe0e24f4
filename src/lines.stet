// The lines of a timeline or an EDL.
import unicode
import ./invalid { Invalid }
import ./place { Place }

const byte_order_mark: [u8] = [0xef, 0xbb, 0xbf]

pub fn split(input: [u8]) -> List<[u8]> {
  (input.strip_prefix(byte_order_mark) else input).split('\n').list()
}

// An editor may show these as starting a new line, but a comment would run on past them.
fn is_other_line_break(char: Char) -> Bool {
  char is '\r' | '\u{b}' | '\u{c}' | '\u{85}' | '\u{2028}' | '\u{2029}'
}

// Returns a line without the spaces around it.
pub fn text(place: Place, line: [u8]) -> Str {
  decoded = line.utf8() else fail Invalid { place, message: "the line isn't UTF-8" }
  if unicode.trim(decoded).chars.any(is_other_line_break) {
    fail Invalid { place, message: "there's a line break that isn't LF or CR LF" }
  }

  decoded.trim()
}
