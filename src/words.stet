// Finds a reply's own words: its plain text, without what it quotes or its signature, on one line.
import extra/mime
import ./messages { Content }
import ./parts { Part }

pub fn of(reply: Content) -> Text {
  message = reply.bytes()
  part = parts.first_plain(message) else return ""
  own_words(decode(part) else return "")
}

fn own_words(text: Str) -> Text {
  var kept = ""
  for line in text.trim_prefix("\u{feff}").replace("\r", "\n").split('\n') {
    if ends_own_words(line) { break }
    if not is_quoting(line) { kept.add("{line}\n") }
  }

  tidy(kept)
}

// Whether a signature or an earlier message begins here.
fn ends_own_words(line: Str) -> Bool {
  line == "-- " or ["From:", "-----Original Message", "_____"].any(mark => line.starts_with(mark))
}

fn is_quoting(line: Str) -> Bool { line.starts_with(">") or line.ends_with("wrote:") }

// Makes each run of spaces, tabs and line ends one space, and leaves none at either end.
pub fn tidy(text: Str) -> Text {
  var tidied = "", is_after_space = false
  for char in text.chars {
    is_space = char is ' ' | '\t' | '\r' | '\n'
    if not is_space {
      if is_after_space and not tidied.is_empty() { tidied.push(' ') }
      tidied.push_char(char)
    }

    is_after_space = is_space
  }

  tidied
}

// Returns none if it can't be decoded.
fn decode(part: Part) -> Text? {
  encoding = part.headers.transfer_encoding()
  if encoding is :uuencode { return none }

  var decoder = mime.Decoder.new(encoding), decoded = List<u8>()
  decoder.push(part.body, edit decoded)
  decoder.end_strict(edit decoded) catch _ { return none }
  name = part.headers.param_lossy("content-type", "charset") else ""
  if name.lower_ascii() is "iso-8859-1" | "windows-1252" {
    from_windows_1252(decoded)
  } else {
    decoded.utf8_lossy()
  }
}

// Windows-1252 differs from ISO-8859-1 only in the 32 bytes from 0x80 on, of which five are unused.
const windows_chars: List<Char> =
  "€\u{fffd}‚ƒ„…†‡ˆ‰Š‹Œ\u{fffd}Ž\u{fffd}\u{fffd}‘’“”•–—˜™š›œ\u{fffd}žŸ".char_list()

fn from_windows_1252(bytes: [u8]) -> Text {
  var text = ""
  for byte in bytes {
    text.push_char(if byte is 0x80..=0x9f { windows_chars[byte - 0x80] } else { Char(byte) })
  }

  text
}
