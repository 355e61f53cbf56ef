// Finds the plain text among a message's parts (RFC 2046).
//
// It makes one pass and builds no tree, as `mime.parse` would. So it needs no limit on how many
// parts there are or how deep they go, and no sender can stall a moderator's command with them.
import extra/mime
import ./messages

pub data Part { headers: mime.Headers, body: [u8] }

// Returns the first text/plain part that isn't in an attachment or an enclosed message.
pub fn first_plain(message: [u8]) -> Part? {
  var nest = Nest {}, rest = message
  loop {
    header = nest.section(rest, is_header: true)
    headers = mime.Headers.parse(header)
    if not is_attachment(headers) and not nest.implies_message(headers) {
      if headers.content_type() == "text/plain" {
        return Part { headers, body: nest.section(rest[headers.raw.size..]) }
      }

      nest.enter(headers)
    }

    rest = try nest.next_part(rest[header.size..])
  }
}

fn is_attachment(headers: mime.Headers) -> Bool {
  disposition = headers.get("content-disposition") else return false
  messages.first_word(disposition).equals_no_case_ascii("attachment")
}

// The multiparts that the reading is inside, outermost first.
type Nest {
  multiparts: List<Multipart> = [],
  depths: Map<List<u8>, Size> = Map(),  // Where each boundary is among those.
}

data Multipart { boundary: Text, is_digest: Bool }

// A line that begins a multipart's next part, or else follows its last.
data Delimiter { depth: Size, is_closing: Bool }

// Goes inside a part, if it's a multipart with a boundary of its own.
fn Nest.enter(edit self, headers: mime.Headers) {
  kind = headers.content_type()
  boundary = headers.param_lossy("content-type", "boundary") else return
  if not kind.starts_with("multipart/") or @depths.has(boundary.bytes) { return }
  @depths[copy boundary.bytes] = @multiparts.size
  @multiparts.push(Multipart { boundary, is_digest: kind == "multipart/digest" })
}

// A digest's parts are enclosed messages unless they say otherwise.
fn Nest.implies_message(self, headers: mime.Headers) -> Bool {
  @multiparts.last() is some(inner) and inner.is_digest and headers.get("content-type") is none
}

fn Nest.delimiter(self, line: [u8]) -> Delimiter? {
  mark = (try line.strip_prefix("--")).trim_end()
  if @depths.get(mark) is some(depth) { return Delimiter { depth, is_closing: false } }
  Delimiter { depth: try @depths.get(try mark.strip_suffix("--")), is_closing: true }
}

// Returns the lines before the next delimiter. A header also ends with its first empty line.
fn Nest.section(self, text: [u8], is_header: Bool = false) -> [u8] {
  from text

  var size = 0
  for line in text.split('\n') {
    if @delimiter(line) is not none { break }
    size += line.size + 1
    if is_header and line is [] | ['\r'] { break }
  }

  text.first_items(size)
}

// Returns the text from the start of the next part on. A delimiter also ends any multiparts inside
// its own that weren't closed.
fn Nest.next_part(edit self, text: [u8]) -> [u8]? {
  var rest = text
  loop {
    (line, after) = rest.cut('\n')
    rest = try after
    delimiter = @delimiter(line) else continue
    still_open = if delimiter.is_closing { delimiter.depth } else { delimiter.depth + 1 }
    for ended in @multiparts.split_off(still_open) { _ = @depths.swap_remove(ended.boundary.bytes) }
    if not delimiter.is_closing { return rest }
  }
}
