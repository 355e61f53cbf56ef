// Reads a message (RFC 5322), and separates what its recipients may see from who they are.
import ./addresses { Address }

pub data Message { envelope: Envelope, content: Content }

// All that's needed to route a message.
pub data Envelope {
  sender: Address,
  named: List<Address>,   // from To and Cc
  hidden: List<Address>,  // from Bcc
  message_id: Text,
  // The earliest message that this one says it follows. It's none unless this is a reply.
  ancestor: Text?,
}

// What recipients see. Nothing else is ever delivered.
pub type Content { fields: List<Field>, body: List<u8> }
  claim every field in @fields { field.name.lower_ascii() != "bcc" }

// A long value keeps its line breaks, so that it's passed on as it was written.
pub data Field { name: Text, value: List<u8> }

pub table Problem | message: LogLine {
  bad_header      | "its header is malformed"
  bad_address     | "an address in it is malformed"
  no_sender       | "it has no From address"
  no_recipients   | "it has no recipients"
  no_message_id   | "it has no Message-ID"
  resent          | "it has Resent- fields, which aren't supported"
}

pub fn parse(raw: [u8]) -> Message {
  (fields, body) = split_header(raw.replace("\r\n", "\n"))

  // The To field of a redirected message names the people who already have it.
  if fields.any(field => field.name.lower_ascii().starts_with("resent-")) { fail Problem.resent }

  message_id = copy ids_in(fields, "message-id").first() else fail Problem.no_message_id
  earlier = ids_in(fields, "references") + ids_in(fields, "in-reply-to")
  envelope = Envelope {
    sender: addresses_in(fields, "from").first() else fail Problem.no_sender,
    named: addresses_in(fields, "to") + addresses_in(fields, "cc"),
    hidden: addresses_in(fields, "bcc"),
    message_id,
    ancestor: earlier.first_where(id => id != message_id),
  }

  if envelope.recipients().is_empty() { fail Problem.no_recipients }
  Message { envelope, content: Content.new(fields, body) }
}

pub fn Envelope.recipients(self) -> List<Address> { @named + @hidden }

pub fn Content.new(fields: [Field], take body: List<u8>) -> Content {
  Content { fields: fields.filter(field => not field.is_named("bcc")), body }
}

// Returns the subject as it was written, which may be encoded and take several lines.
pub fn Content.folded_subject(self) -> List<u8> {
  field = @fields.first_where(each => each.is_named("subject")) else return []
  field.value.trim()
}

pub fn Content.subject(self) -> Text { @folded_subject().replace("\n", "").utf8_lossy() }

// Returns the message as it's delivered, with CR LF at the end of each line.
pub fn Content.bytes(self) -> List<u8> {
  header = @fields.flat_map(field => concat([field.name, ":", field.value, "\n"]))
  concat([header, "\n", @body]).replace("\n", "\r\n")
}

const name_bytes = ascii_set_where(byte => byte is '!'..='~')

// Anything doubtful is refused, such as a lone CR, because another program might read it as a Bcc
// field that this one missed.
fn split_header(text: [u8]) -> (List<Field>, List<u8>) {
  var fields = List<Field>(), rest = text
  loop {
    (line, after) = rest.cut('\n')
    rest = after else rest[rest.size..]
    if line.is_empty() { return (fields, copy rest) }
    if line.has('\r') or line.has(0) { fail Problem.bad_header }

    if line[0] is ' ' | '\t' {
      edit continued = fields.last() else fail Problem.bad_header
      continued.value.append(concat(["\n", line]))
    } else {
      (before, some(value)) = line.cut(':') else fail Problem.bad_header
      name = before.trim_end()
      if name.is_empty() or not name.all(byte => name_bytes.has(byte)) { fail Problem.bad_header }
      fields.push(Field { name: name.utf8_lossy(), value })
    }
  }
}

fn Field.is_named(self, name: Str) -> Bool { @name.lower_ascii() == name }
fn Field.unfolded(self) -> Text { @value.replace("\n", "").utf8_lossy() }

fn addresses_in(fields: [Field], name: Str) -> List<Address> {
  var found = List<Address>()
  for field in fields.filter(each => each.is_named(name)) {
    found.append(addresses.parse_list(field.unfolded()) else fail Problem.bad_address)
  }

  found
}

// Returns the message ids in the fields of this name, without their angle brackets.
fn ids_in(fields: [Field], name: Str) -> List<Text> {
  var found = List<Text>()
  for field in fields.filter(each => each.is_named(name)) {
    for piece in field.unfolded().split('<').list()[1..] {
      if piece.cut('>') is (id, some(_)) and not id.is_empty() { found.push(id) }
    }
  }

  found
}
