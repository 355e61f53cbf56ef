// Reads a message (RFC 5322), and separates what its recipients may see from who they are.
import extra/multi_search
import ./addresses { Address }

pub data Message { envelope: Envelope, content: Content }

// All that's needed to route a message.
pub data Envelope {
  sender: Address,
  named: List<Address>,   // from To and Cc
  hidden: List<Address>,  // from Bcc
  message_id: Text,
  follows: List<Text>,  // The ids of the messages that it says it follows, earliest first.
}

// What recipients see. Nothing else is ever delivered.
pub type Content { fields: List<Field>, body: List<u8> }
  claim every field in @fields { not is_private(field.name) }

// The fields that say who got a copy, whether or not the sender meant that to be seen.
spec fn is_private(name: Str) -> Bool {
  name.lower_ascii() is "bcc" | "delivered-to" | "x-original-to" | "envelope-to" | "apparently-to"
}

// A long value keeps its line breaks, as CR LF, so that it's passed on as it was written.
pub type Field { name: Text, value: List<u8> }
  // Nothing in a field can be read as the start of another.
  claim is_name(@name) and is_one_value(@value)

fn is_name(name: Str) -> Bool {
  not name.is_empty() and name.bytes.all(byte => byte is '!'..='~' and byte != ':')
}

// Whether each line after the first is indented.
pub fn is_one_value(value: [u8]) -> Bool {
  every at in 0..value.size {
    value[at] is not '\r' | '\n' or (at + 1 < value.size and value[at + 1] is '\n' | ' ' | '\t')
  }
}

pub fn Field.new(name: Str, take value: List<u8>) -> Field {
  require is_name(name) and is_one_value(value)

  Field { name, value }
}

pub table Problem | message: LogLine {
  bad_header      | "its header is malformed"
  bad_address     | "an address in it is malformed"
  no_sender       | "it has no From address"
  no_recipients   | "it has no recipients"
  no_message_id   | "it has no Message-ID"
  resent          | "it has Resent- fields, which aren't supported"
}

pub fn parse(raw: [u8]) -> Message {
  (fields, body) = split_header(raw.replace("\r\n", "\n"))

  // The To field of a redirected message names the people who already have it.
  if fields.any(field => field.name.lower_ascii().starts_with("resent-")) { fail Problem.resent }

  message_id = copy ids_in(fields, "message-id").first() else fail Problem.no_message_id
  earlier = ids_in(fields, "references") + ids_in(fields, "in-reply-to")
  envelope = Envelope {
    sender: addresses_in(fields, "from").first() else fail Problem.no_sender,
    named: addresses_in(fields, "to") + addresses_in(fields, "cc"),
    hidden: addresses_in(fields, "bcc"),
    message_id,
    follows: Set.of(earlier.filter(id => id != message_id)).keys(),
  }

  if envelope.recipients().is_empty() { fail Problem.no_recipients }
  Message { envelope, content: Content.new(without_traces_of(envelope.hidden, fields), body) }
}

// Drops each Received field that has one of these addresses anywhere in its text. A message may
// have thousands of both, so all the addresses are looked for in one pass.
fn without_traces_of(hidden: [Address], take fields: List<Field>) -> List<Field> {
  if hidden.is_empty() or not fields.any(field => field.is_named("received")) { return fields }

  searcher = multi_search.compile_stream(hidden.map(address => address.bytes))
    else panic("no address is empty, and together they're under 4 GB")
  var search = searcher.start(List.filled(hidden.size, true))
  fields.retain(field => {
    if not field.is_named("received") { return true }
    search.push(field.unfolded().lower_ascii())
    search.finish()
    var skipped = List<u8>(), is_clean = true
    while search.next(searcher, edit skipped) is not none { is_clean = false }
    is_clean
  })

  fields
}

// A relay adds these to say whose copy it's carrying.
fn is_delivery_field(name: Str) -> Bool {
  name.lower_ascii() is "delivered-to" | "x-original-to" | "envelope-to" | "apparently-to"
}

// Returns a file without its Received and delivery fields. Every other byte stays as it was.
pub fn without_relay_fields(raw: [u8]) -> List<u8> {
  var kept = List<u8>(), rest = raw, is_from_relay = false
  while not rest.is_empty() and not rest.starts_with("\n") and not rest.starts_with("\r\n") {
    line = rest.first_items(rest.find_or_end('\n') + 1)
    rest = rest[line.size..]
    if line[0] is not ' ' | '\t' {
      name = line.cut(':').0.trim_end().utf8_lossy()
      is_from_relay = name.equals_no_case_ascii("received") or is_delivery_field(name)
    }

    if not is_from_relay { kept.extend(line) }
  }

  kept.extend(rest)
  kept
}

pub fn Envelope.recipients(self) -> List<Address> { @named + @hidden }
pub fn Envelope.is_reply(self) -> Bool { not @follows.is_empty() }

pub fn Content.new(fields: [Field], take body: List<u8>) -> Content {
  seen = fields.filter(field => not field.is_named("bcc") and not is_delivery_field(field.name))
  Content { fields: seen, body }
}

pub fn Content.message_id(self) -> Text? { ids_in(@fields, "message-id").first() }

// Returns the subject as it was written, which may be encoded and take several lines.
pub fn Content.folded_subject(self) -> List<u8> {
  field = @fields.first_where(each => each.is_named("subject")) else return []
  field.value.trim()
}

pub fn Content.subject(self) -> Text { @folded_subject().replace("\r\n", "").utf8_lossy() }

// Whether a program wrote it, such as an out-of-office note (RFC 3834).
pub fn Content.is_automatic(self) -> Bool {
  @fields.any(field => {
    field.is_named("auto-submitted") and not first_word(field.unfolded()).equals_no_case_ascii("no")
  })
}

const word_ends = ascii_set(" \t;(")

// Returns an unfolded value's keyword, without any parameters or comment after it.
pub fn first_word(value: [u8]) -> [u8] {
  trimmed = value.trim()
  trimmed[..trimmed.find_in(word_ends) else trimmed.size]
}

// Returns the message as it's delivered, with CR LF at the end of each line.
pub fn Content.bytes(self) -> List<u8> {
  // Nobody who reads these bytes finds a private field in their header.
  claim every at in 0..result.size { not starts_private(result, at) or is_in_body(result, at) }

  header = @header()
  message = concat([header, "\r\n", @body.replace("\n", "\r\n")])
  prove header.is_empty() or appears_at(message, "\r\n\r\n", header.size - 2)
  message
}

// Whether a line begins here with a private field's name.
spec fn starts_private(message: [u8], at: Int) -> Bool {
  starts_field(message, at, "bcc")
    or starts_field(message, at, "delivered-to")
    or starts_field(message, at, "x-original-to")
    or starts_field(message, at, "envelope-to")
    or starts_field(message, at, "apparently-to")
}

// Even a lone CR or LF counts as a line break.
spec fn starts_field(message: [u8], at: Int, name: [u8]) -> Bool {
  0 <= at
    and at + name.size < message.size
    and (at == 0 or message[at - 1] is '\r' | '\n')
    and (every k in 0..name.size { message[at + k].lower_ascii() == name[k] })
    and (message[at + name.size] == ':' or message[at + name.size] <= ' ')
}

// The body comes after the first empty line.
spec fn is_in_body(message: [u8], at: Int) -> Bool {
  appears_at(message, "\r\n", 0)
    or any blank in 0..at - 3 { appears_at(message, "\r\n\r\n", blank) }
}

spec fn is_public_lines(header: [u8]) -> Bool {
  (header.is_empty() or appears_at(header, "\r\n", header.size - 2))
    and every at in 0..header.size { not starts_private(header, at) }
}

fn Content.header(self) -> List<u8> {
  claim is_public_lines(result)

  var header = List<u8>()
  for field in @fields { header.append(field.line()) }

  header
}

fn Field.line(self) -> List<u8> {
  claim if not is_private(@name) { is_public_lines(result) }

  concat([@name, ":", @value, "\r\n"])
}

// Anything doubtful is refused, such as a lone CR, because another program might read it as a Bcc
// field that this one missed.
fn split_header(text: [u8]) -> (List<Field>, List<u8>) {
  var fields = List<Field>(), rest = text
  loop {
    (line, after) = rest.cut('\n')
    rest = after else rest[rest.size..]
    if line.is_empty() { return (fields, copy rest) }
    if line.has('\r') or line.has(0) { fail Problem.bad_header }

    if line[0] is ' ' | '\t' {
      edit continued = fields.last() else fail Problem.bad_header
      continued.continue_with(line)
    } else {
      (before, some(value)) = line.cut(':') else fail Problem.bad_header
      name = before.trim_end().utf8_lossy()
      if not is_name(name) { fail Problem.bad_header }
      fields.push(Field { name, value })
    }
  }
}

fn Field.continue_with(edit self, line: [u8]) {
  proved require line.size > 0
    and line[0] is ' ' | '\t'
    and not line.has('\r')
    and not line.has('\n')

  @value.append(concat(["\r\n", line]))
}

fn Field.is_named(self, name: Str) -> Bool { @name.lower_ascii() == name }
fn Field.unfolded(self) -> Text { @value.replace("\r\n", "").utf8_lossy() }

fn addresses_in(fields: [Field], name: Str) -> List<Address> {
  var found = List<Address>()
  for field in fields.filter(each => each.is_named(name)) {
    found.append(addresses.parse_list(field.unfolded()) else fail Problem.bad_address)
  }

  found
}

fn ids_in(fields: [Field], name: Str) -> List<Text> {
  fields.filter(field => field.is_named(name)).flat_map(field => field.ids())
}

// Returns a field's message ids, without their angle brackets or any space inside those. Some mail
// programs leave the brackets out.
fn Field.ids(self) -> List<Text> {
  value = @unfolded()
  if not value.has('<') {
    words = value.replace(",", " ").words().map(word => copy word)
    return words.filter(word => word.has('@') and not word.has('(') and not word.has(')'))
  }

  var found = List<Text>()
  for piece in value.split('<').list()[1..] {
    if piece.cut('>') is (id, some(_)) and not id.is_blank() {
      found.push(id.words().list().join(""))
    }
  }

  found
}
