const start = "From: Ann <ann@co>\nMessage-ID: <1@co>\n"

test "a message is passed on as it was written, without its Bcc fields" {
  bcc = each("Bcc: cy@co", "BCC :cy@co", "bcc: Cy\n\t<cy@co>", "Bcc:\nBcc: cy@co")
  raw = "{start}To: all@co,\n bo@co\n{bcc}\nCc: di@co\n\nBcc: is only text here\n"
  message = parse(raw.replace("\n", each("\n", "\r\n")))
  expect message.envelope.named == ["all@co", "bo@co", "di@co"]
  expect message.envelope.hidden == ["cy@co"] and message.envelope.sender == "ann@co"
  expect message.content.bytes() == raw.replace("{bcc}\n", "").replace("\n", "\r\n").bytes
}

test "bytes that aren't UTF-8 are kept" {
  raw = concat([start.replace("\n", "\r\n"), "To: Zo", [0xeb], " <zoe@co>\r\n\r\n", [0xff]])
  expect parse(raw).content.bytes() == raw
}

fn followed(fields: Str) -> Text {
  parse("{start}To: bo@co\n{fields}").envelope.follows.join(" ")
}

test "a reply names the messages that it follows, earliest first" {
  expect followed("Subject: Re: lunch") == ""
  expect followed("In-Reply-To: <b@co> (Bo's message)") == "b@co"
  expect followed("In-Reply-To: <b@co>\nReferences:\n <a@co>\n <b@co>") == "a@co b@co"
  expect followed("In-Reply-To: <b@co>\nReferences: <a@co>") == "a@co b@co"
  expect followed("References: <a@co> <b@co> <c@co> <1@co>") == "a@co b@co c@co"
  expect followed("References: <1@co>") == ""
}

// The ways in which mail programs write an id, which RFC 5322 allows or not.
table Spelling | text: Str {
  plain        | "<ID@co>"
  padded       | "< ID@co\t>"
  folded       | "<ID\n @co>"
  commented    | "<ID@co> (Bo's message)"
  bare         | "ID@co"
}

type Spellings = List<Spelling> where 1 <= it.size <= 5

test "an id is the same however it's written" (own: Spelling, spellings: Spellings) {
  var written = List<Text>(), ids = List<Text>()
  for n, spelling in spellings {
    written.push(spelling.text.replace("ID", "Old{n}"))
    ids.push("Old{n}@co")
  }

  // Beside an id in brackets, a bare word is only part of a phrase. So those need separate fields.
  is_mixed = spellings.has(:bare) and spellings.any(spelling => spelling is not :bare)
  references = written.join(if is_mixed { "\nReferences: " } else { each(" ", "\n\t", ", ") })
  raw = "From: a@co\nTo: b@co\nMessage-ID: {own.text}\nReferences: {references}"
  envelope = parse(raw).envelope
  expect envelope.message_id == "ID@co" and envelope.follows == ids
}

test "the other words in a field aren't ids" {
  expect followed("In-Reply-To: <b@co>; from bo@co on Monday") == "b@co"
  expect followed("In-Reply-To:{each("", " <>", " < >", " your note (from bo@co)")}") == ""
}

test "a message that can't be routed safely is refused" {
  expect parse("") fails :no_message_id
  expect parse("Message-ID: <1@co>\nTo: bo@co") fails :no_sender
  expect parse("{start}To: nobody:;") fails :no_recipients
  expect parse("{start}To: bo") fails :bad_address
  expect parse("{start}To: bo@co\nResent-Bcc: cy@co") fails :resent
  expect parse("{start}To: bo@co\nSubject: hi\rBcc: cy@co") fails :bad_header
  expect parse("{start}To: bo@co\nBcc cy@co") fails :bad_header
  expect parse(" {start}To: bo@co") fails :bad_header
}

test "hidden recipients make no difference to what's delivered" (count: u8, body: List<u8>) {
  bcc = List.filled_by(count, i => " secret{i}@co,\n").join("")
  with_hidden = parse(concat([start, "Bcc:\n", bcc, "To: bo@co\n\n", body]))
  expect with_hidden.content.bytes()
    == parse(concat([start, "To: bo@co\n\n", body])).content.bytes()
}

// A field that a message may have, and what's to become of it.
table Kind  | name: Str        | fate: Fate {
  delivered | "Delivered-To"   | :removed
  original  | "X-Original-To"  | :removed
  envelope  | "Envelope-To"    | :removed
  apparent  | "Apparently-To"  | :removed
  bcc       | "Bcc"            | :removed
  received  | "Received"       | :removed_if_hidden
  spf       | "Received-SPF"   | :kept
  longer    | "X-Delivered-To" | :kept
  cc        | "Cc"             | :kept
}

type Fate = kept | removed | removed_if_hidden

// Some of these addresses are inside others, and one can be folded.
table Mailbox | address: Str {
  gus         | "gus@co"
  angus       | "angus@co"
  abroad      | "gus@co.uk"
  hal         | "hal@co"
  quoted      | "\"odd one\"@co"
}

data Drawn { kind: Kind, mailbox: Mailbox, is_upper_case: Bool, is_folded: Bool }

fn Drawn.line(self) -> Text {
  value = " for <{@mailbox.address}>".replace(" ", if @is_folded { "\r\n " } else { " " })
  line = "{@kind.name}:{value}\r\n"
  if @is_upper_case { line.upper_ascii() } else { line }
}

test "recipients see each field, in order, unless it could tell them who got a hidden copy" (
  fields: List<Drawn>,
) {
  hidden = fields.filter(field => field.kind is :bcc).map(field => field.mailbox)
  seen = fields.filter(field => match field.kind.fate {
    :kept => true
    :removed => false
    :removed_if_hidden => not hidden.any(each => field.mailbox.address.contains(each.address))
  })

  rest = "{start}To: bo@co\n\nDelivered-To: gus@co\nReceived: for gus@co\n".replace("\n", "\r\n")
  message = parse(fields.map(field => field.line()).join("") + rest)
  expect message.content.bytes().utf8_lossy() == seen.map(field => field.line()).join("") + rest

  // Only Cc and Bcc add recipients.
  expect message.envelope.hidden.size == hidden.size
  expect message.envelope.named.size == 1 + fields.count(field => field.kind is :cc)
}

test "a damaged message is read or refused" (position: u16, new_byte: u8?) {
  var raw = copy "{start}To: T: \"a\\\"\" <bo@co> (c);\nReferences:\n <0@co>\n\nhi".bytes
  at = Int(position) % raw.size
  if new_byte is some(byte) { raw[at] = byte } else { raw.truncate(at) }
  message = parse(raw) catch _ { return }
  expect not message.envelope.recipients().is_empty()
}

test "a message is automatic if an Auto-Submitted field's first word isn't no" {
  (fields, is_automatic) = each(
    ("Auto-Submitted: auto-replied", true),
    ("AUTO-SUBMITTED:\n auto-generated (no)", true),
    ("Auto-Submitted: none", true),
    ("Auto-Submitted:", true),
    ("Auto-Submitted: no\nAuto-Submitted: auto-replied", true),
    ("Auto-Submitted: No (written by hand)", false),
    ("Auto-Submitted:\n\tNO(really)", false),
    ("Auto-Submitted: no; by=hand", false),
    ("X-Auto-Submitted: yes\n\nAuto-Submitted: auto-replied", false),
  )
  message = parse("From: ann@co\nTo: all@co\nMessage-ID: <1@co>\n{fields}\n")
  expect message.content.is_automatic() == is_automatic
}
