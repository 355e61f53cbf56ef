// The messages that the worker writes itself. They're made only from what recipients may already
// see, and don't say how many people a message reaches, which could give away a hidden recipient.
import codec
import sha256
import time
import ./addresses { Address }
import ./messages { Content, Field, Message }
import ./spool { ThreadId }

const boundary_size = 32
const part_overhead = "--\r\n\r\n\r\n".size + boundary_size

// Who a letter is from, and when. `id` is that of the job that sends it.
pub data Letterhead { moderator: Address, id: Text, date: Moment } where messages.is_one_value(id)

// Tells a sender why their reply is held. It reads the same whether or not named people got it.
pub fn explanation(head: Letterhead, sender: Address, reply_id: Str, reply: Content) -> Content {
  fields = head.fields("auto-replied") + [
    field("To", sender),
    field("Subject", concat(["Held for a moderator: ", reply.folded_subject()])),
    field("In-Reply-To", "<{reply_id}>"),
    field("Content-Type", "text/plain; charset=utf-8"),
  ]
  body = """
    Your reply hasn't gone out to its full audience, though people whom you
    named in To or Cc may get it anyway. Replies in this thread are reaching
    too many mailboxes, so those with a wide audience are being held until a
    moderator releases or discards them.

    Please don't send it again. Any other wide reply that you send in this
    thread may be held too, and you won't get another notice.

    A reply to just a few people by name still goes out at once.
    To reach the moderator, write to {head.moderator}.

    """
  Content.new(fields, body.bytes)
}

// Tells the moderator that a thread has become held, beginning with this reply.
pub fn alert(head: Letterhead, thread: ThreadId, reply: Content) -> Content {
  fields = head.fields("auto-generated") + [
    field("To", head.moderator),
    field("Subject", concat(["Thread held: ", reply.folded_subject()])),
    field("Content-Type", "text/plain; charset=utf-8"),
  ]
  body = """
    Thread {thread} has run away, so its wide replies
    are being held until you release or discard them. To list them, run this,
    with the worker's spool in place of FOLDER:

        brake --spool FOLDER held {thread}

    """
  Content.new(fields, body.bytes)
}

// All that a combined message takes from one reply.
pub data Enclosure {
  subject: List<u8>,
  thread_start: Text,
  text: List<u8>,  // It's the whole reply as it's delivered, but with LF at the end of each line.
  hash: Hash,
} where messages.is_one_value(subject), messages.is_one_value(thread_start)

pub type Hash = [u8; 32]

pub fn Enclosure.of(reply: Message) -> Enclosure {
  text = reply.content.bytes().replace("\r\n", "\n")
  Enclosure {
    subject: reply.content.folded_subject(),
    thread_start: reply.envelope.follows.first() else reply.envelope.message_id,
    hash: sha256.sha256(text),
    text,
  }
}

// Joins replies into a digest (RFC 2046, section 5.1.5), which keeps each one whole, with its own
// sender and attachments. It names no recipients, so a reply to all can't start the storm again.
//
// This is called at each try of a batch. So to change what it writes, keep this version for the
// batches that are already in a spool, or their keys would come again with another message.
pub fn combined(head: Letterhead, replies: [Enclosure]) -> Content {
  require not replies.is_empty()

  boundary = boundary_for(replies.map(reply => reply.hash))
  first = replies[0]
  fields = head.with_boundary(boundary).fields("auto-generated") + [
    field("To", "undisclosed-recipients:;"),
    field("Subject", concat(["{replies.size} replies: ", first.subject])),
    field("References", "<{first.thread_start}>"),
    field("Content-Type", "multipart/digest; boundary={boundary}"),
    field("Content-Transfer-Encoding", "8bit"),
  ]

  var body = List<u8>()
  for reply in replies {
    body.extend("--{boundary}\n\n")
    body.extend(reply.text)
    body.push('\n')
  }

  body.extend("--{boundary}--\n")
  Content.new(fields, body)
}

// Returns the id of the message that combines the replies with these hashes.
pub fn combined_id(head: Letterhead, hashes: [Hash]) -> Text {
  head.with_boundary(boundary_for(hashes)).message_id()
}

// No reply can hold a hash of itself, so none can end its part early.
fn boundary_for(hashes: [Hash]) -> Text {
  codec.hex(sha256.sha256(hashes.flat_map(hash => copy hash[..]))[..boundary_size / 2])
}

fn Letterhead.with_boundary(self, boundary: Str) -> Letterhead {
  Letterhead { ..self, id: "{@id}.{boundary}" }
}

// The size of a combined message, which is worked out one reply at a time. Any reply may come first
// in somebody's copy, and the header depends on which does.
pub type Bulk { replies: Int = 0, parts: Int = 0, largest_frame: Int = 0 }

pub fn Bulk.new() -> Bulk { Bulk {} }

pub fn Bulk.of(head: Letterhead, reply: Message) -> Bulk {
  part = reply.content.bytes().size + part_overhead
  Bulk {
    replies: 1,
    parts: part,
    largest_frame: combined(head, [Enclosure.of(reply)]).bytes().size - part,
  }
}

pub fn Bulk.plus(self, other: Bulk) -> Bulk {
  Bulk {
    replies: @replies + other.replies,
    parts: @parts + other.parts,
    largest_frame: max(@largest_frame, other.largest_frame),
  }
}

// No message that combines some of these replies is delivered with more bytes than this.
pub fn Bulk.max_bytes(self) -> Int {
  more_digits = "{@replies}".size - 1  // The subject says how many there are.
  @largest_frame + more_digits + @parts
}

// Auto-Submitted asks out-of-office programs not to answer (RFC 3834).
fn Letterhead.fields(self, auto_submitted: Str) -> List<Field> {
  [
    field("From", "Reply All Brake <{@moderator}>"),
    field("Date", time.format_http(@date).replace("GMT", "+0000")),
    field("Message-ID", "<{@message_id()}>"),
    field("Auto-Submitted", auto_submitted),
    field("MIME-Version", "1.0"),
  ]
}

fn Letterhead.message_id(self) -> Text {
  (_, domain) = @moderator.cut_last('@')
  "{@id}@{domain else panic("an address has a domain")}"
}

fn field(name: Str, value: [u8]) -> Field { Field.new(name, concat([" ", value])) }
