// The messages that the worker writes itself. They're made only from what recipients may already
// see, and don't say how many people a message reaches, which could give away a hidden recipient.
import codec
import sha256
import time
import ./addresses { Address }
import ./messages { Content, Field, Message }
import ./spool { ThreadId }

const boundary_size = 32
const part_overhead = "--\r\n\r\n\r\n".size + boundary_size

// Who a letter is from, and when. `id` is that of the job that sends it.
pub data Letterhead { moderator: Address, id: Text, date: Moment }

// Tells a sender why their reply is held. It reads the same whether or not named people got it.
pub fn explanation(head: Letterhead, sender: Address, reply_id: Str, reply: Content) -> Content {
  fields = head.fields("auto-replied") + [
    field("To", sender),
    field("Subject", concat(["Held for a moderator: ", reply.folded_subject()])),
    field("In-Reply-To", "<{reply_id}>"),
    field("Content-Type", "text/plain; charset=utf-8"),
  ]
  body = """
    Your reply hasn't gone out to its full audience, though people whom you
    named in To or Cc may get it anyway. Replies in this thread are reaching
    too many mailboxes, so those with a wide audience are being held until a
    moderator releases or discards them.

    Please don't send it again. Any other wide reply that you send in this
    thread may be held too, and you won't get another notice.

    A reply to just a few people by name still goes out at once.
    To reach the moderator, write to {head.moderator}.

    """
  Content.new(fields, body.bytes)
}

// Tells the moderator that a thread has become held, beginning with this reply.
pub fn alert(head: Letterhead, thread: ThreadId, reply: Content) -> Content {
  fields = head.fields("auto-generated") + [
    field("To", head.moderator),
    field("Subject", concat(["Thread held: ", reply.folded_subject()])),
    field("Content-Type", "text/plain; charset=utf-8"),
  ]
  body = """
    Thread {thread} has run away, so its wide replies
    are being held until you release or discard them. To list them, run this,
    with the worker's spool in place of FOLDER:

        brake --spool FOLDER held {thread}

    """
  Content.new(fields, body.bytes)
}

// Joins replies into a digest (RFC 2046, section 5.1.5), which keeps each one whole, with its own
// sender and attachments. It names no recipients, so a reply to all can't start the storm again.
pub fn combined(head: Letterhead, replies: [Message]) -> Content {
  require not replies.is_empty()

  parts = replies.map(reply => reply.content.bytes().replace("\r\n", "\n"))

  // No reply can hold a hash of itself, so none can end its part early.
  boundary = codec.hex(sha256.sha256(parts.join([0]))[..boundary_size / 2])
  first = replies[0]
  thread_start = first.envelope.follows.first() else first.envelope.message_id
  fields = Letterhead { ..head, id: "{head.id}.{boundary}" }.fields("auto-generated") + [
    field("To", "undisclosed-recipients:;"),
    field("Subject", concat(["{replies.size} replies: ", first.content.folded_subject()])),
    field("References", "<{thread_start}>"),
    field("Content-Type", "multipart/digest; boundary={boundary}"),
    field("Content-Transfer-Encoding", "8bit"),
  ]
  body = parts.flat_map(part => concat(["--{boundary}\n\n", part, "\n"]))
  Content.new(fields, concat([body, "--{boundary}--\n"]))
}

// The size of a combined message, which is worked out one reply at a time. Any reply may come first
// in somebody's copy, and the header depends on which does.
pub type Bulk { replies: Int = 0, parts: Int = 0, largest_frame: Int = 0 }

pub fn Bulk.new() -> Bulk { Bulk {} }

pub fn Bulk.of(head: Letterhead, reply: Message) -> Bulk {
  part = reply.content.bytes().size + part_overhead
  Bulk { replies: 1, parts: part, largest_frame: combined(head, [reply]).bytes().size - part }
}

pub fn Bulk.plus(self, other: Bulk) -> Bulk {
  Bulk {
    replies: @replies + other.replies,
    parts: @parts + other.parts,
    largest_frame: max(@largest_frame, other.largest_frame),
  }
}

// No message that combines some of these replies is delivered with more bytes than this.
pub fn Bulk.max_bytes(self) -> Int {
  more_digits = "{@replies}".size - 1  // The subject says how many there are.
  @largest_frame + more_digits + @parts
}

// Auto-Submitted asks out-of-office programs not to answer (RFC 3834).
fn Letterhead.fields(self, auto_submitted: Str) -> List<Field> {
  (_, domain) = @moderator.cut_last('@')
  [
    field("From", "Reply All Brake <{@moderator}>"),
    field("Date", time.format_http(@date).replace("GMT", "+0000")),
    field("Message-ID", "<{@id}@{domain else panic("an address has a domain")}>"),
    field("Auto-Submitted", auto_submitted),
    field("MIME-Version", "1.0"),
  ]
}

fn field(name: Str, value: [u8]) -> Field { Field.new(name, concat([" ", value])) }
