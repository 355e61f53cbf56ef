// The messages that the worker writes itself. They're made only from what recipients may already
// see, and don't say how many people a message reaches, which could give away a hidden recipient.
import codec
import sha256
import time
import ./addresses { Address }
import ./messages { Content, Field, Message }

// Who a letter is from, and when. `id` is that of the job that sends it.
pub data Letterhead { moderator: Address, id: Text, date: Moment }

// Tells a sender why their reply hasn't gone out.
pub fn explanation(head: Letterhead, sender: Address, reply_id: Str, reply: Content) -> Content {
  fields = head.fields("auto-replied") + [
    field("To", sender),
    field("Subject", concat(["Held for a moderator: ", reply.folded_subject()])),
    field("In-Reply-To", "<{reply_id}>"),
    field("Content-Type", "text/plain; charset=utf-8"),
  ]
  body = """
    Your reply hasn't been delivered yet. Replies in this thread are reaching
    too many mailboxes, so those with a wide audience are being held until a
    moderator releases or discards them.

    Please don't send it again. Any other wide reply that you send in this
    thread may be held too, and you won't get another notice.

    A reply to just a few people by name still goes out at once.
    To reach the moderator, write to {head.moderator}.

    """
  Content.new(fields, body.bytes)
}

// Joins replies into a digest (RFC 2046, section 5.1.5), which keeps each one whole, with its own
// sender and attachments. It names no recipients, so a reply to all can't start the storm again.
pub fn combined(head: Letterhead, replies: [Message]) -> Content {
  require not replies.is_empty()

  parts = replies.map(reply => reply.content.bytes().replace("\r\n", "\n"))

  // No reply can hold a hash of itself, so none can end its part early.
  boundary = codec.hex(sha256.sha256(parts.join([0]))[..16])
  first = replies[0]
  thread_start = first.envelope.follows.first() else first.envelope.message_id
  fields = Letterhead { ..head, id: "{head.id}.{boundary}" }.fields("auto-generated") + [
    field("To", "undisclosed-recipients:;"),
    field("Subject", concat(["{replies.size} replies: ", first.content.folded_subject()])),
    field("References", "<{thread_start}>"),
    field("Content-Type", "multipart/digest; boundary={boundary}"),
    field("Content-Transfer-Encoding", "8bit"),
  ]
  body = parts.flat_map(part => concat(["--{boundary}\n\n", part, "\n"]))
  Content.new(fields, concat([body, "--{boundary}--\n"]))
}

// Auto-Submitted asks out-of-office programs not to answer (RFC 3834).
fn Letterhead.fields(self, auto_submitted: Str) -> List<Field> {
  (_, domain) = @moderator.cut_last('@')
  [
    field("From", "Reply All Brake <{@moderator}>"),
    field("Date", time.format_http(@date).replace("GMT", "+0000")),
    field("Message-ID", "<{@id}@{domain else panic("an address has a domain")}>"),
    field("Auto-Submitted", auto_submitted),
    field("MIME-Version", "1.0"),
  ]
}

fn field(name: Str, value: [u8]) -> Field { Field.new(name, concat([" ", value])) }
