// The messages that the worker writes itself. They're made only from what recipients may already
// see, and give no counts, since a count could show that there are hidden recipients.
import time
import ./addresses { Address }
import ./messages { Content, Field }

// Who a letter is from, and when. `id` has to be different for each letter.
pub data Letterhead { moderator: Address, id: Text, date: Moment }

// Tells a sender why their reply hasn't gone out.
pub fn explanation(head: Letterhead, sender: Address, reply_id: Str, reply: Content) -> Content {
  fields = head.fields("auto-replied") + [
    field("To", sender),
    field("Subject", concat(["Held for a moderator: ", reply.folded_subject()])),
    field("In-Reply-To", "<{reply_id}>"),
    field("Content-Type", "text/plain; charset=utf-8"),
  ]
  body = """
    Your reply hasn't been delivered yet. Replies in this thread are reaching
    too many mailboxes, so those with a wide audience are being held until a
    moderator releases or discards them.

    Please don't send it again. Any other wide reply that you send in this
    thread may be held too, and you won't get another notice.

    A reply to just a few people by name still goes out at once.
    To reach the moderator, write to {head.moderator}.

    """
  Content.new(fields, body.bytes)
}

// Auto-Submitted asks out-of-office programs not to answer (RFC 3834).
fn Letterhead.fields(self, auto_submitted: Str) -> List<Field> {
  (_, domain) = @moderator.cut_last('@')
  [
    field("From", "Reply All Brake <{@moderator}>"),
    field("Date", time.format_http(@date).replace("GMT", "+0000")),
    field("Message-ID", "<{@id}@{domain else panic("an address has a domain")}>"),
    field("Auto-Submitted", auto_submitted),
    field("MIME-Version", "1.0"),
  ]
}

fn field(name: Str, value: [u8]) -> Field { Field { name, value: concat([" ", value]) } }
