const head = Letterhead { moderator: "postmaster@co", id: "1a", date: Moment.epoch() }

fn reply(subject: Str) -> Content {
  messages.parse("From: bo@co\nTo: all@co\nMessage-ID: <2@co>\nSubject: {subject}\n\nHi\n").content
}

test "an explanation answers the reply that was held" {
  letter = explanation(head, "bo@co", "2@co", reply("Re: a long\n subject"))
  (header, _) = letter.bytes().utf8_lossy().replace("\r\n", "\n").cut_text("\n\n")
  expect header == """
    From: Reply All Brake <postmaster@co>
    Date: Thu, 01 Jan 1970 00:00:00 +0000
    Message-ID: <1a@co>
    Auto-Submitted: auto-replied
    MIME-Version: 1.0
    To: bo@co
    Subject: Held for a moderator: Re: a long
     subject
    In-Reply-To: <2@co>
    Content-Type: text/plain; charset=utf-8
    """
}

test "an explanation is true whether or not named people got the reply, and gives no recipients" {
  letter = explanation(head, "bo@co", "2@co", reply("Re: Mug"))
  (_, body) = letter.bytes().utf8_lossy().replace("\r\n", "\n").cut_text("\n\n")
  expect body == """
    Your reply hasn't gone out to its full audience, though people whom you
    named in To or Cc may get it anyway. Replies in this thread are reaching
    too many mailboxes, so those with a wide audience are being held until a
    moderator releases or discards them.

    Please don't send it again. Any other wide reply that you send in this
    thread may be held too, and you won't get another notice.

    A reply to just a few people by name still goes out at once.
    To reach the moderator, write to postmaster@co.

    """
}

test "an alert gives the thread and how to list it, and no recipient or count" {
  letter = alert(head, "abc", reply("Re: a long\n subject"))
  expect letter.bytes().utf8_lossy().replace("\r\n", "\n") == """
    From: Reply All Brake <postmaster@co>
    Date: Thu, 01 Jan 1970 00:00:00 +0000
    Message-ID: <1a@co>
    Auto-Submitted: auto-generated
    MIME-Version: 1.0
    To: postmaster@co
    Subject: Thread held: Re: a long
     subject
    Content-Type: text/plain; charset=utf-8

    Thread abc has run away, so its wide replies
    are being held until you release or discard them. To list them, run this,
    with the worker's spool in place of FOLDER:

        brake --spool FOLDER held abc

    """
}

fn combine(replies: [Message]) -> Content {
  enclosures = replies.map(each => Enclosure.of(each))
  letter = combined(head, enclosures)
  expect letter.message_id() == combined_id(head, enclosures.map(each => each.hash))
  letter
}

test "a combined message holds each reply whole" {
  replies = ["One", "Two"].map(text => {
    messages.parse(
      "From: bo@co\nBcc: cy@co\nMessage-ID: <{text}>\nReferences: <1@co>\nSubject: Hi\n\n{text}"
    )
  })

  letter = combine(replies).bytes().utf8_lossy().replace("\r\n", "\n")
  (_, some(rest)) = letter.cut_text("boundary=") else panic("it has a boundary")
  expect letter.replace(rest[..32], "B") == """
    From: Reply All Brake <postmaster@co>
    Date: Thu, 01 Jan 1970 00:00:00 +0000
    Message-ID: <1a.B@co>
    Auto-Submitted: auto-generated
    MIME-Version: 1.0
    To: undisclosed-recipients:;
    Subject: 2 replies: Hi
    References: <1@co>
    Content-Type: multipart/digest; boundary=B
    Content-Transfer-Encoding: 8bit

    --B

    From: bo@co
    Message-ID: <One>
    References: <1@co>
    Subject: Hi

    One
    --B

    From: bo@co
    Message-ID: <Two>
    References: <1@co>
    Subject: Hi

    Two
    --B--

    """
}

test "a held message that has been edited to follow nothing can still be combined" {
  edited = messages.parse("From:c@o\nMessage-ID:<c>\nTo:all@co")
  expect combine([edited, edited]).bytes().contains("References: <c>\r\n")
}

type Bodies = List<List<u8>> where 1 <= it.size <= 12

test "the size of a combined message is known exactly before it's written" (bodies: Bodies) {
  start = "From: bo@co\nBcc: cy@co\nMessage-ID: <2@co>\nReferences: <1@co>\n\n"
  replies = bodies.map(body => messages.parse(concat([start, body])))
  var bulk = Bulk.new()
  for each in replies { bulk = bulk.plus(Bulk.of(head, each)) }
  expect bulk.max_bytes() == combine(replies).bytes().size
}

table Piece    | text: Str {
  word         | "Lunch"
  space        | " "
  fold         | "\n "
  tab_fold     | "\r\n\t"
  form_feed    | "\u{c}"
  like_a_field | "Bcc: decoy@co"
  hidden_field | "\nbCC : secret@co,\n secret2@co\nX-More:"
}

test "however a reply's subject and id are folded, no letter about it names a hidden recipient" (
  subject: List<Piece>,
  id: List<Piece>,
) {
  [subject_text, id_text] = [subject, id].map(
    pieces => pieces.map(piece => copy piece.text).join("")
  ) else panic("there are two")
  held = messages.parse(
    "From: bo@co\nBcc: secret@co\nSubject:{subject_text}\nMessage-ID: <2{id_text}>\nMessage-ID: <2@co>\n\nHi\n"
  )

  told = explanation(head, "bo@co", held.envelope.message_id, held.content)
  for letter in [told, alert(head, "abc", held.content), combine([held, held])] {
    text = letter.bytes().utf8_lossy().lower_ascii()
    expect not text.contains("secret") and not text.contains("\nbcc")
  }
}
