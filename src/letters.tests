const head = Letterhead { moderator: "postmaster@co", id: "1a", date: Moment.epoch() }

fn reply(subject: Str) -> Content {
  messages.parse("From: bo@co\nTo: all@co\nMessage-ID: <2@co>\nSubject: {subject}\n\nHi\n").content
}

test "an explanation answers the reply that was held" {
  letter = explanation(head, "bo@co", "2@co", reply("Re: a long\n subject"))
  (header, _) = letter.bytes().utf8_lossy().replace("\r\n", "\n").cut_text("\n\n")
  expect header == """
    From: Reply All Brake <postmaster@co>
    Date: Thu, 01 Jan 1970 00:00:00 +0000
    Message-ID: <1a@co>
    Auto-Submitted: auto-replied
    MIME-Version: 1.0
    To: bo@co
    Subject: Held for a moderator: Re: a long
     subject
    In-Reply-To: <2@co>
    Content-Type: text/plain; charset=utf-8
    """
}

test "a combined message holds each reply whole" {
  replies = ["One", "Two"].map(text => {
    messages.parse(
      "From: bo@co\nBcc: cy@co\nMessage-ID: <{text}>\nReferences: <1@co>\nSubject: Hi\n\n{text}"
    )
  })

  letter = combined(head, replies).bytes().utf8_lossy().replace("\r\n", "\n")
  (_, some(rest)) = letter.cut_text("boundary=") else panic("it has a boundary")
  expect letter.replace(rest[..32], "B") == """
    From: Reply All Brake <postmaster@co>
    Date: Thu, 01 Jan 1970 00:00:00 +0000
    Message-ID: <1a.B@co>
    Auto-Submitted: auto-generated
    MIME-Version: 1.0
    To: undisclosed-recipients:;
    Subject: 2 replies: Hi
    References: <1@co>
    Content-Type: multipart/digest; boundary=B
    Content-Transfer-Encoding: 8bit

    --B

    From: bo@co
    Message-ID: <One>
    References: <1@co>
    Subject: Hi

    One
    --B

    From: bo@co
    Message-ID: <Two>
    References: <1@co>
    Subject: Hi

    Two
    --B--

    """
}

test "a held message that has been edited to follow nothing can still be combined" {
  edited = messages.parse("From:c@o\nMessage-ID:<c>\nTo:all@co")
  expect combined(head, [edited, edited]).bytes().contains("References: <c>\r\n")
}
