const head = Letterhead { moderator: "postmaster@co", id: "1a", date: Moment.epoch() }

fn reply(subject: Str) -> Content {
  messages.parse("From: bo@co\nTo: all@co\nMessage-ID: <2@co>\nSubject: {subject}\n\nHi\n").content
}

test "an explanation answers the reply that was held" {
  letter = explanation(head, "bo@co", "2@co", reply("Re: a long\n subject"))
  (header, _) = letter.bytes().utf8_lossy().replace("\r\n", "\n").cut_text("\n\n")
  expect header == """
    From: Reply All Brake <postmaster@co>
    Date: Thu, 01 Jan 1970 00:00:00 +0000
    Message-ID: <1a@co>
    Auto-Submitted: auto-replied
    MIME-Version: 1.0
    To: bo@co
    Subject: Held for a moderator: Re: a long
     subject
    In-Reply-To: <2@co>
    Content-Type: text/plain; charset=utf-8
    """
}
