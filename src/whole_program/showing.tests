// These tests run the real main's `show` on a held reply.
import server/scenarios
import ../test_helpers/machine { brake, shown, without_worker }

with scenarios

const header =
  "From: cy@co\nTo: all@co\nSubject: Re: Lunch\nMessage-ID: <r4@co>\nReferences: <oops@co>\n"

// Returns what `show --words` prints for a held reply whose file ends like this.
fn shown_words(rest: Str, line_end: Str = "\n") -> Text {
  shown("{header}{rest}".replace("\n", line_end), "--words")
}

test "a held reply is shown without the fields that could name a hidden recipient" {
  from = "From: cy@co\nTo: all@co\n"
  rest = "Subject: Re: Lunch\nMessage-ID: <r4@co>\nReferences: <oops@co>\n\nPlease remove me.\n"
  date = "Sat, 9 Jan 2027 09:00:00 +0000\n"
  without_worker(() => {
    above = "Delivered-To: gus@co\nX-Original-To: gus@co\n"
    below = "Envelope-To: gus@co\nApparently-To: gus@co\n"
    expect shown("{above}{from}Bcc: gus@co\n{below}{rest}") == from + rest

    third = "Received: from c by d; Sat, 9 Jan 2027 09:00:02 +0000\n"
    second = "Received: from b by c\n\tfor <Gus@CO>;\n Sat, 9 Jan 2027 09:00:01 +0000\n"
    first = "Received: from a by b\n for <all@co>; {date}"
    expect shown("{third}{second}{first}{from}Bcc: gus@co\n{rest}") == third + first + from + rest

    kept = "Received: from a by b for <gus@co>; {date}{from}{rest}Delivered-To: in the body\n"
    expect shown("DELIVERED-TO: all@co\nenvelope-to: all@co,\n sales@co\n{kept}") == kept

    for_hal = "received: from a by b for hal@co; {date}"
    bcc = "Bcc: gus@co\nbcc: \"Lee, Hal\" <HAL@co>\n"
    expect shown("{for_hal}Received-SPF: pass\n{from}{bcc}{rest}".replace("\n", "\r\n"))
      == "Received-SPF: pass\n{from}{rest}"

    for_cy = "Received: from a by b for <cy@co>; {date}"
    expect shown("Return-Path: <cy@co>\n{for_cy}{from}Bcc: cy@co\n{rest}")
      == "Return-Path: <cy@co>\n{from}{rest}"

    for_all = "Received: from a by b for <all@co>; {date}"
    expect shown("{for_all}{from}Bcc:\n{rest}") == for_all + from + rest
  })
}

test "a held reply's own words are shown as one line that's safe for a terminal" {
  without_worker(() => {
    body = "  Please remove\nme.\u{1b}[31m\n--\nThanks\n\n-----Original Message-----\nWhose mug?\n"
    expect shown_words("Bcc: gus@co\n\n{body}") == "Please remove me.\u{fffd}[31m -- Thanks\n"

    encoded = """
      Content-Type: text/plain; charset=utf-8
      Content-Transfer-Encoding: base64

      Wm/DqyBzYXlzCWl0J3MgaGVycy4NCg0KT24gU2F0LCA5IEphbiAyMDI3LCBCbyA8Ym9AY28+IHdy
      b3RlOg0KPiBQbGVhc2UgcmVtb3ZlIG1lLg0KPj4gV2hvc2UgbXVnPw0KDQpOb3QgICB5b3Vycywg
      Qm8uDQotLSANCkN5LCBTYWxlcw0K

      """
    expect shown_words(encoded, "\r\n") == "Zoë says it's hers. Not yours, Bo.\n"
    expect brake("show abc fed --words").exit_code == 1
  })
}

test "a reply's words come from its first plain part that isn't attached or enclosed" {
  without_worker(() => {
    nested = """
      MIME-Version: 1.0
      Content-Type: multipart/mixed;
       boundary="outer 1"

      This is a preamble.
      --outer 1
      Content-Type: Multipart/Alternative; boundary=inner

      --inner
      Content-Type: text/html

      <p>Not this</p>
      --inner
      Content-Type: TEXT/PLAIN; charset="ISO-8859-1"
      Content-Transfer-Encoding: Quoted-Printable

      It=92s Ren=E9e=92s mug, on the sec=
      ond floor.

      From: Bo <bo@co>
      Sent: Saturday

      Please remove me.
      --inner--
      --outer 1
      Content-Type: text/plain

      Nor this
      --outer 1--

      """
    expect shown_words(nested) == "It’s Renée’s mug, on the second floor.\n"

    attached = """
      Content-Type: multipart/mixed; boundary=b

      --b
      Content-Type: text/html

      <p>See these</p>
      --b
      Content-Type: text/plain
      Content-Disposition: attachment; filename="a.txt"

      Please remove me.
      --b
      Content-Type: message/rfc822

      From: bo@co
      Content-Type: text/plain

      Unsubscribe
      --b--

      """
    expect shown_words(attached) == "\n"
  })
}

test "a held reply that names people is shown with its To and Cc as they were written" {
  rest = "Subject: Re: Mug\nMessage-ID: <r5@co>\nReferences: <oops@co>\n\n"
  body = "It's on the second floor.\n\nAnn <ann@co> wrote:\n> Where's my mug?\n"
  without_worker(() => {
    plain = "From: bo@co\nTo: Ann <ANN@co>, typo@co\nCc: all@co\n{rest}{body}"
    expect shown(plain) == plain

    for_gus = "Received: from a by b for <gus@co>; Sat, 9 Jan 2027 09:00:00 +0000\n"
    for_ann = "Received: from c by a for <ann@co>; Sat, 9 Jan 2027 08:59:59 +0000\n"
    seen = "{for_ann}From: bo@co\nTo: pair@co, ann@co\nCc: all@co\n"
    expect shown("Delivered-To: gus@co\n{for_gus}{seen}Bcc: gus@co\n{rest}Mine.\n")
      == "{seen}{rest}Mine.\n"

    group = "From: bo@co\nTo: Kitchen: ann@co,\n cy@co;\nCc: all@co\n{rest}{body}"
    expect shown(group, "--words") == "It's on the second floor.\n"
  })
}

test "a held reply is shown with spaces for tabs, no control characters and a last line end" {
  without_worker(() => {
    expect shown("{header}\nMine\tnow.\u{1b}[2J\nReally.\u{7}")
      == "{header}\nMine    now.\u{fffd}[2J\nReally.\u{fffd}\n"
  })
}

test "a digest's part has words only if it says that it's plain text" {
  without_worker(() => {
    digest = "Content-Type: multipart/digest; boundary=b\n\n"
      + "--b\n\nFrom: bo@co\n\nPlease remove me.\n"
      + "--b\nContent-Type: text/plain\n\nSee the one above.\n--b--\n"
    expect shown_words(digest) == "See the one above.\n"
  })
}

test "a reply whose first plain part can't be decoded has no words, even if a later one can" {
  without_worker(() => {
    mixed = "Content-Type: multipart/mixed; boundary=b\n\n"
      + "--b\nContent-Type: text/plain\nContent-Transfer-Encoding: x-unknown\n\nFirst\n"
      + "--b\nContent-Type: text/plain\n\nSecond\n--b--\n"
    expect shown_words(mixed) == "\n"
  })
}

test "latin1 is read as UTF-8, without its byte order mark, and five underscores end the words" {
  without_worker(() => {
    encoded = "Content-Type: text/plain; charset=latin1\n"
      + "Content-Transfer-Encoding: quoted-printable\n\n"
      + "=EF=BB=BFZo=C3=AB has it.\n____\nAsk her.\n_____\nWhose mug?\n"
    expect shown_words(encoded) == "Zoë has it. ____ Ask her.\n"
  })
}
