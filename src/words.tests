// Returns the words of a reply with these further fields and this body.
fn words_of(fields: Str, body: [u8]) -> Text {
  of(
    messages.parse(concat([
      "From: cy@co\nTo: all@co\nMessage-ID: <r@co>\n{fields}\n",
      body,
    ])).content
  )
}

expect words_of("", "") == ""
expect words_of("Subject: Remove me\n", " \tOne \n\n two\r\nthree\t") == "One two three"
expect words_of("", "no\u{a0}break\u{c}feed") == "no\u{a0}break\u{c}feed"
expect words_of("", "\u{feff}> Remove me\nMine") == "Mine"

// The lines that end a reply's words, those that are dropped, and some that only look like them.
table Line    | text: Str                    | words: Str               | stops: Bool {
  plain       | "It's  mine"                 | "It's mine"              | false
  blank       | " \t"                        | ""                       | false
  quote       | ">> Remove me"               | ""                       | false
  credit      | "On Sat, Bo wrote:"          | ""                       | false
  indented    | " > 5"                       | "> 5"                    | false
  not_credit  | "Bo wrote: no"               | "Bo wrote: no"           | false
  dashes      | "--"                         | "--"                     | false
  dashed      | "-- Cy"                      | "-- Cy"                  | false
  from_here   | "From here, from: there"     | "From here, from: there" | false
  short_rule  | "____"                       | "____"                   | false
  quoted_from | "> From: Bo"                 | ""                       | false
  signature   | "-- "                        | ""                       | true
  from        | "From: Bo"                   | ""                       | true
  from_credit | "From: Bo, who wrote:"       | ""                       | true
  original    | "-----Original Message-----" | ""                       | true
  rule        | "_____"                      | ""                       | true
}

test "the words are the lines before the first that stops them, less any quotes" (
  lines: List<Line>,
) {
  own = lines[..lines.find_where(line => line.stops) else lines.size]
  expected = own.filter(line => line.words != "").map(line => copy line.words).join(" ")
  for line_end in ["\n", "\r\n", "\r"] {
    expect words_of("", lines.map(line => copy line.text).join(line_end)) == expected
  }
}

fn encoded(encoding: Str, body: Str) -> Text {
  words_of("Content-Transfer-Encoding: {encoding}\n", body)
}

expect encoded("BASE64", "VW5zdWJz\nY3JpYmU=\n") == "Unsubscribe"
expect encoded("quoted-printable", "Zo=C3=\n=ab\n=3E Remove me\n--=20\nCy") == "Zoë"
expect encoded(each("7bit", "8bit", "binary"), "a=41") == "a=41"

test "a part that can't be decoded has no words" {
  expect encoded("base64", each("VW5z*dWJz", "VW5zd")) == ""
  expect encoded("quoted-printable", "Remove me =zz") == ""
  expect encoded(each("rot13", "x-uuencode"), "begin 644 a\n#0V%T\n`\nend\n") == ""
}

test "two charsets are read as Windows-1252, and all others as UTF-8" {
  body = concat(["Ren", [0xe9], "e", [0x92], "s ë"])
  western = each("iso-8859-1", `"ISO-8859-1"`, "Windows-1252")
  expect words_of("Content-Type: text/plain; charset={western}\n", body) == "Renée’s Ã«"

  other = each("", "; charset=utf-8", "; charset=iso-8859-15", "; charset=utf-16", "; charset=x")
  expect words_of("Content-Type: text/plain{other}\n", body) == "Ren\u{fffd}e\u{fffd}s ë"
}

expect from_windows_1252([0x7e, 0x80, 0x81, 0x8e, 0x9f, 0xa0, 0xff]) == "~€\u{fffd}ŽŸ\u{a0}ÿ"

expect words_of("Content-Type: text/html\n", "<p>Remove me</p>") == ""

expect words_of(
  "Content-Type: multipart/mixed; boundary=b\n",
  "--b\nContent-Transfer-Encoding: base64\n\n*\n--b\n\nRemove me\n--b--\n",
) == ""

expect words_of("Content-Disposition: Attachment;filename=a.txt\n", "Remove me") == ""
expect words_of("Content-Disposition: inline; filename=attachment\n", "Mine") == "Mine"
