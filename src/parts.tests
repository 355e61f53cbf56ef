// Returns the body of a message's first plain part, without the space around it.
fn plain_text(message: Str) -> Text? { (try first_plain(message)).body.trim().utf8_lossy() }

const mixed = "Content-Type: multipart/mixed; boundary=b\n\n"

expect plain_text("{mixed}--b \t\n\nOne\n--bb\n --b\n--b--x\n--b-- \nTwo")
  == "One\n--bb\n --b\n--b--x"

expect plain_text("{mixed}--b\n\nCut short") == "Cut short"
expect plain_text("{mixed}--b\nNo header\n--b--") == "No header"
expect plain_text("{mixed}--b\nContent-Type: text/html\n--b\n\nSecond\n--b--") == "Second"
expect plain_text("{mixed}No parts") is none
expect plain_text("{mixed}--b--\n--b\n\nToo late") is none
expect plain_text("Content-Type: multipart/mixed\n\n--\n\nNo boundary") is none
expect plain_text("Content-Type: text/html; boundary=b\n\n--b\n\nNot a part") is none

type Shape =
  | untyped
  | plain
  | html
  | attached(Shape)
  | enclosed(Shape)
  | multipart(parts: Shapes, is_digest: Bool, is_closed: Bool)

type Shapes = List<Shape> where it.size <= 4

// Each part's text and boundary are its path, so an outer boundary is the start of an inner one.
fn Shape.written(self, path: Str) -> Text {
  match self {
    :untyped => "\n{path}\n"
    :plain => "Content-Type: text/plain\n\n{path}\n"
    :html => "Content-Type: text/html\n\n{path}\n"
    :attached(inner) => "Content-Disposition: attachment\n{inner.written(path)}"
    :enclosed(inner) => "Content-Type: message/rfc822\n\n{inner.written(path)}"
    :multipart(parts, is_digest, is_closed) => {
      kind = if is_digest { "digest" } else { "mixed" }
      var text = "Content-Type: multipart/{kind}; boundary={path}\n\nPreamble\n"
      for n, part in parts { text.add("--{path}\n{part.written("{path}.{n}")}") }
      if is_closed { text.add("--{path}--\n\nEpilogue\n") }
      text
    }
  }
}

fn Shape.first_plain_path(self, path: Str, is_in_digest: Bool) -> Text? {
  match self {
    :untyped if is_in_digest => none
    :untyped | :plain => copy path
    :html | :attached(_) | :enclosed(_) => none
    :multipart(parts, is_digest, _) => {
      for n, part in parts {
        if part.first_plain_path("{path}.{n}", is_digest) is some(found) { return found }
      }

      none
    }
  }
}

test "however parts are nested, the first plain one is found" (parts: Shapes) {
  shape = Shape.multipart(parts, false, true)
  for line_end in ["\n", "\r\n"] {
    expect plain_text(shape.written("p").replace("\n", line_end))
      == shape.first_plain_path("p", false)
  }
}

test "there's no limit on how deep the text is" {
  levels = List.filled_by(5000, n => "Content-Type: multipart/mixed; boundary={n}\n\n--{n}\n")
  expect plain_text("{levels.join("")}\nDeep\n--0--\n") == "Deep"
}
