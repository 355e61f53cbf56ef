// Mail addresses, and the lists of them in header fields such as To (RFC 5322, section 3.4).

const max_address_bytes = 254  // This limit comes from RFC 5321.

// An address is kept in lower case, so that two spellings of it are equal.
pub type Address = Text where is_address(it)

fn is_address(text: Str) -> Bool {
  (local, some(domain)) = text.cut_last('@') else return false
  not local.is_empty()
    and not domain.is_empty()
    and text.size <= max_address_bytes
    and text.bytes.all(byte => byte >= ' ' and byte is not 'A'..='Z' | 127)
}

pub fn parse(text: Str) -> Address? { Address.of(text.lower_ascii()) }

// Returns the addresses in a field's value, without their display names, comments and group names.
// Returns none if any of them is malformed, since guessing could send mail to the wrong person.
pub fn parse_list(value: Str) -> List<Address>? {
  var found = List<Address>(), item = List<Text>()
  for token in try tokens(value) {
    match token {
      ":" => item.clear()  // What came before it was a group's name.
      "," | ";" => {
        if not item.is_empty() { found.push(try parse_item(item)) }
        item.clear()
      }
      else => item.push(token)
    }
  }

  if not item.is_empty() { found.push(try parse_item(item)) }
  found
}

// Reads `ann@example.com` or `Ann Lee <ann@example.com>`.
fn parse_item(item: [Text]) -> Address? {
  match item {
    [bare] => parse(bare)
    [.., "<", inside, ">"] if item.count(token => token == "<") == 1 => parse(inside)
    else => none
  }
}

// Splits a value into words and punctuation. A quoted string stays in its word, and comments are
// dropped. Returns none if a quote or a comment isn't closed.
fn tokens(value: Str) -> List<Text>? {
  var found = List<Text>(), word = "", comment_depth = 0, is_quoted = false, is_escaped = false
  for char in value.chars {
    if comment_depth > 0 {
      if not is_escaped and char == '(' { comment_depth += 1 }
      if not is_escaped and char == ')' { comment_depth -= 1 }
    } else if is_quoted {
      word.push_char(char)
      is_quoted = is_escaped or char != '"'
    } else if char is ' ' | '\t' | '(' | '<' | '>' | ',' | ':' | ';' {
      if not word.is_empty() { found.push(replace(edit word, "")) }
      if char == '(' { comment_depth = 1 }
      if char is '<' | '>' | ',' | ':' | ';' { found.push("{char}") }
    } else {
      word.push_char(char)
      is_quoted = char == '"'
    }

    is_escaped = not is_escaped and char == '\\'
  }

  if is_quoted or comment_depth > 0 { return none }
  if not word.is_empty() { found.push(word) }
  found
}
