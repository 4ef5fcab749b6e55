// Ways to damage a save that leave it as JSON.

// Where the member or item that begins at `start` ends.
fn end_of(text: Str, start: Int) -> Int {
  var depth = 0
  for at in start..text.size {
    if depth == 0 and text[at] is ',' | '}' | ']' { return at }
    if text[at] is '{' | '[' { depth += 1 }
    if text[at] is '}' | ']' { depth -= 1 }
  }

  text.size
}

// The text with any one word misspelled, or with one member of an object added or taken out.
pub fn with_a_name_damaged(text: Str) -> List<Text> {
  var damaged = List<Text>()
  for at in 1..text.size {
    if text[at] != '"' or text[at - 1] is not '{' | '[' | ',' | ':' { continue }
    (before, rest, end) = (text[..at], text[at..], end_of(text, at))
    damaged.push("{before}\"x{rest[1..]}")
    if not text[at..end].has(':') { continue }
    damaged.push("{before}\"never_written\":false,{rest}")
    damaged.push("{before}{text[end..]}".replace(",,", ",").replace(`{,`, `{`).replace(`,}`, `}`))
  }

  damaged
}
