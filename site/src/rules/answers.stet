// Reads several answers from one text, as a sign-up form's checkboxes write them.
import unicode

// Cuts at any semicolon, and at a comma outside round brackets. A semicolon also closes the
// brackets before it, so that a piece reads the same by itself as it does beside others.
fn pieces(text: Str) -> List<Str> {
  var found = List<Str>(), start = 0, depth = 0
  for at, byte in text.bytes {
    if byte == '(' { depth += 1 }
    if byte == ')' and depth > 0 { depth -= 1 }
    if byte == ';' or (byte == ',' and depth == 0) {
      found.push(text[start..at])
      start = at + 1
      depth = 0
    }
  }

  found.push(text[start..])
  found
}

pub fn has_separator(name: Str) -> Bool { pieces(name).size > 1 }

// Leaves out blanks and repeats.
pub fn split_answers(text: Str) -> List<Text> {
  var answers = List<Text>(), seen = Set<Text>()
  for piece in pieces(text) {
    answer = unicode.trim(piece)
    if not answer.is_empty() and seen.add(unicode.name_key(answer)) { answers.push(answer) }
  }

  answers
}

pub fn join_answers(names: [Text]) -> Text { names.join("; ") }
