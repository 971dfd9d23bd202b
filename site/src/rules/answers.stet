// Reads several answers from one text, as a sign-up form's checkboxes write them.
import unicode

// Finds each semicolon, and each comma outside round brackets. A semicolon also closes the brackets
// before it, so that an answer reads the same by itself as it does beside others.
fn separators_in(text: Str) -> List<Int> {
  var found = List<Int>(), depth = 0
  for at, byte in text.bytes {
    if byte == '(' { depth += 1 }
    if byte == ')' and depth > 0 { depth -= 1 }
    if byte == ';' or (byte == ',' and depth == 0) {
      found.push(at)
      depth = 0
    }
  }

  found
}

pub fn has_separator(name: Str) -> Bool { not separators_in(name).is_empty() }

// Leaves out blanks and repeats.
pub fn split_answers(text: Str) -> List<Text> {
  var answers = List<Text>(), seen = Set<Text>(), start = 0
  for end in separators_in(text) + [text.size] {
    answer = unicode.trim(text[start..end])
    if not answer.is_empty() and seen.add(unicode.name_key(answer)) { answers.push(answer) }
    start = end + 1
  }

  answers
}

pub fn join_answers(names: [Text]) -> Text { names.join("; ") }
