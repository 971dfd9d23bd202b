test split_answers {
  ""                            => []
  " ;, "                        => []
  "Mac, Linux;Windows"          => ["Mac", "Linux", "Windows"]
  "mac;;MAC"                    => ["mac"]
  "Zoë,\u{a0}ZOË"               => ["Zoë"]
  "Mac, Linux (Debian, Ubuntu)" => ["Mac", "Linux (Debian, Ubuntu)"]
  "a (b (c, d), e), f"          => ["a (b (c, d), e)", "f"]
  "a [b, c]"                    => ["a [b", "c]"]
  "a :), b (c, d)"              => ["a :)", "b (c, d)"]
  "a (b, c"                     => ["a (b, c"]
  "a (b; c, d)"                 => ["a (b", "c", "d)"]
}

test has_separator {
  "Mac"                    => false
  "Linux (Debian, Ubuntu)" => false
  "Linux (Debian; Ubuntu)" => true
  "Mac,"                   => true
  "Mac, mac"               => true
}

table Sign  | text: Str {
  letter    | "a"
  accented  | "É"
  space     | " "
  comma     | ","
  semicolon | ";"
  open      | "("
  close     | ")"
}

test "an answer never splits again, by itself or when it's joined to others" (signs: List<Sign>) {
  answers = split_answers(signs.map(it => it.text).join(""))
  expect not answers.any(it => has_separator(it))
  expect split_answers(join_answers(answers.reversed())) == answers.reversed()
}
