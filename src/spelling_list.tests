test "a line that makes no sense is reported" {
  line = each(
    "k = q",
    "letter: k = q",
    "letters: k",
    "letters: k = ",
    "names: Ali = ?",
    "unknown:",
    "unknown: none = ?",
  )
  expect parse("# comment\n\n{line}\n") fails BadLine { number: 3 }
}
