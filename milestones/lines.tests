fn outline(text: Str) -> Text {
  blocks(text).map(block => "{block.head.words.join(" ")}/{block.body.size}").join(", ")
}

test "indented lines belong to the line above, and comments and blank lines are skipped" {
  expect outline("") == ""
  expect outline("a  b # c\n\n  # d\n  e\n\tf\ng") == "a b/2, g/0"
}

test "a file from Windows reads the same" { expect outline("\u{feff}a b\r\n  c\r\n") == "a b/1" }

test "a comment ends at a carriage return" {
  expect outline("# students\ra b\r  c\r") == "a b/1"
  expect outline("a b # note\r  c\n") == "a b/1"
}

// These are all the line breaks that Unicode has. An editor may show any of them as a new line.
const usual_breaks = ["\n", "\r\n", "\r"]
const other_breaks = ["\u{b}", "\u{c}", "\u{85}", "\u{2028}", "\u{2029}"]

test "whatever ends a line, the next one is read or refused, and never lost" {
  (first, second) = (each("a", "a # note", "# note", "a\n  b # note"), each("c", "c # note"))
  expect blocks("{first}{each(usual_breaks)}{second}") == blocks("{first}\n{second}")
  expect blocks("{first}{each(other_breaks)}{second}") fails Mistake { .. }
}

expect blocks("# a\n  b") fails Mistake { line: 2, .. }
expect blocks("a\nb\u{1b}[2J") fails Mistake { line: 2, .. }

test "a count is a whole number from 1 up" {
  line = Line { number: 1, words: [] }
  expect line.count("12") == 12
  expect line.count(each("0", "-1", "1.5", "two", "99999999999999999999")) fails Mistake { .. }
}
