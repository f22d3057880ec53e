// The layout that the handbook and the records share: words on lines, with # for comments, where an
// indented line belongs to the unindented one above it.
import unicode
import ./calendar { Count, Day, Span }

pub data Line { number: Int, words: List<Str> }

pub data Block {
  head: Line,
  body: List<Line> = [],
  comments: List<Line> = [],  // The unindented ones below the head, as they'd read without their #.
}

// What's wrong with a text. It has no line number if it's about something that's missing.
pub data Mistake { line: Int?, message: Text }

pub fn blocks(text: Str) -> List<Block> {
  var found = List<Block>()
  for index, whole in text.lines().flat_map(each => each.split('\r').list()) {
    line = read_line(index + 1, whole)

    // Editors disagree on whether these end a line, so what follows one might be lost in a comment.
    if whole.trim().char_list().any(is_unusual_break) {
      fail line.mistake("this line has an unusual line break in it")
    }

    if whole.starts_with("#") and edit found.last() is some(block) {
      block.comments.push(read_comment(line.number, whole))
    }

    if line.words.is_empty() { continue }

    // Names are printed in the report, so they mustn't be able to control a terminal.
    if line.words.any(word => word.char_list().any(c => c.is_unsafe_to_print())) {
      fail line.mistake("this line has a control character")
    }

    if whole[0].is_space() {
      edit block = found.last() else fail line.mistake("the first line can't be indented")
      block.body.push(line)
    } else {
      found.push(Block { head: line })
    }
  }

  found
}

fn read_line(number: Int, text: Str) -> Line {
  Line { number, words: text.cut('#').0.words().list() }
}

fn read_comment(number: Int, text: Str) -> Line {
  uncommented = unicode.trim_where(text, c => c == '#' or is_any_space(c))
  pieces = unicode.split_where(uncommented.cut('#').0, is_any_space)
  Line { number, words: pieces.filter(piece => not piece.is_empty()) }
}

// Unicode doesn't count its two zero-width spaces as white space.
fn is_any_space(c: Char) -> Bool { c.is_space() or c is '\u{200b}' | '\u{feff}' }

fn is_unusual_break(c: Char) -> Bool { c is '\u{b}' | '\u{c}' | '\u{85}' | '\u{2028}' | '\u{2029}' }

// Refuses a second line that begins with the same one of these words.
pub fn refuse_repeats(lines: [Line], keywords: [Str]) {
  for keyword in keywords {
    if lines.filter(line => line.words[0] == keyword).get(1) is some(second) {
      fail second.mistake("there's already a line for {keyword}")
    }
  }
}

pub fn Line.mistake(self, message: Str) -> Mistake { Mistake { line: @number, message } }

pub fn Line.day(self, word: Str) -> Day {
  calendar.read_day(word) else fail @mistake("expected a date such as 2026-02-10, but found {word}")
}

pub fn Line.span(self, word: Str) -> Span {
  calendar.read_span(word)
    else fail @mistake("expected dates in order, such as 2026-02-10..2026-05-31, but found {word}")
}

pub fn Line.count(self, word: Str) -> Count {
  if word.to_int() is some(number) and number >= 1 { return number }
  fail @mistake("expected a whole number from 1 up, but found {word}")
}

// Returns a list of names, which have to differ.
pub fn Line.names(self, words: [Str]) -> List<Text> {
  var names = Set<Text>()
  for word in words {
    if names.has(word) { fail @mistake("{word} is listed twice") }
    names.add(word)
  }

  names.keys()
}
