// Folds a line of prose that's too wide into several.
import unicode

pub type Width = Int where it >= 10, "must be 10 or more"

// What a reader sees as one character, and how many screen columns it takes.
data Letter { text: Str, columns: Size }

// A line of the folded page has the letters from `from` up to `to`.
data Span { from: Size, to: Size }

// A line of the folded page. `start` is its byte offset in the line that was folded.
pub data Row { text: Text, start: Size }

pub fn Row.end(self) -> Size { @start + @text.size }

// `line` has no tabs or control characters.
pub fn fold(line: Str, width: Width) -> List<Row> {
  letters = letters_in(line, width)
  var rows = List<Row>(), passed = 0, start = 0
  for span in spans(letters, width) {
    start += letters[passed..span.from].sum(letter => letter.text.size)
    passed = span.from
    rows.push(Row { text: letters[span.from..span.to].map(letter => letter.text).join(""), start })
  }

  rows
}

fn letters_in(line: Str, width: Width) -> List<Letter> {
  var letters = List<Letter>()
  for text in unicode.graphemes(line) {
    columns = unicode.display_width(text)
    if columns <= width {
      letters.push(Letter { text, columns })
    } else {
      letters.append(taken_apart(text))
    }
  }

  letters
}

// A character with enough marks on it is too wide for any line, so it's cut into the smallest
// parts that take room.
fn taken_apart(text: Str) -> List<Letter> {
  var parts = List<Str>(), start = 0
  for (at, c) in unicode.char_indices(text) {
    if unicode.char_width(c) > 0 and unicode.display_width(text[start..at]) > 0 {
      parts.push(text[start..at])
      start = at
    }
  }

  parts.push(text[start..])
  parts.map(part => Letter { text: part, columns: unicode.display_width(part) })
}

fn Letter.is_space(self) -> Bool { @text == " " }

// Whether no text stands past the last column. Spaces at the end may.
spec fn fits(letters: [Letter], width: Int) -> Bool {
  every at, letter in letters {
    if letter.text != " " { letters[..at + 1].sum(each => each.columns) <= width }
  }
}

spec fn are_spaces(letters: [Letter], from: Int, to: Int) -> Bool {
  0 <= from <= to <= letters.size and every at in from..to { letters[at].text == " " }
}

fn spans(letters: [Letter], width: Width) -> List<Span> {
  require letters.all(letter => letter.columns <= width)

  // No line is too wide.
  claim every line in result {
    line.from <= line.to <= letters.size and fits(letters[line.from..line.to], width)
  }

  // The lines have every letter once and in order, except for spaces between one and the next.
  claim result.size > 0 and result[0].from == 0 and result[result.size - 1].to == letters.size
  claim every at in 1..result.size { are_spaces(letters, result[at - 1].to, result[at].from) }

  // A line that fits is left whole.
  claim if fits(letters, width) { result.size == 1 }
  claim terminates

  end = text_end(letters)
  var lines = List<Span>(), from = 0
  loop {
    decreases letters.size - from
    invariant every line in lines {
      line.from <= line.to <= letters.size and fits(letters[line.from..line.to], width)
    }

    invariant if lines.is_empty() {
      from == 0
    } else {
      lines[0].from == 0 and are_spaces(letters, lines[lines.size - 1].to, from)
    }

    rest = letters[from..]
    fitting = count_fitting(rest, width)
    if from + fitting >= end { break }
    cut = fold_point(rest, fitting)
    lines.push(Span { from, to: from + text_end(rest[..cut]) })
    from += cut + text_start(rest[cut..])
  }

  lines.push(Span { from, to: letters.size })
  lines
}

fn count_fitting(letters: [Letter], width: Width) -> Size {
  claim result <= letters.size
  claim every at in 0..=letters.size {
    (letters[..at].sum(each => each.columns) <= width) == (at <= result)
  }

  var room: Int = width
  for at, letter in letters {
    if letter.columns > room { return at }
    room -= letter.columns
  }

  letters.size
}

// Where to end a line whose first `fitting` letters fit. The space at the fold needn't fit itself.
fn fold_point(letters: [Letter], fitting: Size) -> Size {
  last_space = letters[..=fitting].find_last_where(letter => letter.is_space())
  if last_space is some(at) and at > text_start(letters) { at } else { fitting }
}

fn text_start(letters: [Letter]) -> Size {
  letters.find_where(letter => not letter.is_space()) else letters.size
}

fn text_end(letters: [Letter]) -> Size {
  if letters.find_last_where(letter => not letter.is_space()) is some(last) { last + 1 } else { 0 }
}
