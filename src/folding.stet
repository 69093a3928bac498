// Folds each line of a page that's too wide into several rows, and moves its words to them.
import unicode
import ./pieces { Piece }
import ./words { Word }

pub type Width = Int where it >= 10, "must be 10 or more"

// The folded page. Its lines are the rows of all the given lines.
pub data Folded { lines: List<Text>, words: List<Word> }

// One of the parts that a line is folded into. `start` is its byte offset in that line.
data Row { text: Text, start: Size }

fn Row.end(self) -> Size { @start + @text.size }

// Words are moved to the folded lines, and not read again, so that no fold can make or change one.
pub fn fold_page(lines: [Text], words: [Word], width: Width) -> Folded {
  claim result.words.size == words.size and every at, word in words {
    result.words[at].text == word.text and result.words[at].gap == word.gap
  }

  rows = lines.map(line => fold_line(line, width))
  var folded_lines = List<Text>(), first_lines = List<Size>()
  for line_rows in rows {
    first_lines.push(folded_lines.size)
    for row in line_rows { folded_lines.push(row.text) }
  }

  var moved_words = List<Word>(), last: Piece? = none
  for word in words {
    var pieces = List<Piece>()
    for piece in word.pieces {
      from = rows[piece.line].partition_point(row => row.end() <= piece.start)
      to = rows[piece.line].partition_point(row => row.start < piece.end())
      for at in from..to {
        moved = part_on(piece, rows[piece.line][at], first_lines[piece.line] + at, last)
        pieces.push(moved)
        last = moved
      }
    }

    moved_words.push(Word { ..word, pieces })
  }

  Folded { lines: folded_lines, words: moved_words }
}

// As much of a piece as stands on a row, which is the folded page's line number `line`. Its
// column is measured on from the `last` piece's, so that a long row is only measured once.
fn part_on(piece: Piece, row: Row, line: Size, last: Piece?) -> Piece {
  start = max(piece.start, row.start) - row.start
  end = min(piece.end(), row.end()) - row.start
  column = if last is some(before) and before.line == line {
    before.column + unicode.display_width(row.text[before.start..start])
  } else {
    unicode.display_width(row.text[..start])
  }

  Piece { text: row.text[start..end], line, start, column }
}

// What a reader sees as one character, and how many screen columns it takes.
data Letter { text: Str, columns: Size }

// Which of a line's letters go in one row: those from `from` up to `to`.
data Span { from: Size, to: Size }

// `line` has no tabs or control characters.
fn fold_line(line: Str, width: Width) -> List<Row> {
  letters = letters_in(line, width)
  var rows = List<Row>(), passed = 0, start = 0
  for span in spans_for(letters, width) {
    start += letters[passed..span.from].sum(letter => letter.text.size)
    passed = span.from
    rows.push(Row { text: letters[span.from..span.to].map(letter => letter.text).join(""), start })
  }

  rows
}

fn letters_in(line: Str, width: Width) -> List<Letter> {
  var letters = List<Letter>()
  for text in unicode.graphemes(line) {
    columns = unicode.display_width(text)
    if columns <= width {
      letters.push(Letter { text, columns })
    } else {
      letters.append(taken_apart(text))
    }
  }

  letters
}

// A character with enough marks on it is too wide for any row, so it's cut into the smallest
// parts that take room.
fn taken_apart(text: Str) -> List<Letter> {
  var parts = List<Str>(), start = 0
  for (at, c) in unicode.char_indices(text) {
    if unicode.char_width(c) > 0 and unicode.display_width(text[start..at]) > 0 {
      parts.push(text[start..at])
      start = at
    }
  }

  parts.push(text[start..])
  parts.map(part => Letter { text: part, columns: unicode.display_width(part) })
}

fn Letter.is_space(self) -> Bool { @text == " " }

// Whether no text stands past the last column. Spaces at the end may.
spec fn is_within_width(letters: [Letter], width: Int) -> Bool {
  every at, letter in letters {
    if letter.text != " " { letters[..at + 1].sum(each => each.columns) <= width }
  }
}

spec fn are_spaces(letters: [Letter], from: Int, to: Int) -> Bool {
  0 <= from <= to <= letters.size and every at in from..to { letters[at].text == " " }
}

fn spans_for(letters: [Letter], width: Width) -> List<Span> {
  require letters.all(letter => letter.columns <= width)

  // No row is too wide.
  claim every span in result {
    span.from <= span.to <= letters.size and is_within_width(letters[span.from..span.to], width)
  }

  // The rows have every letter once and in order, except for spaces between one and the next.
  claim result.size > 0 and result[0].from == 0 and result[result.size - 1].to == letters.size
  claim every at in 1..result.size { are_spaces(letters, result[at - 1].to, result[at].from) }

  // A line that fits is left whole.
  claim if is_within_width(letters, width) { result.size == 1 }
  claim terminates

  end = text_end(letters)
  var spans = List<Span>(), from = 0
  loop {
    decreases letters.size - from
    invariant every span in spans {
      span.from <= span.to <= letters.size and is_within_width(letters[span.from..span.to], width)
    }

    invariant if spans.is_empty() {
      from == 0
    } else {
      spans[0].from == 0 and are_spaces(letters, spans[spans.size - 1].to, from)
    }

    rest = letters[from..]
    fitting = count_fitting(rest, width)
    if from + fitting >= end { break }
    cut = fold_point(rest, fitting)
    spans.push(Span { from, to: from + text_end(rest[..cut]) })
    from += cut + text_start(rest[cut..])
  }

  spans.push(Span { from, to: letters.size })
  spans
}

fn count_fitting(letters: [Letter], width: Width) -> Size {
  claim result <= letters.size
  claim every at in 0..=letters.size {
    (letters[..at].sum(each => each.columns) <= width) == (at <= result)
  }

  var room: Int = width
  for at, letter in letters {
    if letter.columns > room { return at }
    room -= letter.columns
  }

  letters.size
}

// Where to end a row whose first `fitting` letters fit. The space at the fold needn't fit itself.
fn fold_point(letters: [Letter], fitting: Size) -> Size {
  last_space = letters[..=fitting].find_last_where(letter => letter.is_space())
  if last_space is some(at) and at > text_start(letters) { at } else { fitting }
}

fn text_start(letters: [Letter]) -> Size {
  letters.find_where(letter => not letter.is_space()) else letters.size
}

fn text_end(letters: [Letter]) -> Size {
  if letters.find_last_where(letter => not letter.is_space()) is some(last) { last + 1 } else { 0 }
}
