// The writer's prose, and where each of its words stands.
import unicode
import ./cleaning
import ./folding { Row, Width, fold }
import ./pieces { Piece }
import ./words { Word, words_in }

pub type Page { pub readonly lines: List<Text>, pub readonly words: List<Word> }

pub fn Page.new(prose: Str, width: Width? = none) -> Page {
  lines = cleaning.clean_lines(prose)
  given = Page { lines, words: words_in(lines) }
  if width is some(columns) { given.folded(columns) } else { given }
}

// Words are moved to the folded lines, and not read again, so that no fold can make or change one.
fn Page.folded(self, width: Width) -> Page {
  claim result.words.size == @words.size and every at, word in @words {
    result.words[at].text == word.text and result.words[at].gap == word.gap
  }

  rows = @lines.map(line => fold(line, width))
  var lines = List<Text>(), first_lines = List<Size>()
  for line_rows in rows {
    first_lines.push(lines.size)
    for row in line_rows { lines.push(row.text) }
  }

  var words = List<Word>(), last: Piece? = none
  for word in @words {
    var pieces = List<Piece>()
    for piece in word.pieces {
      from = rows[piece.line].partition_point(row => row.end() <= piece.start)
      to = rows[piece.line].partition_point(row => row.start < piece.end())
      for at in from..to {
        moved = part_on(piece, rows[piece.line][at], first_lines[piece.line] + at, last)
        pieces.push(moved)
        last = moved
      }
    }

    words.push(Word { ..word, pieces })
  }

  Page { lines, words }
}

// As much of a piece as stands on a row, which is the folded page's line number `line`. Its
// column is measured on from the `last` piece's, so that a long row is only measured once.
fn part_on(piece: Piece, row: Row, line: Size, last: Piece?) -> Piece {
  start = max(piece.start, row.start) - row.start
  end = min(piece.end(), row.end()) - row.start
  column = if last is some(before) and before.line == line {
    before.column + unicode.display_width(row.text[before.start..start])
  } else {
    unicode.display_width(row.text[..start])
  }

  Piece { text: row.text[start..end], line, start, column }
}
