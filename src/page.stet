// The writer's prose, and where each of its words stands.
import unicode
import ./cleaning
import ./folding { Row, Width, fold }
import ./spelling { key_for, key_of }

// As much of a word as stands on one line, with any hyphen that breaks it there. `line` counts from
// 0. `start` is a byte offset in that line, and `column` is a screen column.
pub data Piece { text: Text, line: Size, start: Size, column: Size }

// `text` is the whole word, without the hyphens that break it across lines. `gap` is the spaces and
// punctuation since the word before, if there is one. Both are as the writer gave them, and only
// the pieces depend on folding.
pub data Word { text: Text, gap: Text, pieces: List<Piece> } where pieces.size > 0

pub fn Piece.end(self) -> Size { @start + @text.size }

// A word belongs to the line where it begins.
pub fn Word.line(self) -> Size { @pieces[0].line }

fn Word.last_piece(self) -> read Piece { @pieces[@pieces.size - 1] }

pub type Page { pub readonly lines: List<Text>, pub readonly words: List<Word> }

pub fn Page.new(prose: Str, width: Width? = none) -> Page {
  given = as_given(prose)
  if width is some(columns) { given.folded(columns) } else { given }
}

fn as_given(prose: Str) -> Page {
  lines = cleaning.clean_lines(prose)
  var words = List<Word>()
  for number, line in lines {
    for piece in pieces_in(line, number) {
      if edit words.last() is some(word)
          and breaking_hyphen(lines, word.last_piece(), piece) is some(hyphen) {
        word.pieces[word.pieces.size - 1].text.add(hyphen)
        word.pieces.push(piece)
        word.text.add(piece.text)
      } else {
        gap = words.last().map(word => gap_between(lines, word.last_piece(), piece)) else ""
        words.push(Word { text: piece.text, gap, pieces: [piece] })
      }
    }
  }

  Page { lines, words }
}

// It has a line feed for each line's end, and leaves out the text of any whole lines between.
fn gap_between(lines: [Text], before: Piece, after: Piece) -> Text {
  if before.line == after.line { return lines[after.line][before.end()..after.start] }
  line_ends = "\n".repeat(after.line - before.line)
  "{lines[before.line][before.end()..]}{line_ends}{lines[after.line][..after.start]}"
}

// Words are moved to the folded lines, and not read again, so that no fold can make or change one.
fn Page.folded(self, width: Width) -> Page {
  claim result.words.size == @words.size and every at, word in @words {
    result.words[at].text == word.text and result.words[at].gap == word.gap
  }

  rows = @lines.map(line => fold(line, width))
  var lines = List<Text>(), first_lines = List<Size>()
  for line_rows in rows {
    first_lines.push(lines.size)
    for row in line_rows { lines.push(row.text) }
  }

  var words = List<Word>(), last: Piece? = none
  for word in @words {
    var pieces = List<Piece>()
    for piece in word.pieces {
      from = rows[piece.line].partition_point(row => row.end() <= piece.start)
      to = rows[piece.line].partition_point(row => row.start < piece.end())
      for at in from..to {
        moved = piece.part_on(rows[piece.line][at], first_lines[piece.line] + at, last)
        pieces.push(moved)
        last = moved
      }
    }

    words.push(Word { ..word, pieces })
  }

  Page { lines, words }
}

// As much of this piece as stands on a row, which is the folded page's line number `line`. Its
// column is measured on from the `last` piece's, so that a long row is only measured once.
fn Piece.part_on(self, row: Row, line: Size, last: Piece?) -> Piece {
  start = max(@start, row.start) - row.start
  end = min(@end(), row.end()) - row.start
  column = if last is some(before) and before.line == line {
    before.column + unicode.display_width(row.text[before.start..start])
  } else {
    unicode.display_width(row.text[..start])
  }

  Piece { text: row.text[start..end], line, start, column }
}

// The hyphen that makes two pieces one word, if a line ends in a letter and a hyphen and the very
// next one begins with a small letter.
fn breaking_hyphen(lines: [Text], before: Piece, after: Piece) -> Text? {
  if after.line != before.line + 1 { return none }
  line_end = unicode.split_suffix_where(lines[before.line][before.end()..], is_spacing).0
  [mark] = unicode.graphemes(line_end).list() else return none
  is_broken = key_of(mark) is some('-' | '\u{ad}')
    and is_letter(try unicode.graphemes(before.text).last())
    and lines[after.line][..after.start].chars.all(is_spacing)
    and unicode.is_lower(try after.text.chars.first())
  if is_broken { mark } else { none }
}

fn is_spacing(c: Char) -> Bool { c.is_space() or c == '\u{200b}' }

fn is_letter(letter: Str) -> Bool { letter.chars.first() is some(c) and unicode.is_letter(c) }

// A few rare letters attach to whatever follows. With a space, "." or "#" attached, one isn't
// part of a word, since the writer would have no way to type that word's name.
fn is_word_letter(letter: Str) -> Bool {
  letter.chars.first() is some(c)
    and (unicode.is_letter(c) or unicode.is_digit(c))
    and not letter.chars.any(each => each.is_space() or each is '.' | '#')
}

// Whether a mark is part of the word around it, as in "don't", "well-fed" and "1,000".
fn joins(before: Str, mark: Str, after: Str) -> Bool {
  [c] = mark.char_list() else return false
  match key_for(c) {
    '\'' | '-' | '\u{ad}' => is_word_letter(after)
    ',' | '.' | ':' => before.chars.all(unicode.is_digit) and after.chars.all(unicode.is_digit)
    else => false
  }
}

// Whether this is a letter that's followed by a full stop, and isn't the end of a longer word such
// as "sea" or "don't".
fn is_initial(letters: [Str], at: Int) -> Bool {
  if not (0 <= at < letters.size - 1 and letters[at + 1] == ".") { return false }
  is_single = match letters[..at] {
    [.., last] if is_letter(last) => false
    [.., earlier, last] if key_of(last) is some('\'' | '\u{ad}') => not is_letter(earlier)
    else => true
  }

  is_single and is_letter(letters[at]) and is_word_letter(letters[at])
}

// Whether the letter or mark at `at` goes on with a word that has come as far as the one before.
fn continues_word(letters: [Str], at: Size) -> Bool {
  require 0 < at < letters.size

  // It takes two initials to make a word, and only another one can follow them, as in "U.S.A.".
  if is_initial(letters, at - 1) {
    return is_initial(letters, at - 3) or is_initial(letters, at + 1)
  }

  if is_word_letter(letters[at]) {
    return is_initial(letters, at) or not is_initial(letters, at - 2)
  }

  at < letters.size - 1 and joins(letters[at - 1], letters[at], letters[at + 1])
}

fn pieces_in(line: Str, number: Size) -> List<Piece> {
  letters = unicode.graphemes(line).list()
  var pieces = List<Piece>(), start = 0, column = 0, is_in_word = false
  for at, letter in letters {
    if is_in_word and continues_word(letters, at) {
      pieces[pieces.size - 1].text.add(letter)
    } else {
      is_in_word = is_word_letter(letter)
      if is_in_word {
        pieces.push(Piece { text: letter, line: number, start, column })
      }
    }

    start += letter.size
    column += unicode.display_width(letter)
  }

  pieces
}
