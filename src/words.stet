// Makes words of the lines' pieces, and joins a word that's hyphenated across lines.
import unicode
import ./pieces { Piece, is_letter, pieces_in }
import ./spelling { key_of }

// `text` is the whole word, without the hyphens that break it across lines. `gap` is the spaces and
// punctuation since the word before, if there is one. Both are as the writer gave them, and only
// the pieces depend on folding.
pub data Word { text: Text, gap: Text, pieces: List<Piece> } where pieces.size > 0

// A word belongs to the line where it begins.
pub fn Word.line(self) -> Size { @pieces[0].line }

fn Word.last_piece(self) -> read Piece { @pieces[@pieces.size - 1] }

pub fn words_in(lines: [Text]) -> List<Word> {
  var words = List<Word>()
  for number, line in lines {
    for piece in pieces_in(line, number) {
      if edit words.last() is some(word)
          and breaking_hyphen(lines, word.last_piece(), piece) is some(hyphen) {
        word.pieces[word.pieces.size - 1].text.add(hyphen)
        word.pieces.push(piece)
        word.text.add(piece.text)
      } else {
        gap = words.last().map(word => gap_between(lines, word.last_piece(), piece)) else ""
        words.push(Word { text: piece.text, gap, pieces: [piece] })
      }
    }
  }

  words
}

// The hyphen that makes two pieces one word, if a line ends in a letter and a hyphen and the very
// next one begins with a small letter.
fn breaking_hyphen(lines: [Text], before: Piece, after: Piece) -> Text? {
  if after.line != before.line + 1 { return none }
  line_end = unicode.split_suffix_where(lines[before.line][before.end()..], is_spacing).0
  [mark] = unicode.graphemes(line_end).list() else return none
  is_broken = key_of(mark) is some('-' | '\u{ad}')
    and is_letter(try unicode.graphemes(before.text).last())
    and lines[after.line][..after.start].chars.all(is_spacing)
    and unicode.is_lower(try after.text.chars.first())
  if is_broken { mark } else { none }
}

fn is_spacing(c: Char) -> Bool { c.is_space() or c == '\u{200b}' }

// It has a line feed for each line's end, and leaves out the text of any whole lines between.
fn gap_between(lines: [Text], before: Piece, after: Piece) -> Text {
  if before.line == after.line { return lines[after.line][before.end()..after.start] }
  line_ends = "\n".repeat(after.line - before.line)
  "{lines[before.line][before.end()..]}{line_ends}{lines[after.line][..after.start]}"
}
