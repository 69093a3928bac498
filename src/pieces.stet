// Divides one line into words and initials. These are pieces, as a word may go on in the next line.
import unicode
import ./spelling { key_for, key_of }

// As much of a word as stands on one line, with any hyphen that breaks it there. `line` counts from
// 0. `start` is a byte offset in that line, and `column` is a screen column.
pub data Piece { text: Text, line: Size, start: Size, column: Size }

pub fn Piece.end(self) -> Size { @start + @text.size }

pub fn pieces_in(line: Str, number: Size) -> List<Piece> {
  letters = unicode.graphemes(line).list()
  var pieces = List<Piece>(), start = 0, column = 0, is_in_word = false
  for at, letter in letters {
    if is_in_word and continues_word(letters, at) {
      pieces[pieces.size - 1].text.add(letter)
    } else {
      is_in_word = is_word_letter(letter)
      if is_in_word {
        pieces.push(Piece { text: letter, line: number, start, column })
      }
    }

    start += letter.size
    column += unicode.display_width(letter)
  }

  pieces
}

// Whether the letter or mark at `at` goes on with a word that has come as far as the one before.
fn continues_word(letters: [Str], at: Size) -> Bool {
  require 0 < at < letters.size

  // It takes two initials to make a word, and only another one can follow them, as in "U.S.A.".
  if is_initial(letters, at - 1) {
    return is_initial(letters, at - 3) or is_initial(letters, at + 1)
  }

  if is_word_letter(letters[at]) {
    return is_initial(letters, at) or not is_initial(letters, at - 2)
  }

  at < letters.size - 1 and joins(letters[at - 1], letters[at], letters[at + 1])
}

// Whether this is a letter that's followed by a full stop, and isn't the end of a longer word such
// as "sea" or "don't".
fn is_initial(letters: [Str], at: Int) -> Bool {
  if not (0 <= at < letters.size - 1 and letters[at + 1] == ".") { return false }
  is_single = match letters[..at] {
    [.., last] if is_letter(last) => false
    [.., earlier, last] if key_of(last) is some('\'' | '\u{ad}') => not is_letter(earlier)
    else => true
  }

  is_single and is_letter(letters[at]) and is_word_letter(letters[at])
}

// Whether a mark is part of the word around it, as in "don't", "well-fed" and "1,000".
fn joins(before: Str, mark: Str, after: Str) -> Bool {
  [c] = mark.char_list() else return false
  match key_for(c) {
    '\'' | '-' | '\u{ad}' => is_word_letter(after)
    ',' | '.' | ':' => before.chars.all(unicode.is_digit) and after.chars.all(unicode.is_digit)
    else => false
  }
}

// A few rare letters attach to whatever follows. With a space, "." or "#" attached, one isn't
// part of a word, since the writer would have no way to type that word's name.
fn is_word_letter(letter: Str) -> Bool {
  letter.chars.first() is some(c)
    and (unicode.is_letter(c) or unicode.is_digit(c))
    and not letter.chars.any(each => each.is_space() or each is '.' | '#')
}

pub fn is_letter(letter: Str) -> Bool { letter.chars.first() is some(c) and unicode.is_letter(c) }
