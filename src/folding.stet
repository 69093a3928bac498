// Folds a line of prose that's too wide into several.
import unicode

pub type Width = Int where it >= 10, "must be 10 or more"

// What a reader sees as one character, and how many screen columns it takes.
data Letter { text: Str, columns: Size }

// A line of the folded page has the letters from `from` up to `to`.
data Span { from: Size, to: Size }

// `line` has no tabs or control characters.
pub fn fold(line: Str, width: Width) -> List<Text> {
  letters = letters_in(line, width)
  spans(letters, width).map(span => letters[span.from..span.to].map(letter => letter.text).join(""))
}

fn letters_in(line: Str, width: Width) -> List<Letter> {
  var letters = List<Letter>()
  for text in unicode.graphemes(line) {
    columns = unicode.display_width(text)
    if columns <= width {
      letters.push(Letter { text, columns })
    } else {
      letters.append(taken_apart(text))
    }
  }

  letters
}

// A character with enough marks on it is too wide for any line, so it's cut into the smallest
// parts that take room.
fn taken_apart(text: Str) -> List<Letter> {
  var parts = List<Str>(), start = 0
  for (at, c) in unicode.char_indices(text) {
    if unicode.char_width(c) > 0 and unicode.display_width(text[start..at]) > 0 {
      parts.push(text[start..at])
      start = at
    }
  }

  parts.push(text[start..])
  parts.map(part => Letter { text: part, columns: unicode.display_width(part) })
}

fn Letter.is_space(self) -> Bool { @text == " " }

fn spans(letters: [Letter], width: Width) -> List<Span> {
  end = text_end(letters)
  var lines = List<Span>(), from = 0
  loop {
    rest = letters[from..]
    fitting = count_fitting(rest, width)
    if from + fitting >= end { break }
    cut = fold_point(rest, fitting)
    lines.push(Span { from, to: from + text_end(rest[..cut]) })
    from += cut + text_start(rest[cut..])
  }

  lines.push(Span { from, to: letters.size })
  lines
}

fn count_fitting(letters: [Letter], width: Width) -> Size {
  var room: Int = width
  for at, letter in letters {
    if letter.columns > room { return at }
    room -= letter.columns
  }

  letters.size
}

// Where to end a line whose first `fitting` letters fit. The space at the fold needn't fit itself.
fn fold_point(letters: [Letter], fitting: Size) -> Size {
  last_space = letters[..=fitting].find_last_where(letter => letter.is_space())
  if last_space is some(at) and at > text_start(letters) { at } else { fitting }
}

fn text_start(letters: [Letter]) -> Size {
  letters.find_where(letter => not letter.is_space()) else letters.size
}

fn text_end(letters: [Letter]) -> Size {
  if letters.find_last_where(letter => not letter.is_space()) is some(last) { last + 1 } else { 0 }
}
