// The writer's prose, and where each of its words stands.
import unicode

const tab_stop = 8

// `line` counts from 0. `start` is a byte offset in that line, and `column` is a screen column.
pub data Word { text: Text, line: Size, start: Size, column: Size }

pub type Page { pub readonly lines: List<Text>, pub readonly words: List<Word> }

pub fn Page.new(prose: Str) -> Page {
  lines = with_line_feeds(prose).lines().map(line => printable(without_unseen(line)))
  var words = List<Word>()
  for number, line in lines { words.append(words_in(line, number)) }
  Page { lines, words }
}

// Turns each of Unicode's other line ends into a line feed.
fn with_line_feeds(prose: Str) -> Text {
  var plain: Text = prose
  for line_end in ["\r\n", "\r", "\u{b}", "\u{c}", "\u{85}", "\u{2028}", "\u{2029}"] {
    plain = plain.replace(line_end, "\n")
  }

  plain
}

// Leaves out marks that take no room and belong to no letter, such as those for direction, so that
// they neither cut a word nor move one. A zero-width space stays, since it's there to divide words.
fn without_unseen(line: Str) -> Text {
  unicode.graphemes(line).filter(letter => letter == "\u{200b}" or not is_unseen(letter)).join("")
}

fn is_unseen(letter: Str) -> Bool {
  letter.chars.all(c => unicode.is_default_ignorable(c) and unicode.char_width(c) == 0)
}

// Turns tabs and control characters into spaces, so that every character has a known width, and
// pasted text can't send commands to the terminal.
fn printable(line: Str) -> Text {
  var shown = "", column = 0
  for letter in unicode.graphemes(line) {
    piece: Text = if letter == "\t" {
      " ".repeat(tab_stop - column % tab_stop)
    } else if letter.chars.any(c => c.is_unsafe_to_print()) {
      " "
    } else {
      letter
    }

    shown.add(piece)
    column += unicode.display_width(piece)
  }

  shown
}

// A few rare letters attach to whatever follows. With a space, "." or "#" attached, one isn't
// part of a word, since the writer would have no way to type that word's name.
fn is_word_letter(letter: Str) -> Bool {
  letter.chars.first() is some(c)
    and (unicode.is_letter(c) or unicode.is_digit(c))
    and not letter.chars.any(each => each.is_space() or each is '.' | '#')
}

// Whether a mark is part of the word around it, as in "don't", "well-fed" and "1,000".
fn joins(before: Str, mark: Str, after: Str) -> Bool {
  [c] = mark.char_list() else return false
  match key_for(c) {
    '\'' | '-' | '\u{ad}' => is_word_letter(after)
    ',' | '.' | ':' => before.chars.all(unicode.is_digit) and after.chars.all(unicode.is_digit)
    else => false
  }
}

fn words_in(line: Str, number: Size) -> List<Word> {
  letters = unicode.graphemes(line).list()
  var words = List<Word>(), start = 0, column = 0, is_in_word = false
  for at, letter in letters {
    is_joiner = 0 < at < letters.size - 1 and joins(letters[at - 1], letter, letters[at + 1])
    if is_in_word and (is_word_letter(letter) or is_joiner) {
      words[words.size - 1].text.add(letter)
    } else {
      is_in_word = is_word_letter(letter)
      if is_in_word {
        words.push(Word { text: letter, line: number, start, column })
      }
    }

    start += letter.size
    column += unicode.display_width(letter)
  }

  words
}

// The spaces and punctuation between a word and the one before it. A line's end counts as a space.
pub fn Page.gap_before(self, index: Size) -> Text {
  require 0 < index < @words.size

  previous = @words[index - 1]
  word = @words[index]
  end = previous.start + previous.text.size
  if previous.line == word.line { return @lines[word.line][end..word.start] }
  "{@lines[previous.line][end..]} {@lines[word.line][..word.start]}"
}

// The page with nothing left on it but the chosen words, which are given in the page's order.
pub fn Page.emptied(self, chosen: [Size]) -> List<Text> {
  var lines = @lines.map(_ => Text()), widths = @lines.map(_ => 0)
  for index in chosen {
    word = @words[index]
    lines[word.line].add(" ".repeat(word.column - widths[word.line]) + word.text)
    widths[word.line] = word.column + unicode.display_width(word.text)
  }

  lines
}

// The form in which words are compared: "Don’t" is the same as "don't", and "ﬁre" as "fire".
pub fn spelling(text: Str) -> Text {
  var plain = ""
  for c in text.chars {
    if not unicode.is_default_ignorable(c) { plain.push_char(key_for(c)) }
  }

  unicode.nfc(unicode.lower(unicode.nfkc(plain)))
}

// The key that's pressed for a typeset apostrophe or hyphen.
fn key_for(c: Char) -> Char {
  match c {
    '’' | '‘' | '´' | 'ʼ' => '\''
    '\u{2010}' | '\u{2011}' => '-'
    else => c
  }
}
