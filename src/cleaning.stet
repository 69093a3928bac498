// Turns prose into lines that are safe to print, and in which every character has a known width.
import unicode

const tab_stop = 8

pub fn clean_lines(prose: Str) -> List<Text> {
  with_line_feeds(prose).lines().map(line => printable(without_unseen(line)))
}

// Turns each of Unicode's other line ends into a line feed.
fn with_line_feeds(prose: Str) -> Text {
  var plain: Text = prose
  for line_end in ["\r\n", "\r", "\u{b}", "\u{c}", "\u{85}", "\u{2028}", "\u{2029}"] {
    plain = plain.replace(line_end, "\n")
  }

  plain
}

// Leaves out marks that take no room and belong to no letter, such as those for direction, so that
// they neither cut a word nor move one. A zero-width space stays, since it's there to divide words.
fn without_unseen(line: Str) -> Text {
  unicode.graphemes(line).filter(letter => letter == "\u{200b}" or not is_unseen(letter)).join("")
}

fn is_unseen(letter: Str) -> Bool {
  letter.chars.all(c => unicode.is_default_ignorable(c) and unicode.char_width(c) == 0)
}

// Turns tabs and control characters into spaces, so that every character has a known width, and
// pasted text can't send commands to the terminal.
fn printable(line: Str) -> Text {
  var shown = "", column = 0
  for letter in unicode.graphemes(line) {
    piece: Text = if letter == "\t" {
      " ".repeat(tab_stop - column % tab_stop)
    } else if letter.chars.any(c => c.is_unsafe_to_print()) {
      " "
    } else {
      letter
    }

    shown.add(piece)
    column += unicode.display_width(piece)
  }

  shown
}
