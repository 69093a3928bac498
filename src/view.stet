// Lays out pages and poems as lines of text, and puts what the partner has found or done in words.
import unicode
import ./marks { Mark }
import ./names { Names, quoted }
import ./obstacles { Obstacle }
import ./page { Page }
import ./partner { Move }
import ./suggestions { Offer }
import ./tagger { Tagged }

const longest_rule = 72

// The page in play, with numbered lines. Kept words are in brackets, and struck ones are dots.
pub fn marked_page(page: Page, marks: [Mark]) -> List<Text> {
  var lines = page.lines.map(_ => Text()), copied = page.lines.map(_ => 0)
  for index, word in page.words {
    for piece in word.pieces {
      edit line = lines[piece.line]
      line.add(page.lines[piece.line][copied[piece.line]..piece.start])
      line.add(match marks[index] {
        :open => piece.text
        :kept => "[{piece.text}]"
        :struck => "·".repeat(unicode.display_width(piece.text))
      })

      copied[piece.line] = piece.end()
    }
  }

  digits = "{lines.size}".size
  List.filled_by(lines.size, at => {
    number = "{at + 1}".pad_start(digits)
    Text("{number} | {lines[at]}{page.lines[at][copied[at]..]}".trim_end())
  })
}

// The page with nothing left on it but the chosen words, which are given in the page's order.
pub fn emptied_page(page: Page, chosen: [Size]) -> List<Text> {
  var lines = page.lines.map(_ => Text()), widths = page.lines.map(_ => 0)
  for index in chosen {
    for piece in page.words[index].pieces {
      lines[piece.line].add(" ".repeat(piece.column - widths[piece.line]) + piece.text)
      widths[piece.line] = piece.column + unicode.display_width(piece.text)
    }
  }

  lines
}

// A poem alone, and then where it stands on the emptied page. Rules show the page's two ends.
pub fn alone_and_in_place(page: Page, lines: [List<Size>]) -> List<Text> {
  width = page.lines.map(line => unicode.display_width(line)).max() else 0
  rule = "-".repeat(min(width, longest_rule))
  alone(page, lines) + [rule] + emptied_page(page, lines.flatten()) + [rule]
}

pub fn alone(page: Page, lines: [List<Size>]) -> List<Text> {
  [Text()] + lines.map(line => Text("    {words_of(page, line)}".trim_end())) + [Text()]
}

pub fn offers(page: Page, offered: [Offer]) -> List<Text> {
  List.filled_by(offered.size, at => {
    offer = offered[at]
    label = "{offer.mood?.name else "plain"}, {offer.spacing.name}"
    "  {at + 1}. {label.pad_end(21)}{on_one_line(page, offer.lines())}"
  })
}

// A slash stands for the end of a line, and two for the end of a stanza.
fn on_one_line(page: Page, lines: [List<Size>]) -> Text {
  stanzas = lines.split_where(line => line.is_empty())
  stanzas.map(stanza => stanza.map(line => words_of(page, line)).join(" / ")).join(" // ")
}

fn words_of(page: Page, line: [Size]) -> Text {
  line.map(index => page.words[index].text).join(" ")
}

// It's empty if the partner has marked nothing.
pub fn partners_move(page: Page, move: Move) -> List<Text> {
  var sentences = List<Text>()
  if not move.kept.is_empty() {
    sentences.push("I keep {quoted(words_of(page, move.kept))}.")
  }

  if not move.struck.is_empty() {
    sentences.push("I strike {move.struck.size.with_noun("word")}.")
  }

  if sentences.is_empty() { [] } else { [sentences.join(" "), ""] }
}

// Says what's in the way, and gives commands that the writer can type to go on.
pub fn obstacle(names: Names, words: [Tagged], found: Obstacle) -> List<Text> {
  var lines = List<Text>()
  if not found.has_sentence {
    lines.push("I can't make any sentence from the words that are left.")
  }

  for word in found.in_the_way {
    reason = if words[word].guesses.first() is some(guess) {
      "I read it as {guess.part.description()}, and no sentence has room for it there."
    } else {
      "None of my sentence patterns uses that word."
    }

    lines.push("{quoted(names.of_word(word))} is in the way. {reason}")
  }

  if found.has_sentence {
    lines.push("To go on, try: free {listed(names, found.in_the_way)}")
  }

  if not found.rescuers.is_empty() {
    lines.push("To bring back what's missing, try: free {listed(names, found.rescuers)}")
  }

  lines
}

fn listed(names: Names, words: [Size]) -> Text { words.map(word => names.of_word(word)).join(" ") }

pub fn verdict(draft_fits: Bool) -> Text {
  verb = if draft_fits { "fits" } else { "doesn't fit" }
  "The draft {verb} the sentence patterns."
}

// Lists the words that were `found` to make the draft fit in place of `word`.
pub fn replacements(names: Names, marks: [Mark], word: Size, found: [Size]) -> List<Text> {
  place = "in place of {quoted(names.of_word(word))}"
  if found.is_empty() { return ["No word within reach makes the draft fit {place}."] }

  rows = found.map(other => {
    note = if marks[other] == :struck { " (struck)" } else { "" }
    "  {names.of_word(other)}{note}"
  })

  ["Each of these makes the draft fit {place}:"] + rows
}
