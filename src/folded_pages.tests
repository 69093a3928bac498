// Generated prose is folded, and checked against a plain model and the rules that must hold.
import unicode
import ./names { Names }
import ./page { Page }
import ./screen { listed_poems }
import ./session { Session }
import ./tagger

type Narrow = Int where 10 <= it <= 16

// The widths are written out here, so that the model shares nothing with the code.
table Sample | text: Str                | width: Int {
  space      | " "                      | 1
  tab        | "\t"                     | 0
  letter     | "a"                      | 1
  hyphen     | "-"                      | 1
  unbroken   | "\u{a0}"                 | 1
  divider    | "\u{200b}"               | 0
  accented   | "e\u{301}"               | 1
  wide       | "海"                     | 2
  family     | "👩\u{200d}👩\u{200d}👧" | 2
}

// Runs make long words and gaps common.
type Count = Int where 1 <= it <= 12

fn width_of(line: [Sample]) -> Int { line.sum(sample => sample.width) }

fn without_last_spaces(line: [Sample]) -> [Sample] {
  var end = line.size
  while end > 0 and line[end - 1] == :space { end -= 1 }
  line[..end]
}

fn folded_by_hand(line: [Sample], width: Int) -> List<List<Sample>> {
  var folded = List<List<Sample>>(), rest = line
  while width_of(without_last_spaces(rest)) > width {
    var at = 0, last_space: Int? = none
    while width_of(rest[..at]) <= width {
      if rest[at] == :space and rest[..at].any(sample => sample != :space) { last_space = at }
      at += 1
    }

    end = last_space else (at - 1)
    folded.push(without_last_spaces(rest[..end]))
    rest = rest[end..]
    while rest[0] == :space { rest = rest[1..] }
  }

  folded.push(rest)
  folded
}

test "a page is folded as a plain model folds it" (
  lines: List<List<(Sample, Count)>>,
  width: Narrow,
) {
  var prose = "", expected = List<List<Sample>>()
  for runs in lines {
    var line = List<Sample>()
    for (sample, count) in runs {
      prose.add(sample.text.repeat(count))
      if sample == :tab {
        line.grow_by(8 * count - width_of(line) % 8, :space)
      } else {
        line.grow_by(count, sample)
      }
    }

    prose.add("\n")
    expected.append(folded_by_hand(line, width))
  }

  expect Page.new(prose, width).lines
    == expected.map(line => line.map(sample => sample.text).join(""))
}

// Characters that join, attach to or change the width of their neighbors.
const awkward: List<Char> = [
  'a', '1', ' ', '-', '.', '\t', '\r', '\u{1b}', '❤', '🌊', '🏽', '🇬', 'ᄀ', 'ᅡ', 'क', '\u{94d}',
  '\u{e33}', '\u{301}', '\u{200b}', '\u{200d}', '\u{fe0f}', '\u{20e3}', '\u{600}', '\u{d4e}',
  '\u{ad}', '\u{202e}', '\u{3000}',
]

fn awkward_prose(runs: [(u8, Count)]) -> Text {
  runs.map(((pick, count)) => "{awkward[Int(pick) % awkward.size]}".repeat(count)).join("")
}

test "awkward characters never make a line too wide, and none is lost or added" (
  runs: List<(u8, Count)>,
  width: Narrow,
) {
  prose = awkward_prose(runs)
  folded = Page.new(prose, width).lines
  for line in folded { expect unicode.display_width(line.trim_end()) <= width }
  expect folded.join("").replace(" ", "") == Page.new(prose).lines.join("").replace(" ", "")
}

test "folded lines are left alone when they're given again" (
  runs: List<(u8, Count)>,
  width: Narrow,
) {
  page = Page.new(awkward_prose(runs), width)
  by_hand = page.lines.map(line => "{line}\n").join("")
  expect Page.new(by_hand).lines == page.lines
  expect Page.new(by_hand, width) == Page.new(by_hand)
}

// For each word, which of the page's bytes it has, counting all but the spaces.
fn bytes_by_word(page: Page) -> List<List<Int>> {
  page.words.map(word => word.pieces.flat_map(piece => {
    before = page.lines[..piece.line].join("") + page.lines[piece.line][..piece.start]
    List.filled_by(piece.text.size, at => before.replace(" ", "").size + at)
  }))
}

fn expect_same_words(prose: Str, width: Narrow) {
  (folded, given) = (Page.new(prose, width), Page.new(prose))
  expect folded.words.map(word => word.text) == given.words.map(word => word.text)
  expect tagger.tag(folded) == tagger.tag(given)
  expect bytes_by_word(folded) == bytes_by_word(given)
  for piece in folded.words.flat_map(word => word.pieces) {
    line = folded.lines[piece.line]
    expect not piece.text.is_empty() and line[piece.start..].starts_with(piece.text)
    expect piece.column == unicode.display_width(line[..piece.start])
  }
}

test "awkward characters make the same words at any width, each where its letters stand" (
  runs: List<(u8, Count)>,
  width: Narrow,
) {
  expect_same_words(awkward_prose(runs), width)
}

// Words that a fold could cut or join, or whose reading depends on what's before them.
table Token | text: Str {
  we        | "We"
  remember  | "remember"
  the       | "the"
  a         | "a"
  sea       | "sea"
  utopia    | "utopia"
  long      | "extraordinarily"
  compound  | "weathered-grey"
  prefix    | "pre-"
  broken    | "remembered-\n\tness"
  initials  | "U.S.S.R."
  name      | "Ishmael"
  title     | "Mr."
}

table Between | text: Str {
  space       | " "
  stop        | ". "
  dash        | "—"
  line_end    | "\n"
  indent      | "\n\t\t"
  stars       | " ************ "
  ellipsis    | " . . . . . . . . . . "
}

type Tokens = List<(Token, Between)> where it.size <= 16

fn prose_of(tokens: Tokens) -> Text {
  tokens.map(((token, between)) => token.text + between.text).join("")
}

test "prose has the same words at any width, each where its letters stand" (
  tokens: Tokens,
  width: Narrow,
) {
  expect_same_words(prose_of(tokens), width)
}

type Verb = keep | strike | free | pass | more | undo
type Moves = List<(Verb, u8)> where it.size <= 6

test "the same moves get the same poems and replies at any width" (
  tokens: Tokens,
  width: Narrow,
  moves: Moves,
) {
  prose = "We remember the sea. {prose_of(tokens)}"
  (folded, given) = (Page.new(prose, width), Page.new(prose))
  var narrow = Session.new(folded), wide = Session.new(given)
  expect listed_poems(narrow.greeting()) == listed_poems(wide.greeting())
  for (verb, pick) in moves {
    name = Names.new(given).of_word(Int(pick) % given.words.size)
    line: Text = if verb is :keep | :strike | :free { "{verb.name} {name}" } else { verb.name }
    expect apart_from_page(narrow.answer(line)) == apart_from_page(wide.answer(line))
    if wide.is_over { break }
  }
}

// A reply without the page in play or the emptied page.
fn apart_from_page(reply: [Text]) -> List<Text> {
  reply.split_where(line => line.starts_with("-"))[0].filter(line => not line.contains(" |"))
}
