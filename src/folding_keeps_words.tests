// A fold moves words and may cut them in pieces, but they stay the words that the writer gave, and
// the game stays the same. Examples come first, and then generated pages and games.
import unicode
import ./folding { Width }
import ./names { Names }
import ./page { Page }
import ./samples { Count, Narrow, awkward_prose }
import ./screen { Printed, finds, last_reply, listed_poems, printed_poem, printed_words }
import ./session { Session }
import ./tagger

// The pieces that the writer's `keep` marks, each after its line's number. Any words that the
// partner keeps in reply are freed again.
fn kept_pieces(prose: Str, name: Str, width: Width) -> List<Text> {
  partners = last_reply(prose, ["keep {name}"], width)[0].strip_prefix("I keep ") else ""
  last_reply(prose, ["keep {name}", "free {partners}", "page"], width).flat_map(row => {
    (number, some(line)) = row.cut_text(" | ") else return []
    line.split('[').list()[1..].map(piece => "{number}: {piece.cut(']').0}")
  })
}

test "a fold after a hyphen doesn't join two words" {
  prose = "We remember the pre- and post-war sea."
  expect Page.new(prose, 20).lines == ["We remember the pre-", "and post-war sea."]
  expect not finds(prose, "preand", 20)
  expect kept_pieces(prose, "pre", 20) == ["1: pre"]
  expect kept_pieces(prose, "and", 20) == ["2: and"]

  listed = listed_poems(last_reply(prose, ["page"], 20))
  expect not listed.is_empty() and listed == listed_poems(last_reply(prose, ["page"]))
}

test "a word that's folded at its own hyphen keeps that hyphen" {
  prose = "The weathered-grey sea sleeps."
  expect Page.new(prose, 10).lines == ["The", "weathered-", "grey sea", "sleeps."]
  expect kept_pieces(prose, "weathered-grey", 10) == ["2: weathered-", "3: grey"]

  listed = listed_poems(last_reply(prose, ["keep weathered-grey"], 10))
  expect not listed.is_empty()
  expect listed.all(row => printed_words(row.poem).has("weathered-grey"))
}

test "a word that a fold cuts is one word in pieces, on the line where it begins" {
  prose = "We remember the extraordinary sea."
  expect Page.new(prose, 10).lines == ["We", "remember", "the", "extraordin", "ary sea."]
  expect not finds(prose, "ary", 10)
  expect kept_pieces(prose, "extraordinary", 10) == ["4: extraordin", "5: ary"]
  expect kept_pieces(prose, "@5", 10) == ["5: sea"]
  expect last_reply(prose, ["strike extraordinary", "page"], 10)[3..5]
    == ["4 | ··········", "5 | ··· sea."]
  expect printed_poem(last_reply(prose, ["keep @1-5"], 10)) == Printed {
    alone: "We remember the extraordinary sea",
    emptied: ["We", "remember", "the", "extraordin", "ary sea"],
  }

  expect printed_poem(last_reply(prose, ["keep @4-5", "free @1-3", "done"], 10)).alone
    == "extraordinary / sea"
}

test "a hyphenated word stays whole when a fold puts an empty line inside it" {
  prose = "We remem-\n\t\tber the sea."
  expect Page.new(prose, 14).lines == ["We remem-", "", "ber the sea."]
  expect not finds(prose, "ber", 14)
  expect printed_poem(last_reply(prose, ["keep We remember the sea"], 14))
    == Printed { alone: "We remember the sea", emptied: ["We remem-", "", "ber the sea"] }
}

test "a short word between dashes stays whole when it's cut" {
  prose = "The old sea sleeps—remembering—and we wake."
  expect Page.new(prose, 20).lines == ["The old sea", "sleeps—remembering—a", "nd we wake."]
  expect kept_pieces(prose, "and", 20) == ["2: a", "3: nd"]
}

// For each word, which of the page's bytes it has, counting all but the spaces.
fn bytes_by_word(page: Page) -> List<List<Int>> {
  page.words.map(word => word.pieces.flat_map(piece => {
    before = page.lines[..piece.line].join("") + page.lines[piece.line][..piece.start]
    List.filled_by(piece.text.size, at => before.replace(" ", "").size + at)
  }))
}

fn expect_same_words(prose: Str, width: Narrow) {
  (folded, given) = (Page.new(prose, width), Page.new(prose))
  expect folded.words.map(word => word.text) == given.words.map(word => word.text)
  expect tagger.tag(folded) == tagger.tag(given)
  expect bytes_by_word(folded) == bytes_by_word(given)
  for piece in folded.words.flat_map(word => word.pieces) {
    line = folded.lines[piece.line]
    expect not piece.text.is_empty() and line[piece.start..].starts_with(piece.text)
    expect piece.column == unicode.display_width(line[..piece.start])
  }
}

test "awkward characters make the same words at any width, each where its letters stand" (
  runs: List<(u8, Count)>,
  width: Narrow,
) {
  expect_same_words(awkward_prose(runs), width)
}

// Words that a fold could cut or join, or whose reading depends on what's before them.
table Token | text: Str {
  we        | "We"
  remember  | "remember"
  the       | "the"
  a         | "a"
  sea       | "sea"
  utopia    | "utopia"
  long      | "extraordinarily"
  compound  | "weathered-grey"
  prefix    | "pre-"
  broken    | "remembered-\n\tness"
  initials  | "U.S.S.R."
  name      | "Ishmael"
  title     | "Mr."
}

table Between | text: Str {
  space       | " "
  stop        | ". "
  dash        | "—"
  line_end    | "\n"
  indent      | "\n\t\t"
  stars       | " ************ "
  ellipsis    | " . . . . . . . . . . "
}

type Tokens = List<(Token, Between)> where it.size <= 16

fn prose_of(tokens: Tokens) -> Text {
  tokens.map(((token, between)) => token.text + between.text).join("")
}

test "prose has the same words at any width, each where its letters stand" (
  tokens: Tokens,
  width: Narrow,
) {
  expect_same_words(prose_of(tokens), width)
}

type Verb = keep | strike | free | pass | more | undo
type Moves = List<(Verb, u8)> where it.size <= 6

test "the same moves get the same poems and replies at any width" (
  tokens: Tokens,
  width: Narrow,
  moves: Moves,
) {
  prose = "We remember the sea. {prose_of(tokens)}"
  (folded, given) = (Page.new(prose, width), Page.new(prose))
  var narrow = Session.new(folded), wide = Session.new(given)
  expect listed_poems(narrow.greeting()) == listed_poems(wide.greeting())
  for (verb, pick) in moves {
    name = Names.new(given).of_word(Int(pick) % given.words.size)
    line: Text = if verb is :keep | :strike | :free { "{verb.name} {name}" } else { verb.name }
    expect apart_from_page(narrow.answer(line)) == apart_from_page(wide.answer(line))
    if wide.is_over { break }
  }
}

// A reply without the page in play or the emptied page.
fn apart_from_page(reply: [Text]) -> List<Text> {
  reply.split_where(line => line.starts_with("-"))[0].filter(line => not line.contains(" |"))
}
