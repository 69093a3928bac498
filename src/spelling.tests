// However a word is typeset, it can be typed with plain keys, and is read as those keys would be.
import ./page { Page }
import ./screen { find_in, last_reply, listed_poems, printed_words }
import ./tagger

expect spelling_of("Don’t") == "don't"
expect spelling_of("Cafe\u{301}") == "café"

test "a word that's plain to see is found when it's typed" {
  (text, typed) = each(("\u{fb01}re", "fire"), ("donʼt", "don't"), ("“Rain...”", "“Rain...”"))
  expect find_in(text, typed) == [0]
}

test "œ and æ are typed as oe and ae, and printed as the page has them" {
  (typed, word) = each((each("phoenix", "phœnix"), "phœnix"), ("CAESAR", "Cæsar"))
  reply = last_reply("The phœnix holds the ﬁre, and Cæsar sleeps.", ["keep {typed}"])
  expect reply.any(line => line.contains("[{word}]"))
  listed = listed_poems(reply)
  expect not listed.is_empty() and listed.all(row => printed_words(row.poem).has(word))
}

test "a word with a ligature is a repeat of the same word without one" {
  expect last_reply("The phœnix holds the phoenix.", ["keep phoenix"]) == [
    "\"phoenix\" could be any of these. Which one?",
    "  phœnix#1 on line 1: The [phœnix] holds the",
    "  phoenix#2 on line 1: holds the [phoenix]",
  ]
}

// How a part of a word may be typeset, and the keys that a writer would press for it.
table Piece  | printed: Str | keys: Str {
  letter     | "N"          | "n"
  ligature   | "\u{fb01}"   | "fi"
  triple     | "\u{fb04}"   | "ffl"
  oe         | "œ"          | "oe"
  capital_oe | "Œ"          | "oe"
  ae         | "æ"          | "AE"
  capital_ae | "Æ"          | "ae"
  long_ae    | "ǣ"          | "aē"
  marked_ae  | "æ\u{304}"   | "ǣ"
  long_s     | "ſ"          | "s"
  wide       | "ｗ"         | "w"
  bold       | "𝐁"          | "b"
  accent     | "e\u{301}"   | "é"
  curly      | "a’s"        | "a's"
  turned     | "a‘s"        | "a's"
  acute      | "a´s"        | "a's"
  modifier   | "aʼs"        | "a's"
  hyphen     | "a\u{2010}b" | "a-b"
  unbroken   | "a\u{2011}b" | "a-b"
  soft       | "a\u{ad}b"   | "ab"
  non_joiner | "f\u{200c}l" | "fl"
  direction  | "a\u{200e}b" | "ab"
}

type Pieces = List<Piece> where it.size > 0

test "a word is found by its keys, or by a copy of it, however it's typeset" (pieces: Pieces) {
  printed = pieces.map(piece => piece.printed).join("")
  expect find_in("a {printed} a", pieces.map(piece => piece.keys).join("")) == [1]
  expect find_in("a {printed} a", printed) == [1]
}

test "a word is read in the same way as its keys, however it's typeset" (pieces: Pieces) {
  printed = Page.new(pieces.map(piece => piece.printed).join(""))
  keys = Page.new(pieces.map(piece => piece.keys).join(""))
  expect tagger.tag(printed).map(word => (word.spelling, word.sound))
    == tagger.tag(keys).map(word => (word.spelling, word.sound))
}
