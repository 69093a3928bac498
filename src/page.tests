import ./view { emptied_page }

fn words_of(prose: Str) -> List<Text> { Page.new(prose).words.map(word => word.text) }

test "words keep their inner apostrophes and hyphens, and lose other punctuation" {
  expect words_of("\"Don’t,\" said the well-fed cat--twice.")
    == ["Don’t", "said", "the", "well-fed", "cat", "twice"]
  expect words_of("'tis the boys' 2nd café—no?") == ["tis", "the", "boys", "2nd", "café", "no"]
  expect words_of("har\u{ad}bour") == ["har\u{ad}bour"]
  expect words_of(" ... \n\n").is_empty()
}

test "a word isn't cut at a typeset hyphen, a thousands comma or an unseen mark" {
  expect words_of("well\u{2011}fed") == ["well\u{2011}fed"]
  expect words_of("We lost 1,000 boats") == ["We", "lost", "1,000", "boats"]
  expect words_of("rain fa\u{200e}lls") == ["rain", "falls"]
}

test "whatever stands inside a word keeps it whole, and divides nothing anywhere else" {
  (start, mark, end) = each(
    ("well", each("-", "\u{2010}", "\u{2011}"), "fed"),
    ("don", each("'", "’", "‘", "´"), "t"),
    ("10", each(",", ".", ":"), "000"),
  )
  word = "{start}{mark}{end}"
  expect words_of("{mark}{word}{mark} {start}{mark}{mark}{end}") == [word, start, end]
}

expect words_of("sea,sky.Rain:1,a,2") == ["sea", "sky", "Rain", "1", "a", "2"]

expect Page.new("a, b.\n(c").words[1].gap == ", "
expect Page.new("a, b.\n(c").words[2].gap == ".\n("

// Characters that join, attach to or change the width of their neighbors.
const awkward: List<Char> = [
  'a', '1', ' ', '-', '\t', '\r', 'ℹ', '🌊', '🏽', '🇬', 'ᄀ', 'ᅡ', 'क', '\u{94d}', '\u{301}',
  '\u{200d}', '\u{fe0f}', '\u{20e3}', '\u{600}', '\u{ad}', '\u{202e}',
]

test "awkward characters never push a word out of its column" (picks: List<u8>) {
  var prose = ""
  for pick in picks { prose.push_char(awkward[Int(pick) % awkward.size]) }
  page = Page.new(prose)
  _ = emptied_page(page, List.filled_by(page.words.size, index => Size(index)))
  for piece in page.words.flat_map(word => word.pieces) {
    expect page.lines[piece.line][piece.start..].starts_with(piece.text)
    expect piece.column == unicode.display_width(page.lines[piece.line][..piece.start])
  }
}
