fn words_of(prose: Str) -> List<Text> { Page.new(prose).words.map(word => word.text) }

test "words keep their inner apostrophes and hyphens, and lose other punctuation" {
  expect words_of("\"Don’t,\" said the well-fed cat--twice.")
    == ["Don’t", "said", "the", "well-fed", "cat", "twice"]
  expect words_of("'tis the boys' 2nd café—no?") == ["tis", "the", "boys", "2nd", "café", "no"]
  expect words_of("har\u{ad}bour") == ["har\u{ad}bour"]
  expect words_of(" ... \n\n").is_empty()
}

test "a word isn't cut at a typeset hyphen, a thousands comma or an unseen mark" {
  expect words_of("well\u{2011}fed") == ["well\u{2011}fed"]
  expect words_of("We lost 1,000 boats") == ["We", "lost", "1,000", "boats"]
  expect words_of("rain fa\u{200e}lls") == ["rain", "falls"]
}

test "whatever stands inside a word keeps it whole, and divides nothing anywhere else" {
  (start, mark, end) = each(
    ("well", each("-", "\u{2010}", "\u{2011}"), "fed"),
    ("don", each("'", "’", "‘", "´"), "t"),
    ("10", each(",", ".", ":"), "000"),
  )
  word = "{start}{mark}{end}"
  expect words_of("{mark}{word}{mark} {start}{mark}{mark}{end}") == [word, start, end]
}

expect words_of("sea,sky.Rain:1,a,2") == ["sea", "sky", "Rain", "1", "a", "2"]

test "nothing that's unseen cuts a word or moves one" {
  for code in 0..=0xe0fff {
    unseen = Char.of(u32(code)) else continue

    // A zero-width space is meant to divide words.
    if not unicode.is_default_ignorable(unseen) or unseen == '\u{200b}' { continue }
    if unicode.char_width(unseen) > 0 { continue }
    words = Page.new("fa{unseen}lls {unseen}on\tthe{unseen} sea").words
    expect words.map(word => word.pieces[0].column) == [0, 6, 16, 20]
  }
}

test "control characters never reach the terminal" {
  expect Page.new("a\u{1b}[2Jb\r\nc\td").lines == ["a [2Jb", "c       d"]
}

test "a word stays on its line when the lines don't end in a line feed" {
  line_end = each("\r", "\u{2028}")
  expect Page.new("The rain{line_end}falls on").emptied([1, 2]) == ["    rain", "falls"]
}

test "the emptied page keeps blank lines and indentation" {
  expect Page.new("one two\n\n  three, four\nfive").emptied([1, 3])
    == ["    two", "", "         four", ""]
}

expect Page.new("a, b.\n(c").words[1].gap == ", "
expect Page.new("a, b.\n(c").words[2].gap == ".\n("

// The widths are written out here, so that the model below shares nothing with the code.
table Sample | text: Str    | width: Int {
  plain      | "sea"        | 3
  joined     | "o’er"       | 4
  accented   | "ne\u{301}e" | 3
  wide       | "海辺"       | 4
}

// Everything that Unicode says has to end a line.
table LineEnd | text: Str {
  lf          | "\n"
  cr_lf       | "\r\n"
  cr          | "\r"
  line_tab    | "\u{b}"
  form_feed   | "\u{c}"
  next_line   | "\u{85}"
  line        | "\u{2028}"
  paragraph   | "\u{2029}"
}

type Gap = space | dash | emoji | tab | line_end(LineEnd)

test "each chosen word stands where it stood, and nothing else is left" (
  pieces: List<(Gap, Sample, Bool)>,
) {
  var prose = "", expected = "", column = 0, chosen = List<Size>()
  for index, (gap, sample, is_chosen) in pieces {
    (text, width) = match gap {
      :space => (" ", 1)
      :dash => ("—", 1)
      :emoji => ("🌊", 2)
      :tab => ("\t", 8 - column % 8)
      :line_end(end) => (end.text, 0)
    }

    prose.add(text + sample.text)
    expected.add(if gap is :line_end(_) { "\n" } else { " ".repeat(width) })
    expected.add(if is_chosen { sample.text } else { " ".repeat(sample.width) })
    column = (if gap is :line_end(_) { 0 } else { column + width }) + sample.width
    if is_chosen { chosen.push(index) }
  }

  expect Page.new(prose).emptied(chosen) == expected.lines().map(line => Text(line.trim_end()))
}

// Characters that join, attach to or change the width of their neighbors.
const awkward: List<Char> = [
  'a', '1', ' ', '-', '\t', '\r', 'ℹ', '🌊', '🏽', '🇬', 'ᄀ', 'ᅡ', 'क', '\u{94d}', '\u{301}',
  '\u{200d}', '\u{fe0f}', '\u{20e3}', '\u{600}', '\u{ad}', '\u{202e}',
]

test "awkward characters never push a word out of its column" (picks: List<u8>) {
  var prose = ""
  for pick in picks { prose.push_char(awkward[Int(pick) % awkward.size]) }
  page = Page.new(prose)
  _ = page.emptied(List.filled_by(page.words.size, index => Size(index)))
  for piece in page.words.flat_map(word => word.pieces) {
    expect page.lines[piece.line][piece.start..].starts_with(piece.text)
    expect piece.column == unicode.display_width(page.lines[piece.line][..piece.start])
  }
}
