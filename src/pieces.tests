import ./page { Page }
import ./screen { finds, last_reply, listed_poems }
import ./view { emptied_page }

fn words_of(prose: Str) -> List<Text> { Page.new(prose).words.map(word => word.text) }

test "words keep their inner apostrophes and hyphens, and lose other punctuation" {
  expect words_of("\"Don’t,\" said the well-fed cat--twice.")
    == ["Don’t", "said", "the", "well-fed", "cat", "twice"]
  expect words_of("'tis the boys' 2nd café—no?") == ["tis", "the", "boys", "2nd", "café", "no"]
  expect words_of("har\u{ad}bour") == ["har\u{ad}bour"]
  expect words_of(" ... \n\n").is_empty()
}

test "a word isn't cut at a typeset hyphen, a thousands comma or an unseen mark" {
  expect words_of("well\u{2011}fed") == ["well\u{2011}fed"]
  expect words_of("We lost 1,000 boats") == ["We", "lost", "1,000", "boats"]
  expect words_of("rain fa\u{200e}lls") == ["rain", "falls"]
}

test "whatever stands inside a word keeps it whole, and divides nothing anywhere else" {
  (start, mark, end) = each(
    ("well", each("-", "\u{2010}", "\u{2011}"), "fed"),
    ("don", each("'", "’", "‘", "´"), "t"),
    ("10", each(",", ".", ":"), "000"),
  )
  word = "{start}{mark}{end}"
  expect words_of("{mark}{word}{mark} {start}{mark}{mark}{end}") == [word, start, end]
}

expect words_of("sea,sky.Rain:1,a,2") == ["sea", "sky", "Rain", "1", "a", "2"]

test "initials are one word, which is printed with its stops" {
  prose = "The U.S. army lost the war at 9 p.m. by the sea.Rain fell."
  expect not finds(prose, "S") and not finds(prose, "m")
  expect finds(prose, "sea") and finds(prose, "Rain")

  reply = last_reply(prose, ["keep {each("U.S.", "u.s")}"])
  expect reply.any(line => line.starts_with("1 | ") and line.contains(" [U.S.] "))
  listed = listed_poems(reply)
  expect not listed.is_empty() and listed.all(row => row.poem.words().has("U.S."))
}

// What can stand between full stops, with no space.
table Stopped | text: Str    | is_single_letter: Bool {
  capital     | "U"          | true
  small       | "m"          | true
  accented    | "E\u{301}"   | true
  word        | "sea"        | false
  short_word  | "Ph"         | false
  contraction | "don’t"      | false
  soft_word   | "ide\u{ad}a" | false
}

test "each run of single letters with their stops is a word, and no other stop joins anything" (
  parts: List<Stopped>,
  has_last_stop: Bool,
) {
  var prose = "", expected = List<Text>()
  stopped = if has_last_stop { parts[..] } else { parts.first_items(max(parts.size - 1, 0)) }
  for run in stopped.chunks_by(part => part.is_single_letter) {
    printed = run.map(part => "{part.text}.").join("")
    prose.add(printed)
    if run.size >= 2 and run[0].is_single_letter {
      expected.push(printed)
    } else {
      for part in run { expected.push(part.text) }
    }
  }

  for part in parts[stopped.size..] {
    prose.add(part.text)
    expected.push(part.text)
  }

  expect words_of(prose) == expected
}

test "initials stay whole inside a longer word, and don't reach over a space" {
  (prose, expected) = each(
    ("anti-U.S. U.S.-led U.S.'s 9p.m.", "anti-U.S. U.S.-led U.S.'s 9p.m."),
    ("('U.S.') U.S...a.m.--U.S.9", "U.S. U.S. a.m. U.S. 9"),
    ("U. S. U.\nS. U..S.", "U S U S U S"),
  )
  expect words_of(prose).join(" ") == expected
}

// Characters that join, attach to or change the width of their neighbors.
const awkward: List<Char> = [
  'a', '1', ' ', '-', '\t', '\r', 'ℹ', '🌊', '🏽', '🇬', 'ᄀ', 'ᅡ', 'क', '\u{94d}', '\u{301}',
  '\u{200d}', '\u{fe0f}', '\u{20e3}', '\u{600}', '\u{ad}', '\u{202e}',
]

test "awkward characters never push a word out of its column" (picks: List<u8>) {
  var prose = ""
  for pick in picks { prose.push_char(awkward[Int(pick) % awkward.size]) }
  page = Page.new(prose)
  _ = emptied_page(page, List.filled_by(page.words.size, index => Size(index)))
  for piece in page.words.flat_map(word => word.pieces) {
    expect page.lines[piece.line][piece.start..].starts_with(piece.text)
    expect piece.column == unicode.display_width(page.lines[piece.line][..piece.start])
  }
}
