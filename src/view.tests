import ./screen { last_reply }

// No sentence can be made of these words, and each is another part of speech.
const scattered = "darkness\n\nuntil\n\nbrings\n\nshe\n\nunder\n\nsoftly\n\nafraid"

test "line numbers are lined up at their last digit" {
  expect last_reply(scattered, []).join("\n") == """
     1 | darkness
     2 |
     3 | until
     4 |
     5 | brings
     6 |
     7 | she
     8 |
     9 | under
    10 |
    11 | softly
    12 |
    13 | afraid

    I can't make any sentence from the words that are left.

    Begin with a few words that you like: keep WORD... (or type help).
    """
}

test "a word that's in the way is called by its part of speech" {
  no_room = "and no sentence has room for it there."
  expect last_reply(scattered, ["keep @1-13"])[12..] == [
    "13 | [afraid]",
    "",
    "I can't make any sentence from the words that are left.",
    "\"darkness\" is in the way. I read it as a noun, {no_room}",
    "\"until\" is in the way. I read it as a conjunction, {no_room}",
    "\"brings\" is in the way. I read it as a verb, {no_room}",
    "\"she\" is in the way. I read it as a pronoun, {no_room}",
    "\"under\" is in the way. I read it as a preposition, {no_room}",
    "\"softly\" is in the way. I read it as an adverb, {no_room}",
    "\"afraid\" is in the way. I read it as an adjective, {no_room}",
  ]
}

test "the rules around the emptied page stop at 72 columns" {
  line = "Rain{" ".repeat(71)}falls"
  rule = "-".repeat(72)
  expect last_reply("{line}.", ["choose 1"])
    == ["The poem:", "", "    Rain falls", "", rule, line, rule]
}

test "spaces at a line's end count toward the rules, though they're neither shown nor folded" {
  prose = "Rain falls.     "
  rule = "-".repeat(16)
  expect last_reply(prose, [], 12)[..2] == ["1 | Rain falls.", ""]
  expect last_reply(prose, ["choose 1"], 12)
    == ["The poem:", "", "    Rain falls", "", rule, "Rain falls", rule]
}

test "the emptied page keeps blank lines and indentation" {
  expect emptied_page(Page.new("one two\n\n  three, four\nfive"), [1, 3])
    == ["    two", "", "         four", ""]
}

// The widths are written out here, so that the model below shares nothing with the code.
table Sample | text: Str    | width: Int {
  plain      | "sea"        | 3
  joined     | "o’er"       | 4
  accented   | "ne\u{301}e" | 3
  wide       | "海辺"       | 4
}

// Everything that Unicode says has to end a line.
table LineEnd | text: Str {
  lf          | "\n"
  cr_lf       | "\r\n"
  cr          | "\r"
  line_tab    | "\u{b}"
  form_feed   | "\u{c}"
  next_line   | "\u{85}"
  line        | "\u{2028}"
  paragraph   | "\u{2029}"
}

type Gap = space | dash | emoji | tab | line_end(LineEnd)

test "each chosen word stands where it stood, and nothing else is left" (
  pieces: List<(Gap, Sample, Bool)>,
) {
  var prose = "", expected = "", column = 0, chosen = List<Size>()
  for index, (gap, sample, is_chosen) in pieces {
    (text, width) = match gap {
      :space => (" ", 1)
      :dash => ("—", 1)
      :emoji => ("🌊", 2)
      :tab => ("\t", 8 - column % 8)
      :line_end(end) => (end.text, 0)
    }

    prose.add(text + sample.text)
    expected.add(if gap is :line_end(_) { "\n" } else { " ".repeat(width) })
    expected.add(if is_chosen { sample.text } else { " ".repeat(sample.width) })
    column = (if gap is :line_end(_) { 0 } else { column + width }) + sample.width
    if is_chosen { chosen.push(index) }
  }

  expect emptied_page(Page.new(prose), chosen)
    == expected.lines().map(line => Text(line.trim_end()))
}
