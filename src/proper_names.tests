import ./screen { Printed, blames, fits, last_reply, listed_poems, printed_poem }
import ./tagger

test "a name is still a name when it begins a sentence" {
  expect fits("Mary sleeps. We love Mary.")
  listed = listed_poems(last_reply("Mary sleeps. We love Mary.", ["page"]))
  expect not listed.is_empty() and listed.all(row => row.poem != "Mary")
  expect blames("Mary sleeps. We love Mary.", "Mary#1 sleeps") == []
  expect blames("Elizabeth loved the sea, and we loved Elizabeth.", "Elizabeth#1 loved#1 the sea")
    == []
  expect fits("Pilgrims sleep. We love pilgrims.")
}

test "a name is a name after Mr." { expect blames("Mr. Darcy sleeps.", "Darcy sleeps") == [] }

test "a title isn't part of the name after it" {
  prose = "We love Mr. Darcy."
  expect listed_poems(last_reply(prose, [])).map(row => row.poem) == ["We love Mr"]
  expect last_reply(prose, ["keep @1"]) == [
    "1 | [We] [love] [Mr]. [Darcy].",
    "",
    "\"Mr\" is in the way. I read it as a noun, and no sentence has room for it there.",
    "To go on, try: free Mr",
  ]
  expect printed_poem(last_reply(prose, ["keep @1", "strike Mr"]))
    == Printed { alone: "We love Darcy", emptied: ["We love     Darcy"] }
}

// `could_be_name` is whether it has a capital and small letters, and is no common word.
table Spelled | text: Str  | has_capital: Bool | could_be_name: Bool {
  mary        | "Mary"     | true              | true
  shouted     | "MARY"     | true              | false
  small       | "mary"     | false             | false
  plural      | "Pilgrims" | true              | true
  common      | "Rose"     | true              | false
}

// What can come before a word.
table Lead     | text: Str     | begins_sentence: Bool {
  word         | " with "      | false
  comma        | ", "          | false
  line_end     | "\n"          | false
  mr           | " Mr. "       | false
  mrs          | ". Mrs.\n"    | false
  ms           | " Ms."        | false
  dr           | " DR. "       | false
  stop         | ". "          | true
  question     | "? "          | true
  quote        | ", “"         | true
  initials     | " at 9 p.m. " | true
  unit         | " in 9 ms. "  | true
  called       | " Mr! "       | true
  quoted_title | " Dr.? "      | true
}

test "a word that's a name in mid-sentence is just a name wherever it has its capital" (
  words: List<(Lead, Spelled)>,
) {
  prose = "We sleep" + words.map(((lead, word)) => lead.text + word.text).join("")
  found = tagger.tag(Page.new(prose))
    .filter(word => ["mary", "pilgrims", "rose"].any(each => each == word.spelling))
  expect found.size == words.size
  for at, (_, word) in words {
    is_name = word.has_capital and words.any(((lead, other)) => {
      other.could_be_name
        and not lead.begins_sentence
        and other.text.equals_no_case_ascii(word.text)
    })

    parts = found[at].guesses.map(guess => guess.part)
    expect if is_name { parts == [:name] } else { not parts.is_empty() and not parts.has(:name) }
  }
}
