fn best_guesses(prose: Str) -> List<Part> { tag(Page.new(prose)).map(word => word.guesses[0].part) }

test "nonsense is read by its endings and its neighbors" {
  expect best_guesses("The slithy toves will gimble in a frumious wabe") == [
    :determiner(:either),
    :adjective,
    :noun(:plural),
    :verb(:past, :infinitive),
    :verb(:base, :object),
    :preposition,
    :article(:consonant),
    :adjective,
    :noun(:countable),
  ]
  expect best_guesses("It burbles uffishly")[1..] == [:verb(:third, :object), :adverb]
}

test "neighbors decide between a known word's parts of speech" {
  expect best_guesses("the rose")[1] == :noun(:countable)
  expect best_guesses("she rose")[1] == :verb(:past, :nothing)
  expect best_guesses("the cold stone")[1] == :adjective
  expect best_guesses("the cold of winter")[1] == :noun(:mass)
  expect best_guesses("a sleeping town")[1] == :verbal_adjective
}

test "an unknown word is a verb when an object follows it" {
  expect best_guesses(each("to prevent me", "and publish its", "and reduce it"))[1]
    == :verb(:base, :object)
}

test "punctuation keeps neighbors apart" {
  expect best_guesses("we will. Toves")[2] == :noun(:plural)
}

test "a capital makes a name, unless it opens a sentence or the word is all capitals" {
  expect best_guesses("with Ishmael")[1] == :name
  expect best_guesses("with Ishmael's")[1] == :determiner(:either)
  expect best_guesses("Toves")[0] == :noun(:plural)
  expect best_guesses("THE TOVES")[1] == :noun(:plural)
}

test "the other readings are kept, as doubtful ones" {
  expect tag(Page.new("the toves"))[1].guesses.map(guess => guess.is_doubtful)
    == [false, true, true]
}

expect best_guesses(each("12", "1,000", "2.5")) == [:determiner(:plural)]
expect tag(Page.new("most"))[0].guesses.is_empty()
expect first_sound(each("owl", "hour", "élan", "unimportant")) == :vowel
expect first_sound(each("sea", "house", "universe", "海")) == :consonant
expect best_guesses("at 9 p.m. Toves")[3] == :noun(:plural)
expect best_guesses("very slithy") == [:very, :adjective]

// `could_be_name` is whether it has a capital and small letters, and is no common word.
table Spelled | text: Str  | has_capital: Bool | could_be_name: Bool {
  mary        | "Mary"     | true              | true
  shouted     | "MARY"     | true              | false
  small       | "mary"     | false             | false
  plural      | "Pilgrims" | true              | true
  common      | "Rose"     | true              | false
}

// What can come before a word.
table Lead     | text: Str     | begins_sentence: Bool {
  word         | " with "      | false
  comma        | ", "          | false
  line_end     | "\n"          | false
  mr           | " Mr. "       | false
  mrs          | ". Mrs.\n"    | false
  ms           | " Ms."        | false
  dr           | " DR. "       | false
  stop         | ". "          | true
  question     | "? "          | true
  quote        | ", “"         | true
  initials     | " at 9 p.m. " | true
  unit         | " in 9 ms. "  | true
  called       | " Mr! "       | true
  quoted_title | " Dr.? "      | true
}

test "a word that's a name in mid-sentence is just a name wherever it has its capital" (
  words: List<(Lead, Spelled)>,
) {
  prose = "We sleep" + words.map(((lead, word)) => lead.text + word.text).join("")
  found = tag(Page.new(prose))
    .filter(word => ["mary", "pilgrims", "rose"].any(each => each == word.spelling))
  expect found.size == words.size
  for at, (_, word) in words {
    is_name = word.has_capital and words.any(((lead, other)) => {
      other.could_be_name
        and not lead.begins_sentence
        and other.text.equals_no_case_ascii(word.text)
    })

    parts = found[at].guesses.map(guess => guess.part)
    expect if is_name { parts == [:name] } else { not parts.is_empty() and not parts.has(:name) }
  }
}

// An article, or something like one, and what it says of a word right after it.
table Article | text: Str    | sound: Sound? {
  a           | " with a"    | :consonant
  an          | " with an"   | :vowel
  opening_a   | ". A"        | :consonant
  quoted_a    | ", “A"       | :consonant
  capital_an  | " with An"   | :vowel
  vitamin     | " vitamin A" | none
  titled      | " Dr. A"     | none
  the         | " with the"  | none
  ending      | " with sea"  | none
}

table Parting | text: Str   | is_right_before: Bool {
  spaces      | "  "        | true
  unbroken    | "\u{a0}"    | true
  line_end    | " \n\t"     | true
  comma       | ", "        | false
  bracket     | "\n("       | false
  empty_line  | "\n\n"      | false
  stars       | "\n* * *\n" | false
}

// The words with the same `key` are spelled alike.
table Following | text: Str   | key: Int | guess: Sound {
  utopia        | "utopia"    | 1        | :vowel
  shouted       | "UTOPIA"    | 1        | :vowel
  broken        | "uto-\npia" | 1        | :vowel
  plural        | "utopias"   | 2        | :vowel
  initials      | "FBI"       | 3        | :consonant
  number        | "11"        | 4        | :consonant
}

test "a word takes the first article that the page has right before its spelling, or else a guess" (
  phrases: List<(Article, Parting, Following)>,
) {
  var prose = "We sleep", places = List<Size>()
  for (article, parting, word) in phrases {
    prose.add(article.text)
    places.push(Page.new(prose).words.size)
    prose.add(parting.text + word.text)
  }

  tagged = tag(Page.new(prose))
  for at, (_, _, word) in phrases {
    given = phrases.filter_map(((article, parting, other)) => {
      if other.key == word.key and parting.is_right_before { article.sound } else { none }
    })

    expect tagged[places[at]].sound == (given.first() else word.guess)
  }
}
