import ./screen { blames, fits, last_reply, listed_poems }
import ./tagger

test "the page's own a or an fits" {
  expect fits(
    each(
      "We found a utopia",
      "We found an onerous task",
      "An unidentified boat sleeps",
      "A unanimous crowd sleeps",
      "We found an FBI man",
      "We found an 11-year-old boy",
    )
  )
}

test "the other article isn't offered, even for the same word elsewhere" {
  prose = "We found an island, the utopia, a utopia."
  listed = listed_poems(last_reply(prose, ["keep found utopia#1"]))
  expect not listed.is_empty() and listed.all(row => not row.poem.contains("an utopia"))
}

test "a capital A in mid-sentence says nothing about the next word" {
  expect blames("We found vitamin A intake.", "A intake") == ["A"]
}

expect first_sound(each("owl", "hour", "élan", "unimportant")) == :vowel
expect first_sound(each("sea", "house", "universe", "海")) == :consonant

test "initials name or describe a thing, and take a or an by the name of their first letter" {
  // With a comma after it, the page's article says nothing about the next word.
  (prose, fits) = each(
    (each("The U.S. sleeps", "A U.S. army sleeps", "An F.B.I. man sleeps"), true),
    (each("A, U.S. army sleeps", "An, F.B.I. man sleeps"), true),
    (each("U.S. the war", "An, U.S. army sleeps", "A, F.B.I. man sleeps"), false),
  )
  expect last_reply(prose, ["keep @1"]).has("The poem:") == fits
}

// An article, or something like one, and what it says of a word right after it.
table Article | text: Str    | sound: Sound? {
  a           | " with a"    | :consonant
  an          | " with an"   | :vowel
  opening_a   | ". A"        | :consonant
  quoted_a    | ", “A"       | :consonant
  capital_an  | " with An"   | :vowel
  vitamin     | " vitamin A" | none
  titled      | " Dr. A"     | none
  the         | " with the"  | none
  ending      | " with sea"  | none
}

table Parting | text: Str   | is_right_before: Bool {
  spaces      | "  "        | true
  unbroken    | "\u{a0}"    | true
  line_end    | " \n\t"     | true
  comma       | ", "        | false
  bracket     | "\n("       | false
  empty_line  | "\n\n"      | false
  stars       | "\n* * *\n" | false
}

// The words with the same `key` are spelled alike.
table Following | text: Str   | key: Int | guess: Sound {
  utopia        | "utopia"    | 1        | :vowel
  shouted       | "UTOPIA"    | 1        | :vowel
  broken        | "uto-\npia" | 1        | :vowel
  plural        | "utopias"   | 2        | :vowel
  initials      | "FBI"       | 3        | :consonant
  number        | "11"        | 4        | :consonant
}

test "a word takes the first article that the page has right before its spelling, or else a guess" (
  phrases: List<(Article, Parting, Following)>,
) {
  var prose = "We sleep", places = List<Size>()
  for (article, parting, word) in phrases {
    prose.add(article.text)
    places.push(Page.new(prose).words.size)
    prose.add(parting.text + word.text)
  }

  tagged = tagger.tag(Page.new(prose))
  for at, (_, _, word) in phrases {
    given = phrases.filter_map(((article, parting, other)) => {
      if other.key == word.key and parting.is_right_before { article.sound } else { none }
    })

    expect tagged[places[at]].sound == (given.first() else word.guess)
  }
}
