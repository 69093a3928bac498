table Token | part: Part {
  a         | :article(:consonant)
  an        | :article(:vowel)
  the       | :determiner(:either)
  these     | :determiner(:plural)
  cold      | :adjective(:plain)
  old       | :adjective(:plain)
  stone     | :noun(:countable)
  owl       | :noun(:countable)
  rain      | :noun(:mass)
  stones    | :noun(:plural)
  ann       | :name
  i         | :subject_pronoun(:first)
  we        | :subject_pronoun(:other)
  me        | :object_pronoun
  sleep     | :verb(:base, :nothing)
  sleeps    | :verb(:third, :nothing)
  sleeping  | :verb(:gerund, :nothing)
  fallen    | :verb(:participle, :nothing)
  hold      | :verb(:base, :object)
  holds     | :verb(:third, :object)
  broken    | :verb(:participle, :object)
  seems     | :verb(:third, :quality)
  am        | :verb(:am, :be_noun)
  are       | :verb(:are, :be_adjectival_or_ing)
  was       | :verb(:was, :be_adjectival_or_ing)
  be        | :verb(:be, :be_adjectival_or_ing)
  can       | :verb(:past, :infinitive)
  has       | :verb(:third, :participle)
  want      | :verb(:base, :to_infinitive)
  youll     | :contraction(:infinitive)
  softly    | :adverb
  rarely    | :frequency
  nt        | :negation
  under     | :preposition
  of        | :of
  to        | :to
  but       | :conjunction
  until     | :subordinator
  that      | :relative
}

fn is_sentence(words: Str) -> Bool {
  var state = State.start
  for word in words.words() {
    token = Token.from_name(word) else panic("{word} isn't in the table")
    sound: Sound = if "aeiou".has(word[0]) { :vowel } else { :consonant }
    state = state.next(token.part, sound) else return false
  }

  state is :whole(_)
}

test "sentences fit" {
  expect is_sentence(
    each(
      "rain sleeps",
      "an old cold stone holds me",
      "a cold owl rarely sleeps under the stones of rain",
      "the stone of these stones seems old",
      "under ann we sleep softly",
      "softly i want to be broken",
      "i am nt the stone that holds rain",
      "we are under a stone",
      "the rain was sleeping",
      "but rain has fallen to me",
      "youll sleep until stones can nt hold me",
      "hold the owl",
    )
  )
}

test "words that disagree don't fit" {
  expect not is_sentence(
    each(
      "rain sleep",
      "stones sleeps",
      "i are cold",
      "we was cold",
      "we be cold",
      "a owl sleeps",
      "an cold owl sleeps",
      "a stones sleep",
      "these stone sleeps",
      "stone sleeps",
      "me sleeps",
      "rain holds i",
      "the stone of stones sleep",
      "i hold stones that sleeps",
      "rain can sleeps",
    )
  )
}

test "fragments and run-ons don't fit" {
  expect not is_sentence(
    each(
      "",
      "the cold rain",
      "rain holds",
      "rain sleeps me",
      "rain sleeps under",
      "rain sleeps but",
      "until rain sleeps",
      "rain sleeping",
      "rain nt sleeps",
      "the the rain sleeps",
      "the ann sleeps",
    )
  )
}
