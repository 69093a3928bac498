fn best_guesses(prose: Str) -> List<Part> { tag(Page.new(prose)).map(word => word.guesses[0].part) }

test "nonsense is read by its endings and its neighbors" {
  expect best_guesses("The slithy toves will gimble in a frumious wabe") == [
    :determiner(:either),
    :adjective(:plain),
    :noun(:plural),
    :verb(:past, :infinitive),
    :verb(:base, :object),
    :preposition,
    :article(:consonant),
    :adjective(:plain),
    :noun(:countable),
  ]
  expect best_guesses("It burbles uffishly")[1..] == [:verb(:third, :object), :adverb]
}

test "neighbors decide between a known word's parts of speech" {
  expect best_guesses("the rose")[1] == :noun(:countable)
  expect best_guesses("she rose")[1] == :verb(:past, :nothing)
  expect best_guesses("the cold stone")[1] == :adjective(:plain)
  expect best_guesses("the cold of winter")[1] == :noun(:mass)
  expect best_guesses("a sleeping town")[1] == :adjective(:verbal)
}

test "an unknown word is a verb when an object follows it" {
  expect best_guesses(each("to prevent me", "and publish its", "and reduce it"))[1]
    == :verb(:base, :object)
}

test "punctuation keeps neighbors apart" {
  expect best_guesses("we will. Toves")[2] == :noun(:plural)
}

test "a capital makes a name, unless it opens a sentence or the word is all capitals" {
  expect best_guesses("with Ishmael")[1] == :name
  expect best_guesses("with Ishmael's")[1] == :determiner(:either)
  expect best_guesses("Toves")[0] == :noun(:plural)
  expect best_guesses("THE TOVES")[1] == :noun(:plural)
}

test "the other readings are kept, as doubtful ones" {
  expect tag(Page.new("the toves"))[1].guesses.map(guess => guess.is_doubtful)
    == [false, true, true]
}

expect best_guesses(each("12", "1,000", "2.5")) == [:determiner(:plural)]
expect tag(Page.new("most"))[0].guesses.is_empty()
expect best_guesses("at 9 p.m. Toves")[3] == :noun(:plural)
expect best_guesses("very slithy") == [:very, :adjective(:plain)]
