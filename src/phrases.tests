// Keeps whole sentences of plain English, and of near misses, and reads what the partner says.
import ./inflection
import ./screen { fits }
import ./vocabulary

test "this and that go before a noun that isn't counted" {
  expect fits(each("This rain falls", "I remember that silence"))
  expect not fits(each("This hands hold the sea", "These darkness falls"))
}

// A sentence with this noun phrase in any of the places that one can have.
fn around(phrase: Str, is_plural: Bool) -> Text {
  sleeps = if is_plural { "sleep" } else { "sleeps" }
  each(
    "{phrase} always {sleeps}",
    "we bring {phrase}",
    "we are {phrase}",
    "we sleep under {phrase}",
    "under {phrase} we sleep",
    "we bring the edge of {phrase}",
  )
}

// None of these nouns can be read as a verb or an adjective.
table Thing | noun: Str  | is_plural: Bool | determiners: Str {
  counted   | "mother"   | false           | "the my a this that each every another"
  uncounted | "darkness" | false           | "the my this that"
  several   | "children" | true            | "the my these those many two"
}

const determiners = "the my a this that each every another these those many two"

test "each determiner goes with just the nouns that English allows, in any place" {
  determiner = each(determiners.words().list())
  thing = each(Thing.all)
  expect fits(around("{determiner} {each("", "tall")} {thing.noun}", thing.is_plural))
    == thing.determiners.words().has(determiner)
}

test "a determiner goes with the owner, and the verb with what's owned" {
  expect fits(each("A mother's hands hold the sea", "An old man's hands hold the sea"))
  expect not fits("A mother's hands holds the sea")
}

test "an owner with its own determiner can own anything, in any place" {
  owner = each(
    "a mother's",
    "an old tall man’s",
    "every Englishman's",
    "this darkness's",
    "two children's",
    "a mother's son's",
  )
  thing = each(Thing.all)
  expect fits(around("{owner} {each("", "old tall")} {thing.noun}", thing.is_plural))
}

test "a determiner before an owner goes with the owner, or else with what's owned" {
  determiner = each(determiners.words().list())
  (owner, thing) = (each(Thing.all), each(Thing.all))
  phrase = "{determiner} {owner.noun}'s {thing.noun}"

  // It goes with what's owned in "a children's book".
  expect fits("{phrase} always {if thing.is_plural { "sleep" } else { "sleeps" }}")
    == [owner, thing].any(one => one.determiners.words().has(determiner))
  expect not fits("{phrase} always {if thing.is_plural { "sleeps" } else { "sleep" }}")
}

test "an owner needs no determiner where an adjective or a name needs none" {
  expect fits(each("mother's children sleep", "Ishmael's mother sleeps", "the sea is mother's"))
  expect not fits(each("a mother's sleeps", "an, mother's children sleep", "we bring a mother's"))
}

test "very goes before an adjective, and so and too before one that completes a verb" {
  expect fits(
    each(
      "The sea is very cold",
      "A very old man sleeps",
      "The sea is too cold",
      "The sea seems so cold",
    )
  )
  expect not fits(each("The sea very sleeps", "An, very old man sleeps", "The so cold sea sleeps"))
}

test "only very strengthens an adjective before a noun, in any place" {
  degree = each("very", "so", "too")
  start =
    each("the {degree} old", "a {degree} old", "an old {degree} tall", "my son's {degree} old")
  expect fits(around("{start} mother", false)) == (degree == "very")
  expect fits(around("very old children", true))
}

test "very, so and too each strengthen an adjective that completes any verb" {
  start = each("we are", "it is not", "they're never", "she seems", "I want to be", "be")
  expect fits(
    "{start} {each("very", "so", "too")} afraid{each("", " under the sea", " and we sleep")}"
  )
}

test "very, so and too strengthen nothing but an adjective" {
  degree = each("very", "so", "too")
  expect not fits(
    each(
      "we are {degree}",
      "we are {degree} the children",
      "we are {degree} under the sea",
      "we are {degree} singing the song",
      "we are {degree} {degree} afraid",
      "the sea is {degree} mother's",
      "we bring {degree} afraid",
      "we bring {degree} children",
      "we bring {degree} the old children",
      "we bring {degree} me",
      "we bring the {degree} children",
      "we bring the {degree} mother's children",
      "we bring the {degree} {degree} old children",
    )
  )
}

test "so and too keep their other uses" {
  expect fits(each("So cold rain falls", "we sleep so they sing", "we sleep too"))
}

test "an adverb can follow an object" {
  expect fits(each("We hold the sea again", "I saw her again"))
}

test "one adverb can follow any kind of object, and the sentence can go on from there" {
  start = each("we bring", "bring", "she has brought", "they want to bring")
  object = each(
    "the old sea",
    "darkness",
    "children",
    "me",
    "Ishmael",
    "the edge of the sea",
    "the son of Ishmael",
  )
  adverb = each("again", "softly")
  expect fits("{start} {object} {adverb}{each("", " under the moon", " and we sleep")}")
  expect not fits("{start} {object} {adverb} {each("again", "of the moon", "that sleeps")}")
}

test "an adverb has no place before an object or within one" {
  expect not fits(
    each("we bring again the sea", "we bring the again sea", "we bring the edge of again")
  )
}

test "only an adverb such as never goes between a subject and its verb" {
  expect fits(
    each("She never folded the nets", "She can never sleep", "Gently she folded the nets")
  )
  expect fits(each("She never is cold", "She is never cold"))
  expect not fits(each("She gently folded the nets", "She never can sleep"))
}

test "a noun after be can have adjectives and owners" {
  expect fits(
    each(
      "They are old men",
      "It is cold water",
      "They're very old men",
      "We can be hungry children",
      "They are not old grey men",
      "We are mother's children",
      "They are old men of the sea",
      "The sea is cold again",
    )
  )
  expect not fits(each("They are old man", "They are too old men", "The sea seems cold water"))
}

const forms_of_be = [
  "I am", "it is", "it isn't", "we are", "we weren't", "it was", "it wasn't", "be", "I'm", "it's",
  "they're", "there's", "we are not", "they're never", "we always were", "we can be",
  "we'll not be", "we want to be", "we have been", "we are being",
]

test "every form of be takes an adjective and a noun" {
  start = each(forms_of_be)
  expect fits("{start} {each("old", "very old", "mother's")} children")
}

const modifiers = ["", "tall", "very", "too", "the", "mother's", "children's", "Ishmael's"]

test "a noun has just the same words before it after be as after love" {
  phrase = "{each(modifiers)} {each(modifiers)} {each(modifiers)} {each(Thing.all).noun}"
  expect fits("we are {phrase}") == fits("we love {phrase}")
}

expect not fits("we do be afraid")

test "each helping verb is followed by just the forms that English allows" {
  (start, allowed) = each(
    (each("we do", "we don't", "she does", "she doesn't", "I did", "I didn't"), "sing"),
    (each("we do not", "she does not", "I did not"), "sing"),
    (each("we can", "she won't", "I must not", "they'll", "we want to"), "sing,be afraid"),
    (each("we have", "she hasn't", "I had not", "they've"), "sung,been afraid"),
    (each("we are", "she isn't", "I was not", "they're"), "sung,singing,being afraid"),
  )
  for end in "sing,sings,sang,sung,singing,be afraid,is afraid,been afraid,being afraid".split(
    ','
  ) {
    expect fits("{start} {end}") == allowed.split(',').has(end)
  }
}

test "being doesn't take another -ing verb" {
  expect fits(each("The boat is being held", "The sea has been holding a boat"))
  expect not fits("The war is being driving a sea")
}

test "no known verb's -ing form follows being, though each follows are and been" {
  (stems, end) = each(
    (vocabulary.intransitive_verbs, ""),
    (vocabulary.transitive_verbs, "the darkness"),
    (vocabulary.linking_verbs, "afraid"),
    (vocabulary.verbs_before_to, "to be afraid"),
  )
  for stem in stems.words() {
    rest = "{inflection.with_ing(stem)} {end}"
    expect fits("we are {rest}") and fits("we have been {rest}")
    expect not fits("we are being {rest}")
  }
}

test "being takes all else that are takes" {
  start = each("we are being", "they're being", "we have been being", "we are being not")
  expect not fits("{start} {each("being afraid", "having children", "gimbling the darkness")}")
  expect fits(
    "{start} {each("afraid", "too tall", "charming", "brought", "under me", "sleeping children")}"
  )
}
