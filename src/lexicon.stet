// The words that the partner knows, and the parts of speech that each can be.
import ./grammar { Complement, Part }
import ./inflection
import ./vocabulary

// `stem` is the same for all of a word's forms, such as "hold" for "held".
pub data Entry { stem: Text, part: Part }

const lexicon: Map<Text, List<Entry>> = index(small_words() + content_words())

// The likelier entries come first. There are none for an unknown word.
pub fn look_up(spelling: Str) -> List<Entry> { lexicon.get(spelling) else [] }

fn index(forms: [(Text, Entry)]) -> Map<Text, List<Entry>> {
  var by_spelling = Map<Text, List<Entry>>()
  for (spelling, entry) in forms { by_spelling.get_or_insert(spelling, []).push_unique(entry) }
  by_spelling
}

fn uninflected(part: Part, words: Str) -> List<(Text, Entry)> {
  words.words().map(word => (Text(word), Entry { stem: word, part }))
}

fn content_words() -> List<(Text, Entry)> {
  plurals = vocabulary.countable_nouns.words().map(stem => {
    (inflection.plural(stem), Entry { stem, part: :noun(:plural) })
  })

  verbal_adjectives = vocabulary.intransitive_verbs.words().map(stem => {
    (inflection.with_ing(stem), Entry { stem, part: :adjective(:verbal) })
  })

  uninflected(:adjective(:plain), vocabulary.adjectives)
    + uninflected(:noun(:countable), vocabulary.countable_nouns)
    + uninflected(:noun(:mass), vocabulary.mass_nouns)
    + plurals
    + conjugated(:object, vocabulary.transitive_verbs)
    + conjugated(:nothing, vocabulary.intransitive_verbs)
    + conjugated(:quality, vocabulary.linking_verbs)
    + conjugated(:to_infinitive, vocabulary.verbs_before_to)
    + verbal_adjectives
}

fn conjugated(complement: Complement, stems: Str) -> List<(Text, Entry)> {
  stems.words().list().flat_map(stem => {
    inflection.verb_forms(stem)
      .map(((form, text)) => (text, Entry { stem, part: :verb(form, complement) }))
  })
}

// The closed classes, which hold a sentence together.
fn small_words() -> List<(Text, Entry)> {
  groups: List<(Part, Str)> = [
    (:article(:consonant), "a"),
    (:article(:vowel), "an"),
    (:determiner(:either), "the my your his her its our their no some any thy"),
    (:determiner(:not_plural), "this that"),
    (:determiner(:singular), "each every another one either"),
    (:determiner(:plural), "these those many few several both all two three four five six seven"),
    (:determiner(:plural), "eight nine ten eleven twelve twenty thirty forty fifty"),
    (:subject_pronoun(:first), "i"),
    (:subject_pronoun(:third), "he she it"),
    (:subject_pronoun(:other), "we you they"),
    (:object_pronoun, "me you him her it us them thee myself yourself himself herself itself"),
    (:object_pronoun, "ourselves themselves mine yours hers ours theirs"),
    (:name, "nobody somebody everybody anybody someone everyone anyone nothing something"),
    (:name, "everything anything none"),
    (:verb(:base, :participle), "have haven't"),
    (:verb(:third, :participle), "has hasn't"),
    (:verb(:past, :participle), "had hadn't"),
    (:verb(:base, :object), "have"),
    (:verb(:third, :object), "has"),
    (:verb(:past, :object), "had"),
    (:verb(:gerund, :object), "having"),
    (:verb(:base, :deed), "do don't"),
    (:verb(:third, :deed), "does doesn't"),
    (:verb(:past, :deed), "did didn't"),
    (:verb(:past, :infinitive), "can could may might must shall should will would cannot"),
    (:verb(:past, :infinitive), "can't couldn't mustn't shan't shouldn't won't wouldn't"),
    (:contraction(:infinitive), "i'll you'll he'll she'll it'll we'll they'll let's"),
    (:contraction(:infinitive), "i'd you'd he'd she'd we'd they'd"),
    (:contraction(:participle), "i've you've we've they've i'd you'd he'd she'd we'd they'd"),
    (:negation, "not"),
    (:frequency, "never always often sometimes still only almost also just already ever even"),
    (:frequency, "seldom rarely nearly hardly scarcely merely"),
    (:preposition, "in on at by for from with without within into onto upon under over above"),
    (:preposition, "below beneath behind beside between beyond among amid across along around"),
    (:preposition, "against through throughout toward towards near like after before during"),
    (:preposition, "inside outside about past underneath despite"),
    (:adverb, "again away here there now then once twice soon today tonight tomorrow yesterday"),
    (:adverb, "forever together apart everywhere nowhere somewhere elsewhere anyway sometimes"),
    (:adverb, "down up out off back forward onward upward downward ashore abroad afar aloud"),
    (:adverb, "perhaps maybe too well far later instead indeed thus however"),
    (:of, "of"),
    (:to, "to"),
    (:conjunction, "and but or yet so"),
    (:subordinator, "when while where because until till if as although though unless since"),
    (:subordinator, "whenever wherever before after"),
    (:relative, "that which who"),
    (:very, "very"),
    (:degree, "so too"),
  ]

  // "Be" has two readings, since "old" can end "they are old", or lead on to "men".
  be = forms_of_be(:be_adjectival_or_ing, after_being: :be_adjectival)
    + forms_of_be(:be_noun, after_being: :be_noun)
  (be + groups).flat_map(((part, words)) => uninflected(part, words))
}

// "Being" has a complement of its own, since no -ing verb can follow it.
fn forms_of_be(complement: Complement, after_being: Complement) -> List<(Part, Str)> {
  [
    (:verb(:be, complement), "be"),
    (:verb(:am, complement), "am"),
    (:verb(:third, complement), "is isn't"),
    (:verb(:are, complement), "are were aren't weren't"),
    (:verb(:was, complement), "was wasn't"),
    (:verb(:participle, complement), "been"),
    (:verb(:gerund, after_being), "being"),
    (:contraction(complement), "i'm you're he's she's it's we're they're that's there's"),
  ]
}

// Small words that no pattern has a place for. They're listed so as not to be guessed to be nouns.
pub const unplaceable: Set<Text> = Set.of(
  """
    what why how whom whose whether whatever whoever whichever than nor neither quite rather
    more most less least much such else enough ago per via etc oh ah alas yes thou ye
    """.words()
    .map(word => Text(word))
)

expect look_up("her").map(entry => entry.part) == [:determiner(:either), :object_pronoun]
expect look_up("zugzwang").is_empty()
expect look_up("held").all(entry => entry.stem == "hold")
expect look_up("leaves").map(entry => entry.stem) == ["leaf", "leave", "leave"]

test "every irregular form belongs to a listed word" {
  for entry in "{vocabulary.irregular_verbs} {vocabulary.irregular_plurals}".words() {
    expect entry.split('/').all(form => not look_up(form).is_empty())
  }
}
