// Guesses each word's part of speech, from the lexicon, its ending and its neighbors.
import unicode
import ./grammar { Part, Sound }
import ./lexicon { Entry }
import ./page { Page }
import ./spelling { spelling_of }

// A word is `doubtful` as a part of speech that it can be, but doesn't seem to be on this page.
pub data Guess { part: Part, stem: Text, is_doubtful: Bool }

// The likeliest guess comes first. A word that no pattern has a place for has none.
pub data Tagged {
  spelling: Text,
  guesses: List<Guess>,
  sound: Sound,
  is_known: Bool,
  is_capitalized: Bool,
}

// The broad kinds of word that neighbors can tell apart.
type Kind = thing | quality | action | other

// What's next to a word, where no punctuation comes between.
data Neighbors { before: Part?, after: Part? }

pub fn tag(page: Page) -> List<Tagged> {
  spellings = page.words.map(word => spelling_of(word.text))
  names = capitalized_in_mid_sentence(page, spellings)
  options = List.filled_by(spellings.size, index => {
    entries_for(page.words[index].text, spellings[index], names)
  })

  sounds = sounds_on_page(page, spellings)
  var tagged = List<Tagged>()
  for index, entries in options {
    before = if runs_on(page, index) { tagged[index - 1].guesses.first()?.part } else { none }
    after = if runs_on(page, index + 1) { options[index + 1].first()?.part } else { none }
    tagged.push(Tagged {
      spelling: spellings[index],
      guesses: ranked(entries, Neighbors { before, after }),
      sound: sounds.get(spellings[index]) else first_sound(spellings[index]),
      is_known: not lexicon.look_up(spellings[index]).is_empty(),
      is_capitalized: is_capitalized(page.words[index].text),
    })
  }

  tagged
}

// Whether there's a word at `index` that follows another with only spaces between.
fn runs_on(page: Page, index: Size) -> Bool {
  0 < index < page.words.size and page.words[index].gap.is_blank()
}

const titles: List<Text> = ["mr", "mrs", "ms", "dr"]

fn opens_sentence(page: Page, index: Size) -> Bool {
  if index == 0 { return true }
  (before, gap) = (page.words[index - 1].text, page.words[index].gap)
  is_after_title = has_capital(before) and titles.has(spelling_of(before))
  marks = if is_after_title { gap.trim_prefix(".") } else { gap }
  marks.chars.any(c => c is '.' | '!' | '?' | '"' | '“')
    or before.ends_with(".")  // The last stop of initials can end a sentence.
}

fn capitalized_in_mid_sentence(page: Page, spellings: [Text]) -> Set<Text> {
  var found = Set<Text>()
  for index, word in page.words {
    if is_capitalized(word.text) and not opens_sentence(page, index) { found.add(spellings[index]) }
  }

  found
}

// `word` is the text's spelling. If it's one of `names`, any capital makes it a name, unless it's
// a known word or an owner.
fn entries_for(text: Str, word: Str, names: Set<Text>) -> List<Entry> {
  known = lexicon.look_up(word)
  if not known.is_empty() or lexicon.unplaceable.has(word) { return known }

  parts: List<Part> = if word.strip_suffix("'s") is some(noun) {
    if is_capitalized(text) { [Part.determiner(:either)] + as_owner(noun) } else { as_owner(noun) }
  } else if has_capital(text) and names.has(word) {
    [:name]
  } else {
    by_ending(word)
  }

  parts.map(part => Entry { stem: word, part })
}

// The ways to read this word with 's after it. One that isn't known as a noun is taken as counted.
fn as_owner(word: Str) -> List<Part> {
  owners = lexicon.look_up(word).filter_map(entry => {
    if entry.part is :noun(noun) { Part.owner(noun) } else { none }
  })

  if owners.is_empty() { [:owner(:countable)] } else { owners }
}

fn has_capital(text: Str) -> Bool { text.chars.first() is some(c) and unicode.is_upper(c) }

fn is_capitalized(text: Str) -> Bool { has_capital(text) and text.chars.any(unicode.is_lower) }

fn by_ending(word: Str) -> List<Part> {
  if word.bytes.all(byte => byte.is_digit() or ",.:".has(byte)) {
    [:determiner(if word == "1" { :singular } else { :plural })]
  } else if word.ends_with(".") {
    [:noun(:countable), :adjective(:plain)]
  } else if ends_in(word, "ly") {
    [:adverb]
  } else if ends_in(word, "ness ity ism ance ence ancy ency hood dom") {
    [:noun(:mass)]
  } else if ends_in(word, "tion sion ment ship ure ist") {
    [:noun(:countable)]
  } else if ends_in(word, "ous ful less ive able ible ical ic est") {
    [:adjective(:plain)]
  } else if ends_in(word, "ing") {
    [:verb(:gerund, :nothing), :verb(:gerund, :object), :adjective(:plain)]
  } else if ends_in(word, "ed") {
    [:verb(:past, :object), :verb(:past, :nothing), :verb(:participle, :object), :adjective(:plain)]
  } else if ends_in(word, "s") and not ends_in(word, "ss us is") {
    [:noun(:plural), :verb(:third, :object), :verb(:third, :nothing)]
  } else if ends_in(word, "al ant ary") or word.has('-') {
    [:adjective(:plain), :noun(:countable)]
  } else if ends_in(word, "ent ish") {
    [:adjective(:plain), :noun(:countable), :verb(:base, :object)]
  } else {
    [:noun(:countable), :adjective(:plain), :verb(:base, :object), :verb(:base, :nothing)]
  }
}

fn ends_in(word: Str, endings: Str) -> Bool {
  endings.words().any(ending => word.size > ending.size + 1 and word.ends_with(ending))
}

fn kind_of(part: Part) -> Kind {
  match part {
    :noun(_) | :name => :thing
    :adjective(_) => :quality
    :verb(_, _) => :action
    else => :other
  }
}

// Puts first the kind of word that suits the neighbors best. Ties go to the earlier entry.
fn ranked(entries: [Entry], neighbors: Neighbors) -> List<Guess> {
  sorted = entries.sorted_by(entry => -suitability(kind_of(entry.part), neighbors))
  sorted.map(entry => {
    kind = kind_of(entry.part)
    is_doubtful = kind != :other and kind != kind_of(sorted[0].part)
    Guess { part: entry.part, stem: entry.stem, is_doubtful }
  })
}

fn suitability(kind: Kind, neighbors: Neighbors) -> Int {
  (neighbors.before.map(part => suits_after(part, kind)) else 0)
    + (neighbors.after.map(part => suits_before(part, kind)) else 0)
}

table suits_after(before: Part, kind: Kind) -> Int {
  :article(_) or :determiner(_) or :owner(_) or :of | :action               => -4
  :article(_) or :determiner(_) or :owner(_) or :of | :thing                => 1
  :adjective(_)                  | :action                                  => -4
  :adjective(_)                  | :thing                                   => 1
  :preposition                   | :thing                                   => 2
  :subject_pronoun(_) or :verb(_, :infinitive) or :verb(_, :deed) | :action => 4
  :verb(_, :participle) or :frequency or :negation or :to | :action         => 2
  :noun(_) or :name or :relative | :action                                  => 1
  :verb(_, :quality | :be_adjectival | :be_adjectival_or_ing) or :very | :quality => 2
  _                              | _                                        => 0
}

table suits_before(after: Part, kind: Kind) -> Int {
  :noun(_) or :owner(_) or :adjective(_) | :quality          => 2
  :article(_) or :determiner(_) or :object_pronoun | :action => 2
  :subject_pronoun(:third)               | :action           => 1
  :of or :verb(_, _)                     | :thing            => 2
  _                                      | _                 => 0
}

// For each spelling that stands right after "a" or "an", the sound that the first of those shows.
fn sounds_on_page(page: Page, spellings: [Text]) -> Map<Text, Sound> {
  var sounds = Map<Text, Sound>()
  for index in 1..spellings.size {
    is_right_after = runs_on(page, index) and page.words[index].gap.count("\n") <= 1
    if is_right_after
        and not sounds.has(spellings[index])
        and article_at(page, index - 1, spellings[index - 1]) is some(sound) {
      sounds[spellings[index]] = sound
    }
  }

  sounds
}

// In mid-sentence, a capital "A" is more likely a letter, as in "vitamin A".
fn article_at(page: Page, index: Size, word: Str) -> Sound? {
  match word {
    "an" => :vowel
    "a" if not has_capital(page.words[index].text) or opens_sentence(page, index) => :consonant
    else => none
  }
}

// A guess at the sound that decides between "a" and "an".
fn first_sound(word: Str) -> Sound {
  if "hour honest honor honour heir 8 unin unim".words().any(start => word.starts_with(start)) {
    return :vowel
  }

  if "uni use usu uti ura eu ewe one once".words().any(start => word.starts_with(start)) {
    return :consonant
  }

  // Initials are read by their letters' names, as in "a U.S. army" and "an F.B.I. man".
  vowels = if word.get(1) == '.' { "aefhilmnorsx" } else { "aeiou" }
  if unicode.nfd(word).get(0) is some(letter) and vowels.has(letter) { :vowel } else { :consonant }
}
