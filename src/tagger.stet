// Guesses each word's part of speech, from the lexicon, its ending and its neighbors.
import ./articles { Articles }
import ./clues { follows_directly, has_capital_then_small }
import ./grammar { Part, Sound }
import ./lexicon { Entry }
import ./page { Page }
import ./proper_names { ProperNames }
import ./spelling { spelling_of }

// A word is `doubtful` as a part of speech that it can be, but doesn't seem to be on this page.
pub data Guess { part: Part, stem: Text, is_doubtful: Bool }

// The likeliest guess comes first. A word that no pattern has a place for has none.
pub data Tagged {
  spelling: Text,
  guesses: List<Guess>,
  sound: Sound,
  is_known: Bool,
  has_capital_then_small: Bool,
}

// The broad kinds of word that neighbors can tell apart.
type Kind = thing | quality | action | other

// What's next to a word, where no punctuation comes between.
data Neighbors { before: Part?, after: Part? }

pub fn tag(page: Page) -> List<Tagged> {
  spellings = page.words.map(word => spelling_of(word.text))
  proper_names = ProperNames.new(page, spellings)
  options = List.filled_by(spellings.size, index => {
    entries_for(page.words[index].text, spellings[index], proper_names)
  })

  articles = Articles.new(page, spellings)
  var tagged = List<Tagged>()
  for index, entries in options {
    before = if follows_directly(page, index) {
      tagged[index - 1].guesses.first()?.part
    } else {
      none
    }

    after = if follows_directly(page, index + 1) { options[index + 1].first()?.part } else { none }
    tagged.push(Tagged {
      spelling: spellings[index],
      guesses: ranked(entries, Neighbors { before, after }),
      sound: articles.sound_of(spellings[index]),
      is_known: not lexicon.look_up(spellings[index]).is_empty(),
      has_capital_then_small: has_capital_then_small(page.words[index].text),
    })
  }

  tagged
}

// A known word or an owner is never read as a proper name.
fn entries_for(text: Str, spelling: Str, proper_names: ProperNames) -> List<Entry> {
  known = lexicon.look_up(spelling)
  if not known.is_empty() or lexicon.unplaceable.has(spelling) { return known }

  parts: List<Part> = if spelling.strip_suffix("'s") is some(noun) {
    if has_capital_then_small(text) {
      [Part.determiner(:either)] + as_owner(noun)
    } else {
      as_owner(noun)
    }
  } else if proper_names.has(text, spelling) {
    [:name]
  } else {
    by_ending(spelling)
  }

  parts.map(part => Entry { stem: spelling, part })
}

// The ways to read this word with 's after it. One that isn't known as a noun is taken as counted.
fn as_owner(spelling: Str) -> List<Part> {
  owners = lexicon.look_up(spelling).filter_map(entry => {
    if entry.part is :noun(noun) { Part.owner(noun) } else { none }
  })

  if owners.is_empty() { [:owner(:countable)] } else { owners }
}

fn by_ending(spelling: Str) -> List<Part> {
  if spelling.bytes.all(byte => byte.is_digit() or ",.:".has(byte)) {
    [:determiner(if spelling == "1" { :singular } else { :plural })]
  } else if spelling.ends_with(".") {
    [:noun(:countable), :adjective(:plain)]
  } else if ends_in(spelling, "ly") {
    [:adverb]
  } else if ends_in(spelling, "ness ity ism ance ence ancy ency hood dom") {
    [:noun(:mass)]
  } else if ends_in(spelling, "tion sion ment ship ure ist") {
    [:noun(:countable)]
  } else if ends_in(spelling, "ous ful less ive able ible ical ic est") {
    [:adjective(:plain)]
  } else if ends_in(spelling, "ing") {
    [:verb(:gerund, :nothing), :verb(:gerund, :object), :adjective(:plain)]
  } else if ends_in(spelling, "ed") {
    [:verb(:past, :object), :verb(:past, :nothing), :verb(:participle, :object), :adjective(:plain)]
  } else if ends_in(spelling, "s") and not ends_in(spelling, "ss us is") {
    [:noun(:plural), :verb(:third, :object), :verb(:third, :nothing)]
  } else if ends_in(spelling, "al ant ary") or spelling.has('-') {
    [:adjective(:plain), :noun(:countable)]
  } else if ends_in(spelling, "ent ish") {
    [:adjective(:plain), :noun(:countable), :verb(:base, :object)]
  } else {
    [:noun(:countable), :adjective(:plain), :verb(:base, :object), :verb(:base, :nothing)]
  }
}

fn ends_in(spelling: Str, endings: Str) -> Bool {
  endings.words().any(ending => spelling.size > ending.size + 1 and spelling.ends_with(ending))
}

fn kind_of(part: Part) -> Kind {
  match part {
    :noun(_) | :name => :thing
    :adjective(_) => :quality
    :verb(_, _) => :action
    else => :other
  }
}

// Puts first the kind of word that suits the neighbors best. Ties go to the earlier entry.
fn ranked(entries: [Entry], neighbors: Neighbors) -> List<Guess> {
  sorted = entries.sorted_by(entry => -suitability(kind_of(entry.part), neighbors))
  sorted.map(entry => {
    kind = kind_of(entry.part)
    is_doubtful = kind != :other and kind != kind_of(sorted[0].part)
    Guess { part: entry.part, stem: entry.stem, is_doubtful }
  })
}

fn suitability(kind: Kind, neighbors: Neighbors) -> Int {
  (neighbors.before.map(part => suits_after(part, kind)) else 0)
    + (neighbors.after.map(part => suits_before(part, kind)) else 0)
}

table suits_after(before: Part, kind: Kind) -> Int {
  :article(_) or :determiner(_) or :owner(_) or :of | :action               => -4
  :article(_) or :determiner(_) or :owner(_) or :of | :thing                => 1
  :adjective(_)                  | :action                                  => -4
  :adjective(_)                  | :thing                                   => 1
  :preposition                   | :thing                                   => 2
  :subject_pronoun(_) or :verb(_, :infinitive) or :verb(_, :deed) | :action => 4
  :verb(_, :participle) or :frequency or :negation or :to | :action         => 2
  :noun(_) or :name or :relative | :action                                  => 1
  :verb(_, :quality | :be_adjectival | :be_adjectival_or_ing) or :very | :quality => 2
  _                              | _                                        => 0
}

table suits_before(after: Part, kind: Kind) -> Int {
  :noun(_) or :owner(_) or :adjective(_) | :quality          => 2
  :article(_) or :determiner(_) or :object_pronoun | :action => 2
  :subject_pronoun(:third)               | :action           => 1
  :of or :verb(_, _)                     | :thing            => 2
  _                                      | _                 => 0
}
