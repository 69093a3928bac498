// The sentence patterns, as a machine that reads one part of speech at a time.
//
//   sentence  = [conjunction] [adverb | preposition phrase] clause, or a command
//   clause    = phrase [of phrase] [frequency] predicate
//   predicate = verb, what that verb needs, [adverb] [preposition phrase]
//   phrase    = pronoun | name | [determiner | owner] [adjective [adjective]] noun
//   owner     = a phrase whose noun ends in 's
//
// A phrase after the verb can go on with "of …", and an object with "that …". Clauses can be
// joined. Any adjective can have "very" before it, and one that completes a verb can have "so" or
// "too". Subjects agree with their verbs, determiners with their nouns, and "a" or "an" with the
// next sound.
//
// A frequency is an adverb such as "never" or "often". No other adverb can follow the subject, so
// "She never folded the nets" fits, and "She gently folded the nets" doesn't. Like "not", it goes
// after a helping verb, as in "She can never sleep", and it can go on either side of "be".

pub type Person = first | third | other                    // I; she or the sea; you, we or they
pub type Number = singular | not_plural | plural | either  // each; this; these; the
pub type Noun = countable | mass | plural
pub type Sound = vowel | consonant

// A verbal adjective is a known verb with -ing, as in "the sleeping town". It's like any other,
// except that it can't complete "being", or "is being sleeping" would fit after all.
pub type Adjective = plain | verbal

pub type Form = base | third | past | am | are | was | be | participle | gerund

// What has to follow a verb. An adjectival is whatever can stand for an adjective after "be".
pub type Complement =
  | nothing               // sleep
  | object                // hold the sea
  | quality               // seem cold
  | be_adjectival_or_ing  // be cold, in the sea or broken, and also be sleeping
  | be_adjectival         // being cold, in the sea or broken, but never "being sleeping"
  | be_noun               // be a stone, or being old men
  | infinitive            // can sleep, or can be cold
  | deed                  // do sleep, but never "do be"
  | participle            // have slept
  | to_infinitive         // want to sleep

pub type Part =
  | article(Sound)
  | determiner(Number)
  | adjective(Adjective)
  | very
  | degree  // "So" or "too", before an adjective.
  | noun(Noun)
  | owner(Noun)  // A noun with 's. It can also stand for an adjective, as in "a children's book".
  | name
  | subject_pronoun(Person)
  | object_pronoun
  | verb(Form, Complement)
  | contraction(Complement)  // A subject and a verb in one, such as "we'll".
  | adverb
  | frequency  // An adverb that goes before its verb, such as "never".
  | negation
  | preposition
  | of
  | to
  | conjunction
  | subordinator  // A conjunction that needs a clause before it, such as "until".
  | relative

pub fn Part.description(self) -> Str {
  match self {
    :article(_) | :determiner(_) | :owner(_) => "a word that needs a noun"
    :adjective(_) => "an adjective"
    :noun(_) | :name => "a noun"
    :subject_pronoun(_) | :object_pronoun | :relative => "a pronoun"
    :verb(_, _) | :contraction(_) => "a verb"
    :adverb | :very | :degree | :frequency | :negation => "an adverb"
    :preposition | :of | :to => "a preposition"
    :conjunction | :subordinator => "a conjunction"
  }
}

// What a noun phrase is for. A source is the phrase after "of".
pub type Role =
  | setting
  | subject
  | subject_source(Person)
  | object
  | object_source
  | place
  | place_source

type Adjectives = Int where 0 <= it <= 2

// A noun phrase that's still waiting for its noun. `sound` is what the next word must begin with.
pub data Phrase {
  role: Role,
  determiner: Number? = none,
  adjectives: Adjectives = 0,
  sound: Sound? = none,
  needs_adjective: Bool = false,
}

// How a sentence that's already whole has ended so far, which decides how it can go on.
pub type Ending = verb | object(Person) | object_pronoun | object_source | modifier | place | closed

pub type State =
  | start
  | joined
  | phrase(Phrase)
  | after_setting
  | after_subject_noun(Person)
  | after_subject(Person)
  | before_verb(Person)
  | after_verb(Complement)
  | after_modifier(Complement)
  | after_degree
  | whole(Ending)

// The state after one more word, or none if no pattern has such a word there.
pub fn State.next(self, part: Part, sound: Sound) -> State? {
  decreases match self {
    :start => 2
    :joined | :after_subject_noun(_) => 1
    else => 0
  }

  match self {
    :start => match part {
      :conjunction => :joined
      :verb(:base | :be, complement) => if is_main(complement) {
        after_verb(complement)
      } else {
        none
      }
      else => State.joined.next(part, sound)
    }
    :joined => match part {
      :preposition => phrase_for(:setting)
      :adverb => :after_setting
      else => State.after_setting.next(part, sound)
    }
    :after_setting => match part {
      :contraction(complement) => after_verb(complement)
      else => Phrase { role: :subject }.next(part, sound)
    }
    :phrase(phrase) => phrase.next(part, sound)
    :after_subject_noun(person) => match part {
      :of => phrase_for(:subject_source(person))
      else => State.after_subject(person).next(part, sound)
    }
    :after_subject(person) => match part {
      :frequency => :before_verb(person)
      :verb(form, complement) if agrees(form, person) => after_verb(complement)
      else => none
    }
    :before_verb(person) => match part {
      :verb(form, complement) if agrees(form, person) and is_main(complement) =>
        after_verb(complement)
      else => none
    }
    :after_verb(complement) => match part {
      :negation | :frequency if is_auxiliary(complement) => :after_modifier(complement)
      else => begin_complement(complement, part, sound)
    }
    :after_modifier(complement) => begin_complement(complement, part, sound)
    :after_degree => if part is :adjective(_) { :whole(:modifier) } else { none }
    :whole(ending) => go_on(ending, part)
  }
}

table agrees(form: Form, person: Person) -> Bool {
  :past  | _                => true
  :base  | :first or :other => true
  :third | :third           => true
  :am    | :first           => true
  :are   | :other           => true
  :was   | :first or :third => true
  _      | _                => false
}

fn is_auxiliary(complement: Complement) -> Bool {
  complement is :be_adjectival_or_ing | :be_adjectival | :be_noun | :infinitive | :deed
    | :participle
}

// Whether a verb with this complement carries meaning of its own, unlike "can" or "have".
fn is_main(complement: Complement) -> Bool { complement is not :infinitive | :deed | :participle }

fn phrase_for(role: Role) -> State { :phrase(Phrase { role }) }

fn after_verb(complement: Complement) -> State {
  match complement {
    :nothing => :whole(:verb)
    :object => phrase_for(:object)
    else => :after_verb(complement)
  }
}

fn begin_complement(complement: Complement, part: Part, sound: Sound) -> State? {
  match (complement, part) {
    (:quality | :be_adjectival_or_ing | :be_adjectival, :adjective(:plain) | :owner(_)) =>
      :whole(:modifier)
    (:quality | :be_adjectival_or_ing, :adjective(:verbal)) => :whole(:modifier)
    (:quality | :be_adjectival_or_ing | :be_adjectival, :very | :degree) => :after_degree
    (:be_adjectival_or_ing | :be_adjectival, :preposition) => phrase_for(:place)
    (:be_adjectival_or_ing | :be_adjectival, :verb(:participle, :object)) => :whole(:verb)
    (:be_adjectival_or_ing, :verb(:gerund, next)) if is_main(next) => after_verb(next)
    (:be_noun, _) => Phrase { role: :object }.next(part, sound)
    (:infinitive, :verb(:base | :be, next)) if is_main(next) => after_verb(next)
    (:deed, :verb(:base, next)) if is_main(next) => after_verb(next)
    (:participle, :verb(:participle, next)) if is_main(next) => after_verb(next)
    (:to_infinitive, :to) => :after_modifier(:infinitive)
    else => none
  }
}

fn go_on(ending: Ending, part: Part) -> State? {
  match (ending, part) {
    (_, :conjunction | :subordinator) => :joined
    (:verb | :object(_) | :object_pronoun | :object_source, :adverb) => :whole(:modifier)
    (:verb | :object(_) | :object_pronoun | :modifier, :preposition) => phrase_for(:place)
    (:verb, :to) => phrase_for(:place)
    (:object(_), :of) => phrase_for(:object_source)
    (:place, :of) => phrase_for(:place_source)
    (:object(person), :relative) => :after_subject(person)
    else => none
  }
}

fn Phrase.next(self, part: Part, sound: Sound) -> State? {
  if @sound is some(needed) and needed != sound { return none }
  if @needs_adjective and part is not :adjective(_) { return none }
  is_empty = @determiner is none and @adjectives == 0
  match part {
    :article(next) if is_empty =>
      :phrase(Phrase { role: @role, determiner: :singular, sound: next })
    :determiner(number) if is_empty => :phrase(Phrase { role: @role, determiner: number })
    // The words so far go with the owner, which then stands where "her" could.
    :owner(noun) if goes_with(@determiner, noun) =>
      :phrase(Phrase { role: @role, determiner: :either })
    :adjective(_) | :owner(_) if @adjectives < 2 =>
      :phrase(Phrase { ..self, adjectives: @adjectives + 1, sound: none, needs_adjective: false })
    :very if @adjectives < 2 => :phrase(Phrase { ..self, sound: none, needs_adjective: true })
    :noun(noun) if goes_with(@determiner, noun) => {
      @role.after_noun(if noun == :plural { :other } else { :third })
    }
    :name if is_empty => if @role == :subject {
      :after_subject(:third)
    } else {
      @role.after_pronoun()
    }
    :subject_pronoun(person) if is_empty and @role == :subject => :after_subject(person)
    :object_pronoun if is_empty and @role != :subject => @role.after_pronoun()
    else => none
  }
}

fn goes_with(determiner: Number?, noun: Noun) -> Bool {
  number = determiner else return noun != :countable
  match number {
    :singular => noun == :countable
    :not_plural => noun != :plural
    :plural => noun == :plural
    :either => true
  }
}

fn Role.after_noun(self, person: Person) -> State {
  match self {
    :subject => :after_subject_noun(person)
    :object => :whole(:object(person))
    :place => :whole(:place)
    :setting => :after_setting
    :subject_source(subject) => :after_subject(subject)
    :object_source => :whole(:object_source)
    :place_source => :whole(:closed)
  }
}

// Unlike a noun, a pronoun or a name can't go on with "of" or "that".
fn Role.after_pronoun(self) -> State {
  match self {
    :object => :whole(:object_pronoun)
    :place => :whole(:closed)
    else => @after_noun(:third)
  }
}
