// What makes one path a better poem than another. Everything is a cost, so lower is better.
import ./grammar { Part, Phrase, State }
import ./tagger { Guess }

// How far apart a poem's words stand on the page.
pub type Spacing = close | loose | scattered

// `word_costs` has an entry for each word of the page, which is negative for a word worth having.
// `sentences` is how many the poem should have.
pub data Taste {
  word_costs: List<Int>,
  spacing: Spacing,
  sentences: Size,
  insists_on_spacing: Bool = false,
}

// Gaps of this many words or more all cost the same.
pub const wide_gap = 12

// How many words back a repeat is noticed.
pub const repeat_reach = 12

const doubt_cost = 25
const missing_sentence_cost = 22
const extra_word_cost = 10
const insistence = 4

// The cost of skipping `gap` words, with the grammar in `state`.
pub fn Taste.gap_cost(self, gap: Int, state: State) -> Int {
  // No gap is so welcome that it pays for a word past the poem's last sentence.
  claim if gap >= 0 { result + extra_word_cost > 0 }

  counted = min(gap, wide_gap)

  // A noun makes the most sense with the words that it came with, whatever the spacing.
  is_natural = gap == 0
    and state is :phrase(phrase)
    and (phrase.determiner is not none or phrase.adjectives > 0)
  usual = if is_natural { 0 } else { spacing_cost(@spacing, counted) }
  if @insists_on_spacing { usual + insistence * straying(@spacing, counted) } else { usual }
}

// How far a gap pulls the poem's average away from this spacing. One that pulls toward it is
// negative, so that a poem can make up for a leap between kept words.
fn straying(spacing: Spacing, gap: Int) -> Int {
  match spacing {
    :close => gap - 2
    :loose => (gap - 4).abs() - 2
    :scattered => max(6 - gap, 0)
  }
}

// Even a close poem pays for taking the very next word, since copying the prose erases nothing.
table spacing_cost(spacing: Spacing, gap: Int) -> Int {
  :close     | 0      => 2
  :close     | 1..=3  => 0
  :close     | 4..=7  => 9
  :close     | _      => 20
  :loose     | 0..=2  => 4
  :loose     | 3..=8  => 0
  :loose     | 9..=11 => 5
  :loose     | _      => 14
  :scattered | 0..=5  => 8
  :scattered | 6..=11 => 4
  :scattered | _      => 1
}

// The cost of reading a word as `guess`, in the poem's sentence number `sentence`.
pub fn Taste.step_cost(self, word: Size, guess: Guess, before: State, sentence: Size) -> Int {
  cost = @word_costs[word]
    + pattern_cost(before, guess.part)
    + if guess.is_doubtful { doubt_cost } else { 0 }

  // Past the poem's sentences even a pretty word is a loss, so only a kept one draws it on.
  if sentence > @sentences { max(cost, 0) + extra_word_cost } else { cost }
}

pub fn Taste.ending_cost(self, sentences: Size) -> Int {
  max(@sentences - sentences, 0) * missing_sentence_cost
}

// Plain statements make sense more often than ornate ones, when the words are found by chance.
table pattern_cost(before: State, part: Part) -> Int {
  :start                                | :verb(_, _)                   => 16
  :start or :joined                     | :adverb or :preposition       => 10
  :start                                | :conjunction                  => 10
  :phrase(Phrase { adjectives: 1, .. }) | :adjective(_) or :owner(_)    => 20
  :phrase(_)                            | :adjective(_) or :owner(_)    => 8
  :after_verb(:be_noun)                 | :adjective(_) or :owner(_)    => 8
  :after_modifier(:be_noun)             | :adjective(_) or :owner(_)    => 8
  :whole(:verb)                         | :adverb                       => 7
  :whole(_)                             | :adverb                       => 20
  _                                     | :adverb or :frequency or :of  => 7
  _                                     | :very or :degree              => 12
  _                                     | :relative                     => 25
  _                                     | :negation                     => 4
  _                                     | :verb(_, :infinitive)         => 4
  _                                     | :verb(_, :deed)               => 4
  _                                     | :verb(_, :participle)         => 4
  _                                     | :verb(_, :object)             => 6
  _                                     | :preposition or :to           => 7
  _                                     | :article(_) or :determiner(_) => -4
  _                                     | :subject_pronoun(_)           => -5
  _                                     | :subordinator                 => 4
  _                                     | _                             => 1
}

// "The" looks wrong in the middle of a sentence.
pub fn capital_cost(before: State, part: Part) -> Int {
  if before is :start or part is :name | :subject_pronoun(:first) { 0 } else { 8 }
}

pub fn repeat_cost(part: Part) -> Int {
  if part is :determiner(_) | :article(_) { 3 } else { 30 }
}
