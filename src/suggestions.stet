// Offers several poems that differ in mood and spacing.
import random
import ./marks { Mark, honors, is_honored }
import ./moods { Feel, Mood }
import ./page { Page }
import ./search { Pick }
import ./tagger { Tagged }
import ./taste { Spacing, Taste }

// A poem on offer. `words` are positions on the page, and `line_sizes` says how many of them go on
// each line. An empty line separates sentences. The mood and the spacing are the ones that it
// turned out to have.
pub data Offer { words: List<Size>, line_sizes: List<Size>, mood: Mood?, spacing: Spacing }

pub fn Offer.lines(self) -> List<List<Size>> {
  var lines = List<List<Size>>(), rest = @words[..]
  for size in @line_sizes {
    lines.push(rest[..size].list())
    rest = rest[size..]
  }

  lines
}

// There are at most three, and no two have the same words, or the same mood and spacing.
pub spec fn are_varied(offers: [Offer]) -> Bool {
  offers.size <= 3 and every at, one in offers {
    every other in offers[..at] {
      one.words != other.words and (one.mood != other.mood or one.spacing != other.spacing)
    }
  }
}

fn Offer.is_like(self, other: Offer) -> Bool {
  @words == other.words or (@mood == other.mood and @spacing == other.spacing)
}

// The page as the partner reads it.
pub type Reading { pub readonly words: List<Tagged>, pub readonly feels: List<Feel> }

pub fn Reading.new(page: Page) -> Reading {
  words = tagger.tag(page)
  Reading { words, feels: words.map(word => moods.feel_of(word)) }
}

// Each word's cost varies by less than this, so that asking again finds other poems.
const whim = 7
const reuse_cost = 12
const long_subject = 3
const most_offers = 3

// Up to one poem for each spacing, and none if no pattern fits. Any `earlier` offers that still
// suit the marks stay, so that a poem doesn't slip away from a writer who's working toward it.
// The same `seed` gives the same poems.
pub fn Reading.suggest(self, marks: [Mark], seed: Int, earlier: [Offer] = []) -> List<Offer> {
  claim every offer in result { honors(offer.words, marks) }
  claim every offer in earlier {
    if honors(offer.words, marks) { result.has(offer) }
  }

  claim if are_varied(earlier) { are_varied(result) }

  var offers = earlier.filter(offer => is_honored(offer.words, marks))
  for spacing in Spacing.all {
    if offers.size >= most_offers or offers.any(offer => offer.spacing == spacing) { continue }
    offer = @unlike(offers, marks, spacing, seed) else continue

    // The search gets as near as it can, and this decides whether that's near enough.
    if not is_honored(offer.words, marks) { break }
    offers.push(offer)
  }

  offers
}

// A poem that aims for this spacing, with a mood and words that the other offers don't have.
fn Reading.unlike(self, others: [Offer], marks: [Mark], spacing: Spacing, seed: Int) -> Offer? {
  var rng = random.new(seed)
  var biases = marks.map(_ => rng.below(whim) - whim / 2)
  for word in others.flat_map(other => other.words) {
    if @words[word].guesses[0].part is not :determiner(_) | :article(_) {
      biases[word] += reuse_cost
    }
  }

  unused = Mood.all.filter(mood => others.all(other => other.mood != mood))
  drafts = unused.filter_map(mood => @draft(marks, biases, mood, spacing))
  drafts.filter(draft => not others.any(other => draft.is_like(other))).max_by(draft => {
    (unused.any(mood => draft.mood == mood), draft.spacing == spacing, @mood_strength(draft))
  })
}

fn Reading.draft(self, marks: [Mark], biases: [Int], mood: Mood, spacing: Spacing) -> Offer? {
  word_costs = List.filled_by(marks.size, word => @feels[word].cost_in(mood) + biases[word])
  path = try search.best_path(@words, marks, Taste { word_costs, spacing, sentences: 2 })
  words = path.map(pick => pick.word)
  Offer {
    words,
    line_sizes: line_sizes(path),
    mood: moods.prevailing(words.map(word => @feels[word]), mood),
    spacing: spacing_of(words),
  }
}

// The share of a poem's words that have its mood, in percent.
fn Reading.mood_strength(self, offer: Offer) -> Int {
  mood = offer.mood else return 0
  100 * offer.words.count(word => @feels[word].mood == mood) / offer.words.size
}

// Goes by the average gap. A wide one counts for no more than the search counts it, so that one
// leap between kept words doesn't make a poem scattered.
fn spacing_of(words: [Size]) -> Spacing {
  var skipped = 0
  for at in 1..words.size {
    skipped += min(words[at] - words[at - 1] - 1, taste.wide_gap)
  }

  gaps = words.size - 1
  if 2 * skipped <= 5 * gaps {
    :close
  } else if 2 * skipped <= 11 * gaps {
    :loose
  } else {
    :scattered
  }
}

fn line_sizes(path: [Pick]) -> List<Size> {
  var sizes = List<Size>()
  for at, pick in path {
    if at > 0 and pick.before is :start { sizes.push(0) }
    if edit sizes.last() is some(size) and not starts_line(pick, size) {
      size += 1
    } else {
      sizes.push(1)
    }
  }

  sizes
}

// A line breaks where a reader would breathe.
fn starts_line(pick: Pick, line_size: Size) -> Bool {
  match pick.before {
    :start => true
    :whole(_) => pick.part is not :of | :adverb
    :after_setting => line_size > 1
    :after_subject(_) | :after_subject_noun(_) => line_size >= long_subject and pick.part != :of
    else => false
  }
}
