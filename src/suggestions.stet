// Offers several poems that differ in mood and spacing.
import random
import ./marks { Mark, honors, is_honored }
import ./moods { Feel, Mood }
import ./page { Page }
import ./search { Pick }
import ./tagger { Tagged }
import ./taste { Spacing, Taste }

// A poem on offer. `words` are positions on the page, and `line_sizes` says how many of them go on
// each line. An empty line separates sentences. The mood and the spacing are the ones that it
// turned out to have.
pub data Offer { words: List<Size>, line_sizes: List<Size>, mood: Mood?, spacing: Spacing }

pub fn Offer.lines(self) -> List<List<Size>> {
  var lines = List<List<Size>>(), rest = @words[..]
  for size in @line_sizes {
    lines.push(rest[..size].list())
    rest = rest[size..]
  }

  lines
}

// The page as the partner reads it.
pub type Reading { pub readonly words: List<Tagged>, feels: List<Feel> }

pub fn Reading.new(page: Page) -> Reading {
  words = tagger.tag(page)
  Reading { words, feels: words.map(word => moods.feel_of(word)) }
}

// Each word's cost varies by less than this, so that asking again finds other poems.
const whim = 7
const reuse_cost = 12
const long_subject = 3

// One poem for each spacing, or fewer if the marks leave little choice. There are none if no
// pattern fits. The same `seed` gives the same poems.
pub fn Reading.suggest(self, marks: [Mark], seed: Int) -> List<Offer> {
  claim every offer in result { honors(offer.words, marks) }

  var rng = random.new(seed), offers = List<Offer>()
  var biases = marks.map(_ => rng.below(whim) - whim / 2)
  for spacing in Spacing.all {
    unused = Mood.all.filter(mood => offers.all(offer => offer.mood != mood))
    drafts = unused.filter_map(mood => @draft(marks, biases, mood, spacing))
    best = drafts.filter(draft => offers.all(offer => offer.words != draft.words)).max_by(draft => {
      (unused.any(mood => draft.mood == mood), draft.spacing == spacing, @mood_strength(draft))
    }) else continue

    // The search gets as near as it can, and this decides whether that's near enough.
    if not is_honored(best.words, marks) { break }
    for word in best.words {
      if @words[word].guesses[0].part is not :determiner(_) | :article(_) {
        biases[word] += reuse_cost
      }
    }

    offers.push(best)
  }

  offers
}

fn Reading.draft(self, marks: [Mark], biases: [Int], mood: Mood, spacing: Spacing) -> Offer? {
  word_costs = List.filled_by(marks.size, word => @feels[word].cost_in(mood) + biases[word])
  path = try search.best_path(@words, marks, Taste { word_costs, spacing, sentences: 2 })
  words = path.map(pick => pick.word)
  Offer {
    words,
    line_sizes: line_sizes(path),
    mood: moods.prevailing(words.map(word => @feels[word]), mood),
    spacing: spacing_of(words),
  }
}

// The share of a poem's words that have its mood, in percent.
fn Reading.mood_strength(self, offer: Offer) -> Int {
  mood = offer.mood else return 0
  100 * offer.words.count(word => @feels[word].mood == mood) / offer.words.size
}

// Goes by the average gap. A wide one counts for no more than the search counts it, so that one
// leap between kept words doesn't make a poem scattered.
fn spacing_of(words: [Size]) -> Spacing {
  var skipped = 0
  for at in 1..words.size {
    skipped += min(words[at] - words[at - 1] - 1, taste.wide_gap)
  }

  gaps = words.size - 1
  if 2 * skipped <= 5 * gaps {
    :close
  } else if 2 * skipped <= 11 * gaps {
    :loose
  } else {
    :scattered
  }
}

fn line_sizes(path: [Pick]) -> List<Size> {
  var sizes = List<Size>()
  for at, pick in path {
    if at > 0 and pick.before is :start { sizes.push(0) }
    if edit sizes.last() is some(size) and not starts_line(pick, size) {
      size += 1
    } else {
      sizes.push(1)
    }
  }

  sizes
}

// A line breaks where a reader would breathe.
fn starts_line(pick: Pick, line_size: Size) -> Bool {
  match pick.before {
    :start => true
    :whole(_) => pick.part is not :of | :adverb
    :after_setting => line_size > 1
    :after_subject(_) | :after_subject_noun(_) => line_size >= long_subject and pick.part != :of
    else => false
  }
}
