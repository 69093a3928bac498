// Offers several poems that differ in mood and spacing.
import random
import ./layout { Setting }
import ./marks { Mark, honors, is_honored }
import ./moods { Feel, Mood }
import ./page { Page }
import ./paths { Pick, has_poem, is_poem }
import ./search
import ./tagger { Tagged }
import ./taste { Spacing, Taste }

// A poem on offer. `words` are positions on the page, and `settings` has one for each of them. A
// sentence begins a stanza. The mood and the spacing are the ones that it turned out to have.
pub data Offer { words: List<Size>, settings: List<Setting>, mood: Mood?, spacing: Spacing }
  where settings.size == words.size

pub fn Offer.lines(self) -> List<List<Size>> { layout.lines(@words, @settings) }

// There are at most three, and no two read the same, or have the same mood and spacing.
pub spec fn are_varied(offers: [Offer], words: [Tagged]) -> Bool {
  offers.size <= 3 and every at, one in offers {
    every other in offers[..at] {
      not read_the_same(one.words, other.words, words)
        and (one.mood != other.mood or one.spacing != other.spacing)
    }
  }
}

// Whether two poems are spelled alike, word for word, wherever they stand on the page.
pub spec fn read_the_same(one: [Size], other: [Size], words: [Tagged]) -> Bool {
  one.size == other.size and every at in 0..one.size {
    words.get(one[at])?.spelling == words.get(other[at])?.spelling
  }
}

fn Offer.is_like(self, other: Offer, words: [Tagged]) -> Bool {
  @reads_like(other, words) or (@mood == other.mood and @spacing == other.spacing)
}

pub fn Offer.reads_like(self, other: Offer, words: [Tagged]) -> Bool {
  claim result == read_the_same(@words, other.words, words)

  @words.map(word => words[word].spelling) == other.words.map(word => words[word].spelling)
}

// The page as the partner reads it.
pub type Reading { pub readonly words: List<Tagged>, pub readonly feels: List<Feel> }

pub fn Reading.new(page: Page) -> Reading {
  words = tagger.tag(page)
  Reading { words, feels: words.map(word => moods.feel_of(word)) }
}

// Each word's cost varies by less than this, so that asking again finds other poems.
const whim = 7
const reuse_cost = 12
const declined_cost = 12
const long_subject = 3
const most_offers = 3

// How hard a mood is pressed for, each time that the searches so far have missed.
const mood_insistences = [16, 48]

// Three poems if it can find them, and none if no pattern fits. Any `earlier` offers that still
// suit the marks stay, so that a poem doesn't slip away from a writer who's working toward it.
// New poems lean away from the words of the `declined` ones. The same `seed` gives the same poems.
pub fn Reading.suggest(
  self,
  marks: [Mark],
  seed: Int,
  earlier: [Offer] = [],
  declined: [Offer] = [],
) -> List<Offer> {
  claim every offer in result { honors(offer.words, marks) }
  claim every offer in earlier {
    if honors(offer.words, marks) { result.has(offer) }
  }

  claim if are_varied(earlier, @words) { are_varied(result, @words) }
  claim every offer in result { earlier.has(offer) or is_poem(offer.words, @words) }
  claim if has_poem(@words, marks) { not result.is_empty() }

  var offers = earlier.filter(offer => is_honored(offer.words, marks)), proposals = List<Offer>()
  for at, spacing in Spacing.all {
    invariant if at > 0 and has_poem(@words, marks) { offers.size + proposals.size > 0 }

    // Stating this keeps the proof quick.
    invariant every proposal in proposals {
      honors(proposal.words, marks) and is_poem(proposal.words, @words)
    }

    if offers.size >= most_offers or offers.any(offer => offer.spacing == spacing) { continue }
    found = @proposals(offers, marks, spacing, @biases(offers, declined, seed))
    if found.is_empty() { break }
    if @most_unlike(offers, found.filter(proposal => proposal.spacing == spacing)) is some(offer) {
      offers.push(offer)
    }

    proposals.append(found)
  }

  // A spacing that couldn't be had leaves its place to a poem that differs in another way.
  while offers.size < most_offers and @most_unlike(offers, proposals) is some(offer) {
    offers.push(offer)
  }

  offers
}

// The proposal that adds the most to these offers, or none if each is like one of them.
fn Reading.most_unlike(self, offers: [Offer], proposals: [Offer]) -> Offer? {
  claim if result is some(best) {
    proposals.has(best) and every offer in offers { not best.is_like(offer, @words) }
  }

  claim if offers.is_empty() and not proposals.is_empty() { result is not none }

  proposals
    .filter(proposal => not offers.any(offer => proposal.is_like(offer, @words)))
    .max_by(proposal => {
      has_new_spacing = offers.all(offer => offer.spacing != proposal.spacing)
      (proposal.has_new_mood(offers), has_new_spacing, @mood_strength(proposal))
    })
}

fn Offer.has_new_mood(self, others: [Offer]) -> Bool { others.all(other => other.mood != @mood) }

// Poems that might be offered. They aim for this spacing, and for a mood and words that the other
// offers don't have. There are none if no pattern fits.
fn Reading.proposals(
  self,
  others: [Offer],
  marks: [Mark],
  spacing: Spacing,
  biases: [Int],
) -> List<Offer> {
  claim every proposal in result {
    honors(proposal.words, marks) and is_poem(proposal.words, @words)
  }

  claim if others.is_empty() and has_poem(@words, marks) { not result.is_empty() }

  aims = @moods_to_try(others, marks)
  var proposals = List<Offer>()
  for aim in aims {
    wanted = Taste { word_costs: @word_costs(aim, biases), spacing, sentences: 2 }
    proposals.push(@propose(marks, wanted) else return [])
  }

  // Insisting makes for stiffer poems and takes more searches, so it stops as soon as one will do.
  for insistence in mood_insistences {
    for aim in aims {
      if proposals.any(proposal => proposal.spacing == spacing and proposal.has_new_mood(others)) {
        break
      }

      word_costs = @insistent_costs(aim, insistence, biases, others)
      wanted = Taste { word_costs, spacing, sentences: 2, insists_on_spacing: true }
      proposals.push(@propose(marks, wanted) else return [])
    }
  }

  proposals
}

fn Reading.word_costs(self, aim: Mood, biases: [Int]) -> List<Int> {
  List.filled_by(@feels.size, word => @feels[word].cost_in(aim) + biases[word])
}

// These costs favor the aim still more, and count against the moods that other offers have.
fn Reading.insistent_costs(
  self,
  aim: Mood,
  insistence: Int,
  biases: [Int],
  others: [Offer],
) -> List<Int> {
  var costs = @word_costs(aim, biases)
  for word, feel in @feels {
    mood = feel.mood else continue
    if mood == aim { costs[word] -= insistence }
    if others.any(other => other.mood == mood) { costs[word] += insistence }
  }

  costs
}

// What each word costs beyond its feel: a whim, and more if another offer or a declined one has it.
fn Reading.biases(self, others: [Offer], declined: [Offer], seed: Int) -> List<Int> {
  var rng = random.new(seed)
  var biases = @words.map(_ => rng.below(whim) - whim / 2)
  for word in others.flat_map(other => other.words) {
    if @words[word].guesses[0].part is not :determiner(_) | :article(_) {
      biases[word] += reuse_cost
    }
  }

  for word in Set.of(declined.flat_map(offer => offer.words)) { biases[word] += declined_cost }
  biases
}

// The moods that no offer has. Those with no word left on the page would all give the same poem,
// so only one of them is tried.
fn Reading.moods_to_try(self, others: [Offer], marks: [Mark]) -> List<Mood> {
  claim if others.is_empty() { not result.is_empty() }

  var left = Set<Mood>()
  for word, feel in @feels {
    if marks[word] != :struck and feel.mood is some(mood) { left.add(mood) }
  }

  unused = Mood.all.filter(mood => others.all(other => other.mood != mood))
  unused.filter(mood => left.has(mood)) + unused.filter(mood => not left.has(mood)).first_items(1)
}

fn Reading.propose(self, marks: [Mark], wanted: Taste) -> Offer? {
  claim if result is some(offer) { honors(offer.words, marks) and is_poem(offer.words, @words) }
  claim if has_poem(@words, marks) { result is not none }

  path = try search.best_path(@words, marks, wanted)
  proof paths.honors_by_path(path, marks)
  words = path.map(pick => pick.word)

  // The search gets as near as it can, and this decides whether that's near enough.
  if not is_honored(words, marks) { return none }
  Offer {
    words,
    settings: settings_for(path),
    mood: moods.prevailing(words.map(word => @feels[word])),
    spacing: spacing_of(words),
  }
}

// The share of a poem's words that have its mood, in percent.
fn Reading.mood_strength(self, offer: Offer) -> Int {
  mood = offer.mood else return 0
  100 * offer.words.count(word => @feels[word].mood == mood) / offer.words.size
}

// Goes by the average gap. A wide one counts for no more than the search counts it, so that one
// leap between kept words doesn't make a poem scattered.
fn spacing_of(words: [Size]) -> Spacing {
  var skipped = 0
  for at in 1..words.size {
    skipped += min(words[at] - words[at - 1] - 1, taste.wide_gap)
  }

  gaps = words.size - 1
  if 2 * skipped <= 5 * gaps {
    :close
  } else if 2 * skipped <= 11 * gaps {
    :loose
  } else {
    :scattered
  }
}

fn settings_for(path: [Pick]) -> List<Setting> {
  var settings = List<Setting>(), line_size = 0
  for pick in path {
    setting = setting_for(pick, line_size)
    line_size = if setting == :run_on { line_size + 1 } else { 1 }
    settings.push(setting)
  }

  settings
}

// A line breaks where a reader would breathe.
fn setting_for(pick: Pick, line_size: Size) -> Setting {
  match pick.before {
    :start => :stanza
    :whole(_) if pick.part is not :of | :adverb => :line
    :after_setting if line_size > 1 => :line
    :after_subject(_) | :after_subject_noun(_) if line_size >= long_subject and pick.part != :of =>
      :line
    else => :run_on
  }
}
