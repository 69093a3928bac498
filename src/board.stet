// The state of play: the marks, the writer's settings, and the poems on offer for just those marks.
import ./layout { Setting, obeys, read_through }
import ./marks { Mark, honors, is_draft, swapped, words_marked }
import ./page { Page }
import ./paths { has_poem, is_poem }
import ./suggestions { Offer, Reading, are_varied }

// The offers are as the partner found them. The writer's settings only apply as a poem is laid out.
pub type Board {
  pub readonly marks: List<Mark>,
  pub readonly settings: List<Setting?>,
  pub readonly offers: List<Offer>,
  seed: Int,
}
  // No offer is ever left over from earlier marks.
  claim every offer in @offers { honors(offer.words, @marks) }

  // Only a kept word has a setting.
  claim @settings.size == @marks.size
    and every word, setting in @settings { setting is none or @marks[word] == :kept }

// The offers fit the sentence patterns and differ from each other, and there is one if any poem
// obeys the marks.
pub spec fn Board.is_true_to(self, reading: Reading) -> Bool {
  opaque
  (every offer in @offers { is_poem(offer.words, reading.words) })
    and are_varied(@offers, reading.words)
    and if has_poem(reading.words, @marks) { not @offers.is_empty() }
}

pub fn Board.new(reading: Reading, take marks: List<Mark>, seed: Int = 0) -> Board {
  claim result.is_true_to(reading)

  offers = reading.suggest(marks, seed)
  Board { settings: List.filled(marks.size, none), marks, offers, seed }
}

// Looks for other poems than those on offer, and says whether it found any.
pub fn Board.reconsider(edit self, reading: Reading) -> Bool {
  claim @is_true_to(reading)

  declined = @offers
  @seed += 1
  @offers = reading.suggest(@marks, @seed, declined: declined)
  @offers.any(offer => not declined.any(other => offer.reads_like(other, reading.words)))
}

pub fn Board.mark(edit self, reading: Reading, words: [Size], mark: Mark) {
  claim @marks.size == old @marks.size
  claim every word in 0..@marks.size {
    @marks[word] == if words.has(word) { mark } else { (old @marks)[word] }
  }

  claim every offer in old @offers {
    if honors(offer.words, @marks) { @offers.has(offer) }
  }

  claim if (old self).is_true_to(reading) { @is_true_to(reading) }
  claim every word, setting in old @settings {
    if @marks[word] == :kept { @settings[word] == setting }
  }

  for word in words {
    @marks[word] = mark
    if mark != :kept { @settings[word] = none }
  }

  @offers = reading.suggest(@marks, @seed, @offers)
}

pub fn Board.set(edit self, words: [Size], setting: Setting) {
  require words.all(word => @marks[word] == :kept)
  claim identical(self, Board { ..old self, settings: @settings })
  claim every word in 0..@marks.size {
    @settings[word] == if words.has(word) { setting } else { (old @settings)[word] }
  }

  for word in words { @settings[word] = setting }
}

// Frees a word and keeps another, which takes over its setting.
pub fn Board.swap(edit self, reading: Reading, word: Size, other: Size) {
  require @marks[word] == :kept and @marks[other] != :kept
  claim @marks == swapped(old @marks, word, other)
  claim @settings[other] == (old @settings)[word]
  claim every each, setting in old @settings {
    if each != word and each != other { @settings[each] == setting }
  }

  @marks[word] = :open
  @marks[other] = :kept
  @settings[other] = @settings[word].take()
  @offers = reading.suggest(@marks, @seed, @offers)
}

// Makes this offer the draft, with its lines as the writer sees them.
pub fn Board.adopt(edit self, reading: Reading, offer: Offer) {
  proved require @offers.has(offer)
  claim @has_adopted((old self).as_set(offer))
  claim every word, mark in old @marks { offer.words.has(word) or @marks[word] == mark }
  claim if @marks == old @marks { identical(self, Board { ..old self, settings: @settings }) }

  shown = @as_set(offer)

  // Marking searches again if the list is short, and a change of settings alone mustn't do that.
  if offer.words.any(word => @marks[word] != :kept) { @mark(reading, offer.words, :kept) }
  for at in 1..offer.words.size {
    invariant every done in 1..at { @settings[offer.words[done]] == shown.settings[done] }

    @settings[offer.words[at]] = shown.settings[at]
  }
}

// Whether the draft has just the offer's words, and each but the first has its setting from there.
pub spec fn Board.has_adopted(self, offer: Offer) -> Bool {
  is_draft(offer.words, @marks)
    and every at in 1..offer.words.size { @settings[offer.words[at]] == offer.settings[at] }
}

// The offer as the writer sees it.
pub fn Board.as_set(self, offer: Offer) -> Offer {
  Offer { ..offer, settings: @overruled(offer.words, offer.settings) }
}

pub fn Board.draft_lines(self, page: Page) -> List<List<Size>> {
  claim is_draft(read_through(result), @marks) and obeys(result, @settings)
  claim every offer: Offer {
    if @has_adopted(offer) { result == layout.lines_for(offer.words, offer.settings) }
  }

  kept = words_marked(@marks, :kept)
  settings = @overruled(kept, layout.as_on_page(page, kept))
  prove every offer: Offer {
    if @has_adopted(offer) {
      layout.lines_for(kept, settings) == layout.lines_for(offer.words, offer.settings)
    }
  } by {
    marks.draft_is_unique(kept, offer.words, @marks)
    layout.first_is_ignored(kept, settings, offer.settings)
  }

  layout.lines(kept, settings)
}

// For each word, the writer's setting if it has one, and otherwise the usual one.
fn Board.overruled(self, words: [Size], usual: [Setting]) -> List<Setting> {
  List.filled_by(words.size, at => @settings[words[at]] else usual[at])
}
