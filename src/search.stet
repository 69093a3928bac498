// Finds the cheapest sentence-shaped path through a page.
//
// It reads the page once. For each state of the grammar it remembers only the best ways of
// getting there, so its time grows in step with the page. Costs decide which path is found, but
// never whether one is.
part proofs/search

import ./grammar { Part, State }
import ./marks { Mark }
import ./paths { Pick, goes_on, is_candidate, paid_by, skipped, state_after, stays_within }
import ./tagger { Guess, Tagged }
import ./taste { Taste, capital_cost, repeat_cost, repeat_reach, wide_gap }

// Paths with the same place can go on in the same ways. `sentences` stops counting when the poem
// has more than the taste asks for.
data Place { state: State, sentences: Size }

// Paths share their beginnings. `guess` is a position in the word's guesses.
data Link { word: Size, guess: Size, before: State, previous: Frozen<Link>? }

// A path so far. `missed` is how many kept words it has gone past, and `paid` is its tolls.
data Trail {
  place: Place,
  last: Frozen<Link>? = none,
  missed: Size = 0,
  paid: Int = 0,
  cost: Int = 0,
}

// The best path of whole sentences that has no struck word, or none if there's no such path.
// It has as many of the kept words as any path can, which may not be all of them. Among those
// paths it pays the least in `tolls`, if the words have any, and only then does taste decide.
pub fn best_path(words: [Tagged], marks: [Mark], taste: Taste, tolls: [Size] = []) -> List<Pick>? {
  claim if result is some(path) { is_candidate(path, words, marks) }
  claim every rival: List<Pick> {
    if is_candidate(rival, words, marks) {
      result is some(path)
        and skipped(path, marks, marks.size) <= skipped(rival, marks, marks.size)
        and if skipped(path, marks, marks.size) == skipped(rival, marks, marks.size) {
          paid_by(path, tolls) <= paid_by(rival, tolls)
        }
    }
  }

  var trails: List<Trail> = [Trail { place: Place { state: :start, sentences: 1 } }]
  for word, mark in marks {
    // Each trail is a real path through the words so far.
    invariant every trail in trails { is_sound(trail, words, marks, tolls, word) }

    // Each real path has a trail in the same state that's as good in kept words and tolls.
    invariant is_complete(trails, words, marks, tolls, word)

    if mark == :struck { continue }

    spec before = trails
    arrived = arrivals(trails, words, word, taste)
    extended = extend(arrived, words, word, tolls.get(word) else 0, taste)
    if mark == :kept {
      for edit trail in trails { trail.missed += 1 }
    }

    spec passed = trails
    waiting = without_outdone(trails, word)
    proof stay_sound(before, passed, waiting, arrived, extended, words, marks, tolls, word)
    proof stay_complete(before, passed, waiting, arrived, extended, words, marks, tolls, word)
    trails = waiting + extended
  }

  finished = trails.filter(trail => trail.place.state is :whole(_))
  best = try finished.min_by(trail => {
    (trail.missed, trail.paid, trail.cost + taste.ending_cost(trail.place.sentences))
  })

  best.picks(words)
}

// Keeps the better of this trail and the one that's already at its place.
fn enter(edit best: Map<Place, Trail>, trail: Trail) {
  proved require is_by_place(best)
  claim is_by_place(best)
  claim every each in best.values() { each == trail or (old best).values().has(each) }
  claim covers(best.values(), trail.place.state, trail.missed, trail.paid)
  claim every each in (old best).values() {
    covers(best.values(), each.place.state, each.missed, each.paid)
  }

  edit rival = best.get_or_insert(trail.place, trail)
  if (trail.missed, trail.paid, trail.cost) < (rival.missed, rival.paid, rival.cost) {
    rival = trail
  }
}

// How many of the page's words lie between the end of the trail and this word.
fn Trail.gap_to(self, word: Size) -> Int? { @last.map(link => word - link.word - 1) }

// All gaps from `wide_gap` up cost the same, so among trails that ended that long ago, only
// the best at each place can still win.
fn without_outdone(trails: [Trail], word: Size) -> List<Trail> {
  claim are_best_of(trails, result)

  var distant = Map<Place, Trail>(), recent = List<Trail>()
  for trail in trails {
    invariant every each in distant.values() { trails.has(each) }

    if trail.gap_to(word) is some(gap) and gap >= wide_gap {
      enter(edit distant, trail)
    } else {
      recent.push(trail)
    }
  }

  distant.values() + recent
}

// The best way to reach this word in each place, either within a sentence or to begin a new one.
// Most places have no room for a given word, and leaving those out saves much of the search's time.
fn arrivals(trails: [Trail], words: [Tagged], word: Size, taste: Taste) -> List<Trail> {
  claim are_arrivals(trails, result, words, word)

  var best = Map<Place, Trail>()
  for at, trail in trails {
    invariant every each in best.values() {
      any earlier in trails { arrives_as(earlier, each) }
    }

    invariant every each in trails[..at] { has_arrived(each, best.values(), words, word) }

    if trail.place.state is not :whole(_) and not has_room(trail.place.state, words[word]) {
      continue
    }

    gap_cost = trail.gap_to(word).map(gap => taste.gap_cost(gap, trail.place.state)) else 0
    arrived = Trail { ..trail, cost: trail.cost + gap_cost }
    enter(edit best, arrived)
    if trail.place.state is :whole(_) {
      enter(edit best, Trail { ..arrived, place: trail.place.next_sentence(:start, taste) })
    }
  }

  best.values()
}

fn has_room(state: State, word: Tagged) -> Bool {
  word.guesses.any(guess => state.next(guess.part, word.sound) is not none)
}

fn Place.next_sentence(self, state: State, taste: Taste) -> Place {
  Place { state, sentences: min(@sentences, taste.sentences) + 1 }
}

// The best trails that end with this word, one for each place that it can lead to.
fn extend(trails: [Trail], words: [Tagged], word: Size, toll: Size, taste: Taste) -> List<Trail> {
  claim are_extensions(trails, result, words, word, toll)

  var best = Map<Place, Trail>()
  for at, trail in trails {
    before = trail.place.state
    for number, guess in words[word].guesses {
      invariant is_extending(trails, at, best, words, word, toll)
      invariant every each in words[word].guesses[..number] {
        if before.next(each.part, words[word].sound) is some(next) {
          covers(best.values(), next, trail.missed, trail.paid + toll)
        }
      }

      state = before.next(guess.part, words[word].sound) else continue
      place = if before is :whole(_) and state is :joined {
        trail.place.next_sentence(state, taste)
      } else {
        Place { state, sentences: trail.place.sentences }
      }

      cost = trail.cost
        + taste.step_cost(word, guess, before, place.sentences)
        + (if words[word].has_capital_then_small { capital_cost(before, guess.part) } else { 0 })
        + if repeats(trail.last, words, guess, repeat_reach) { repeat_cost(guess.part) } else { 0 }
      last = Frozen.of(Link { word, guess: number, before, previous: trail.last })
      enter(edit best, Trail { place, last, missed: trail.missed, paid: trail.paid + toll, cost })
    }
  }

  best.values()
}

// Whether one of the last `reach` words is a form of the guessed one.
fn repeats(last: Frozen<Link>?, words: [Tagged], guess: Guess, reach: Int) -> Bool {
  link = last else return false
  reach > 0
    and (words[link.word].guesses[link.guess].stem == guess.stem
      or repeats(link.previous, words, guess, reach - 1))
}

fn Trail.picks(self, words: [Tagged]) -> List<Pick> {
  claim result == path_to(@last, words)

  var picks = List<Pick>(), rest = @last
  while rest is some(link) {
    invariant path_to(rest, words) + picks.reversed() == path_to(@last, words)

    picks.push(Pick {
      word: link.word,
      part: words[link.word].guesses[link.guess].part,
      before: link.before,
    })

    rest = link.previous
  }

  picks.reversed()
}
