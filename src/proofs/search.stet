// The terms and lemmas that the search's proof uses.
part of search

spec fn path_to(last: Frozen<Link>?, words: [Tagged]) -> [Pick] {
  link = last else return []
  part = words.get(link.word)?.guesses.get(link.guess)?.part else Part.of
  path_to(link.previous, words) + [Pick { word: link.word, part, before: link.before }]
}

// A trail through the first `end` words that's in the state that it says it's in.
spec fn is_sound(trail: Trail, words: [Tagged], marks: [Mark], tolls: [Size], end: Int) -> Bool {
  path = path_to(trail.last, words)
  state_after(path, words) == trail.place.state
    and stays_within(path, marks, end)
    and trail.missed == skipped(path, marks, end)
    and trail.paid == paid_by(path, tolls)
}

// Whether one of the trails is in this state, and has missed fewer kept words than this, or as
// many and paid no more.
spec fn covers(trails: [Trail], state: State, missed: Int, paid: Int) -> Bool {
  any trail in trails {
    trail.place.state == state
      and (trail.missed < missed or (trail.missed == missed and trail.paid <= paid))
  }
}

// Every path through the first `end` words has a trail that's as good.
spec fn is_complete(
  trails: [Trail],
  words: [Tagged],
  marks: [Mark],
  tolls: [Size],
  end: Int,
) -> Bool {
  every path: List<Pick> {
    if state_after(path, words) is some(state) and stays_within(path, marks, end) {
      covers(trails, state, skipped(path, marks, end), paid_by(path, tolls))
    }
  }
}

spec fn is_by_place(best: Map<Place, Trail>) -> Bool {
  every place, trail in best { trail.place == place }
}

spec fn are_best_of(trails: [Trail], best: [Trail]) -> Bool {
  (every trail in best { trails.has(trail) })
    and every trail in trails { covers(best, trail.place.state, trail.missed, trail.paid) }
}

spec fn arrives_as(trail: Trail, arrived: Trail) -> Bool {
  arrived.last == trail.last
    and arrived.missed == trail.missed
    and arrived.paid == trail.paid
    and goes_on(trail.place.state, arrived.place.state)
}

spec fn extends_to(trail: Trail, longer: Trail, words: [Tagged], word: Size, toll: Size) -> Bool {
  link = longer.last else return false
  tagged = words.get(word) else return false
  guess = tagged.guesses.get(link.guess) else return false
  link.word == word
    and link.before == trail.place.state
    and link.previous == trail.last
    and longer.missed == trail.missed
    and longer.paid == trail.paid + toll
    and trail.place.state.next(guess.part, tagged.sound) == longer.place.state
}

spec fn has_arrived(trail: Trail, arrived: [Trail], words: [Tagged], word: Size) -> Bool {
  tagged = words.get(word) else return true
  (every guess in tagged.guesses {
    if trail.place.state.next(guess.part, tagged.sound) is not none {
      covers(arrived, trail.place.state, trail.missed, trail.paid)
    }
  }) and if trail.place.state is :whole(_) { covers(arrived, :start, trail.missed, trail.paid) }
}

// Each arrival comes from a trail, and each way that a trail can go on has one that's as good.
spec fn are_arrivals(trails: [Trail], arrived: [Trail], words: [Tagged], word: Size) -> Bool {
  (every each in arrived {
    any trail in trails { arrives_as(trail, each) }
  }) and every trail in trails { has_arrived(trail, arrived, words, word) }
}

spec fn is_extended(
  trail: Trail,
  extended: [Trail],
  words: [Tagged],
  word: Size,
  toll: Size,
) -> Bool {
  tagged = words.get(word) else return true
  every guess in tagged.guesses {
    if trail.place.state.next(guess.part, tagged.sound) is some(next) {
      covers(extended, next, trail.missed, trail.paid + toll)
    }
  }
}

// Each extended trail is a real step from a trail, and each real step has one that's as good.
spec fn are_extensions(
  trails: [Trail],
  extended: [Trail],
  words: [Tagged],
  word: Size,
  toll: Size,
) -> Bool {
  (every each in extended {
    any trail in trails { extends_to(trail, each, words, word, toll) }
  }) and every trail in trails { is_extended(trail, extended, words, word, toll) }
}

// The same, when only the first `done` trails have been extended.
spec fn is_extending(
  trails: [Trail],
  done: Size,
  best: Map<Place, Trail>,
  words: [Tagged],
  word: Size,
  toll: Size,
) -> Bool {
  is_by_place(best)
    and (every each in best.values() {
      any trail in trails { extends_to(trail, each, words, word, toll) }
    })
    and done <= trails.size
    and every trail in trails[..done] { is_extended(trail, best.values(), words, word, toll) }
}

// The trails once they've gone past a word with this mark.
spec fn have_passed(trails: [Trail], passed: [Trail], mark: Mark) -> Bool {
  passed.size == trails.size and every at, trail in trails {
    passed[at].place == trail.place
      and passed[at].last == trail.last
      and passed[at].paid == trail.paid
      and passed[at].missed == trail.missed + if mark == :kept { 1 } else { 0 }
  }
}

proof fn skip_word(path: [Pick], marks: [Mark], word: Size) {
  require word < marks.size, stays_within(path, marks, word)
  claim stays_within(path, marks, word + 1)
  claim skipped(path, marks, word + 1)
    == skipped(path, marks, word) + if marks[word] == :kept { 1 } else { 0 }
}

// These two lemmas carry the search's invariants past one unstruck word.
proof fn stay_sound(
  trails: [Trail],
  passed: [Trail],
  waiting: [Trail],
  arrived: [Trail],
  extended: [Trail],
  words: [Tagged],
  marks: [Mark],
  tolls: [Size],
  word: Size,
) {
  require word < marks.size, marks[word] != :struck
  require have_passed(trails, passed, marks[word]), are_best_of(passed, waiting)
  require are_arrivals(trails, arrived, words, word),
    are_extensions(arrived, extended, words, word, tolls.get(word) else 0)
  require every trail in trails { is_sound(trail, words, marks, tolls, word) }
  claim every trail in waiting + extended { is_sound(trail, words, marks, tolls, word + 1) }

  prove every at in 0..passed.size { is_sound(passed[at], words, marks, tolls, word + 1) } by {
    skip_word(path_to(trails[at].last, words), marks, word)
  }
}

proof fn stay_complete(
  trails: [Trail],
  passed: [Trail],
  waiting: [Trail],
  arrived: [Trail],
  extended: [Trail],
  words: [Tagged],
  marks: [Mark],
  tolls: [Size],
  word: Size,
) {
  require word < marks.size
  require have_passed(trails, passed, marks[word]), are_best_of(passed, waiting)
  require are_arrivals(trails, arrived, words, word),
    are_extensions(arrived, extended, words, word, tolls.get(word) else 0)
  require is_complete(trails, words, marks, tolls, word)
  claim is_complete(waiting + extended, words, marks, tolls, word + 1)

  prove every path: List<Pick> {
    if state_after(path, words) is some(state) and stays_within(path, marks, word + 1) {
      covers(waiting + extended, state, skipped(path, marks, word + 1), paid_by(path, tolls))
    }
  } by {
    if state_after(path, words) is some(state) {
      if path.last() is some(pick) and pick.word == word {
        earlier = path[..path.size - 1]
        prove covers(arrived, pick.before, skipped(earlier, marks, word), paid_by(earlier, tolls))
      } else {
        skip_word(path, marks, word)
      }
    }
  }
}
