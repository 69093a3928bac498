// The terms and lemmas that the search's proof uses.
part of search

spec fn path_to(last: Frozen<Link>?, words: [Tagged]) -> [Pick] {
  link = last else return []
  part = words.get(link.word)?.guesses.get(link.guess)?.part else Part.of
  path_to(link.previous, words) + [Pick { word: link.word, part, before: link.before }]
}

// A trail through the first `end` words that's in the state that it says it's in.
spec fn is_sound(trail: Trail, words: [Tagged], marks: [Mark], end: Int) -> Bool {
  path = path_to(trail.last, words)
  state_after(path, words) == trail.place.state and stays_within(path, marks, end)
}

spec fn arrives_as(trail: Trail, arrived: Trail) -> Bool {
  arrived.last == trail.last
    and arrived.missed == trail.missed
    and goes_on(trail.place.state, arrived.place.state)
}

spec fn extends_to(trail: Trail, longer: Trail, words: [Tagged], word: Size) -> Bool {
  link = longer.last else return false
  tagged = words.get(word) else return false
  guess = tagged.guesses.get(link.guess) else return false
  link.word == word
    and link.before == trail.place.state
    and link.previous == trail.last
    and longer.missed == trail.missed
    and trail.place.state.next(guess.part, tagged.sound) == longer.place.state
}
