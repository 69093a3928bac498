// The terms and lemmas that tie the draft's lists of states to the paths of paths.stet.
part of draft

// Whether the words at these positions can be read in a way that leaves the grammar in this state.
spec fn leads_to(positions: [Size], words: [Tagged], state: State) -> Bool {
  any path: List<Pick> {
    state_after(path, words) == state and path.map(pick => pick.word) == positions
  }
}

// Whether these are just the states that the words at these positions can lead to. `any` doesn't
// cover paths that are too long to be a List, so this says nothing about those.
spec fn are_reached(states: [State], positions: [Size], words: [Tagged]) -> Bool {
  opaque
  if positions.size <= Size.max_items() {
    every state: State { states.has(state) == leads_to(positions, words, state) }
  }
}

// Whether this says rightly if a poem fits, when it begins in a way that leads to these states.
spec fn is_verdict(verdict: Bool, states: [State], rest: [Size], words: [Tagged]) -> Bool {
  every front: List<Size> {
    if front.size + rest.size <= Size.max_items() and are_reached(states, front, words) {
      verdict == is_poem(front + rest, words)
    }
  }
}

spec fn steps(state: State, part: Part, sound: Sound, next: State) -> Bool {
  state.next(part, sound) == next or (state is :whole(_) and State.start.next(part, sound) == next)
}

spec fn can_step(state: State, word: Tagged, next: State) -> Bool {
  any guess in word.guesses { steps(state, guess.part, word.sound, next) }
}

proof fn none_read(words: [Tagged]) {
  claim are_reached([:start], [], words)

  spec path: List<Pick> = []
  prove state_after(path, words) == State.start and path.map(pick => pick.word) == []
}

proof fn one_more_read(
  states: [State],
  reached: [State],
  front: [Size],
  position: Size,
  words: [Tagged],
) {
  require position < words.size
    and front.size < Size.max_items()
    and are_reached(states, front, words)
  require every next: State {
    reached.has(next) == any state in states { can_step(state, words[position], next) }
  }

  claim are_reached(reached, front + [position], words)

  prove every next: State {
    every state in states {
      if can_step(state, words[position], next) { leads_to(front + [position], words, next) }
    }
  } by {
    step_forward(front, position, words, state, next)
  }

  prove every next: State {
    if leads_to(front + [position], words, next) { reached.has(next) }
  }
}

proof fn step_forward(front: [Size], position: Size, words: [Tagged], state: State, next: State) {
  require position < words.size and front.size < Size.max_items()
  require leads_to(front, words, state) and can_step(state, words[position], next)
  claim leads_to(front + [position], words, next)

  prove every path: List<Pick> {
    every guess in words[position].guesses {
      if state_after(path, words) == state
          and path.map(pick => pick.word) == front
          and steps(state, guess.part, words[position].sound, next) {
        leads_to(front + [position], words, next)
      }
    }
  } by {
    before = if state.next(guess.part, words[position].sound) == next { state } else { State.start }
    by_path(
      path + [Pick { word: position, part: guess.part, before }],
      front + [position],
      words,
      next,
    )
  }
}

proof fn by_path(path: [Pick], positions: [Size], words: [Tagged], state: State) {
  require path.size <= Size.max_items()
  require state_after(path, words) == state and path.map(pick => pick.word) == positions
  claim leads_to(positions, words, state)
}

proof fn by_draft(poem: [Size], words: [Tagged], marks: [Mark]) {
  require poem.size <= Size.max_items() and is_draft(poem, marks)
  claim has_fitting_draft(words, marks) == is_poem(poem, words)

  prove every rival: List<Size> {
    if is_draft(rival, marks) { rival == poem }
  } by {
    draft_is_unique(rival, poem, marks)
  }
}

proof fn swapped_draft(kept: [Size], place: Size, marks: [Mark], other: Size) {
  require is_draft(kept, marks) and place < kept.size and is_within_reach(marks, kept[place], other)
  claim is_draft(kept[..place] + [other] + kept[place + 1..], swapped(marks, kept[place], other))

  prove every at in 0..kept.size {
    if at != place { kept[at] != kept[place] }
  }
}
