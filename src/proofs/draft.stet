// The terms and lemmas that tie the draft's lists of states to the paths of paths.stet.
part of draft

// Whether the words at these positions can be read in a way that leaves the grammar in this state.
spec fn leads_to(positions: [Size], words: [Tagged], state: State) -> Bool {
  any path: List<Pick> {
    state_after(path, words) == state and path.map(pick => pick.word) == positions
  }
}

// Whether these are just the states that the words at these positions can lead to. `any` doesn't
// cover paths that are too long to be a List, so this says nothing about those.
spec fn are_reached(states: [State], positions: [Size], words: [Tagged]) -> Bool {
  opaque
  if positions.size <= Size.max_items() {
    every state: State { states.has(state) == leads_to(positions, words, state) }
  }
}

spec fn steps(state: State, part: Part, sound: Sound, next: State) -> Bool {
  state.next(part, sound) == next or (state is :whole(_) and State.start.next(part, sound) == next)
}

spec fn can_step(state: State, word: Tagged, next: State) -> Bool {
  any guess in word.guesses { steps(state, guess.part, word.sound, next) }
}

proof fn none_read(words: [Tagged]) {
  claim are_reached([:start], [], words)

  spec path: List<Pick> = []
  prove state_after(path, words) == State.start and path.map(pick => pick.word) == []
}

proof fn all_read(states: [State], poem: [Size], words: [Tagged]) {
  require poem.size <= Size.max_items() and are_reached(states, poem, words)
  claim states.any(state => state is :whole(_)) == is_poem(poem, words)
}

proof fn one_more_read(
  states: [State],
  reached: [State],
  front: [Size],
  position: Size,
  words: [Tagged],
) {
  require position < words.size
    and front.size < Size.max_items()
    and are_reached(states, front, words)
  require every next: State {
    reached.has(next) == any state in states { can_step(state, words[position], next) }
  }

  claim are_reached(reached, front + [position], words)

  prove every next: State {
    every state in states {
      if can_step(state, words[position], next) { leads_to(front + [position], words, next) }
    }
  } by {
    step_forward(front, position, words, state, next)
  }

  prove every next: State {
    if leads_to(front + [position], words, next) { reached.has(next) }
  } by {
    step_back(front, position, words, next)
  }
}

proof fn step_forward(front: [Size], position: Size, words: [Tagged], state: State, next: State) {
  require position < words.size and front.size < Size.max_items()
  require leads_to(front, words, state) and can_step(state, words[position], next)
  claim leads_to(front + [position], words, next)

  prove every path: List<Pick> {
    every guess in words[position].guesses {
      if state_after(path, words) == state
          and path.map(pick => pick.word) == front
          and steps(state, guess.part, words[position].sound, next) {
        leads_to(front + [position], words, next)
      }
    }
  } by {
    before = if state.next(guess.part, words[position].sound) == next { state } else { State.start }
    by_path(
      path + [Pick { word: position, part: guess.part, before }],
      front + [position],
      words,
      next,
    )
  }
}

proof fn by_path(path: [Pick], positions: [Size], words: [Tagged], state: State) {
  require path.size <= Size.max_items()
  require state_after(path, words) == state and path.map(pick => pick.word) == positions
  claim leads_to(positions, words, state)
}

proof fn step_back(front: [Size], position: Size, words: [Tagged], next: State) {
  require position < words.size and leads_to(front + [position], words, next)
  claim any state: State {
    leads_to(front, words, state) and can_step(state, words[position], next)
  }

  prove every path: List<Pick> {
    if state_after(path, words) == next and path.map(pick => pick.word) == front + [position] {
      any state: State {
        leads_to(front, words, state) and can_step(state, words[position], next)
      }
    }
  } by {
    earlier = path[..path.size - 1]
    prove path.map(pick => pick.word)[..path.size - 1] == front
    prove path.map(pick => pick.word)[path.size - 1] == position
    prove earlier.map(pick => pick.word) == front
    prove state_after(earlier, words) is not none
    if state_after(earlier, words) is some(state) {
      by_path(earlier, front, words, state)
      prove can_step(state, words[position], next)
    }
  }
}
