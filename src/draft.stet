// The draft is the kept words, in the page's order. This checks it against the sentence patterns.
part proofs/draft

import ./grammar { Part, Sound, State }
import ./marks { Mark, words_marked }
import ./paths { Pick, is_poem, state_after }
import ./tagger { Tagged }

// Whether the kept words alone are one or more whole sentences.
pub fn fits(words: [Tagged], marks: [Mark]) -> Bool {
  claim result == is_poem(words_marked(marks, :kept), words)

  proof none_read(words)
  can_finish([:start], words_marked(marks, :kept), words)
}

// The other words that stand between the kept ones on either side of this word, or the page's ends.
pub fn within_reach(marks: [Mark], word: Size) -> List<Size> {
  from = marks[..word].find_last_where(mark => mark == :kept).map(before => before + 1) else 0
  to = marks[word + 1..].find(:kept).map(skipped => word + 1 + skipped) else marks.size
  List.filled_by(to - from, offset => Size(from + offset)).filter(other => other != word)
}

// The words within reach that would make the draft fit, in the place of this kept one.
pub fn replacements(words: [Tagged], marks: [Mark], word: Size) -> List<Size> {
  kept = words_marked(marks, :kept)
  before = read_on([:start], kept.filter(each => each < word), words)
  rest = kept.filter(each => each > word)

  // Words that lead to the same states share a verdict, so a long draft isn't read for each one.
  var verdicts = Map<List<State>, Bool>(), found = List<Size>()
  for other in within_reach(marks, word) {
    states = read_word(before, other, words)
    if not verdicts.has(states) { verdicts[states] = can_finish(states, rest, words) }
    if verdicts[states] { found.push(other) }
  }

  found
}

// Whether the rest of a poem ends a sentence, when it's read from one of these states.
fn can_finish(states: [State], rest: [Size], words: [Tagged]) -> Bool {
  claim every front: List<Size> {
    if front.size + rest.size <= Size.max_items() and are_reached(states, front, words) {
      result == is_poem(front + rest, words)
    }
  }

  ends = read_on(states, rest, words)
  prove every poem: List<Size> {
    if are_reached(ends, poem, words) {
      ends.any(state => state is :whole(_)) == is_poem(poem, words)
    }
  } by {
    all_read(ends, poem, words)
  }

  ends.any(state => state is :whole(_))
}

// Every state that the grammar can be in after these words, however each of them is read.
fn read_on(from: [State], positions: [Size], words: [Tagged]) -> List<State> {
  claim every front: List<Size> {
    if front.size + positions.size <= Size.max_items() and are_reached(from, front, words) {
      are_reached(result, front + positions, words)
    }
  }

  var states = from.list()
  for at, position in positions {
    invariant every front: List<Size> {
      if front.size + positions.size <= Size.max_items() and are_reached(from, front, words) {
        are_reached(states, front + positions[..at], words)
      }
    }

    states = read_word(states, position, words)
    prove every front: List<Size> {
      front + positions[..at] + [position] == front + positions[..at + 1]
    }
  }

  states
}

fn read_word(states: [State], position: Size, words: [Tagged]) -> List<State> {
  claim every front: List<Size> {
    if are_reached(states, front, words) { are_reached(result, front + [position], words) }
  }

  word = words[position]
  var reached = List<State>()
  for at, state in states {
    for number, guess in word.guesses {
      invariant every next: State {
        reached.has(next)
          == ((any earlier in states[..at] { can_step(earlier, word, next) })
            or any each in word.guesses[..number] { steps(state, each.part, word.sound, next) })
      }

      if state.next(guess.part, word.sound) is some(next) { reached.push_unique(next) }

      // A new sentence can follow a whole one.
      if state is :whole(_) and State.start.next(guess.part, word.sound) is some(next) {
        reached.push_unique(next)
      }
    }
  }

  prove every front: List<Size> {
    if are_reached(states, front, words) { are_reached(reached, front + [position], words) }
  } by {
    if front.size < Size.max_items() { one_more_read(states, reached, front, position, words) }
  }

  reached
}
