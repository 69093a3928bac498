// The draft is the kept words, in the page's order. This checks it against the sentence patterns.
part proofs/draft

import ./grammar { Part, Sound, State }
import ./marks { Mark, draft_is_unique, is_draft, swapped, words_marked }
import ./paths { Pick, is_poem, state_after }
import ./tagger { Tagged }

spec fn has_fitting_draft(words: [Tagged], marks: [Mark]) -> Bool {
  opaque
  any poem: List<Size> { is_draft(poem, marks) and is_poem(poem, words) }
}

// Whether `other` is another word of the page, with no kept word from just past `word` up to it.
spec fn is_within_reach(marks: [Mark], word: Size, other: Size) -> Bool {
  other < marks.size and other != word and every at, mark in marks {
    if word < at <= other or other <= at < word { mark != :kept }
  }
}

// Whether the kept words alone are one or more whole sentences.
pub fn fits(words: [Tagged], marks: [Mark]) -> Bool {
  claim result == has_fitting_draft(words, marks)

  kept = words_marked(marks, :kept)
  proof none_read(words)
  proof by_draft(kept, words, marks)
  can_finish([:start], kept, words)
}

// The other words that stand between the kept ones on either side of this word, or the page's ends.
pub fn within_reach(marks: [Mark], word: Size) -> List<Size> {
  claim every other: Size { result.has(other) == is_within_reach(marks, word, other) }
  claim every at in 1..result.size { result[at - 1] < result[at] }

  from = marks[..word].find_last_where(mark => mark == :kept).map(before => before + 1) else 0
  to = marks[word + 1..].find(:kept).map(skipped => word + 1 + skipped) else marks.size
  stretch = List.filled_by(to - from, offset => Size(from + offset))

  prove every other: Size {
    if from <= other < to { stretch[other - from] == other }
  }

  stretch.filter(other => other != word)
}

// The words within reach that would make the draft fit, in the place of this kept one.
pub fn replacements(words: [Tagged], marks: [Mark], word: Size) -> List<Size> {
  claim every other: Size {
    result.has(other)
      == (is_within_reach(marks, word, other)
        and has_fitting_draft(words, swapped(marks, word, other)))
  }

  kept = words_marked(marks, :kept)
  place = kept.find(word) else panic("only a kept word can be replaced")
  front = kept[..place]
  rest = kept[place + 1..]
  before = read_on([:start], front, words)
  reach = within_reach(marks, word)
  proof none_read(words)
  prove are_reached(before, front, words)

  // Words that lead to the same states share a verdict, so a long draft isn't read for each one.
  var verdicts = Map<List<State>, Bool>(), found = List<Size>()
  for at, other in reach {
    invariant every states, verdict in verdicts { is_verdict(verdict, states, rest, words) }
    invariant every each: Size {
      found.has(each)
        == (reach[..at].has(each) and has_fitting_draft(words, swapped(marks, word, each)))
    }

    states = read_word(before, other, words)
    if not verdicts.has(states) { verdicts[states] = can_finish(states, rest, words) }
    proof swapped_draft(kept, place, marks, other)
    proof by_draft(front + [other] + rest, words, swapped(marks, word, other))
    prove verdicts[states] == is_poem(front + [other] + rest, words)
    if verdicts[states] { found.push(other) }
  }

  found
}

// Whether the rest of a poem ends a sentence, when it's read from one of these states.
fn can_finish(states: [State], rest: [Size], words: [Tagged]) -> Bool {
  claim is_verdict(result, states, rest, words)

  ends = read_on(states, rest, words)
  prove every poem: List<Size> {
    if are_reached(ends, poem, words) {
      ends.any(state => state is :whole(_)) == is_poem(poem, words)
    }
  }

  ends.any(state => state is :whole(_))
}

// Every state that the grammar can be in after these words, however each of them is read.
fn read_on(from: [State], positions: [Size], words: [Tagged]) -> List<State> {
  claim every front: List<Size> {
    if front.size + positions.size <= Size.max_items() and are_reached(from, front, words) {
      are_reached(result, front + positions, words)
    }
  }

  var states = from.list()
  for position in positions { states = read_word(states, position, words) }

  states
}

fn read_word(states: [State], position: Size, words: [Tagged]) -> List<State> {
  claim every front: List<Size> {
    if are_reached(states, front, words) { are_reached(result, front + [position], words) }
  }

  word = words[position]
  var reached = List<State>()
  for at, state in states {
    for number, guess in word.guesses {
      invariant every next: State {
        reached.has(next)
          == ((any earlier in states[..at] { can_step(earlier, word, next) })
            or any each in word.guesses[..number] { steps(state, each.part, word.sound, next) })
      }

      if state.next(guess.part, word.sound) is some(next) { reached.push_unique(next) }

      // A new sentence can follow a whole one.
      if state is :whole(_) and State.start.next(guess.part, word.sound) is some(next) {
        reached.push_unique(next)
      }
    }
  }

  prove every front: List<Size> {
    if are_reached(states, front, words) { are_reached(reached, front + [position], words) }
  } by {
    if front.size < Size.max_items() { one_more_read(states, reached, front, position, words) }
  }

  reached
}
