// The draft is the kept words, in the page's order. This checks it against the sentence patterns.
import ./grammar { State }
import ./marks { Mark, words_marked }
import ./tagger { Tagged }

// Whether the kept words alone are one or more whole sentences.
pub fn fits(words: [Tagged], marks: [Mark]) -> Bool {
  can_finish([:start], words_marked(marks, :kept), words)
}

// Whether the rest of a poem ends a sentence, when it's read from one of these states.
fn can_finish(states: [State], rest: [Size], words: [Tagged]) -> Bool {
  read_on(states, rest, words).any(state => state is :whole(_))
}

// Every state that the grammar can be in after these words, however each of them is read.
fn read_on(from: [State], positions: [Size], words: [Tagged]) -> List<State> {
  var states = from.list()
  for position in positions { states = read_word(states, words[position]) }
  states
}

fn read_word(states: [State], word: Tagged) -> List<State> {
  var reached = List<State>()
  for state in states {
    for guess in word.guesses {
      if state.next(guess.part, word.sound) is some(next) { reached.push_unique(next) }

      // A new sentence can follow a whole one.
      if state is :whole(_) and State.start.next(guess.part, word.sound) is some(next) {
        reached.push_unique(next)
      }
    }
  }

  reached
}
