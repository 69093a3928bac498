// The draft is the kept words, in the page's order. This checks it against the sentence patterns.
import ./grammar { State }
import ./marks { Mark, words_marked }
import ./tagger { Tagged }

// Whether the kept words alone are one or more whole sentences.
pub fn fits(words: [Tagged], marks: [Mark]) -> Bool {
  can_finish([:start], words_marked(marks, :kept), words)
}

// The other words that stand between the kept ones on either side of this word, or the page's ends.
pub fn within_reach(marks: [Mark], word: Size) -> List<Size> {
  from = marks[..word].find_last_where(mark => mark == :kept).map(before => before + 1) else 0
  to = marks[word + 1..].find(:kept).map(skipped => word + 1 + skipped) else marks.size
  List.filled_by(to - from, offset => Size(from + offset)).filter(other => other != word)
}

// The words within reach that would make the draft fit, in the place of this kept one.
pub fn replacements(words: [Tagged], marks: [Mark], word: Size) -> List<Size> {
  kept = words_marked(marks, :kept)
  before = read_on([:start], kept.filter(each => each < word), words)
  rest = kept.filter(each => each > word)

  // Words that lead to the same states share a verdict, so a long draft isn't read for each one.
  var verdicts = Map<List<State>, Bool>(), found = List<Size>()
  for other in within_reach(marks, word) {
    states = read_word(before, words[other])
    if not verdicts.has(states) { verdicts[states] = can_finish(states, rest, words) }
    if verdicts[states] { found.push(other) }
  }

  found
}

// Whether the rest of a poem ends a sentence, when it's read from one of these states.
fn can_finish(states: [State], rest: [Size], words: [Tagged]) -> Bool {
  read_on(states, rest, words).any(state => state is :whole(_))
}

// Every state that the grammar can be in after these words, however each of them is read.
fn read_on(from: [State], positions: [Size], words: [Tagged]) -> List<State> {
  var states = from.list()
  for position in positions { states = read_word(states, words[position]) }
  states
}

fn read_word(states: [State], word: Tagged) -> List<State> {
  var reached = List<State>()
  for state in states {
    for guess in word.guesses {
      if state.next(guess.part, word.sound) is some(next) { reached.push_unique(next) }

      // A new sentence can follow a whole one.
      if state is :whole(_) and State.start.next(guess.part, word.sound) is some(next) {
        reached.push_unique(next)
      }
    }
  }

  reached
}
