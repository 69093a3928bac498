// What it means for a path through the page to fit the sentence patterns. The search is proved
// against these definitions, which are never built into the program.
import ./grammar { Part, State }
import ./marks { Mark, honors }
import ./tagger { Tagged }

// One word of a path. `before` is the grammar's state when the word is read.
pub data Pick { word: Size, part: Part, before: State }

// Whether any choice of the page's words obeys the marks and fits the patterns.
pub spec fn has_poem(words: [Tagged], marks: [Mark]) -> Bool {
  opaque
  any poem: List<Size> { honors(poem, marks) and is_poem(poem, words) }
}

// Whether the words at these positions can be read in a way that fits.
pub spec fn is_poem(positions: [Size], words: [Tagged]) -> Bool {
  any path: List<Pick> {
    fits(path, words) and path.map(pick => pick.word) == positions
  }
}

// Whether the path is one or more whole sentences.
pub spec fn fits(path: [Pick], words: [Tagged]) -> Bool {
  state_after(path, words) is some(:whole(_))
}

// The grammar's state at the end of the path. It's none if a word is read as something that it
// wasn't guessed to be, or where no pattern has room for it.
pub spec fn state_after(path: [Pick], words: [Tagged]) -> State? {
  last = path.last() else return State.start
  state = try state_after(path[..path.size - 1], words)
  word = try words.get(last.word)
  is_guessed = word.guesses.any(guess => guess.part == last.part)
  if is_guessed and goes_on(state, last.before) {
    last.before.next(last.part, word.sound)
  } else {
    none
  }
}

// The next word either continues a sentence, or begins a new one after a whole one.
pub spec fn goes_on(state: State, before: State) -> Bool {
  before == state or (state is :whole(_) and before == :start)
}

// Whether the path takes unstruck words in the page's order, from among the first `end`.
pub spec fn stays_within(path: [Pick], marks: [Mark], end: Int) -> Bool {
  last = path.last() else return true
  last.word < end
    and marks.get(last.word) is some(:open | :kept)
    and stays_within(path[..path.size - 1], marks, last.word)
}

// How many kept words the path leaves out, among the first `end`.
pub spec fn skipped(path: [Pick], marks: [Mark], end: Int) -> Int {
  range_list(0, end)
    .count(word => marks.get(word) == :kept and not path.any(pick => pick.word == word))
}

// The sum of the tolls on the path's words.
pub spec fn paid_by(path: [Pick], tolls: [Size]) -> Int {
  path.sum(pick => tolls.get(pick.word) else 0)
}

// A path of whole sentences with no struck word. It may leave out kept ones.
pub spec fn is_candidate(path: [Pick], words: [Tagged], marks: [Mark]) -> Bool {
  fits(path, words) and stays_within(path, marks, marks.size)
}

// `stays_within` and `skipped` say of a path what `honors` says of its words.
pub proof fn honors_by_path(path: [Pick], marks: [Mark]) {
  claim honors(path.map(pick => pick.word), marks)
    == (stays_within(path, marks, marks.size) and skipped(path, marks, marks.size) == 0)

  within_by_words(path, marks, marks.size)
}

pub proof fn within_by_words(path: [Pick], marks: [Mark], end: Int) {
  claim stays_within(path, marks, end)
    == ((every pick in path {
      pick.word < end and marks.get(pick.word) is some(:open | :kept)
    }) and every at in 1..path.size { path[at - 1].word < path[at].word })

  if path.last() is some(last) { within_by_words(path[..path.size - 1], marks, last.word) }
}
