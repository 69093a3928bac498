// The partner's turn. It works toward its favorite offer, which is the one nearest to being done.
import ./board { Board }
import ./marks { Mark, honors, words_marked }
import ./suggestions { Offer, Reading }

// The partner does what the writer didn't, and both after a pass.
pub table Plan | keeps: Bool | strikes: Bool {
  keep         | true        | false
  strike       | false       | true
  both         | true        | true
}

pub data Move { kept: List<Size>, struck: List<Size> }

// How many turns' worth the spare words are divided into, and the fewest that a turn strikes.
// Once the favorite is all kept there's little left to decide, so the partner hurries.
table Pace | share: Int | fewest: Int {
  steady   | 4          | 8
  hurried  | 2          | 24
}

// If it can't follow the plan it makes the other kind of move. With no offer, it does nothing.
pub fn take_turn(edit board: Board, reading: Reading, plan: Plan) -> Move {
  // A word that's already kept or struck stays that way.
  claim board.marks.size == old board.marks.size
  claim every word, mark in old board.marks {
    if mark != :open { board.marks[word] == mark }
  }

  claim board.settings == old board.settings

  // The partner never spoils the last poem.
  claim if not (old board.offers).is_empty() { not board.offers.is_empty() }

  // While there's a poem and a word to decide, each turn decides one.
  claim if not (old board.offers).is_empty() and (old board.marks).has(:open) {
    any word in 0..board.marks.size {
      (old board.marks)[word] == :open and board.marks[word] != :open
    }
  }

  claim if (old board).is_true_to(reading) { board.is_true_to(reading) }

  favorite = board.offers.min_by(offer => offer.words.count(word => board.marks[word] == :open))
    else return Move { kept: [], struck: [] }
  move = choose_move(board, favorite, reading, plan)

  // The favorite outlasts both halves of the move.
  spec poem = favorite
  board.mark(reading, move.kept, :kept)

  // An offer that was dropped halfway wouldn't come back.
  prove honors(poem.words, board.marks) and board.offers.has(poem)
  board.mark(reading, move.struck, :struck)
  prove honors(poem.words, board.marks) and board.offers.has(poem)
  move
}

fn choose_move(board: Board, favorite: Offer, reading: Reading, plan: Plan) -> Move {
  proved require board.offers.has(favorite)
  claim every word in result.kept { favorite.words.has(word) and board.marks[word] == :open }
  claim every word in result.struck {
    word < board.marks.size and board.marks[word] == :open and not favorite.words.has(word)
  }

  claim if board.marks.has(:open) { result.kept.size + result.struck.size > 0 }

  open = words_marked(board.marks, :open)
  used = Set.of(board.offers.flat_map(offer => offer.words))
  spare = open.filter(word => not used.has(word))
  phrase = best_phrase(favorite.words, board.marks, reading)

  if phrase.is_empty() {
    // The favorite is all kept, so when the spare words are gone, the other offers go too.
    unwanted = if spare.is_empty() { open } else { spare }
    return Move { kept: [], struck: some_stretches(unwanted, board.marks, :hurried) }
  }

  Move {
    kept: if plan.keeps or spare.is_empty() { phrase } else { [] },
    struck: if plan.strikes { some_stretches(spare, board.marks, :steady) } else { [] },
  }
}

// The poem's most vivid open word, with the small ones that lead up to it, as in "under the fog".
// It's empty if the poem has no open word.
fn best_phrase(poem: [Size], marks: [Mark], reading: Reading) -> List<Size> {
  proved require every word in poem { word < marks.size }
  claim every word in result { poem.has(word) and marks[word] == :open }
  claim if result.is_empty() {
    every word in poem { marks[word] != :open }
  }

  last = poem.find_min_by(word => {
    (marks[word] != :open, leads_in(word, reading), reading.feels[word].cost)
  }) else return []

  before = poem[..last].find_last_where(word => not leads_in(word, reading))
  poem[(before.map(at => at + 1) else 0)..last + 1].filter(word => marks[word] == :open)
}

fn leads_in(word: Size, reading: Reading) -> Bool {
  reading.words[word].guesses[0].part is :article(_)
    | :determiner(_)
    | :very
    | :preposition
    | :of
    | :to
    | :conjunction
    | :subordinator
}

// A share of these words, taken from their longest stretches, as a pen would strike them.
fn some_stretches(words: [Size], marks: [Mark], pace: Pace) -> List<Size> {
  claim every word in result { words.has(word) }
  claim result.is_empty() == words.is_empty()

  var stretches = List<List<Size>>()
  for at, word in words {
    invariant every stretch in stretches {
      stretch.size > 0 and every each in stretch { words.has(each) }
    }

    invariant at == 0 or stretches.size > 0

    if at > 0 and marks[words[at - 1] + 1..word].all(mark => mark == :struck) {
      stretches[stretches.size - 1].push(word)
    } else {
      stretches.push([word])
    }
  }

  stretches.sort_by(stretch => -stretch.size)
  stretches.flatten().first_items(max(words.size / pace.share, pace.fewest)).sorted()
}
