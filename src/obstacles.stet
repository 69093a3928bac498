// Works out why no sentence pattern fits.
import ./marks { Mark, words_marked }
import ./moods
import ./search
import ./tagger { Tagged }
import ./taste { Taste }

pub data Obstacle {
  // The fewest kept words that a poem would have to leave out.
  in_the_way: List<Size>,
  // False if the unstruck words hold no sentence at all. Then every kept word is in the way.
  has_sentence: Bool,
  // Struck words that would make room for all the kept ones, if there are any.
  rescuers: List<Size>,
}

// This outweighs any matter of taste, so that few struck words are asked back.
const rescue_cost = 1000

pub fn find(words: [Tagged], marks: [Mark]) -> Obstacle {
  // Only a kept word is ever blamed.
  claim every word in result.in_the_way { word < marks.size and marks[word] == :kept }

  // Where either of two words could be blamed, these costs put the blame on the duller one.
  costs = words.map(word => moods.feel_of(word).cost)
  nearest = plain_path(words, marks, costs)
  Obstacle {
    in_the_way: left_out(marks, nearest else []),
    has_sentence: nearest is not none,
    rescuers: rescuers(words, marks),
  }
}

fn rescuers(words: [Tagged], marks: [Mark]) -> List<Size> {
  unstruck = marks.map(mark => if mark == :struck { Mark.open } else { mark })
  costs = marks.map(mark => if mark == :struck { rescue_cost } else { 0 })
  path = plain_path(words, unstruck, costs) else return []
  if left_out(marks, path).is_empty() { path.filter(word => marks[word] == :struck) } else { [] }
}

fn plain_path(words: [Tagged], marks: [Mark], word_costs: [Int]) -> List<Size>? {
  path = try search.best_path(words, marks, Taste { word_costs, spacing: :close, sentences: 1 })
  path.map(pick => pick.word)
}

fn left_out(marks: [Mark], path: [Size]) -> List<Size> {
  used = Set.of(path)
  words_marked(marks, :kept).filter(word => not used.has(word))
}
