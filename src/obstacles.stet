// Works out why no sentence pattern fits.
import ./marks { Mark, honors, words_marked }
import ./moods
import ./paths { Pick, has_poem, is_candidate, is_poem, paid_by, skipped, stays_within }
import ./search
import ./tagger { Tagged }
import ./taste { Taste }

pub data Obstacle {
  // The fewest kept words that a poem would have to leave out.
  in_the_way: List<Size>,
  // False if the unstruck words hold no sentence at all. Then every kept word is in the way.
  has_sentence: Bool,
  // The fewest struck words that would make room for all the kept ones, if there are any.
  rescuers: List<Size>,
}

// The toll on a struck word. Any toll outweighs all matters of taste, so the fewest are asked back.
const rescue_toll = 1

// The marks as they'd be once these words were freed.
spec fn freeing(freed: [Size], marks: [Mark]) -> [Mark] {
  range_list(0, marks.size).map(word => if freed.any(each => each == word) {
    Mark.open
  } else {
    marks.get(word) else Mark.open
  })
}

// The marks as they'd be once every struck word was freed.
spec fn with_none_struck(marks: [Mark]) -> [Mark] {
  marks.map(mark => if mark == :struck { Mark.open } else { mark })
}

// If any poem has all the kept words, freeing these lets one through, and none uses fewer struck
// words.
spec fn are_fewest(rescuers: [Size], words: [Tagged], marks: [Mark]) -> Bool {
  every poem: List<Size> {
    if is_poem(poem, words) and honors(poem, with_none_struck(marks)) {
      has_poem(words, freeing(rescuers, marks))
        and rescuers.size <= poem.count(word => marks.get(word) == :struck)
    }
  }
}

pub fn find(words: [Tagged], marks: [Mark]) -> Obstacle {
  // Only a kept word is ever blamed.
  claim every word in result.in_the_way { word < marks.size and marks[word] == :kept }

  // Freeing the blamed words lets a poem through, so if there's none now, some word is blamed.
  claim if result.has_sentence { has_poem(words, freeing(result.in_the_way, marks)) }
  claim if result.has_sentence and not has_poem(words, marks) { not result.in_the_way.is_empty() }

  // No word is blamed needlessly: any poem at all leaves out at least as many kept words.
  claim every path: List<Pick> {
    if is_candidate(path, words, marks) {
      result.in_the_way.size <= skipped(path, marks, marks.size)
    }
  }

  // It only says that no sentence is left if that's so, and then it blames every kept word.
  claim if not result.has_sentence {
    (every path: List<Pick> { not is_candidate(path, words, marks) })
      and result.in_the_way == words_marked(marks, :kept)
  }

  // Only struck words are asked back, and no more than a poem needs.
  claim every word in result.rescuers { marks.get(word) == :struck }
  claim if not result.rescuers.is_empty() { has_poem(words, freeing(result.rescuers, marks)) }
  claim are_fewest(result.rescuers, words, marks)

  // Where either of two words could be blamed, these costs put the blame on the duller one.
  costs = words.map(word => moods.feel_of(word).cost)
  nearest = plain_path(words, marks, costs)
  in_the_way = nearest.map(path => left_out(marks, path)) else words_marked(marks, :kept)
  Obstacle { in_the_way, has_sentence: nearest is not none, rescuers: rescuers(words, marks) }
}

fn rescuers(words: [Tagged], marks: [Mark]) -> List<Size> {
  claim every word in result { marks.get(word) == :struck }
  claim if not result.is_empty() { has_poem(words, freeing(result, marks)) }
  claim are_fewest(result, words, marks)

  unstruck = marks.map(mark => if mark == :struck { Mark.open } else { mark })
  tolls = marks.map(mark => Size(if mark == :struck { rescue_toll } else { 0 }))
  prove unstruck == with_none_struck(marks)
  prove every rival: List<Pick> {
    honors(rival.map(pick => pick.word), unstruck)
      == (stays_within(rival, unstruck, marks.size) and skipped(rival, unstruck, marks.size) == 0)
  } by {
    paths.honors_by_path(rival, unstruck)
  }

  prove every rival: List<Pick> {
    paid_by(rival, tolls)
      == rescue_toll * rival.map(pick => pick.word).count(word => marks.get(word) == :struck)
  }

  path = plain_path(words, unstruck, marks.map(_ => 0), tolls) else return []
  if not left_out(marks, path).is_empty() { return [] }
  struck = path.filter(word => marks[word] == :struck)
  prove honors(path, freeing(struck, marks))
  prove has_poem(words, freeing(struck, marks))
  prove path.sum(word => tolls.get(word) else 0) == rescue_toll * struck.size
  struck
}

fn plain_path(
  words: [Tagged],
  marks: [Mark],
  word_costs: [Int],
  tolls: [Size] = [],
) -> List<Size>? {
  claim if result is some(poem) {
    is_poem(poem, words)
      and (every word in poem { word < marks.size and marks[word] != :struck })
      and every at in 1..poem.size { poem[at - 1] < poem[at] }
  }

  claim if result is none {
    every path: List<Pick> { not is_candidate(path, words, marks) }
  }

  claim every rival: List<Pick> {
    if result is some(poem) and is_candidate(rival, words, marks) {
      count_left_out(marks, poem, marks.size) <= skipped(rival, marks, marks.size)
        and if count_left_out(marks, poem, marks.size) == skipped(rival, marks, marks.size) {
          poem.sum(word => tolls.get(word) else 0) <= paid_by(rival, tolls)
        }
    }
  }

  path =
    try search.best_path(words, marks, Taste { word_costs, spacing: :close, sentences: 1 }, tolls)
  proof paths.within_by_words(path, marks, marks.size)
  path.map(pick => pick.word)
}

// How many kept words the path lacks, among the first `end`.
spec fn count_left_out(marks: [Mark], path: [Size], end: Int) -> Int {
  range_list(0, end).count(word => marks.get(word) == :kept and not path.any(each => each == word))
}

fn left_out(marks: [Mark], path: [Size]) -> List<Size> {
  claim result.size == count_left_out(marks, path, marks.size)
  claim every word in result { word < marks.size and marks[word] == :kept }
  claim every word in 0..marks.size {
    if marks[word] == :kept { result.has(word) != path.has(word) }
  }

  used = Set.of(path)
  var found = List<Size>()
  for word, mark in marks {
    if mark == :kept and not used.has(word) { found.push(word) }
  }

  found
}
