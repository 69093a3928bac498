// What has been decided about a word. A game has one mark for each word of its page.

pub type Mark = open | kept | struck

// The positions of the words that have this mark, in the page's order.
pub fn words_marked(marks: [Mark], mark: Mark) -> List<Size> {
  claim every word in result { word < marks.size and marks[word] == mark }
  claim every word in 0..marks.size {
    if marks[word] == mark { result.has(word) }
  }

  claim every at in 1..result.size { result[at - 1] < result[at] }

  var found = List<Size>()
  for index, each in marks {
    if each == mark { found.push(index) }
  }

  found
}

// The rule for every suggestion: words of the page, in order, with all the kept and no struck ones.
pub spec fn honors(poem: [Size], marks: [Mark]) -> Bool {
  (every word in poem { word < marks.size and marks[word] != :struck })
    and (every at in 1..poem.size { poem[at - 1] < poem[at] })
    and (every word in 0..marks.size {
      if marks[word] == :kept { poem.has(word) }
    })
}

pub fn is_honored(poem: [Size], marks: [Mark]) -> Bool {
  claim result == honors(poem, marks)

  for at in 1..poem.size {
    if poem[at - 1] >= poem[at] { return false }
  }

  chosen = Set.of(poem)
  poem.all(word => word < marks.size and marks[word] != :struck)
    and words_marked(marks, :kept).all(word => chosen.has(word))
}

test "a poem that breaks any part of the rule isn't honored" {
  marks: List<Mark> = [:open, :kept, :struck, :open]
  expect is_honored([0, 1, 3], marks)
  wrong: List<List<Size>> = [[0, 3], [1, 2], [1, 0], [1, 1], [1, 4], []]
  expect wrong.all(poem => not is_honored(poem, marks))
}

expect words_marked([:kept, :open, :kept, :struck], :kept) == [0, 2]
