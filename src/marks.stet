// What has been decided about a word. A game has one mark for each word of its page.

pub type Mark = open | kept | struck

// The positions of the words that have this mark, in the page's order.
pub fn words_marked(marks: [Mark], mark: Mark) -> List<Size> {
  claim every word in result { word < marks.size and marks[word] == mark }
  claim every word in 0..marks.size {
    if marks[word] == mark { result.has(word) }
  }

  claim every at in 1..result.size { result[at - 1] < result[at] }

  var found = List<Size>()
  for index, each in marks {
    if each == mark { found.push(index) }
  }

  found
}

// The rule for every suggestion: words of the page, in order, with all the kept and no struck ones.
pub spec fn honors(poem: [Size], marks: [Mark]) -> Bool {
  (every word in poem { word < marks.size and marks[word] != :struck })
    and (every at in 1..poem.size { poem[at - 1] < poem[at] })
    and (every word in 0..marks.size {
      if marks[word] == :kept { poem.has(word) }
    })
}

// Whether the poem is just the kept words, in the page's order.
pub spec fn is_draft(poem: [Size], marks: [Mark]) -> Bool {
  honors(poem, marks) and every word in poem { marks.get(word) == :kept }
}

// There's only one way to put the same words in the page's order.
pub proof fn draft_is_unique(one: [Size], other: [Size], marks: [Mark]) {
  require is_draft(one, marks) and is_draft(other, marks)
  claim one == other

  same_members_sorted(one, other, (a, b) => a < b)
}

// The marks once a word is freed and another is kept.
pub spec fn swapped(marks: [Mark], word: Size, other: Size) -> [Mark] {
  range_list(0, marks.size).map(at => if at == other {
    Mark.kept
  } else if at == word {
    Mark.open
  } else {
    marks.get(at) else Mark.open
  })
}

pub fn is_honored(poem: [Size], marks: [Mark]) -> Bool {
  claim result == honors(poem, marks)

  for at in 1..poem.size {
    if poem[at - 1] >= poem[at] { return false }
  }

  chosen = Set.of(poem)
  poem.all(word => word < marks.size and marks[word] != :struck)
    and words_marked(marks, :kept).all(word => chosen.has(word))
}

test "a poem that breaks any part of the rule isn't honored" {
  marks: List<Mark> = [:open, :kept, :struck, :open]
  expect is_honored([0, 1, 3], marks)
  wrong: List<List<Size>> = [[0, 3], [1, 2], [1, 0], [1, 1], [1, 4], []]
  expect wrong.all(poem => not is_honored(poem, marks))
}

expect words_marked([:kept, :open, :kept, :struck], :kept) == [0, 2]
