import ./page { Page }
import ./samples { SampleWord, marks_of, small_page }
import ./suggestions { Reading }

fn obstacle(prose: Str, marks: [Mark]) -> Obstacle {
  find(Reading.new(Page.new(prose)).words, marks)
}

test "the word to blame needn't be the last one kept" {
  expect obstacle("of rain falls", [:kept, :kept, :kept]).in_the_way == [0]
  expect obstacle("rain the falls softly", [:kept, :kept, :kept, :kept]).in_the_way == [1]
}

test "two words can be in the way at once" {
  expect obstacle("most rain falls the", [Mark.kept; 4]).in_the_way == [0, 3]
}

test "a struck word can be what's missing" {
  expect obstacle("we hold the owl", [:kept, :kept, :struck, :kept])
    == Obstacle { in_the_way: [0, 1, 3], has_sentence: false, rescuers: [2] }
}

test "a struck word isn't asked back just because a long poem reads better with it" {
  prose = "we hold stones that {"hold stones that ".repeat(40)}hold rain"
  var marks = prose.words().map(_ => Mark.kept)
  rain = Size(marks.size - 1)
  marks[3] = :struck
  marks[rain] = :struck
  expect obstacle(prose, marks).rescuers == [rain]
}

type Small = List<(SampleWord, Mark)> where it.size <= 10

test "whenever nothing is offered, following the partner's advice brings an offer" (small: Small) {
  reading = Reading.new(small_page(small))
  marks = marks_of(small)
  if not reading.suggest(marks, 0).is_empty() { return }

  found = find(reading.words, marks)
  if found.has_sentence {
    expect not found.in_the_way.is_empty()
    expect has_offer(reading, marks, found.in_the_way, :open)
    expect has_offer(reading, marks, found.in_the_way, :struck)
    expect not has_offer(reading, marks, found.in_the_way[1..], :open)
  } else {
    expect not has_offer(reading, marks, words_marked(marks, :kept), :open)
  }

  if found.rescuers.is_empty() {
    expect not has_offer(reading, marks, words_marked(marks, :struck), :open)
  } else {
    expect has_offer(reading, marks, found.rescuers, :open)
  }
}

// Most of the page is struck, so that there's a choice of words to bring back.
test "no smaller set of struck words would let a poem through" {
  reading = Reading.new(Page.new("The old sea holds her boat until night falls on us"))
  var marks = reading.words.map(_ => Mark.struck)
  marks[each(0..marks.size)] = :kept
  rescuers = find(reading.words, marks).rescuers
  expect has_offer(reading, marks, rescuers, :open)

  struck = words_marked(marks, :struck)
  for bits in 0..(1 << struck.size) {
    fewer = struck.filter(word => ((bits >> struck.partition_point(each => each < word)) & 1) == 1)
    if fewer.size == rescuers.size - 1 { expect not has_offer(reading, marks, fewer, :open) }
  }
}

fn has_offer(reading: Reading, take marks: List<Mark>, words: [Size], mark: Mark) -> Bool {
  for word in words { marks[word] = mark }
  not reading.suggest(marks, 0).is_empty()
}
