import ./page { Page }
import ./samples { SampleWord, harbour, marks_of, small_page }

test "the partner follows its plan, and the poems on offer survive a strike" {
  reading = Reading.new(Page.new(harbour))
  var board = Board.new(reading, reading.words.map(_ => Mark.open))
  before = board.offers
  plan = each(Plan.all)
  move = take_turn(edit board, reading, plan)
  expect move.kept.is_empty() != plan.keeps and move.struck.is_empty() != plan.strikes
  expect words_marked(board.marks, :kept) == move.kept
  expect words_marked(board.marks, :struck) == move.struck
  if not plan.keeps { expect board.offers == before }
}

test "left to itself, the partner finishes a small poem in a few turns" {
  reading = Reading.new(Page.new(harbour))
  var board = Board.new(reading, reading.words.map(_ => Mark.open), each(0..4))
  for _ in 0..14 { _ = take_turn(edit board, reading, :both) }
  expect not board.marks.has(:open)
  expect board.offers.map(offer => offer.words) == [words_marked(board.marks, :kept)]
  expect 4 <= board.offers[0].words.size <= 20
}

test "told to strike, the partner keeps only if it has no spare word" {
  (prose, keeps) = each(("rain falls most", false), ("rain falls", true))
  reading = Reading.new(Page.new(prose))
  var board = Board.new(reading, reading.words.map(_ => Mark.open))
  move = take_turn(edit board, reading, :strike)
  expect move.kept.is_empty() != keeps and move.struck.is_empty() == keeps
}

test "a kept word brings the small words that lead up to it" {
  reading = Reading.new(Page.new("we sat under the fog"))
  expect best_phrase([0, 1, 2, 3, 4], [Mark.open; 5], reading) == [2, 3, 4]
  expect best_phrase([0, 1, 2, 3, 4], [:kept, :kept, :open, :kept, :kept], reading) == [2]
  expect best_phrase([0, 1, 2, 3], [Mark.open; 4], Reading.new(Page.new("we are very cold")))
    == [2, 3]
}

test "the longest stretch is struck first, and words that are already struck don't divide it" {
  var marks = List.filled(16, Mark.open)
  marks[5] = :kept
  marks[10] = :struck
  expect some_stretches(words_marked(marks, :open), marks, :steady) == [6, 7, 8, 9, 11, 12, 13, 14]
}

type Small = List<(SampleWord, Mark)> where it.size <= 16

test "each turn decides only open words, at least one, and leaves a poem" (
  small: Small,
  plans: List<Plan>,
) {
  reading = Reading.new(small_page(small))
  var board = Board.new(reading, marks_of(small))
  for plan in plans {
    before = board
    _ = take_turn(edit board, reading, plan)
    expect board.offers.is_empty() == before.offers.is_empty()
    expect (board.marks == before.marks)
      == (before.offers.is_empty() or not before.marks.has(:open))
    for word, mark in before.marks { expect mark == :open or board.marks[word] == mark }
  }
}
