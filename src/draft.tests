import ./page { Page }
import ./search
import ./taste { Taste }

fn tagged(prose: Str) -> List<Tagged> { tagger.tag(Page.new(prose)) }

fn fits_whole(prose: Str) -> Bool {
  words = tagged(prose)
  fits(words, words.map(_ => Mark.kept))
}

test "a draft fits if it's one or more whole sentences" {
  expect fits_whole(
    each("rain falls", "the sea holds an island we sleep", "we sleep and rain falls")
  )
  expect not fits_whole(each("", "the sea holds the", "the sea holds a, island", "most rain falls"))
}

// The search is asked for a poem with all the kept words, once every other word is struck.
fn search_finds_draft(words: [Tagged], marks: [Mark]) -> Bool {
  alone = marks.map(mark => if mark == :kept { Mark.kept } else { :struck })
  taste = Taste { word_costs: words.map(_ => 0), spacing: :close, sentences: 1 }
  search.best_path(words, alone, taste)?.size == marks.count(mark => mark == :kept)
}

const small_page = "the light falls we hold an old owl most and sleep"

// The words whose bits are set are kept, and every second one of the others is struck.
fn marks_from(bits: Int, size: Size) -> List<Mark> {
  List.filled_by(size, at => if ((bits >> at) & 1) == 1 {
    Mark.kept
  } else if at % 2 == 0 {
    :struck
  } else {
    :open
  })
}

test "a draft fits just when the search finds it, for every choice of a small page's words" {
  words = tagged(small_page)
  var fitting = 0
  for bits in 0..1 << words.size {
    marks = marks_from(bits, words.size)
    expect fits(words, marks) == search_finds_draft(words, marks)
    if fits(words, marks) { fitting += 1 }
  }

  expect fitting > 20  // The page has enough poems to make this a test.
}

test "a word's reach ends at the next kept word on each side, or at the page's end" {
  marks: List<Mark> = [:open, :kept, :struck, :kept, :kept, :kept, :open, :struck]
  expect within_reach(marks, 1) == [0, 2]
  expect within_reach(marks, 3) == [2]
  expect within_reach(marks, 4) == []
  expect within_reach(marks, 5) == [6, 7]
}

test "the replacements are just the words that would fit, for every draft from a small page" {
  words = tagged(small_page)
  for bits in 0..1 << words.size {
    marks = marks_from(bits, words.size)
    for word in words_marked(marks, :kept) {
      expect replacements(words, marks, word) == within_reach(marks, word).filter(other => {
        fits(words, marks_from(bits - (1 << word) + (1 << other), words.size))
      })
    }
  }
}
