import ./page { Page }
import ./samples { SampleWord, marks_of, small_page }
import ./tagger
import ./taste { Spacing }

fn path_text(prose: Str, marked: [(Size, Mark)]) -> Text? {
  page = Page.new(prose)
  var marks = page.words.map(_ => Mark.open)
  for (index, mark) in marked { marks[index] = mark }
  taste = Taste { word_costs: marks.map(_ => 0), spacing: :close, sentences: 1 }
  path = try best_path(tagger.tag(page), marks, taste)
  path.map(pick => page.words[pick.word].text).join(" ")
}

test "a path goes through kept words and around struck ones" {
  expect path_text("a the owl owls sleeps", [(2, :kept)]) == "the owl sleeps"
  expect path_text("an the owl sleeps", [(1, :struck)]) == "an owl sleeps"
  expect path_text("the owl sleeps", [(0, :struck)]) == none
}

test "a poem grows by a sentence to reach a kept word" {
  expect path_text("rain falls, snow melts", []) is some(text) and text.words().count() == 2
  expect path_text("rain falls, snow melts", [(0, :kept), (2, :kept)]) == "rain falls snow melts"
}

test "a path survives a long wait for its next word" {
  expect path_text("the {"most ".repeat(40)}owl {"most ".repeat(40)}sleeps", []) == "the owl sleeps"
}

// The model tries every reading of the chosen words, and every place to end a sentence.
fn is_poem(words: [Tagged], state: State = :start) -> Bool {
  word = words.first() else return state is :whole(_)
  if state is :whole(_) and is_poem(words) { return true }
  word.guesses.any(
    guess => state.next(guess.part, word.sound) is some(next) and is_poem(words[1..], next)
  )
}

type Small = List<(SampleWord, Mark)> where it.size <= 9
type Cost = Int where -40 <= it <= 40

test "it reaches as many kept words as the best of all the page's subsets" (
  small: Small,
  costs: [Cost; 9],
  spacing: Spacing,
) {
  words = tagger.tag(small_page(small))
  marks = marks_of(small)
  positions = List.filled_by(words.size, index => index)

  var most_kept: Int? = none
  for bits in 0..(1 << words.size) {
    chosen = positions.filter(index => ((bits >> index) & 1) == 1)
    if chosen.all(index => marks[index] != :struck) and is_poem(chosen.map(index => words[index])) {
      most_kept = max(most_kept else 0, chosen.count(index => marks[index] == :kept))
    }
  }

  found = best_path(words, marks, Taste {
    word_costs: costs.map(cost => Int(cost)),
    spacing,
    sentences: 2,
  })

  expect found.map(path => path.count(pick => marks[pick.word] == :kept)) == most_kept
  if found is some(path) {
    expect is_poem(path.map(pick => words[pick.word]))
    expect path.all(pick => marks[pick.word] != :struck)
    for at in 1..path.size { expect path[at - 1].word < path[at].word }
  }
}
