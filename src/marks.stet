// What has been decided about a word. A game has one mark for each word of its page.

pub type Mark = open | kept | struck

// The positions of the words that have this mark, in the page's order.
pub fn words_marked(marks: [Mark], mark: Mark) -> List<Size> {
  var found = List<Size>()
  for index, each in marks {
    if each == mark { found.push(index) }
  }

  found
}

expect words_marked([:kept, :open, :kept, :struck], :kept) == [0, 2]
