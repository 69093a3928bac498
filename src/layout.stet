// Where a poem's lines and stanzas begin.
part proofs/layout

import ./page { Page }

// How a word follows the one before it. `line_ends` is how many lines end between the two.
pub table Setting | line_ends: Size {
  run_on          | 0
  line            | 1
  stanza          | 2
}

pub spec fn read_through(lines: [List<Size>]) -> [Size] { lines.flat_map(line => line) }

// The setting that a reader would say the word at this place has. The first word shows none.
spec fn seen_at(lines: [List<Size>], line: Int, place: Int) -> Setting? {
  if place > 0 { return Setting.run_on }
  above = try lines.get(line - 1)
  if above.is_empty() { Setting.stanza } else { Setting.line }
}

// Whether every word stands as the writer has set it. `chosen` has an entry for each word of the
// page.
pub spec fn obeys(lines: [List<Size>], chosen: [Setting?]) -> Bool {
  opaque
  every line, words in lines {
    every place, word in words {
      if chosen.get(word) is some(some(setting)) and (line, place) != (0, 0) {
        seen_at(lines, line, place) == setting
      }
    }
  }
}

// Lays out words that have a setting each. An empty line separates stanzas. The first word's
// setting shows nothing, since no word comes before it.
pub fn lines(words: [Size], settings: [Setting]) -> List<List<Size>> {
  require settings.size == words.size
  claim read_through(result) == words
  claim every chosen: List<Setting?> {
    if agree(words, settings, chosen) { obeys(result, chosen) }
  }

  claim result == lines_for(words, settings)

  var laid = List<List<Size>>()
  for at, word in words {
    invariant read_through(laid) == words[..at]
    invariant if at > 0 {
      laid.size > 0 and not laid[laid.size - 1].is_empty()
    } else {
      laid.is_empty()
    }

    invariant every chosen: List<Setting?> {
      if agree(words, settings, chosen) { obeys(laid, chosen) }
    }

    invariant laid == lines_for(words[..at], settings)

    line_ends = if at == 0 { 1 } else { settings[at].line_ends }
    laid.grow_by(line_ends, [])
    laid[laid.size - 1].push(word)
  }

  laid
}

// Settings for these words that begin a line wherever the page does.
pub fn as_on_page(page: Page, words: [Size]) -> List<Setting> {
  List.filled_by(words.size, at => {
    is_on_same_line = at > 0 and page.words[words[at - 1]].line() == page.words[words[at]].line()
    if is_on_same_line { Setting.run_on } else { :line }
  })
}

test "a word runs on, begins a line or begins a stanza, unless it's the first" {
  first = each(Setting.all)
  expect lines([1, 3, 4, 8, 9], [first, :run_on, :line, :stanza, :run_on])
    == [[1, 3], [4], [], [8, 9]]
}

test "words from one line of the page stay together, and its blank lines make no stanza" {
  page = Page.new("the cold sea\n\nsleeps")
  expect as_on_page(page, [0, 2, 3]) == [:line, :run_on, :line]
}
