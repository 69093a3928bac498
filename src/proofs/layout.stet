// The terms and lemmas that the proofs about a poem's lines use.
part of layout

// Whether these settings include all that the writer has chosen for these words.
pub spec fn agree(words: [Size], settings: [Setting], chosen: [Setting?]) -> Bool {
  every at, word in words {
    if chosen.get(word) is some(some(setting)) { settings.get(at) == setting }
  }
}

// The lines for these words, in a form that lets a proof compare two poems.
pub spec fn lines_for(words: [Size], settings: [Setting]) -> [List<Size>] {
  word = words.last() else return []
  above = lines_for(words[..words.size - 1], settings)
  last = above.last() else return [[word]]
  match settings.get(words.size - 1) {
    some(:line) => above + [[word]]
    some(:stanza) => above + [[], [word]]
    else => above[..above.size - 1] + [last + [word]]
  }
}

pub proof fn first_is_ignored(words: [Size], one: [Setting], other: [Setting]) {
  require every at in 1..words.size { one.get(at) == other.get(at) }
  claim lines_for(words, one) == lines_for(words, other)

  if words.size > 0 { first_is_ignored(words[..words.size - 1], one, other) }
}
