// How the writer and the partner refer to words: `sea`, `sea#2`, `the..sea`, `@3` and `@3-5`.
import printf
import unicode
import ./marks { Mark }
import ./page { Page, spelling }

const context_words = 2

pub type Names { page: read Page, by_spelling: Map<Text, List<Size>> }

pub type NameError =
  | not_on_page(Text)
  | ambiguous(Text, List<Size>)
  | no_such_lines(Text)
  | backwards(Text)

pub fn Names.new(page: Page) -> Names {
  var by_spelling = Map<Text, List<Size>>()
  for index, word in page.words {
    by_spelling.get_or_insert(lookup_key(word.text), []).push(index)
  }

  Names { page, by_spelling }
}

// Initials are found with or without their last stop.
fn lookup_key(text: Str) -> Text { spelling(text).trim_suffix(".") }

// A name that means this word and no other.
pub fn Names.of_word(self, index: Size) -> Text {
  text = @page.words[index].text
  twins = @by_spelling[lookup_key(text)]
  if twins.size == 1 { text } else { "{text}#{twins.partition_point(twin => twin <= index)}" }
}

// The words that `name` stands for, when the writer wants to give them the mark `wanted`.
pub fn Names.find(self, name: Str, marks: [Mark], wanted: Mark) -> List<Size> {
  (first, last) = name.cut_text("..")
  stretch = if name.strip_prefix("@") is some(lines) {
    @words_on_lines(lines) else fail NameError.no_such_lines(name)
  } else if last is some(end) and not bare(first).is_empty() and not bare(end).is_empty() {
    from = @find_word(first, marks, wanted)
    to = @find_word(end, marks, wanted)
    if to < from { fail NameError.backwards(name) }
    List.filled_by(to - from + 1, offset => Size(from + offset))
  } else {
    return [@find_word(name, marks, wanted)]
  }

  // A broad stroke goes around kept words. To strike one of those, the writer names it.
  stretch.filter(index => wanted != :struck or marks[index] != :kept)
}

fn Names.words_on_lines(self, lines: Str) -> List<Size>? {
  (first, last) = lines.cut('-')
  from = try first.to_int()
  to = try (last else first).to_int()
  if not (1 <= from <= to <= @page.lines.size) { return none }

  var found = List<Size>()
  for index, word in @page.words {
    if from <= word.line() + 1 <= to { found.push(index) }
  }

  found
}

fn Names.find_word(self, name: Str, marks: [Mark], wanted: Mark) -> Size {
  // A word can end in a symbol that's attached to its last letter, so the whole name comes first.
  is_exact = @by_spelling.has(lookup_key(name))
  (text, number) = (if is_exact { name } else { bare(name) }).cut('#')
  twins = @by_spelling.get(lookup_key(text)) else fail NameError.not_on_page(name)
  if number is some(digits) {
    if digits.to_int() is some(nth) and 1 <= nth <= twins.size { return twins[nth - 1] }
    fail NameError.not_on_page(name)
  }

  // The writer means a word that they can still see, or when freeing one, a word that's marked.
  unlikely: Mark = if wanted == :open { :open } else { :struck }
  likely = twins.filter(index => marks[index] != unlikely)
  choices = if likely.is_empty() { twins } else { likely }
  [only] = choices else fail NameError.ambiguous(name, choices)
  only
}

fn bare(name: Str) -> Str { unicode.trim_where(name, unicode.is_punctuation_or_symbol) }

pub fn Names.explain(self, problem: NameError) -> List<Text> {
  match problem {
    :not_on_page(name) => ["I can't find {quoted(name)} on the page."]
    :no_such_lines(name) => ["{quoted(name)} isn't within lines 1 to {@page.lines.size}."]
    :backwards(name) => ["{quoted(name)} runs backwards. Name the earlier word first."]
    :ambiguous(name, choices) => {
      question: List<Text> = ["{quoted(name)} could be any of these. Which one?"]
      question + choices.map(index => @in_context(index))
    }
  }
}

fn Names.in_context(self, index: Size) -> Text {
  before = @page.words[..index].last_items(context_words).map(word => word.text)
  after = @page.words[index + 1..].first_items(context_words).map(word => word.text)
  word = @page.words[index]
  "  {@of_word(index)} on line {word.line() + 1}: {(before + ["[{word.text}]"] + after).join(" ")}"
}

pub fn quoted(typed: Str) -> Text { "\"{printf.replace_control_chars(typed)}\"" }
