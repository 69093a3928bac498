// How the writer and the partner refer to words: `sea`, `sea#2`, `the..sea`, `@3` and `@3-5`.
import printf
import unicode
import ./marks { Mark }
import ./page { Page }
import ./spelling { spelling_of }

const context_words = 2

pub type Names { page: read Page, by_spelling: Map<Text, List<Size>> }

pub type NameError =
  | not_on_page(Text)
  | ambiguous(Text, List<Size>)
  | no_such_lines(Text)
  | backwards(Text)
  | not_kept(Text)
  | none_kept(Text)
  | not_one_word(Text)
  | out_of_reach(Text)

pub fn Names.new(page: Page) -> Names {
  var by_spelling = Map<Text, List<Size>>()
  for index, word in page.words {
    by_spelling.get_or_insert(lookup_key(word.text), []).push(index)
  }

  Names { page, by_spelling }
}

// Initials are found with or without their last stop.
fn lookup_key(text: Str) -> Text { spelling_of(text).trim_suffix(".") }

// A name that means this word and no other.
pub fn Names.of_word(self, index: Size) -> Text {
  text = @page.words[index].text
  twins = @by_spelling[lookup_key(text)]
  if twins.size == 1 { text } else { "{text}#{twins.partition_point(twin => twin <= index)}" }
}

// The words that `name` stands for, when the writer wants to give them the mark `wanted`.
pub fn Names.find(self, name: Str, marks: [Mark], wanted: Mark) -> List<Size> {
  // The writer means a word that they can still see, or when freeing one, a word that's marked.
  unlikely: Mark = if wanted == :open { :open } else { :struck }
  stretch = @find_stretch(name, index => marks[index] != unlikely)
    else return [@find_word(name, index => marks[index] != unlikely)]

  // A broad stroke goes around kept words. To strike one of those, the writer names it.
  stretch.filter(index => wanted != :struck or marks[index] != :kept)
}

// The kept words that `name` stands for. There has to be one.
pub fn Names.find_kept(self, name: Str, marks: [Mark]) -> List<Size> {
  stretch =
    @find_stretch(name, index => marks[index] == :kept) else return [@find_kept_word(name, marks)]
  kept = stretch.filter(index => marks[index] == :kept)
  if kept.is_empty() { fail NameError.none_kept(name) }
  kept
}

pub fn Names.find_kept_word(self, name: Str, marks: [Mark]) -> Size {
  @find_single(name, index => marks[index] == :kept) else fail NameError.not_kept(name)
}

pub fn Names.find_within(self, name: Str, reach: Set<Size>) -> Size {
  @find_single(name, index => reach.has(index)) else fail NameError.out_of_reach(name)
}

// The one allowed word that `name` stands for, or none if it only stands for others.
fn Names.find_single(self, name: Str, is_allowed: fn(Size) -> Bool) -> Size? {
  if name.starts_with("@") or ends_of(name) is not none { fail NameError.not_one_word(name) }
  allowed = @candidates(name).filter(index => is_allowed(index))
  if allowed.is_empty() { none } else { only_one(name, allowed) }
}

// The words of a stretch or of whole lines, or none if `name` is a single word's.
fn Names.find_stretch(self, name: Str, is_likely: fn(Size) -> Bool) -> List<Size>? {
  if name.strip_prefix("@") is some(lines) {
    return @words_on_lines(lines) else fail NameError.no_such_lines(name)
  }

  (first, last) = try ends_of(name)
  from = @find_word(first, is_likely)
  to = @find_word(last, is_likely)
  if to < from { fail NameError.backwards(name) }
  List.filled_by(to - from + 1, offset => Size(from + offset))
}

fn ends_of(stretch: Str) -> (Str, Str)? {
  (first, some(last)) = stretch.cut_text("..") else return none
  if bare(first).is_empty() or bare(last).is_empty() { none } else { (first, last) }
}

fn Names.words_on_lines(self, lines: Str) -> List<Size>? {
  (first, last) = lines.cut('-')
  from = try first.to_int()
  to = try (last else first).to_int()
  if not (1 <= from <= to <= @page.lines.size) { return none }

  var found = List<Size>()
  for index, word in @page.words {
    if from <= word.line() + 1 <= to { found.push(index) }
  }

  found
}

// A repeated word needs no number if only one of them is likely.
fn Names.find_word(self, name: Str, is_likely: fn(Size) -> Bool) -> Size {
  candidates = @candidates(name)
  likely = candidates.filter(index => is_likely(index))
  only_one(name, if likely.is_empty() { candidates } else { likely })
}

// Every word that's spelled like `name`, or just the one that has its number.
fn Names.candidates(self, name: Str) -> List<Size> {
  // A word can end in a symbol that's attached to its last letter, so the whole name comes first.
  is_exact = @by_spelling.has(lookup_key(name))
  (text, number) = (if is_exact { name } else { bare(name) }).cut('#')
  twins = @by_spelling.get(lookup_key(text)) else fail NameError.not_on_page(name)
  digits = number else return twins
  if digits.to_int() is some(nth) and 1 <= nth <= twins.size { return [twins[nth - 1]] }
  fail NameError.not_on_page(name)
}

fn only_one(name: Str, choices: [Size]) -> Size {
  [only] = choices else fail NameError.ambiguous(name, choices)
  only
}

fn bare(name: Str) -> Str { unicode.trim_where(name, unicode.is_punctuation_or_symbol) }

pub fn Names.explain(self, problem: NameError) -> List<Text> {
  match problem {
    :not_on_page(name) => ["I can't find {quoted(name)} on the page."]
    :no_such_lines(name) => ["{quoted(name)} isn't within lines 1 to {@page.lines.size}."]
    :backwards(name) => ["{quoted(name)} runs backwards. Name the earlier word first."]
    :not_kept(name) => ["{quoted(name)} isn't kept."]
    :none_kept(name) => ["{quoted(name)} has no kept word."]
    :not_one_word(name) => ["{quoted(name)} isn't a single word."]
    :out_of_reach(name) => [
      "{quoted(name)} isn't within reach. Name another word between the kept ones on either side.",
    ]
    :ambiguous(name, choices) => {
      question: List<Text> = ["{quoted(name)} could be any of these. Which one?"]
      question + choices.map(index => @in_context(index))
    }
  }
}

fn Names.in_context(self, index: Size) -> Text {
  before = @page.words[..index].last_items(context_words).map(word => word.text)
  after = @page.words[index + 1..].first_items(context_words).map(word => word.text)
  word = @page.words[index]
  "  {@of_word(index)} on line {word.line() + 1}: {(before + ["[{word.text}]"] + after).join(" ")}"
}

pub fn quoted(typed: Str) -> Text { "\"{printf.replace_control_chars(typed)}\"" }
