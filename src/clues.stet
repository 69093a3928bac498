// What a word's capitals, and the punctuation before it, say about that word.
import unicode
import ./page { Page }
import ./spelling { spelling_of }

const titles: List<Text> = ["mr", "mrs", "ms", "dr"]

// This is true of "Mary", "MARY" and "I".
pub fn begins_with_capital(text: Str) -> Bool {
  text.chars.first() is some(c) and unicode.is_upper(c)
}

// This is true of "Mary", but not of "MARY" or "I".
pub fn has_capital_then_small(text: Str) -> Bool {
  begins_with_capital(text) and text.chars.any(unicode.is_lower)
}

// Whether there's a word at `index` that follows another with only spaces or line ends between.
pub fn follows_directly(page: Page, index: Size) -> Bool {
  0 < index < page.words.size and page.words[index].gap.is_blank()
}

pub fn opens_sentence(page: Page, index: Size) -> Bool {
  if index == 0 { return true }
  (before, gap) = (page.words[index - 1].text, page.words[index].gap)
  is_after_title = begins_with_capital(before) and titles.has(spelling_of(before))
  marks = if is_after_title { gap.trim_prefix(".") } else { gap }
  marks.chars.any(c => c is '.' | '!' | '?' | '"' | '“')
    or before.ends_with(".")  // The last stop of initials can end a sentence.
}
