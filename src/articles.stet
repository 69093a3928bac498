// Decides whether a word takes "a" or "an", from the page if it can, and otherwise by a guess.
import unicode
import ./clues { begins_with_capital, follows_directly, opens_sentence }
import ./grammar { Sound }
import ./page { Page }

// For each spelling that stands right after "a" or "an", the sound that the first of those shows.
pub type Articles { shown: Map<Text, Sound> }

// `spellings` has one for each word of the page.
pub fn Articles.new(page: Page, spellings: [Text]) -> Articles {
  var shown = Map<Text, Sound>()
  for index in 1..spellings.size {
    is_right_after = follows_directly(page, index) and page.words[index].gap.count("\n") <= 1
    if is_right_after
        and not shown.has(spellings[index])
        and article_at(page, index - 1, spellings[index - 1]) is some(sound) {
      shown[spellings[index]] = sound
    }
  }

  Articles { shown }
}

pub fn Articles.sound_of(self, spelling: Str) -> Sound {
  @shown.get(spelling) else first_sound(spelling)
}

// In mid-sentence, a capital "A" is more likely a letter, as in "vitamin A".
fn article_at(page: Page, index: Size, spelling: Str) -> Sound? {
  match spelling {
    "an" => :vowel
    "a" if not begins_with_capital(page.words[index].text) or opens_sentence(page, index) =>
      :consonant
    else => none
  }
}

// These sound like a vowel: "an hour" has a silent h, "an 8" is said as "eight", and
// "an uninvited" and "an unimportant" begin with "un-".
const vowel_prefixes = "hour honest honor honour heir 8 unin unim"

// These begin with a vowel but are said with a y, as in "a unit" and "a ewe", or with a w, as in
// "a one-eyed".
const consonant_prefixes = "uni use usu uti ura eu ewe one once"

// A guess at the sound that decides between "a" and "an".
fn first_sound(spelling: Str) -> Sound {
  // The vowels are tried first, since "unin" and "unim" are exceptions to "uni".
  if vowel_prefixes.words().any(prefix => spelling.starts_with(prefix)) { return :vowel }
  if consonant_prefixes.words().any(prefix => spelling.starts_with(prefix)) { return :consonant }

  // Initials are read by their letters' names, as in "a U.S. army" and "an F.B.I. man".
  vowels = if spelling.get(1) == '.' { "aefhilmnorsx" } else { "aeiou" }
  is_vowel = unicode.nfd(spelling).get(0) is some(letter) and vowels.has(letter)
  if is_vowel { :vowel } else { :consonant }
}
