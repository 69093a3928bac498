// Finds the names of people and places, such as "Mary", by their capitals.
import ./clues { begins_with_capital, has_capital_then_small, opens_sentence }
import ./page { Page }

// The spellings that are written like "Mary" in mid-sentence, anywhere on the page.
pub type ProperNames { spellings: Set<Text> }

// `spellings` has one for each word of the page.
pub fn ProperNames.new(page: Page, spellings: [Text]) -> ProperNames {
  var found = Set<Text>()
  for index, word in page.words {
    if has_capital_then_small(word.text) and not opens_sentence(page, index) {
      found.add(spellings[index])
    }
  }

  ProperNames { spellings: found }
}

// A name is one wherever it has its capital, even at a sentence's start or as "MARY".
pub fn ProperNames.has(self, text: Str, spelling: Str) -> Bool {
  begins_with_capital(text) and @spellings.has(spelling)
}
