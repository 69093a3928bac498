// The plain keys that stand for a word, however it's typeset.
import unicode

// The form in which words are compared: "Don’t" is the same as "don't", and "ﬁre" as "fire".
pub fn spelling_of(text: Str) -> Text {
  var plain = ""
  for c in text.chars {
    if not unicode.is_default_ignorable(c) { plain.push_char(key_for(c)) }
  }

  // Unicode takes œ and æ for letters. They're replaced while any accents on them are apart.
  apart = unicode.nfd(unicode.lower(unicode.nfkc(plain)))
  unicode.nfc(apart.replace("œ", "oe").replace("æ", "ae"))
}

// The key that's pressed for a typeset apostrophe or hyphen.
pub fn key_for(c: Char) -> Char {
  match c {
    '’' | '‘' | '´' | 'ʼ' => '\''
    '\u{2010}' | '\u{2011}' => '-'
    else => c
  }
}

// The same, for a mark that may have accents on it.
pub fn key_of(mark: Str) -> Char? { mark.chars.first().map(key_for) }
