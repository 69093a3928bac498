// English spelling rules for plurals and verb forms.
import ./grammar { Form }
import ./vocabulary

const irregular_plurals = by_stem(vocabulary.irregular_plurals)
const irregular_verbs = by_stem(vocabulary.irregular_verbs)

fn by_stem(entries: Str) -> Map<Text, List<Text>> {
  Map.of(entries.words().list(), entry => {
    forms = entry.split('/').map(form => Text(form))
    (forms[0], copy forms[1..])
  })
}

pub fn plural(noun: Str) -> Text {
  if irregular_plurals.get(noun) is some(forms) { forms[0] } else { with_s(noun) }
}

pub fn verb_forms(verb: Str) -> List<(Form, Text)> {
  pasts: List<Text> = irregular_verbs.get(verb) else [with_ed(verb)]
  [
    (:base, verb),
    (:third, with_s(verb)),
    (:past, pasts[0]),
    (:participle, pasts[pasts.size - 1]),
    (:gerund, with_ing(verb)),
  ]
}

pub fn with_ing(verb: Str) -> Text {
  if verb.strip_suffix("ie") is some(start) { return "{start}ying" }
  if verb.ends_with("ee") { return "{verb}ing" }
  if verb.strip_suffix("e") is some(start) { "{start}ing" } else { "{doubled(verb)}ing" }
}

fn with_s(word: Str) -> Text {
  if before_final_y(word) is some(start) { return "{start}ies" }
  if "s x z ch sh o".words().any(ending => word.ends_with(ending)) { "{word}es" } else { "{word}s" }
}

fn with_ed(verb: Str) -> Text {
  if before_final_y(verb) is some(start) { return "{start}ied" }
  if verb.ends_with("e") { "{verb}d" } else { "{doubled(verb)}ed" }
}

// "cr" for "cry", but none for "play".
fn before_final_y(word: Str) -> Str? {
  start = try word.strip_suffix("y")
  if start.bytes.last() is some(letter) and not is_vowel(letter) { start } else { none }
}

// A short vowel keeps its sound before an ending by doubling the consonant, as in "stopped".
fn doubled(verb: Str) -> Text {
  is_short = verb.bytes.count(is_vowel) == 1
    and verb.bytes is [.., vowel, last]
    and is_vowel(vowel)
    and not "wxy".has(last)
  if is_short or vocabulary.doubling_verbs.words().has(verb) {
    verb + verb.last_bytes(1)
  } else {
    verb
  }
}

fn is_vowel(letter: u8) -> Bool { "aeiou".has(letter) }

test "plurals" {
  expect ["sea", "sky", "day", "ash", "leaf"].map(noun => plural(noun))
    == ["seas", "skies", "days", "ashes", "leaves"]
}

test "verb forms" {
  (verb, expected) = each(
    ("stop", "stop stops stopped stopped stopping"),
    ("cry", "cry cries cried cried crying"),
    ("die", "die dies died died dying"),
    ("flow", "flow flows flowed flowed flowing"),
    ("open", "open opens opened opened opening"),
    ("see", "see sees saw seen seeing"),
    ("go", "go goes went gone going"),
    ("hold", "hold holds held held holding"),
    ("begin", "begin begins began begun beginning"),
  )
  expect verb_forms(verb).map(((_, text)) => text).join(" ") == expected
}
