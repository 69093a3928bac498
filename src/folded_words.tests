// A fold moves words and may cut them in pieces, but they stay the words that the writer gave.
import ./folding { Width }
import ./page { Page }
import ./screen { Printed, finds, last_reply, listed_poems, printed_poem, printed_words }

// The pieces that the writer's `keep` marks, each after its line's number. Any words that the
// partner keeps in reply are freed again.
fn kept_pieces(prose: Str, name: Str, width: Width) -> List<Text> {
  partners = last_reply(prose, ["keep {name}"], width)[0].strip_prefix("I keep ") else ""
  last_reply(prose, ["keep {name}", "free {partners}", "page"], width).flat_map(row => {
    (number, some(line)) = row.cut_text(" | ") else return []
    line.split('[').list()[1..].map(piece => "{number}: {piece.cut(']').0}")
  })
}

test "a fold after a hyphen doesn't join two words" {
  prose = "We remember the pre- and post-war sea."
  expect Page.new(prose, 20).lines == ["We remember the pre-", "and post-war sea."]
  expect not finds(prose, "preand", 20)
  expect kept_pieces(prose, "pre", 20) == ["1: pre"]
  expect kept_pieces(prose, "and", 20) == ["2: and"]

  listed = listed_poems(last_reply(prose, ["page"], 20))
  expect not listed.is_empty() and listed == listed_poems(last_reply(prose, ["page"]))
}

test "a word that's folded at its own hyphen keeps that hyphen" {
  prose = "The weathered-grey sea sleeps."
  expect Page.new(prose, 10).lines == ["The", "weathered-", "grey sea", "sleeps."]
  expect kept_pieces(prose, "weathered-grey", 10) == ["2: weathered-", "3: grey"]

  listed = listed_poems(last_reply(prose, ["keep weathered-grey"], 10))
  expect not listed.is_empty()
  expect listed.all(row => printed_words(row.poem).has("weathered-grey"))
}

test "a word that a fold cuts is one word in pieces, on the line where it begins" {
  prose = "We remember the extraordinary sea."
  expect Page.new(prose, 10).lines == ["We", "remember", "the", "extraordin", "ary sea."]
  expect not finds(prose, "ary", 10)
  expect kept_pieces(prose, "extraordinary", 10) == ["4: extraordin", "5: ary"]
  expect kept_pieces(prose, "@5", 10) == ["5: sea"]
  expect last_reply(prose, ["strike extraordinary", "page"], 10)[3..5]
    == ["4 | ··········", "5 | ··· sea."]
  expect printed_poem(last_reply(prose, ["keep @1-5"], 10)) == Printed {
    alone: "We remember the extraordinary sea",
    emptied: ["We", "remember", "the", "extraordin", "ary sea"],
  }

  expect printed_poem(last_reply(prose, ["keep @4-5", "free @1-3", "done"], 10)).alone
    == "extraordinary / sea"
}

test "a hyphenated word stays whole when a fold puts an empty line inside it" {
  prose = "We remem-\n\t\tber the sea."
  expect Page.new(prose, 14).lines == ["We remem-", "", "ber the sea."]
  expect not finds(prose, "ber", 14)
  expect printed_poem(last_reply(prose, ["keep We remember the sea"], 14))
    == Printed { alone: "We remember the sea", emptied: ["We remem-", "", "ber the sea"] }
}

test "a short word between dashes stays whole when it's cut" {
  prose = "The old sea sleeps—remembering—and we wake."
  expect Page.new(prose, 20).lines == ["The old sea", "sleeps—remembering—a", "nd we wake."]
  expect kept_pieces(prose, "and", 20) == ["2: a", "3: nd"]
}
