// A fold moves words and may cut them in pieces, but they stay the words that the writer gave.
import ./folding { Width }
import ./page { Page }
import ./screen { Printed, listed_poems, printed_poem, printed_words }
import ./session { Session }

// The reply to the last of these lines, in a new game.
fn reply_at(width: Width?, prose: Str, lines: [Str]) -> List<Text> {
  page = Page.new(prose, width)
  var session = Session.new(page), reply = List<Text>()
  for line in lines { reply = session.answer(line) }
  reply
}

fn finds(width: Width, prose: Str, name: Str) -> Bool {
  reply_at(width, prose, ["keep {name}"]) != ["I can't find \"{name}\" on the page."]
}

// The pieces that the writer's `keep` marks, each after its line's number. Any words that the
// partner keeps in reply are freed again.
fn kept_pieces(width: Width, prose: Str, name: Str) -> List<Text> {
  partners = reply_at(width, prose, ["keep {name}"])[0].strip_prefix("I keep ") else ""
  reply_at(width, prose, ["keep {name}", "free {partners}", "page"]).flat_map(row => {
    (number, some(line)) = row.cut_text(" | ") else return []
    line.split('[').list()[1..].map(piece => "{number}: {piece.cut(']').0}")
  })
}

test "a fold after a hyphen doesn't join two words" {
  prose = "We remember the pre- and post-war sea."
  expect Page.new(prose, 20).lines == ["We remember the pre-", "and post-war sea."]
  expect not finds(20, prose, "preand")
  expect kept_pieces(20, prose, "pre") == ["1: pre"]
  expect kept_pieces(20, prose, "and") == ["2: and"]

  listed = listed_poems(reply_at(20, prose, ["page"]))
  expect not listed.is_empty() and listed == listed_poems(reply_at(none, prose, ["page"]))
}

test "a word that's folded at its own hyphen keeps that hyphen" {
  prose = "The weathered-grey sea sleeps."
  expect Page.new(prose, 10).lines == ["The", "weathered-", "grey sea", "sleeps."]
  expect kept_pieces(10, prose, "weathered-grey") == ["2: weathered-", "3: grey"]

  listed = listed_poems(reply_at(10, prose, ["keep weathered-grey"]))
  expect not listed.is_empty()
  expect listed.all(row => printed_words(row.poem).has("weathered-grey"))
}

test "a word that a fold cuts is one word in pieces, on the line where it begins" {
  prose = "We remember the extraordinary sea."
  expect Page.new(prose, 10).lines == ["We", "remember", "the", "extraordin", "ary sea."]
  expect not finds(10, prose, "ary")
  expect kept_pieces(10, prose, "extraordinary") == ["4: extraordin", "5: ary"]
  expect kept_pieces(10, prose, "@5") == ["5: sea"]
  expect reply_at(10, prose, ["strike extraordinary", "page"])[3..5]
    == ["4 | ··········", "5 | ··· sea."]
  expect printed_poem(reply_at(10, prose, ["keep @1-5"])) == Printed {
    alone: "We remember the extraordinary sea",
    emptied: ["We", "remember", "the", "extraordin", "ary sea"],
  }

  expect printed_poem(reply_at(10, prose, ["keep @4-5", "free @1-3", "done"])).alone
    == "extraordinary / sea"
}

test "a hyphenated word stays whole when a fold puts an empty line inside it" {
  prose = "We remem-\n\t\tber the sea."
  expect Page.new(prose, 14).lines == ["We remem-", "", "ber the sea."]
  expect not finds(14, prose, "ber")
  expect printed_poem(reply_at(14, prose, ["keep We remember the sea"]))
    == Printed { alone: "We remember the sea", emptied: ["We remem-", "", "ber the sea"] }
}

test "a short word between dashes stays whole when it's cut" {
  prose = "The old sea sleeps—remembering—and we wake."
  expect Page.new(prose, 20).lines == ["The old sea", "sleeps—remembering—a", "nd we wake."]
  expect kept_pieces(20, prose, "and") == ["2: a", "3: nd"]
}
