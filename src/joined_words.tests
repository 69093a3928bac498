// Plays games on pages whose words are printed in pieces, and checks them from what's printed.
import ./screen { Printed, last_reply, printed_poem }

fn finds(prose: Str, name: Str) -> Bool {
  last_reply(prose, ["keep {name}"]) != ["I can't find \"{name}\" on the page."]
}

test "a word that's hyphenated across two lines is one word" {
  prose = "We remem-\nber the sea."
  expect not finds(prose, "ber")
  expect printed_poem(last_reply(prose, ["keep We remember the sea"]))
    == Printed { alone: "We remember the sea", emptied: ["We remem-", "ber the sea"] }
}

test "a hyphenated word belongs to the line where it begins" {
  // This page holds no sentence, so the partner has no turn.
  prose = "the win-\ndow of the morn-\ning"
  expect last_reply(prose, ["keep @2"])[..3]
    == ["1 | the win-", "2 | dow [of] [the] [morn-]", "3 | [ing]"]
  expect printed_poem(last_reply(prose, ["keep @2", "done"]))
    == Printed { alone: "of the morning", emptied: ["", "    of the morn-", "ing"] }
}

test "nothing is joined across a dash, to a capital or over an empty line" {
  (prose, name) = each(
    ("the sea--\nand rain", "and"),
    ("the Anglo-\nSaxon sea", "Saxon"),
    ("the win-\n\ndow", "dow"),
  )
  expect finds(prose, name)
}
