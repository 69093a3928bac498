const prose = "The cold sea, far off,\nremembers the moon."

// The reply to the last of these lines.
fn reply_to(lines: [Str]) -> Text {
  page = Page.new(prose)
  var session = Session.new(page), reply = List<Text>()
  for line in lines { reply = session.answer(line) }
  reply.join("\n")
}

test "the page shows what's kept and what's struck" {
  expect reply_to(["keep sea moon", "strike cold far..off", "free moon", "page"])
    == "1 | The ···· [sea], ··· ···,\n2 | remembers the moon."
  expect reply_to(["strike @1", "text"]) == "1 | The cold sea, far off,\n2 | remembers the moon."
}

test "a move with an unclear name marks nothing" {
  expect reply_to(["keep sea sun"]) == "I can't find \"sun\" on the page."
  expect reply_to(["keep sea the", "page"]) == reply_to(["text"])
}

test "the poem is printed alone and in place" {
  expect reply_to(["keep off moon", "done"]) == """
    The poem:

        off
        moon

    ----------------------
                      off
                  moon
    ----------------------
    """
}

test "a line that can't be acted on gets a hint" {
  expect reply_to([" "]) == ""
  expect reply_to(["keep"]) == "Type it like this: keep WORD..."
  expect reply_to(["quit now"]) == "Type it like this: quit"
  expect reply_to(["free sea"]) == "That changes nothing."
  expect reply_to(["done"]).starts_with("No word is kept yet.")
  expect reply_to(["\u{1b}x"]) == "I don't know the command \"\u{fffd}x\". Type help for the list."
}
