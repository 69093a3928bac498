const prose = "The cold sea, far off,\nremembers the moon."

// The reply to the last of these lines.
fn reply_to(lines: [Str]) -> Text {
  page = Page.new(prose)
  var session = Session.new(page), reply = List<Text>()
  for line in lines { reply = session.answer(line) }
  reply.join("\n")
}

test "the page shows what's kept and what's struck" {
  // The partner has no turn while a word is in the way, so these marks are all the writer's.
  expect reply_to(["keep the#1 far moon", "strike cold off..the#2", "free moon", "page"])
    .starts_with("1 | [The] ···· sea, [far] ···,\n2 | ········· ··· moon.\n\n")
  expect reply_to(["strike @1", "text"]) == "1 | The cold sea, far off,\n2 | remembers the moon."
}

test "a move with an unclear name marks nothing" {
  expect reply_to(["keep sea sun"]) == "I can't find \"sun\" on the page."
  expect reply_to(["keep sea the", "page"]) == reply_to(["page"])
}

test "the poem is printed alone and in place" {
  expect reply_to(["keep off moon", "done"]) == """
    The poem:

        off
        moon

    ----------------------
                      off
                  moon
    ----------------------
    """
}

test "a line that can't be acted on gets a hint" {
  expect reply_to([" "]) == ""
  expect reply_to(["keep"]) == "Type it like this: keep WORD..."
  expect reply_to(["quit now"]) == "Type it like this: quit"
  expect reply_to(["free sea"]) == "That changes nothing."
  expect reply_to(["done"]).starts_with("No word is kept yet.")
  expect reply_to(["\u{1b}x"]) == "I don't know the command \"\u{fffd}x\". Type help for the list."
}

test "an offer can be seen in place, and chosen" {
  poem = """

        The sea remembers the moon

    ----------------------
    The      sea
    remembers the moon
    ----------------------
    """
  move = "keep the#1 sea remembers..moon"
  expect reply_to(["strike cold far off", move, "show 1"]) == poem
  expect reply_to(["strike cold far off", move, "choose 1"]) == "The poem:\n{poem}"
}

test "only a poem that's on offer can be chosen" {
  number = each("0", "4", "x", "1 2", "-9223372036854775808")
  expect reply_to(["choose {number}"]).starts_with("No poem has that number.")
}

test "undo goes back one move at a time" {
  expect reply_to(["keep sea", "strike moon", "undo"]) == reply_to(["keep sea", "page"])
  expect reply_to(["keep sea", "strike moon", "undo", "undo"]) == reply_to(["page"])
  expect reply_to(["keep sun", "undo"]) == "There's no move to take back."
}

test "the partner says which kept word is in the way, and what to do about it" {
  expect reply_to(["strike moon", "keep sea the#2"]).ends_with("""
    "the#2" is in the way. I read it as a word that needs a noun, and no sentence has room for it there.
    To go on, try: free the#2
    To bring back what's missing, try: free moon
    """)
}

test "the partner says when there's no sentence left" {
  expect reply_to(["strike @1-2"])
    .contains("I can't make any sentence from the words that are left.")
}

const harbour: Str = embed "../pages/harbour.txt"

test "asking for more finds other poems, and leaves the marks alone" {
  page = Page.new(harbour)
  var session = Session.new(page)
  _ = session.answer("keep salt")
  before = session.board
  _ = session.answer("more")
  expect session.board.marks == before.marks and session.board.offers != before.offers
}

test "the partner strikes after a keep, keeps after a strike, and does both after a pass" {
  (line, keeps, strikes) =
    each(("keep salt", false, true), ("strike salt", true, false), ("pass", true, true))
  page = Page.new(harbour)
  var session = Session.new(page)
  report = session.answer(line)[0]
  expect report.contains("I keep") == keeps and report.contains("I strike") == strikes
}

test "the game ends with the poem when every word is decided" {
  expect reply_to(["keep @1-2"]).contains("is in the way")
  expect reply_to(["keep @1-2", "strike far off"]).starts_with("The poem:\n\n    The cold sea\n")
}
