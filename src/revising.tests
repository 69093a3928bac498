// Revises drafts by the commands, and reads the replies as a writer would.
import ./page { Page }
import ./samples { harbour }
import ./screen {
  last_reply, listed_names, listed_poems, printed_draft, printed_poem, printed_words,
}
import ./session { Session }

const prose = "The old sea holds a boat, an island, the stones,\nand we remember the darkness."
const keep_sentence = "keep The#1 sea holds the#2 darkness"
const keep_misfit = "keep The#1 sea holds a darkness"

const fitting = "The draft fits the sentence patterns."
const not_fitting = "The draft doesn't fit the sentence patterns."

fn reply_to(lines: [Str]) -> List<Text> { last_reply(prose, lines) }

fn draft_after(lines: [Str]) -> Text { printed_draft(reply_to(lines + ["draft"])) }

test "draft prints the poem alone and in place, and says that it fits" {
  expect reply_to([keep_sentence, "draft"]).join("\n") == """
    The draft:

        The sea holds the
        darkness

    ------------------------------------------------
    The     sea holds                    the
                        darkness
    ------------------------------------------------

    The draft fits the sentence patterns.
    """
}

test "draft goes by the kept words alone, though a suggestion could fill them out" {
  expect reply_to([each(keep_misfit, "keep sea holds"), "draft"]).last() == not_fitting
}

test "draft prints what done would, and leaves the game as it was" {
  page = Page.new(prose)
  var session = Session.new(page)
  _ = session.answer(each(keep_sentence, keep_misfit))
  before = session.answer("page")
  shown = printed_poem(session.answer("draft"))
  expect not session.is_over and session.answer("page") == before
  expect printed_poem(session.answer("done")) == shown
}

test "with no word kept, draft says so" { expect reply_to(["draft"]) == ["No word is kept yet."] }

test "break and join move the line's end in the draft, and in each suggestion" {
  reply = reply_to([keep_sentence, "join darkness", "break holds"])
  expect reply[..8]
    == ["The draft:", "", "    The sea", "    holds the darkness", "", fitting, "", "I can see:"]

  before = listed_poems(reply_to([keep_sentence]))
  after = listed_poems(reply)
  expect before.size == 3 and after.size == 3
  for at, row in after {
    expect printed_words(row.poem) == printed_words(before[at].poem)
    expect row.mood == before[at].mood and row.spacing == before[at].spacing
    expect row.poem.contains("sea / holds")
  }
}

test "a repeated word is asked about among the kept ones" {
  expect reply_to([keep_sentence, "stanza the"]) == [
    "\"the\" could be any of these. Which one?",
    "  The#1 on line 1: [The] old sea",
    "  the#2 on line 1: an island [the] stones and",
  ]
}

test "done prints the settings, and the same emptied page as without them" {
  reply = reply_to([keep_sentence, "join darkness", "break holds", "stanza the#2", "done"])
  expect reply[..7] == ["The poem:", "", "    The sea", "    holds", "", "    the darkness", ""]
  expect printed_poem(reply).emptied == printed_poem(reply_to([keep_sentence, "draft"])).emptied
}

test "if a word isn't kept, the command says which and sets none" {
  expect reply_to([keep_sentence, "break sea boat"]) == ["\"boat\" isn't kept."]
  expect reply_to([keep_sentence, "join sea a..an"]) == ["\"a..an\" has no kept word."]
  expect draft_after([keep_sentence, "break sea boat"]) == "The sea holds the / darkness"
  expect reply_to(["break sea"]) == ["\"sea\" isn't kept."]
}

test "a setting on the first word shows nothing" {
  expect reply_to([keep_sentence, "stanza The#1"])[..5]
    == ["The draft:", "", "    The sea holds the", "    darkness", ""]
}

test "undo brings back a freed word with its setting" {
  moves: List<Str> = [keep_sentence, "stanza The#1", "join @1-2"]
  expect draft_after(moves) == "The sea holds the darkness"
  expect draft_after(moves + ["free darkness"]) == "The sea holds the"
  expect reply_to(moves + ["free darkness", "draft"]).last() == not_fitting
  expect draft_after(moves + ["free darkness", "undo"]) == "The sea holds the darkness"
}

test "a word that's freed or struck loses its setting, and one that's kept again doesn't" {
  moves: List<Str> = [keep_sentence, "stanza darkness"]
  dropped = each("free darkness", "strike darkness")
  expect draft_after(moves + [dropped, "keep darkness"]).ends_with(" / darkness")
  expect draft_after(moves + ["keep old darkness"]).ends_with(" // darkness")
}

test "a new setting is a move even if it shows nothing, and the same one again isn't" {
  moves: List<Str> = [keep_sentence, "break darkness", "break darkness"]
  expect reply_to(moves) == ["That changes nothing."]
  expect reply_to(moves + ["undo"]) == reply_to([keep_sentence, "page"])
}

test "after a setting, the partner says what's in the way if no pattern fits" {
  reply = last_reply("rain falls on the", ["keep rain the", "break the"])
  expect printed_draft(reply) == "rain / the" and reply.has(not_fitting)
  expect reply.last() == "To go on, try: free the"
}

test "a setting takes effect when a word comes before it, and holds when the game ends by itself" {
  page = Page.new("We remem-\nber the sea.")
  var session = Session.new(page)
  expect session.answer("keep remember")[0] == "I keep \"the sea\"."
  _ = session.answer("stanza remember")
  reply = session.answer("join the sea")
  expect printed_draft(reply) == "remember the sea"
  expect listed_poems(reply).map(row => row.poem) == ["We // remember the sea"]
  expect printed_poem(session.answer("show 1")).alone == "We // remember the sea"

  poem = printed_poem(session.answer(each("keep We", "choose 1")))
  expect session.is_over and poem.alone == "We // remember the sea"
  expect poem.emptied == ["We remem-", "ber the sea"]
}

test "take and then done print what choose would, and undo takes it back" {
  page = Page.new(harbour)
  var session = Session.new(page)
  for line in each("keep mother winter;strike kept", "keep mother winter;stanza mother;join winter")
      .split(';') {
    _ = session.answer(line)
  }

  before = session.answer("page")
  for number in 1..=3 {
    var chooser = copy session, taker = copy session
    chosen = chooser.answer("choose {number}")
    expect printed_draft(taker.answer("take {number}")) == printed_poem(chosen).alone
    expect not taker.is_over
    expect taker.answer("page").join("").count("·") == before.join("").count("·")

    var undoer = copy taker
    expect taker.answer("done") == chosen
    expect undoer.answer("undo") == before
  }
}

test "take leaves the first word's setting as it was" {
  // No pattern has room for "most", so the partner has no turn while it's kept.
  (setting, expected) = each(("draft", "most / rain falls"), ("join rain", "most rain falls"))
  moves: List<Str> = ["keep most rain", setting, "free most", "take 1", "keep most", "draft"]
  expect printed_draft(last_reply("most\nrain\nfalls", moves)) == expected
}

test "take doesn't end the game when it decides the last word, and a pass then does" {
  page = Page.new("rain\nfalls")
  var session = Session.new(page)
  expect printed_draft(session.answer("take 1")) == "rain falls" and not session.is_over
  expect session.answer("take 1") == ["That changes nothing."]
  expect printed_poem(session.answer("pass")).alone == "rain falls" and session.is_over
}

test "a wrong number for take is answered as for choose, and isn't a move" {
  number = each("9", "0", "x", "1 2")
  expect reply_to(["take {number}"])[0] == "No poem has that number."
  expect reply_to(["take {number}"]) == reply_to(["choose {number}"])
  expect reply_to(["draft", "swap sea", "break sea", "take {number}", "undo"])
    == ["There's no move to take back."]
}

test "swap lists what could replace a word, shows which are struck, and isn't a move" {
  expect reply_to([keep_sentence, "swap darkness"])
    == ["Each of these makes the draft fit in place of \"darkness\":", "  stones"]
  expect reply_to([keep_sentence, "swap the#2"])[1..] == ["  the#3 (struck)"]
  expect reply_to([keep_sentence, "swap holds"])
    == ["No word within reach makes the draft fit in place of \"holds\"."]
  expect reply_to([keep_sentence, "swap darkness", "swap the#2", "swap holds", "undo"])
    == reply_to(["page"])
}

test "swap lists what would mend a draft that doesn't fit" {
  expect listed_names(reply_to([keep_misfit, "swap a"])) == ["the#2", "the#3"]
  expect listed_names(reply_to([keep_misfit, "swap darkness"])) == ["boat"]
}

test "swap needs one kept word" {
  expect reply_to(["swap sea"]) == ["\"sea\" isn't kept."]
  expect reply_to([keep_sentence, "swap the"]).size == 3
  expect reply_to([keep_sentence, "swap old..sea"]) == ["\"old..sea\" isn't a single word."]
  expect last_reply("1 owl sleeps here", ["keep 1", "swap @1"]) == ["\"@1\" isn't a single word."]
  expect reply_to([each("swap", "swap sea old a")]) == ["Type it like this: swap WORD [OTHER]"]
}

test "a word that's swapped in takes over the setting, and the partner has no turn" {
  moves: List<Str> = [keep_misfit, "break darkness", "swap darkness boat"]
  expect reply_to([keep_misfit, "draft"]).last() == not_fitting
  expect printed_draft(reply_to(moves)) == "The sea holds a / boat"
  expect reply_to(moves).has(fitting)

  before = reply_to([keep_misfit, "page"])
  expect reply_to(moves + ["page"])[..2]
    == [before[0].replace("boat", "[boat]"), before[1].replace("[darkness]", "darkness")]
  expect draft_after(moves + ["undo"]) == "The sea holds a / darkness"
}

test "a word that's out of reach isn't swapped in" {
  other = each("stones", "sea", "holds", "the")
  expect reply_to([keep_misfit, "swap sea {other}"])[0]
    .starts_with("\"{other}\" isn't within reach.")
  expect reply_to([keep_misfit, "swap sea {other}", "page"]) == reply_to([keep_misfit, "page"])
  expect reply_to([keep_misfit, "swap sea {other}", "undo"]) == reply_to(["page"])
}

test "a word can be swapped in though it's struck, and though the draft then doesn't fit" {
  expect not reply_to([keep_misfit, "page"])[0].contains("island")
  reply = reply_to([keep_misfit, "swap darkness island"])
  expect printed_draft(reply) == "The sea holds a island" and reply.has(not_fitting)

  mended = reply_to([keep_misfit, "swap darkness island", "swap a an"])
  expect printed_draft(mended) == "The sea holds an island" and mended.has(fitting)
}

test "a repeated OTHER is asked about among those within reach" {
  expect listed_names(reply_to([keep_misfit, "swap a the"])) == ["the#2", "the#3"]
  expect printed_draft(reply_to([keep_sentence, "swap the#2 the"]))
    == "The sea holds / the darkness"
  expect reply_to([keep_misfit, "swap a boat..an"]) == ["\"boat..an\" isn't a single word."]
}
