// Revises drafts by the commands, and reads the replies as a writer would.
import ./page { Page }
import ./screen { last_reply, printed_poem }
import ./session { Session }

const prose = "The old sea holds a boat, an island, the stones,\nand we remember the darkness."
const keep_sentence = "keep The#1 sea holds the#2 darkness"
const keep_misfit = "keep The#1 sea holds a darkness"

const fitting = "The draft fits the sentence patterns."
const not_fitting = "The draft doesn't fit the sentence patterns."

fn reply_to(lines: [Str]) -> List<Text> { last_reply(prose, lines) }

test "draft prints the poem alone and in place, and says that it fits" {
  expect reply_to([keep_sentence, "draft"]).join("\n") == """
    The draft:

        The sea holds the
        darkness

    ------------------------------------------------
    The     sea holds                    the
                        darkness
    ------------------------------------------------

    The draft fits the sentence patterns.
    """
}

test "draft goes by the kept words alone, though a suggestion could fill them out" {
  expect reply_to([each(keep_misfit, "keep sea holds"), "draft"]).last() == not_fitting
}

test "draft prints what done would, and leaves the game as it was" {
  page = Page.new(prose)
  var session = Session.new(page)
  _ = session.answer(each(keep_sentence, keep_misfit))
  before = session.answer("page")
  shown = printed_poem(session.answer("draft"))
  expect not session.is_over and session.answer("page") == before
  expect printed_poem(session.answer("done")) == shown
}

test "with no word kept, draft says so" { expect reply_to(["draft"]) == ["No word is kept yet."] }
