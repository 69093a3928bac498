import ./samples { bank, harbour }
import ./screen {
  advised_commands, has_new_poem, last_reply, listed_poems, printed_poem, printed_words,
  shown_marks,
}

const prose = "The cold sea, far off,\nremembers the moon."

fn reply_to(lines: [Str]) -> Text { last_reply(prose, lines).join("\n") }

test "the page shows what's kept and what's struck" {
  // The partner has no turn while a word is in the way, so these marks are all the writer's.
  expect reply_to(["keep the#1 far moon", "strike cold off..the#2", "free moon", "page"])
    .starts_with("1 | [The] ···· sea, [far] ···,\n2 | ········· ··· moon.\n\n")
  expect reply_to(["strike @1", "text"]) == "1 | The cold sea, far off,\n2 | remembers the moon."
}

test "a struck word leaves as many dots as it had columns" {
  page = Page.new("café 海辺 most")
  var session = Session.new(page)
  expect session.answer("Strike café 海辺")[0] == "1 | ···· ···· most"
}

test "a move with an unclear name marks nothing" {
  expect reply_to(["keep sea sun"]) == "I can't find \"sun\" on the page."
  expect reply_to(["keep sea the", "page"]) == reply_to(["page"])
}

test "the poem is printed alone and in place" {
  expect reply_to(["keep off moon", "done"]) == """
    The poem:

        off
        moon

    ----------------------
                      off
                  moon
    ----------------------
    """
}

test "a line that can't be acted on gets a hint" {
  expect reply_to([" "]) == ""
  expect reply_to(["keep"]) == "Type it like this: keep WORD..."
  expect reply_to(["quit now"]) == "Type it like this: quit"
  expect reply_to(["free sea"]) == "That changes nothing."
  expect reply_to(["done"]).starts_with("No word is kept yet.")
  expect reply_to(["\u{1b}x"]) == "I don't know the command \"\u{fffd}x\". Type help for the list."
}

test "an offer can be seen in place, and chosen" {
  poem = """

        The sea remembers the moon

    ----------------------
    The      sea
    remembers the moon
    ----------------------
    """
  move = "keep the#1 sea remembers..moon"
  expect reply_to(["strike cold far off", move, "show 1"]) == poem
  expect reply_to(["strike cold far off", move, "choose 1"]) == "The poem:\n{poem}"
}

test "only a poem that's on offer can be chosen" {
  number = each("0", "4", "x", "1 2", "-9223372036854775808")
  expect reply_to(["choose {number}"]).starts_with("No poem has that number.")
}

test "undo goes back one move at a time" {
  expect reply_to(["keep sea", "strike sea", "undo"]) == reply_to(["keep sea", "page"])
  expect reply_to(["keep sea", "strike sea", "undo", "undo"]) == reply_to(["page"])
  expect reply_to(["keep sun", "undo"]) == "There's no move to take back."
}

test "more says when it has found no other poem, and isn't a move for undo" {
  expect last_reply("@Rain falls.", ["more"])
    == ["I haven't found any others.", "", "I can see:", "  1. still, close         Rain falls"]
  expect last_reply("@Rain falls.", ["keep @Rain", "keep falls..Rain", "more", "undo"])
    == ["There's no move to take back."]
}

test "the partner says which kept word is in the way, and what to do about it" {
  expect reply_to(["strike moon", "keep sea the#2"]).ends_with("""
    "the#2" is in the way. I read it as a word that needs a noun, and no sentence has room for it there.
    To go on, try: free the#2
    To bring back what's missing, try: free moon
    """)
}

// Keeps every word, strikes the last line, and types back each piece of advice as it's printed.
// Each has to bring a poem.
fn checked_advice(text: Str) -> List<Text> {
  page = Page.new(text)
  var session = Session.new(page)
  _ = session.answer("keep @1-{page.lines.size}")
  _ = session.answer("free @{page.lines.size}")
  commands = advised_commands(session.answer("strike @{page.lines.size}"))
  for command in commands {
    var fork = copy session
    expect not listed_poems(fork.answer(command)).is_empty()
  }

  commands
}

test "the advice names every word that's needed, and works when it's typed back" {
  expect checked_advice("most rain falls most the\nhow") == ["free most#1 most#2 the"]
  expect checked_advice("the rain falls under\nthe owl") == ["free under", "free the#2 owl"]
}

test "the partner asks for three struck words back where three will do" {
  text = "The sea holds the boat and we wait until night falls on stones."
  [advice] = advised_commands(last_reply(text, ["strike @1", "keep holds"])) else panic("no advice")
  expect printed_words(advice)[1..].size == 3
  expect not listed_poems(last_reply(text, ["strike @1", "keep holds", advice])).is_empty()
}

test "advice works for a word that ends in a symbol" {
  expect checked_advice("the rain falls under the\nok🏽") == ["free under the#2", "free ok🏽"]
}

test "every word that's in the way is named, however many there are" {
  page = Page.new("most rain how falls why the")
  var session = Session.new(page)
  unused = "is in the way. None of my sentence patterns uses that word."
  expect session.answer("keep @1")[2..] == [
    "\"most\" {unused}",
    "\"how\" {unused}",
    "\"why\" {unused}",
    "\"the\" is in the way. I read it as a word that needs a noun, and no sentence has room for it there.",
    "To go on, try: free most how why the",
  ]
}

test "when no sentence is left, the partner says that first, and then names every kept word" {
  page = Page.new("the old\nrain falls")
  var session = Session.new(page)
  _ = session.answer("strike @2")
  expect session.answer("keep @1")[3..].map(line => Text(line.cut('.').0)) == [
    "I can't make any sentence from the words that are left",
    "\"the\" is in the way",
    "\"old\" is in the way",
    "To bring back what's missing, try: free rain falls",
  ]
}

test "the partner says when there's no sentence left" {
  expect reply_to(["strike @1-2"])
    .contains("I can't make any sentence from the words that are left.")
}

test "no two poems in a list have the same mood and spacing" {
  page = Page.new(bank)
  var session = Session.new(page)
  for line in each("keep damp endless;more", "pass;pass;pass;pass;pass").split(';') {
    listed = listed_poems(session.answer(line))
    expect listed.size >= 1
    expect Set.of(listed.map(row => (row.mood, row.spacing))).size == listed.size
  }
}

test "a poem isn't listed again because its words are also elsewhere on the page" {
  page = Page.new("Rain falls. rain falls. ".repeat(4))
  expect listed_poems(Session.new(page).greeting()).size == 1
}

test "show N and choose N print the poem that was last listed under N" {
  page = Page.new(harbour)
  var session = Session.new(page), reply = session.greeting()
  for line in each("", "more", "keep mother winter;strike kept", "keep salt;more;undo").split(';') {
    if not line.is_empty() { reply = session.answer(line) }
  }

  listed = listed_poems(reply)
  expect listed.map(row => row.number) == ["1", "2", "3"]
  expect Set.of(listed.map(row => row.poem)).size == 3
  for at, row in listed {
    offer = session.board.offers[at]
    expect row.mood == (offer.mood?.name else "plain") and row.spacing == offer.spacing.name
    for verb in ["show", "choose"] {
      var fork = copy session
      printed = printed_poem(fork.answer("{verb} {row.number}"))
      expect printed.alone == row.poem
      expect printed_words(printed.emptied.join(" ")) == printed_words(row.poem)
      expect fork.is_over == (verb == "choose") and fork.board == session.board
    }
  }
}

test "asking for more finds other poems, and leaves the marks alone" {
  page = Page.new(harbour)
  var session = Session.new(page)
  _ = session.answer("keep salt")
  for _ in 0..3 {
    before = session.board
    _ = session.answer("more")
    expect session.board.marks == before.marks and session.board.offers != before.offers
  }
}

test "asking for more doesn't bring the same list again, with most of the page undecided" {
  page = Page.new(bank)
  var session = Session.new(page)
  before = listed_poems(session.answer("keep from#4"))
  expect listed_poems(session.answer("more")) != before
}

// This keeps every tenth word, and slow/more.sh keeps them all.
test "with one word kept, asking for more brings a new poem each time" {
  page = Page.new(each(harbour, bank))
  kept = Size(10 * each(0..15) + 4)
  var session = Session.new(page)
  var before = listed_poems(session.answer("keep {session.names.of_word(kept)}"))
  if before.is_empty() { return }  // No pattern has room for that word.
  for _ in 0..2 {
    after = listed_poems(session.answer("more"))
    expect has_new_poem(before, after)
    before = after
  }
}

test "the partner strikes after a keep, keeps after a strike, and does both after a pass" {
  (line, keeps, strikes) =
    each(("keep salt", false, true), ("strike salt", true, false), ("pass", true, true))
  page = Page.new(harbour)
  var session = Session.new(page)
  report = session.answer(line)[0]
  expect report.contains("I keep") == keeps and report.contains("I strike") == strikes
}

test "the game ends with the poem when every word is decided" {
  expect reply_to(["keep @1-2"]).contains("is in the way")
  expect reply_to(["keep @1-2", "strike far off"]).starts_with("The poem:\n\n    The cold sea\n")
}

type Line = Int where 1 <= it <= 3
type Position = Int where 0 <= it < 20
type Number = Int where 1 <= it <= 3

type Step =
  | keep(Position)
  | strike(Position)
  | free(Position)
  | strike_line(Line)
  | pass
  | more
  | undo

// No word is repeated, so a printed word says where it came from.
const distinct_prose = """
  The cold sea remembers a small lamp,
    and we sleep under its black
  wing. Nobody follows my mother through snow.
  """

test "whatever is typed, what's printed obeys the page that's printed with it" (
  steps: List<Step>,
  choice: Number,
) {
  originals = printed_words(distinct_prose)
  page = Page.new(distinct_prose)
  var session = Session.new(page), reply = List<Text>()
  for step in steps {
    reply = session.answer(match step {
      :keep(at) => "keep {originals[at]}"
      :strike(at) => "strike {originals[at]}"
      :free(at) => "free {originals[at]}"
      :strike_line(line) => "strike @{line}"
      :pass => "pass"
      :more => "more"
      :undo => "undo"
    })

    if session.is_over { break }
    expect_offers_to_suit_page(session.answer("page"), originals)
  }

  if not session.is_over {
    chosen = listed_poems(session.answer("page")).first_where(row => row.number == "{choice}")
    reply = session.answer("choose {choice}")
    expect session.is_over == (chosen is not none)
    if chosen is some(row) { expect printed_poem(reply).alone == row.poem }
  }

  if session.is_over { expect_poem_to_stand_in_place(reply) }
}

fn expect_offers_to_suit_page(reply: [Text], originals: [Text]) {
  marks = shown_marks(reply)
  offers = listed_poems(reply)
  expect not offers.is_empty()
    or reply.any(line => line.contains("in the way") or line.contains("can't make"))
  for offer in offers {
    poem = printed_words(offer.poem)
    expect poem == originals.filter(word => poem.has(word))
    for at, word in originals {
      if marks[at] == :kept { expect poem.has(word) }
      if marks[at] == :struck { expect not poem.has(word) }
    }
  }
}

fn expect_poem_to_stand_in_place(reply: [Text]) {
  emptied = printed_poem(reply).emptied
  alone = printed_words(printed_poem(reply).alone)
  expect not alone.is_empty() and alone == printed_words(emptied.join(" "))
  expect emptied.size == 3
  for number, line in distinct_prose.lines() {
    for column, byte in emptied[number].bytes { expect byte == ' ' or byte == line[column] }
  }
}

test "no page and no typing makes the program panic" (
  prose_typed: Text,
  typed: Text,
  command: Command,
) {
  page = Page.new("{prose_typed} rain falls")
  var session = Session.new(page)
  for line in [typed, "{command.name} {typed}", "pass", "keep @1", "done"] {
    expect session.answer(line).all(reply => not reply.chars.any(c => c.is_unsafe_to_print()))
  }
}
