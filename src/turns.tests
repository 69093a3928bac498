// Plays generated games, and checks each turn against the rules using only what's printed.
import ./marks { Mark }
import ./page { Page }
import ./screen { Listed, advised_commands, has_new_poem, listed_poems, printed_words, shown_marks }
import ./session { Session }

// One word is repeated, so that the advice has to number it. No pattern has a place for "most".
const prose = """
  the cold sea remembers a most small lamp
  and we sleep under the black wing
  nobody follows my mother through snow
  """

const words_by_line = [8, 7, 6]

type Position = Int where 0 <= it < 21
type Line = Int where 0 <= it < 3
type Step = mark(Mark, Position) | mark_line(Mark, Line) | pass | more | undo | show
type Steps = List<Step> where it.size <= 24

data Screen { marks: List<Mark>, poems: List<Listed>, advice: List<Text> }

fn look_at(edit session: Session) -> Screen {
  reply = session.answer("page")
  Screen { marks: shown_marks(reply), poems: listed_poems(reply), advice: advised_commands(reply) }
}

table verb_for(mark: Mark) -> Str {
  :kept   => "keep"
  :struck => "strike"
  :open   => "free"
}

fn typed(step: Step) -> Text {
  words = printed_words(prose)
  match step {
    :mark(mark, at) =>
      "{verb_for(mark)} {words[at]}#{words[..at + 1].count(word => word == words[at])}"
    :mark_line(mark, line) => "{verb_for(mark)} @{line + 1}"
    :pass => "pass"
    :more => "more"
    :undo => "undo"
    :show => "show 1"
  }
}

// The marks once the writer has moved, before any reply.
fn asked_for(take marks: List<Mark>, step: Step) -> List<Mark> {
  if step is :mark(mark, at) { marks[at] = mark }
  if step is :mark_line(mark, line) {
    for at in words_by_line[..line].sum()..words_by_line[..line + 1].sum() {
      if not (mark == :struck and marks[at] == :kept) { marks[at] = mark }
    }
  }

  marks
}

fn expect_fair_game(steps: [Step]) {
  page = Page.new(prose)
  var session = Session.new(page), history = List<Screen>()
  for step in steps {
    before = look_at(edit session)
    reply = session.answer(typed(step))
    after = look_at(edit session)
    if step is :undo {
      expect after == (history.pop() else before)
      continue
    }

    asked = asked_for(before.marks, step)
    is_move = asked != before.marks or (step is :pass and not before.poems.is_empty())
    is_free = step is :mark(:open, _) | :mark_line(:open, _)
    has_turn = is_move and not is_free and not after.poems.is_empty()
    if is_move { history.push(before) } else if step is not :more { expect after == before }

    // Asking for more brings a new poem, or an admission that none was found.
    if step is :more and not before.poems.is_empty() {
      expect has_new_poem(before.poems, after.poems) != reply.has("I haven't found any others.")
    }

    // The partner decides a word exactly when it has a turn, and only a word that's undecided.
    expect (after.marks != asked) == (has_turn and asked.has(:open))
    for at, mark in asked { expect mark == :open or after.marks[at] == mark }
    expect reply.filter(line => line.starts_with("I keep") or line.starts_with("I strike")).join("")
      == report(asked, after.marks)

    expect session.is_over == (has_turn and not after.marks.has(:open))
    if session.is_over { return }

    // With no poem there's advice, unless no sentence is left, and each piece of it works.
    expect after.advice.is_empty() or after.poems.is_empty()
    if after.poems.is_empty() and after.advice.is_empty() {
      expect session.answer("page").any(line => line.starts_with("I can't make any sentence"))
    }

    for command in after.advice {
      var fork = copy session
      expect not listed_poems(fork.answer(command)).is_empty()
    }
  }
}

// What the partner should say that it did.
fn report(before: [Mark], after: [Mark]) -> Text {
  var kept = List<Text>(), struck = 0
  for at, word in printed_words(prose) {
    if before[at] == :open and after[at] == :kept { kept.push(word) }
    if before[at] == :open and after[at] == :struck { struck += 1 }
  }

  keeps = if kept.is_empty() { "" } else { "I keep \"{kept.join(" ")}\"." }
  strikes = if struck == 0 { "" } else { "I strike {struck.with_noun("word")}." }
  "{keeps} {strikes}".trim()
}

test "every turn of a game follows the rules" (steps: Steps) { expect_fair_game(steps) }

test "freeing a word gives the partner no turn" {
  mark = each(Mark.kept, :struck)
  at = Position(each(0..21))
  expect_fair_game([:mark(mark, at), :mark(:open, at), :undo, :undo])
}

test "a game of passes ends by itself" {
  page = Page.new(prose)
  var session = Session.new(page), passes = List<Step>()
  while not session.is_over and passes.size < 21 {
    _ = session.answer("pass")
    passes.push(:pass)
  }

  expect session.is_over
  expect_fair_game(passes)
}
