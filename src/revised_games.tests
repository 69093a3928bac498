// Plays generated games with revisions in them, and checks what's printed against a plain model.
// A second game gets the same commands but for break, stanza and join.
import ./marks { Mark }
import ./page { Page }
import ./screen {
  Listed, listed_names, listed_poems, printed_draft, printed_poem, printed_words, shown_marks,
}
import ./session { Session }

// No word is repeated, so a printed word says where it came from.
const prose = """
  the cold sea remembers a lamp
  and we sleep under black wings
  nobody follows my mother through snow
  """

const words = printed_words(prose)
const words_per_line = 6

// Each command, and what it puts before a word in a listed poem.
table Verb | gap: Str {
  break    | " / "
  stanza   | " // "
  join     | " "
}

type Position = Int where 0 <= it < 18
type Number = Int where 1 <= it <= 3

// `set` and `swap` count round the kept words, and `swap` round those within reach.
type Step =
  | keep(Position)
  | strike(Position)
  | free(Position)
  | pass
  | more
  | undo
  | adopt(Number)
  | set(Verb, Position)
  | swap(Position, Position)

type Steps = List<Step> where it.size <= 16

// `gaps` has the writer's settings, by the word.
type Model { unset: Session, marks: List<Mark>, gaps: Map<Text, Text> }

fn Model.kept(self) -> List<Text> { words.filter(word => @marks[position(word)] == :kept) }

fn position(word: Text) -> Size { words.find(word) else panic("not on the page") }

// Each word of a listed poem, with what comes before it.
fn with_gaps(poem: Str) -> List<(Text, Text)> {
  var found = List<(Text, Text)>(), gap = " "
  for token in poem.words() {
    if token.starts_with("/") {
      gap = " {token} "
    } else {
      found.push((gap, token))
      gap = " "
    }
  }

  found
}

fn Model.as_set(self, poem: Str) -> Text {
  var written = ""
  for (usual, word) in with_gaps(poem) {
    if not written.is_empty() { written.add(@gaps.get(word) else usual) }
    written.add(word)
  }

  written
}

fn Model.draft(self) -> Text {
  lines = @kept().chunks_by(word => position(word) / words_per_line)
  @as_set(lines.map(line => line.join(" ")).join(" / "))
}

fn Model.poems(edit self) -> List<Listed> {
  listed_poems(@unset.answer("page")).map(row => Listed { ..row, poem: @as_set(row.poem) })
}

fn Model.reach(self, word: Text) -> List<Text> {
  words.filter(other => {
    (from, to) = (min(position(word), position(other)), max(position(word), position(other)))
    other != word and @kept().all(each => each == word or not (from <= position(each) <= to))
  })
}

fn round_about(choices: [Text], at: Position) -> Text? {
  if choices.is_empty() { none } else { choices[at % choices.size] }
}

// Takes the step in the model, and returns what to type for it, if anything.
fn Model.follow(edit self, step: Step) -> Text? {
  line: Text = match step {
    :keep(at) => "keep {words[at]}"
    :strike(at) => "strike {words[at]}"
    :free(at) => "free {words[at]}"
    :pass => "pass"
    :more => "more"
    :undo => return "undo"
    :adopt(number) => {
      row = try @poems().get(number - 1)
      for (gap, word) in with_gaps(row.poem)[1..] { @gaps[word] = gap }
      "take {number}"
    }
    :set(verb, at) => {
      word = try round_about(@kept(), at)
      @gaps[word] = verb.gap
      return "{verb.name} {word}"
    }
    :swap(at, other_at) => {
      word = try round_about(@kept(), at)
      other = try round_about(@reach(word), other_at)
      if @gaps.swap_remove(word) is some(gap) { @gaps[other] = gap }
      "swap {word} {other}"
    }
  }

  _ = @unset.answer(line)
  @marks = shown_marks(@unset.answer("page"))
  kept = @kept()
  @gaps.retain((word, _) => kept.has(word))
  line
}

fn expect_game_to_match_model(steps: [Step]) {
  page = Page.new(prose)
  var session = Session.new(page), history = List<Model>()
  var model = Model { unset: session, marks: words.map(_ => Mark.open), gaps: Map() }
  for step in steps {
    before = copy model
    reply = session.answer(model.follow(step) else continue)
    if step is :undo {
      model = history.pop() else before
    } else if model.marks != before.marks or model.gaps != before.gaps {
      history.push(before)
    } else if step is :adopt(_) | :set(_, _) {
      expect reply == ["That changes nothing."]
    }

    expect session.is_over == model.unset.is_over
    if session.is_over {
      expect step is :keep(_) | :strike(_) | :pass
      expect printed_poem(reply).alone == model.poems()[0].poem
      return
    }

    shown = session.answer("page")
    expect shown_marks(shown) == model.marks and listed_poems(shown) == model.poems()
    if model.kept().is_empty() { continue }
    draft = session.answer("draft")
    expect printed_draft(draft) == model.draft()
    expect printed_poem(draft).emptied == printed_poem(model.unset.answer("draft")).emptied
  }

  expect_take_to_match_choose(session)
  for word in model.kept() { expect_swaps_to_be_listed(session, word, model.reach(word)) }
}

fn expect_take_to_match_choose(session: Session) {
  var looker = copy session
  for row in listed_poems(looker.answer("page")) {
    var chooser = copy session, taker = copy session
    chosen = chooser.answer("choose {row.number}")
    _ = taker.answer("take {row.number}")
    expect printed_poem(chosen).alone == row.poem
    expect not taker.is_over and taker.answer("done") == chosen
  }
}

fn expect_swaps_to_be_listed(session: Session, word: Text, reach: [Text]) {
  var looker = copy session
  listed = listed_names(looker.answer("swap {word}"))
  expect listed == reach.filter(other => {
    var swapper = copy session
    swapper.answer("swap {word} {other}").has("The draft fits the sentence patterns.")
  })
}

test "settings, swaps and takes do what a plain model says, in any game" (steps: Steps) {
  expect_game_to_match_model(steps)
}

test "settings hold through a game that's played until it ends by itself" {
  opening: List<Step> = [:adopt(each(1, 2, 3)), :set(each(Verb.all), 1), :swap(2, 0)]
  expect_game_to_match_model(opening + [:undo] + List.filled(6, Step.pass))
}

// Generated games seldom come back to a word that was set.
test "whatever happens to a word with a setting, it has the right one when it's kept again" {
  event: Step = each(Step.free(2), :strike(2), :swap(0, 0), :adopt(1), :undo)
  expect_game_to_match_model([:keep(2), :set(each(Verb.all), 0), event, :keep(2), :keep(1)])
}
