// The conversation: each line that the writer types gets some lines in reply.
import unicode
import ./board { Board }
import ./commands { Command }
import ./draft
import ./layout { Setting, obeys, read_through }
import ./marks { Mark, honors }
import ./names { Names, quoted }
import ./obstacles
import ./page { Page }
import ./partner { Plan }
import ./paths { has_poem }
import ./suggestions { Offer, Reading }
import ./view

const reminder: List<Text> = ["", "Your turn: keep, strike, pass, more, show N or choose N."]

// `earlier` has the board as it was before each of the writer's moves.
pub type Session {
  page: read Page,
  names: Names,
  reading: Reading,
  board: Board,
  earlier: List<Board> = [],
  pub readonly is_over: Bool = false,
}
  claim @board.is_true_to(@reading)
  claim every board in @earlier { board.is_true_to(@reading) }

pub fn Session.new(page: Page) -> Session {
  reading = Reading.new(page)
  board = Board.new(reading, page.words.map(_ => Mark.open))
  Session { page, names: Names.new(page), reading, board }
}

pub fn Session.greeting(self) -> List<Text> {
  @position() + ["", "Begin with a few words that you like: keep WORD... (or type help)."]
}

pub fn Session.answer(edit self, line: Str) -> List<Text> {
  words = unicode.words(line)
  verb = words.first() else return []
  command = Command.from_name(verb.lower_ascii())
    else return ["I don't know the command {quoted(verb)}. Type help for the list."]

  operands = words[1..]
  if operands.is_empty() == command.takes_operands { return command.hint() }
  @obey(command, operands)
}

fn Session.obey(edit self, command: Command, operands: [Str]) -> List<Text> {
  // The partner has at most one turn, and only after a keep, a strike or a pass.
  claim partner.take_turn.calls.size <= 1
  claim if command is not :keep | :strike | :pass { partner.take_turn never called }

  // Looking, asking for more and finishing leave every mark alone.
  claim if command is not :keep | :strike | :free | :pass | :undo | :take | :swap {
    @board.marks == old @board.marks
  }

  // Revising never ends the game, and a setting never changes the suggestions.
  claim if command is :draft | :break | :stanza | :join | :take | :swap { @is_over == old @is_over }
  claim if command is :draft | :break | :stanza | :join
      or (command is :swap and operands.size == 1) {
    @board.offers == old @board.offers and @board.marks == old @board.marks
  }

  match command {
    :keep => @mark(operands, :kept)
    :strike => @mark(operands, :struck)
    :free => @mark(operands, :open)
    :pass => @pass()
    :undo => @undo()
    :more => @look_again()
    :show => @laid_out(@numbered_offer_lines(operands) else return @no_such_offer())
    :choose => @finish(@numbered_offer_lines(operands) else return @no_such_offer())
    :take => @adopt(@numbered_offer(operands) else return @no_such_offer())
    :draft => @show_draft()
    :break => @set(operands, :line)
    :stanza => @set(operands, :stanza)
    :join => @set(operands, :run_on)
    :swap => match operands {
      [name] => @list_replacements(name)
      [name, other_name] => @swap(name, other_name)
      else => command.hint()
    }
    :page => @position()
    :text => view.marked_page(@page, @board.marks.map(_ => Mark.open))
    :done => @finish_with_kept_words()
    :help => commands.help()
    :quit => {
      @is_over = true
      []
    }
  }
}

fn Session.position(self) -> List<Text> {
  view.marked_page(@page, @board.marks) + [Text()] + @advice()
}

fn Session.advice(self) -> List<Text> {
  // No word is blamed while any poem has all the kept words and no struck ones.
  claim if has_poem(@reading.words, @board.marks) { obstacles.find never called }

  if @board.offers.is_empty() {
    obstacle = obstacles.find(@reading.words, @board.marks)
    return view.obstacle(@names, @reading.words, obstacle)
  }

  ["I can see:"] + view.offers(@page, @board.offers.map(offer => @board.as_set(offer)))
}

// If any of the names is unclear, no word is marked.
fn Session.mark(edit self, names: [Str], mark: Mark) -> List<Text> {
  words = names.flat_map(name => @names.find(name, @board.marks, mark)) catch problem {
    return @names.explain(problem)
  }

  if words.all(index => @board.marks[index] == mark) { return ["That changes nothing."] }
  @earlier.push(@board)
  @board.mark(@reading, words, mark)
  match mark {
    :kept => @let_partner_move(:strike)
    :struck => @let_partner_move(:keep)
    :open => @position()
  }
}

fn Session.pass(edit self) -> List<Text> {
  if @board.offers.is_empty() { return @advice() }
  @earlier.push(@board)
  @let_partner_move(:both)
}

fn Session.let_partner_move(edit self, plan: Plan) -> List<Text> {
  report = view.partners_move(@page, partner.take_turn(edit @board, @reading, plan))
  if @board.offers.first() is some(only) and not @board.marks.has(:open) {
    return report + @finish(@board.as_set(only).lines())
  }

  report + @position() + if @board.offers.is_empty() { [] } else { reminder }
}

fn Session.undo(edit self) -> List<Text> {
  @board = @earlier.pop() else return ["There's no move to take back."]
  @position()
}

fn Session.look_again(edit self) -> List<Text> {
  has_found_others = @board.reconsider(@reading)
  if has_found_others or @board.offers.is_empty() { return @advice() }
  ["I haven't found any others.", ""] + @advice()
}

// The offer that has the typed number, as the partner found it, without the writer's settings.
fn Session.numbered_offer(self, operands: [Str]) -> Offer? {
  [digits] = operands else return none
  number = try digits.to_int()
  if 1 <= number <= @board.offers.size { @board.offers[number - 1] } else { none }
}

// That offer's lines as the writer sees them, with the settings.
fn Session.numbered_offer_lines(self, operands: [Str]) -> List<List<Size>>? {
  // The list counts from 1, and every number on it has its poem.
  claim every at, offer in @board.offers {
    if operands.size == 1 and operands[0].to_int() == at + 1 {
      result is some(poem) and read_through(poem) == offer.words
    }
  }

  claim if result is some(poem) { honors(read_through(poem), @board.marks) }

  @board.as_set(try @numbered_offer(operands)).lines()
}

fn Session.no_such_offer(self) -> List<Text> { ["No poem has that number."] + @advice() }

fn Session.show_draft(self) -> List<Text> {
  if not @board.marks.has(:kept) { return ["No word is kept yet."] }
  ["The draft:"] + @laid_out(@board.draft_lines(@page)) + ["", view.verdict(@draft_fits())]
}

fn Session.draft_fits(self) -> Bool { draft.fits(@reading.words, @board.marks) }

fn Session.adopt(edit self, offer: Offer) -> List<Text> {
  proved require @board.offers.has(offer)

  // `done` then has the lines that `choose` would have had.
  claim if @board.draft_lines(@page) returns drafted
      and (old @board).as_set(offer).lines() returns chosen {
    drafted == chosen
  }

  spec shown = @board.as_set(offer)
  var revised = @board
  revised.adopt(@reading, offer)
  prove revised.has_adopted(shown)
  @revise(revised)
}

// If any of the names is unclear or isn't kept, no word is set.
fn Session.set(edit self, names: [Str], setting: Setting) -> List<Text> {
  words = names.flat_map(name => @names.find_kept(name, @board.marks)) catch problem {
    return @names.explain(problem)
  }

  var revised = @board
  revised.set(words, setting)
  @revise(revised)
}

fn Session.list_replacements(self, name: Str) -> List<Text> {
  word = @names.find_kept_word(name, @board.marks) catch problem { return @names.explain(problem) }
  found = draft.replacements(@reading.words, @board.marks, word)
  view.replacements(@names, @board.marks, word, found)
}

fn Session.swap(edit self, name: Str, other_name: Str) -> List<Text> {
  word = @names.find_kept_word(name, @board.marks) catch problem { return @names.explain(problem) }
  reach = Set.of(draft.within_reach(@board.marks, word))
  other = @names.find_within(other_name, reach) catch problem { return @names.explain(problem) }

  var revised = @board
  revised.swap(@reading, word, other)
  @revise(revised)
}

// A revision is one move, and the partner doesn't reply to it.
fn Session.revise(edit self, take revised: Board) -> List<Text> {
  proved require revised.is_true_to(@reading)
  claim @board == revised

  if revised == @board { return ["That changes nothing."] }
  @earlier.push(@board)
  @board = revised
  poem = view.alone(@page, @board.draft_lines(@page))
  ["The draft:"] + poem + [view.verdict(@draft_fits()), ""] + @advice()
}

fn Session.finish_with_kept_words(edit self) -> List<Text> {
  if not @board.marks.has(:kept) {
    return ["No word is kept yet. To leave without a poem, type quit."]
  }

  @finish(@board.draft_lines(@page))
}

fn Session.finish(edit self, poem: [List<Size>]) -> List<Text> {
  proved require honors(read_through(poem), @board.marks) and obeys(poem, @board.settings)

  @is_over = true
  ["The poem:"] + @laid_out(poem)
}

// Every poem that's shown or finished with is printed here.
fn Session.laid_out(self, poem: [List<Size>]) -> List<Text> {
  proved require honors(read_through(poem), @board.marks) and obeys(poem, @board.settings)

  view.alone_and_in_place(@page, poem)
}
