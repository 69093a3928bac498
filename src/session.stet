// The conversation: each line that the writer types gets some lines in reply.
import unicode
import ./marks { Mark, words_marked }
import ./names { Names, quoted }
import ./page { Page }
import ./view

table Command | usage: Str       | purpose: Str {
  keep        | "keep WORD..."   | "keep words for the poem"
  strike      | "strike WORD..." | "strike words out"
  free        | "free WORD..."   | "make kept or struck words undecided again"
  page        | "page"           | "see the page as it stands"
  text        | "text"           | "see the page as it was"
  done        | "done"           | "finish with just the kept words"
  help        | "help"           | "see this list"
  quit        | "quit"           | "leave without a poem"
}

const naming_help: List<Text> = [
  "A WORD is spelled as on the page, and sea#2 is the second \"sea\".",
  "It can also be a stretch, as in cold..rain, or whole lines, as in @3 or @3-5.",
]

pub type Session { page: read Page, names: Names, marks: List<Mark>, pub readonly is_over: Bool }

pub fn Session.new(page: Page) -> Session {
  Session { page, names: Names.new(page), marks: page.words.map(_ => Mark.open), is_over: false }
}

pub fn Session.greeting(self) -> List<Text> {
  @marked_page() + ["", "Begin with a few words that you like: keep WORD... (or type help)."]
}

pub fn Session.answer(edit self, line: Str) -> List<Text> {
  words = unicode.words(line)
  verb = words.first() else return []
  command = Command.from_name(verb.lower_ascii())
    else return ["I don't know the command {quoted(verb)}. Type help for the list."]

  operands = words[1..]
  takes_operands = command.usage != command.name
  if operands.is_empty() == takes_operands { return ["Type it like this: {command.usage}"] }

  match command {
    :keep => @mark(operands, :kept)
    :strike => @mark(operands, :struck)
    :free => @mark(operands, :open)
    :page => @marked_page()
    :text => view.marked_page(@page, @marks.map(_ => Mark.open))
    :done => @finish_with_kept_words()
    :help => Command.all.map(each => "  {each.usage.pad_end(16)}{each.purpose}") + naming_help
    :quit => {
      @is_over = true
      []
    }
  }
}

fn Session.marked_page(self) -> List<Text> { view.marked_page(@page, @marks) }

// If any of the names is unclear, no word is marked.
fn Session.mark(edit self, names: [Str], mark: Mark) -> List<Text> {
  words = names.flat_map(name => @names.find(name, @marks, mark)) catch problem {
    return @names.explain(problem)
  }

  if words.all(index => @marks[index] == mark) { return ["That changes nothing."] }
  for index in words { @marks[index] = mark }
  @marked_page()
}

fn Session.finish_with_kept_words(edit self) -> List<Text> {
  kept = words_marked(@marks, :kept)
  if kept.is_empty() {
    return ["No word is kept yet. To leave without a poem, type quit."]
  }

  @finish(kept.chunks_by(index => @page.words[index].line).map(line => line.list()))
}

fn Session.finish(edit self, poem: [List<Size>]) -> List<Text> {
  @is_over = true
  ["The poem:"] + view.alone_and_in_place(@page, poem)
}
