// The terminal's side of the program: it reads lines and prints lines.
import cli
import io
import ./page { Page }
import ./session { Session }

// Finds small poems hidden in a page of prose, and takes turns with you striking out the rest.
data Options {
  file: cli.File?,  // the prose; without it, you paste some in
}

Options is cli.Cli { file as "FILE" }

table Unusable | message: LogLine {
  not_utf8     | "the page isn't UTF-8 text"
  no_words     | "the page has no words"
}

// Reads to the end of the input, or to `last_line` if there is one.
fn read_page(edit input: io.Reader, last_line: Str?) -> Page {
  var prose = ""
  while input.read_line() is some(bytes) {
    line = bytes.utf8() else fail Unusable.not_utf8
    if last_line == line.trim() { break }
    prose.add("{line}\n")
  }

  page = Page.new(prose)
  if page.words.is_empty() { fail Unusable.no_words }
  page
}

fn open_page(file: cli.File?, edit keyboard: io.Reader) -> Page {
  if file is some(named) {
    var reader = io.reader(named.path())
    return read_page(edit reader, none)
  }

  Console.print("Paste some prose, and end it with a line that has only a full stop.")
  read_page(edit keyboard, ".")
}

fn print_reply(lines: [Text]) {
  if lines.is_empty() { return }
  Console.print("")
  for line in lines { Console.print(line) }
  Console.print("")
}

fn run(options: Options) {
  var keyboard = io.stdin()
  page = open_page(options.file, edit keyboard)
  var session = Session.new(page)
  print_reply(session.greeting())
  while not session.is_over and keyboard.read_line() is some(line) {
    print_reply(session.answer(line.utf8_lossy()))
  }
}

fn main() -> u8 {
  options = cli.read<Options>("comb") catch e { return cli.report(e) }
  run(options) catch e {
    return match e {
      Unusable(reason) => io.report(1, "comb: {reason.message}")
      io.Error(reason) => io.report(2, "comb: {reason}")
    }
  }

  0
}
