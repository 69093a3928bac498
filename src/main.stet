// The terminal's side of the program: it reads lines and prints lines.
import cli
import io
import unix { Terminal }
import ./folding { Width }
import ./page { Page }
import ./session { Session }

// Finds small poems hidden in a page of prose, and takes turns with you striking out the rest.
data Options {
  file: cli.File?,  // the prose; without it, you paste some in
  width: Width?,    // fold lines that are wider than N columns; N is 10 or more
}

Options is cli.Cli { file as "FILE", width as "--width N" }

table Unusable | message: LogLine {
  not_utf8     | "the page isn't UTF-8 text"
  no_words     | "the page has no words"
}

// Linux's terminal drops whatever is typed past this many bytes of a line, and doesn't say so.
const terminal_line_limit = 4095

type CutShort { line_number: Int }

// Reads up to a line that has only a full stop, or to the end of the input.
fn read_to_full_stop(edit keyboard: io.Reader) -> List<List<u8>> {
  var lines = List<List<u8>>()
  while keyboard.read_line() is some(line) {
    if line.trim() == ".".bytes { return lines }
    lines.push(line)
  }

  // A terminal has more to read after Ctrl-D, but only for a new reader.
  keyboard = io.stdin()
  lines
}

// The whole paste is read before any of it is refused, or the shell would run the rest.
fn read_paste(edit keyboard: io.Reader) -> List<List<u8>> {
  Console.print("Paste some prose, and end it with a line that has only a full stop.")
  lines = read_to_full_stop(edit keyboard)
  if Terminal.is_terminal(:input)
      and lines.find_where(line => line.size == terminal_line_limit) is some(at) {
    fail CutShort { line_number: at + 1 }
  }

  lines
}

fn read_file(path: Path) -> List<List<u8>> {
  var lines = List<List<u8>>()
  io.reader(path).each_line(line => lines.push(line))
  lines
}

fn page_of(lines: [List<u8>], width: Width?) -> Page {
  var prose = ""
  for bytes in lines {
    line = bytes.utf8() else fail Unusable.not_utf8
    prose.add("{line}\n")
  }

  page = Page.new(prose, width)
  if page.words.is_empty() { fail Unusable.no_words }
  page
}

fn print_reply(lines: [Text]) {
  if lines.is_empty() { return }
  Console.print("")
  for line in lines { Console.print(line) }
  Console.print("")
}

fn run(options: Options) {
  var keyboard = io.stdin()
  lines = if options.file is some(file) {
    read_file(file.path())
  } else {
    read_paste(edit keyboard)
  }

  page = page_of(lines, options.width)
  var session = Session.new(page)
  print_reply(session.greeting())
  while not session.is_over and keyboard.read_line() is some(line) {
    print_reply(session.answer(line.utf8_lossy()))
  }
}

fn main() -> u8 {
  options = cli.read<Options>("comb") catch e { return cli.report(e) }
  run(options) catch e {
    return match e {
      Unusable(reason) => io.report(1, "comb: {reason.message}")
      CutShort(cut) => io.report(
        1,
        "comb: the terminal has cut line {cut.line_number} short, so give the prose as a file",
      )
      io.Error(reason) => io.report(2, "comb: {reason}")
    }
  }

  0
}
