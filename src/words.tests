// Words that are hyphenated across lines, from the page that's read to the poem that's printed.
import ./marks { Mark, words_marked }
import ./names { Names }
import ./page { Page }
import ./screen { Printed, finds, last_reply, printed_poem }
import ./tagger
import ./view

test "a word that's hyphenated across two lines is one word" {
  prose = "We remem-\nber the sea."
  expect not finds(prose, "ber")
  expect printed_poem(last_reply(prose, ["keep We remember the sea"]))
    == Printed { alone: "We remember the sea", emptied: ["We remem-", "ber the sea"] }
}

test "a hyphenated word belongs to the line where it begins" {
  // This page holds no sentence, so the partner has no turn.
  prose = "the win-\ndow of the morn-\ning"
  expect last_reply(prose, ["keep @2"])[..3]
    == ["1 | the win-", "2 | dow [of] [the] [morn-]", "3 | [ing]"]
  expect printed_poem(last_reply(prose, ["keep @2", "done"]))
    == Printed { alone: "of the morning", emptied: ["", "    of the morn-", "ing"] }
}

test "nothing is joined across a dash, to a capital or over an empty line" {
  (prose, name) = each(
    ("the sea--\nand rain", "and"),
    ("the Anglo-\nSaxon sea", "Saxon"),
    ("the win-\n\ndow", "dow"),
  )
  expect finds(prose, name)
}

test "only a letter and a hyphen, and then a small letter, join two lines" {
  (end, can_end) = each(
    (each("sea-", "SEA-", "ne\u{301}-", "海-", "sea-\u{200e}"), true),
    (each("sea", "sea -", "sea--", "sea—", "sea–", "sea’", "sea,-", "sea-,", "19-", "-"), false),
  )
  (start, can_start) = each(
    (each("wall", "été", "\u{fb01}re", "\u{200b}wall"), true),
    (each("Wall", "Été", "9th", "海", "(wall", "-wall", "’tis", "\nwall", " \nwall"), false),
  )
  apart = Page.new("{end} . {start}").words.size
  expect Page.new("{end}\n{start}").words.size == apart - if can_end and can_start { 1 } else { 0 }
}

// A word can be broken where it has a bar. These have moods and parts of speech as a whole that
// their pieces don't.
table Sample | syllables: Str {
  sea        | "sea"
  window     | "win|dow"
  remember   | "re|mem|ber"
  mothers    | "moth|er’s"
  name       | "Ish|ma|el"
  compound   | "well-be|lov|ed"
  accented   | "cafe\u{301}|s"
}

table Hyphen | text: Str {
  plain      | "-"
  typeset    | "\u{2010}"
  unbroken   | "\u{2011}"
  soft       | "\u{ad}"
}

table Edge | text: Str {
  bare     | ""
  spaces   | "  "
  unbroken | "\u{a0}"
}

// What can come between two words without joining them.
table Gap    | text: Str {
  space      | " "
  comma      | ", "
  stop       | ". "
  line_end   | "\n"
  dash       | "--\n"
  empty_line | "-\n\n"
}

data Break { hyphen: Hyphen, margin: Edge, indent: Edge }
data Typeset { gap: Gap, sample: Sample, breaks: [Break?; 2], mark: Mark }

// The page as it's set, as it's shown in play, and with only its kept words.
data Printings { prose: Text = "", in_play: Text = "", emptied: Text = "" }

fn Printings.add_gap(edit self, gap: Str) {
  @prose.add(gap)
  @in_play.add(gap)
  for c in gap.chars {
    @emptied.push(if c == '\n' { '\n' } else { ' ' })
  }
}

fn Printings.add_piece(edit self, piece: Str, mark: Mark) {
  width = unicode.grapheme_count(piece)
  @prose.add(piece)
  @in_play.add(match mark {
    :open => piece
    :kept => "[{piece}]"
    :struck => "·".repeat(width)
  })

  @emptied.add(if mark == :kept { piece } else { " ".repeat(width) })
}

fn trimmed_lines(text: Str) -> List<Text> { text.lines().map(line => Text(line.trim_end())) }

test "a broken word is read as if it were whole, and shown as it was set" (words: List<Typeset>) {
  var set = Printings {}, unbroken = "", first_lines = List<Int>()
  for word in words {
    set.add_gap(word.gap.text)
    first_lines.push(set.prose.count("\n") + 1)
    unbroken.add(word.gap.text + word.sample.syllables.replace("|", ""))

    var piece = ""
    for at, syllable in word.sample.syllables.split('|').list() {
      if at > 0 and word.breaks[at - 1] is some(cut) {
        set.add_piece(piece + cut.hyphen.text, word.mark)
        set.add_gap("{cut.margin.text}\n{cut.indent.text}")
        piece.clear()
      }

      piece.add(syllable)
    }

    set.add_piece(piece, word.mark)
  }

  page = Page.new(set.prose)
  expect page.words.map(word => word.text)
    == words.map(word => word.sample.syllables.replace("|", ""))
  expect tagger.tag(page) == tagger.tag(Page.new(unbroken))

  marks = words.map(word => word.mark)
  expect view.emptied_page(page, words_marked(marks, :kept)) == trimmed_lines(set.emptied)
  expect view.marked_page(page, marks).map(line => Text(line.cut('|').1 else ""))
    == set.in_play.lines().map(line => Text(" {line}".trim_end()))

  names = Names.new(page)
  named_lines = List.filled_by(page.lines.size, at => {
    names.find("@{at + 1}", marks, :kept).map(_ => at + 1)
  })

  expect named_lines.flatten() == first_lines
}

expect Page.new("a, b.\n(c").words[1].gap == ", "
expect Page.new("a, b.\n(c").words[2].gap == ".\n("
