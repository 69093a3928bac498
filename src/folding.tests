// Where lines are folded: examples first, and then generated pages against a plain model.
import ./page { Page }
import ./samples { Count, Narrow, awkward_prose }

fn folded(line: Str, width: Width) -> List<Text> { fold_line(line, width).map(row => row.text) }

test "a line ends at the last space that has at most the width before it" {
  expect folded("the old sea holds a boat", 11) == ["the old sea", "holds a", "boat"]
  expect folded("the old sea holds a boat", 10) == ["the old", "sea holds", "a boat"]
}

test "a line that fits is left alone, whatever spaces it ends in" {
  line = each("", "rain falls", "  the  sea") + each("", " ", " ".repeat(30))
  expect folded(line, 10) == [line]
}

test "the spaces at a fold are dropped, and all others stay" {
  gap = " ".repeat(each(1..30))
  expect folded("  a  cold{gap}sea  sleeps  ", 11) == ["  a  cold", "sea  sleeps  "]
}

test "with no space to end at, a line ends after the last character that fits" {
  expect folded("an extraordinarily cold sea", 10) == ["an", "extraordin", "arily cold", "sea"]
  expect folded("a海辺海辺海辺", 10) == ["a海辺海辺", "海辺"]
  expect folded("the\u{a0}old\u{a0}boat", 10) == ["the\u{a0}old\u{a0}bo", "at"]
}

test "an indent is no place to fold, unless it leaves no room for text" {
  expect folded("        remember", 10) == ["        re", "member"]
  expect folded("         海", 10) == ["", "海"]
  expect folded(" ".repeat(each(10, 11, 35)) + "the sea", 10) == ["", "the sea"]
}

test "a fold doesn't cut a character" {
  expect folded("*********e\u{301}s", 10) == ["*********e\u{301}", "s"]
  expect folded("********* \u{301}s", 10) == ["********* \u{301}", "s"]

  emoji = each("🇬🇧", "❤\u{fe0f}", "👩\u{200d}👩\u{200d}👧")
  expect folded("********{emoji}s", 10) == ["********{emoji}", "s"]
  expect folded("*********{emoji}s", 10) == ["*********", "{emoji}s"]
}

test "a character that's wider than a whole line is cut after all" {
  expect folded("ᄀ".repeat(11) + " sea", 10) == ["ᄀ".repeat(5), "ᄀ".repeat(5), "ᄀ sea"]

  vowel = "\u{e33}"
  expect folded("❤\u{fe0f}" + vowel.repeat(10), 10)
    == ["❤\u{fe0f}" + vowel.repeat(8), vowel.repeat(2)]
}

test "in a character that's cut, marks that take no room stay with a part that does" {
  letter = "a" + "\u{fe0f}".repeat(9)
  expect folded("*********{letter}{"🏽".repeat(5)}", 10) == ["*********{letter}", "🏽".repeat(5)]

  soft = "\u{ad}".repeat(10)
  expect folded("{soft}\u{200d}{"🏽".repeat(7)}", 10) == [soft, "\u{200d}{"🏽".repeat(5)}", "🏽🏽"]
}

// The widths are written out here, so that the model shares nothing with the code.
table Sample | text: Str                | width: Int {
  space      | " "                      | 1
  tab        | "\t"                     | 0
  letter     | "a"                      | 1
  hyphen     | "-"                      | 1
  unbroken   | "\u{a0}"                 | 1
  divider    | "\u{200b}"               | 0
  accented   | "e\u{301}"               | 1
  wide       | "海"                     | 2
  family     | "👩\u{200d}👩\u{200d}👧" | 2
}

fn width_of(line: [Sample]) -> Int { line.sum(sample => sample.width) }

fn without_last_spaces(line: [Sample]) -> [Sample] {
  var end = line.size
  while end > 0 and line[end - 1] == :space { end -= 1 }
  line[..end]
}

fn folded_by_hand(line: [Sample], width: Int) -> List<List<Sample>> {
  var folded = List<List<Sample>>(), rest = line
  while width_of(without_last_spaces(rest)) > width {
    var at = 0, last_space: Int? = none
    while width_of(rest[..at]) <= width {
      if rest[at] == :space and rest[..at].any(sample => sample != :space) { last_space = at }
      at += 1
    }

    end = last_space else (at - 1)
    folded.push(without_last_spaces(rest[..end]))
    rest = rest[end..]
    while rest[0] == :space { rest = rest[1..] }
  }

  folded.push(rest)
  folded
}

test "a page is folded as a plain model folds it" (
  lines: List<List<(Sample, Count)>>,
  width: Narrow,
) {
  var prose = "", expected = List<List<Sample>>()
  for runs in lines {
    var line = List<Sample>()
    for (sample, count) in runs {
      prose.add(sample.text.repeat(count))
      if sample == :tab {
        line.grow_by(8 * count - width_of(line) % 8, :space)
      } else {
        line.grow_by(count, sample)
      }
    }

    prose.add("\n")
    expected.append(folded_by_hand(line, width))
  }

  expect Page.new(prose, width).lines
    == expected.map(line => line.map(sample => sample.text).join(""))
}

test "awkward characters never make a line too wide, and none is lost or added" (
  runs: List<(u8, Count)>,
  width: Narrow,
) {
  prose = awkward_prose(runs)
  folded = Page.new(prose, width).lines
  for line in folded { expect unicode.display_width(line.trim_end()) <= width }
  expect folded.join("").replace(" ", "") == Page.new(prose).lines.join("").replace(" ", "")
}

test "folded lines are left alone when they're given again" (
  runs: List<(u8, Count)>,
  width: Narrow,
) {
  page = Page.new(awkward_prose(runs), width)
  by_hand = page.lines.map(line => "{line}\n").join("")
  expect Page.new(by_hand).lines == page.lines
  expect Page.new(by_hand, width) == Page.new(by_hand)
}
