fn folded(line: Str, width: Width) -> List<Text> { fold(line, width).map(row => row.text) }

test "a line ends at the last space that has at most the width before it" {
  expect folded("the old sea holds a boat", 11) == ["the old sea", "holds a", "boat"]
  expect folded("the old sea holds a boat", 10) == ["the old", "sea holds", "a boat"]
}

test "a line that fits is left alone, whatever spaces it ends in" {
  line = each("", "rain falls", "  the  sea") + each("", " ", " ".repeat(30))
  expect folded(line, 10) == [line]
}

test "the spaces at a fold are dropped, and all others stay" {
  gap = " ".repeat(each(1..30))
  expect folded("  a  cold{gap}sea  sleeps  ", 11) == ["  a  cold", "sea  sleeps  "]
}

test "with no space to end at, a line ends after the last character that fits" {
  expect folded("an extraordinarily cold sea", 10) == ["an", "extraordin", "arily cold", "sea"]
  expect folded("a海辺海辺海辺", 10) == ["a海辺海辺", "海辺"]
  expect folded("the\u{a0}old\u{a0}boat", 10) == ["the\u{a0}old\u{a0}bo", "at"]
}

test "an indent is no place to fold, unless it leaves no room for text" {
  expect folded("        remember", 10) == ["        re", "member"]
  expect folded("         海", 10) == ["", "海"]
  expect folded(" ".repeat(each(10, 11, 35)) + "the sea", 10) == ["", "the sea"]
}

test "a fold doesn't cut a character" {
  expect folded("*********e\u{301}s", 10) == ["*********e\u{301}", "s"]
  expect folded("********* \u{301}s", 10) == ["********* \u{301}", "s"]

  emoji = each("🇬🇧", "❤\u{fe0f}", "👩\u{200d}👩\u{200d}👧")
  expect folded("********{emoji}s", 10) == ["********{emoji}", "s"]
  expect folded("*********{emoji}s", 10) == ["*********", "{emoji}s"]
}

test "a character that's wider than a whole line is cut after all" {
  expect folded("ᄀ".repeat(11) + " sea", 10) == ["ᄀ".repeat(5), "ᄀ".repeat(5), "ᄀ sea"]

  vowel = "\u{e33}"
  expect folded("❤\u{fe0f}" + vowel.repeat(10), 10)
    == ["❤\u{fe0f}" + vowel.repeat(8), vowel.repeat(2)]
}

test "in a character that's cut, marks that take no room stay with a part that does" {
  letter = "a" + "\u{fe0f}".repeat(9)
  expect folded("*********{letter}{"🏽".repeat(5)}", 10) == ["*********{letter}", "🏽".repeat(5)]

  soft = "\u{ad}".repeat(10)
  expect folded("{soft}\u{200d}{"🏽".repeat(7)}", 10) == [soft, "\u{200d}{"🏽".repeat(5)}", "🏽🏽"]
}
