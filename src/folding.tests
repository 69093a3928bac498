test "a line ends at the last space that has at most the width before it" {
  expect fold("the old sea holds a boat", 11) == ["the old sea", "holds a", "boat"]
  expect fold("the old sea holds a boat", 10) == ["the old", "sea holds", "a boat"]
}

test "a line that fits is left alone, whatever spaces it ends in" {
  line = each("", "rain falls", "  the  sea") + each("", " ", " ".repeat(30))
  expect fold(line, 10) == [line]
}

test "the spaces at a fold are dropped, and all others stay" {
  gap = " ".repeat(each(1..30))
  expect fold("  a  cold{gap}sea  sleeps  ", 11) == ["  a  cold", "sea  sleeps  "]
}

test "with no space to end at, a line ends after the last character that fits" {
  expect fold("an extraordinarily cold sea", 10) == ["an", "extraordin", "arily cold", "sea"]
  expect fold("a海辺海辺海辺", 10) == ["a海辺海辺", "海辺"]
  expect fold("the\u{a0}old\u{a0}boat", 10) == ["the\u{a0}old\u{a0}bo", "at"]
}

test "an indent is no place to fold, unless it leaves no room for text" {
  expect fold("        remember", 10) == ["        re", "member"]
  expect fold("         海", 10) == ["", "海"]
  expect fold(" ".repeat(each(10, 11, 35)) + "the sea", 10) == ["", "the sea"]
}

test "a fold doesn't cut a character" {
  expect fold("*********e\u{301}s", 10) == ["*********e\u{301}", "s"]
  expect fold("********* \u{301}s", 10) == ["********* \u{301}", "s"]

  emoji = each("🇬🇧", "❤\u{fe0f}", "👩\u{200d}👩\u{200d}👧")
  expect fold("********{emoji}s", 10) == ["********{emoji}", "s"]
  expect fold("*********{emoji}s", 10) == ["*********", "{emoji}s"]
}

test "a character that's wider than a whole line is cut after all" {
  expect fold("ᄀ".repeat(11) + " sea", 10) == ["ᄀ".repeat(5), "ᄀ".repeat(5), "ᄀ sea"]

  vowel = "\u{e33}"
  expect fold("❤\u{fe0f}" + vowel.repeat(10), 10)
    == ["❤\u{fe0f}" + vowel.repeat(8), vowel.repeat(2)]
}

test "in a character that's cut, marks that take no room stay with a part that does" {
  letter = "a" + "\u{fe0f}".repeat(9)
  expect fold("*********{letter}{"🏽".repeat(5)}", 10) == ["*********{letter}", "🏽".repeat(5)]

  soft = "\u{ad}".repeat(10)
  expect fold("{soft}\u{200d}{"🏽".repeat(7)}", 10) == [soft, "\u{200d}{"🏽".repeat(5)}", "🏽🏽"]
}
