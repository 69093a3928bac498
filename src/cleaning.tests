import ./page { Page }
import ./view { emptied_page }

test "nothing that's unseen cuts a word or moves one" {
  for code in 0..=0xe0fff {
    unseen = Char.of(u32(code)) else continue

    // A zero-width space is meant to divide words.
    if not unicode.is_default_ignorable(unseen) or unseen == '\u{200b}' { continue }
    if unicode.char_width(unseen) > 0 { continue }
    words = Page.new("fa{unseen}lls {unseen}on\tthe{unseen} sea").words
    expect words.map(word => word.pieces[0].column) == [0, 6, 16, 20]
  }
}

test "control characters never reach the terminal" {
  expect Page.new("a\u{1b}[2Jb\r\nc\td").lines == ["a [2Jb", "c       d"]
}

test "a word stays on its line when the lines don't end in a line feed" {
  line_end = each("\r", "\u{2028}")
  expect emptied_page(Page.new("The rain{line_end}falls on"), [1, 2]) == ["    rain", "falls"]
}
