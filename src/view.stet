// Lays out pages and poems as lines of text.
import unicode
import ./marks { Mark }
import ./page { Page }

// The page in play, with numbered lines. Kept words are in brackets, and struck ones are dots.
pub fn marked_page(page: Page, marks: [Mark]) -> List<Text> {
  var lines = page.lines.map(_ => Text()), copied = page.lines.map(_ => 0)
  for index, word in page.words {
    edit line = lines[word.line]
    line.add(page.lines[word.line][copied[word.line]..word.start])
    line.add(match marks[index] {
      :open => word.text
      :kept => "[{word.text}]"
      :struck => "·".repeat(unicode.display_width(word.text))
    })

    copied[word.line] = word.start + word.text.size
  }

  digits = "{lines.size}".size
  List.filled_by(lines.size, at => {
    number = "{at + 1}".pad_start(digits)
    Text("{number} | {lines[at]}{page.lines[at][copied[at]..]}".trim_end())
  })
}

// A poem alone, and then where it stands on the emptied page. Rules show the page's two ends.
pub fn alone_and_in_place(page: Page, lines: [List<Size>]) -> List<Text> {
  width = page.lines.map(line => unicode.display_width(line)).max() else 0
  rule = "-".repeat(min(width, longest_rule))
  alone = lines.map(line => "    {words_of(page, line)}")
  [Text()] + alone + [Text(), rule] + page.emptied(lines.flatten()) + [rule]
}

const longest_rule = 72

fn words_of(page: Page, line: [Size]) -> Text {
  line.map(index => page.words[index].text).join(" ")
}
