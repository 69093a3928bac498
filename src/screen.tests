// Helpers that play a game, and read its replies from the printed lines alone, as a writer would.
import ./folding { Width }
import ./marks { Mark }
import ./names { Names }
import ./page { Page }
import ./session { Session }

// The reply to the last of these lines in a new game, or its greeting if there are none.
pub fn last_reply(prose: Str, lines: [Str], width: Width? = none) -> List<Text> {
  page = Page.new(prose, width)
  var session = Session.new(page), reply = session.greeting()
  for line in lines { reply = session.answer(line) }
  reply
}

// Whether the writer can name a word of this prose in this way.
pub fn finds(prose: Str, name: Str, width: Width? = none) -> Bool {
  last_reply(prose, ["keep {name}"], width) != ["I can't find \"{name}\" on the page."]
}

// The words that `name` stands for, on a page of this text.
pub fn find_in(text: Str, name: Str) -> List<Size> {
  page = Page.new(text)
  Names.new(page).find(name, page.words.map(_ => Mark.open), :kept)
}

// A sentence that fits is the poem at once. In any other, a word is said to be in the way. A
// wrong article needs a comma after it, since one that's right before its word is trusted.
pub fn fits(sentence: Str) -> Bool {
  reply = last_reply(sentence, ["keep @1"])
  if reply.has("The poem:") {
    expect printed_words(printed_poem(reply).alone) == printed_words(sentence)
    return true
  }

  expect listed_poems(reply).is_empty() and reply.any(line => line.contains(" is in the way."))
  false
}

// The names of the words that are said to be in the way, once these are kept.
pub fn blames(prose: Str, names: Str) -> List<Text> {
  last_reply(prose, ["keep {names}"]).filter_map(line => {
    line.cut_text(" is in the way.").1.map(_ => Text(line.split('"').list()[1]))
  })
}

// The marks in a reply to `page`, for a page of up to nine lines.
pub fn shown_marks(reply: [Text]) -> List<Mark> {
  rows = reply.split_where(line => line.is_empty())[0]
  rows.flat_map(row => printed_words(row["1 | ".size..])).map(word => mark_shown(word))
}

fn mark_shown(word: Str) -> Mark {
  if word.starts_with("[") { :kept } else if word.starts_with("·") { :struck } else { :open }
}

// The words of a poem, with "/" between its lines and "//" between its stanzas.
pub data Listed { number: Text, mood: Text, spacing: Text, poem: Text }

pub fn listed_poems(reply: [Text]) -> List<Listed> {
  heading = reply.find("I can see:") else return []
  rows = reply[heading + 1..].split_where(line => line.is_empty())[0]
  rows.map(row => {
    fields = row.words().list()
    Listed {
      number: fields[0].trim_suffix("."),
      mood: fields[1].trim_suffix(","),
      spacing: fields[2],
      poem: fields[3..].join(" "),
    }
  })
}

pub fn has_new_poem(before: [Listed], after: [Listed]) -> Bool {
  after.any(row => before.all(earlier => printed_words(earlier.poem) != printed_words(row.poem)))
}

// `alone` is written like a listed poem, and `emptied` has the lines between the rules.
pub data Printed { alone: Text, emptied: List<Text> }

pub fn printed_poem(reply: [Text]) -> Printed {
  [above, emptied, _] = reply.split_where(line => line.starts_with("---")) else panic("no rules")
  Printed { alone: on_one_line(above), emptied }
}

// The draft that a reply begins with, written like a listed poem.
pub fn printed_draft(reply: [Text]) -> Text {
  ["The draft:", ..] = reply else panic("no draft")
  on_one_line(reply[1..].split_where(line => not line.is_empty() and not line.starts_with(" "))[0])
}

fn on_one_line(printed: [Text]) -> Text {
  stanzas = printed.split_where(line => not line.starts_with(" ")).filter(lines => lines.size > 0)
  stanzas.map(lines => lines.map(line => Text(line.trim())).join(" / ")).join(" // ")
}

// What the partner tells the writer to try, such as "free the#2".
pub fn advised_commands(reply: [Text]) -> List<Text> {
  reply.filter_map(line => line.cut_text(", try: ").1.map(command => Text(command)))
}

// The names that `swap WORD` lists, or that a question about a repeated word does.
pub fn listed_names(reply: [Text]) -> List<Text> { reply[1..].map(row => printed_words(row)[0]) }

pub fn printed_words(text: Str) -> List<Text> {
  text.words().map(word => Text(word.trim_chars(ascii_set(",./")))).filter(word => word != "")
}
