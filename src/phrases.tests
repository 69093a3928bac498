// Keeps whole sentences of plain English, and of near misses, and reads what the partner says.
import ./screen { last_reply, listed_poems, printed_poem, printed_words }

// A sentence that fits is the poem at once. In any other, a word is said to be in the way.
fn fits(sentence: Str) -> Bool {
  reply = last_reply(sentence, ["keep @1"])
  if reply.has("The poem:") {
    expect printed_words(printed_poem(reply).alone) == printed_words(sentence)
    return true
  }

  expect listed_poems(reply).is_empty() and reply.any(line => line.contains(" is in the way."))
  false
}

test "this and that go before a noun that isn't counted" {
  expect fits(each("This rain falls", "I remember that silence"))
  expect not fits(each("This hands hold the sea", "These darkness falls"))
}
