import ./screen { last_reply, printed_words }

fn reply_to(lines: [Str]) -> List<Text> { last_reply("Rain falls.", lines) }

test "help lists every command, and says how to name words" {
  expect reply_to(["help"]).join("\n") == """
      keep WORD...       keep words for the poem
      strike WORD...     strike words out
      free WORD...       make kept or struck words undecided again, without using a turn
      pass               let me take a turn
      undo               take back your last move, and my reply
      more               ask for other poems
      show N             see poem N on the emptied page
      choose N           finish with poem N
      take N             keep the words and lines of poem N as your draft, and go on
      draft              see the kept words as a poem, and whether they fit my patterns
      break WORD...      begin a line at each of these kept words
      stanza WORD...     begin a stanza at each of these kept words
      join WORD...       run each of these kept words on from the word before it
      swap WORD [OTHER]  list what could replace a kept word, or replace it with OTHER
      page               see the page as it stands
      text               see the page as it was
      done               finish with just the kept words
      help               see this list
      quit               leave without a poem
    A WORD is spelled as on the page, and sea#2 is the second "sea".
    It can also be a stretch, as in cold..rain, or whole lines, as in @3 or @3-5.
    """
}

test "help lists the commands for a draft" {
  listed = reply_to(["help"]).map(row => printed_words(row)[0])
  expect listed.has(each("draft", "break", "stanza", "join", "take", "swap"))
}

test "a command needs operands if its usage shows any, and otherwise takes none" {
  command = each(Command.all)
  mistyped: Text = if command.usage.contains(" ") { command.name } else { "{command.name} 1" }
  expect reply_to([mistyped]) == ["Type it like this: {command.usage}"]
}
