// The commands that the writer can type, and the help for them.

pub table Command | takes_operands: Bool | usage: Str          | purpose: Str {
  keep            | true                 | "keep WORD..."      | "keep words for the poem"
  strike          | true                 | "strike WORD..."    | "strike words out"
  free            | true                 | "free WORD..."      | "make kept or struck words undecided again, without using a turn"
  pass            | false                | "pass"              | "let me take a turn"
  undo            | false                | "undo"              | "take back your last move, and my reply"
  more            | false                | "more"              | "ask for other poems"
  show            | true                 | "show N"            | "see poem N on the emptied page"
  choose          | true                 | "choose N"          | "finish with poem N"
  take            | true                 | "take N"            | "keep the words and lines of poem N as your draft, and go on"
  draft           | false                | "draft"             | "see the kept words as a poem, and whether they fit my patterns"
  break           | true                 | "break WORD..."     | "begin a line at each of these kept words"
  stanza          | true                 | "stanza WORD..."    | "begin a stanza at each of these kept words"
  join            | true                 | "join WORD..."      | "run each of these kept words on from the word before it"
  swap            | true                 | "swap WORD [OTHER]" | "list what could replace a kept word, or replace it with OTHER"
  page            | false                | "page"              | "see the page as it stands"
  text            | false                | "text"              | "see the page as it was"
  done            | false                | "done"              | "finish with just the kept words"
  help            | false                | "help"              | "see this list"
  quit            | false                | "quit"              | "leave without a poem"
}

const naming_help: List<Text> = [
  "A WORD is spelled as on the page, and sea#2 is the second \"sea\".",
  "It can also be a stretch, as in cold..rain, or whole lines, as in @3 or @3-5.",
]

pub fn Command.hint(self) -> List<Text> { ["Type it like this: {@usage}"] }

pub fn help() -> List<Text> {
  Command.all.map(command => "  {command.usage.pad_end(19)}{command.purpose}") + naming_help
}
