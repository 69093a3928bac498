# Reviews

## 2027-01-09, of 9d35643

Two small bugs. No panic, lost word or misplaced word was found.

**Tried,** on the built program:
- About 15,000 generated games on folded prose, checked from what they print: the folds against a
  separate model, the marks, `undo`, the advice typed back, `show`, `take`, settings, and `swap`'s
  list against trying every word within reach.
- About 157,000 generated pages of awkward Unicode, with and without `--width`, for panics and for
  names that can't be typed back.
- Odd widths and names, line ends, soft hyphens, dashes, an empty or cut file, a link, and the
  program piped into itself.
- Pages of up to 60,000 words, with nearly every word kept. Time grows in step with the page: 48,000
  words of prose take 43 s to open, and under 30 MB to play.

### Bugs
1. **"A" and "an" are the wrong way round before some words.**
   - Input: the page `We found an island, a utopia.`, and `keep We found a utopia`.
   - Right: "We found a utopia" fits, and "an utopia" is never offered. SPEC.md asks for grammatical
     poems, and the page itself has the right article. README.md only excuses a wrong part of speech,
     and "utopia" is rightly read as a noun.
   - Seen: `"a" is in the way`. After the advised `free a`, the first suggestion is
     `We found an utopia`. In a new game, `keep found utopia` strikes the "a" and offers the same.
   - It also accepts these, and refuses the right article: "an unanimous crowd", "an ukulele",
     "an utensil", "an UFO", "a unidentified boat", "a onerous task", "a FBI man" and
     "a 11-year-old boy".
2. **A word with the ligature œ or æ can't be typed with plain keys.**
   - Input: the page `The phœnix holds the ﬁre, and Cæsar sleeps.`, and `keep phoenix` or
     `keep Caesar`.
   - Right: the word is kept, as it is for `keep fire`. NOTES.md says that a ligature "can be typed
     with plain keys", and older books often have these two.
   - Seen: `I can't find "phoenix" on the page.`, and the same for "Caesar".

### For the owner to decide
Each of these follows the ticket, README.md or NOTES.md, but could hurt a writer.
- **A fold can make a word that isn't in the prose,** with no warning, though SPEC.md says that a poem
  uses only words from the page. This is the open question in NOTES.md.
  - With `--width 20`, `We remember the pre- and post-war years.` is offered `We preand`, and
    `keep pre` finds nothing.
  - With `--width 20`, `The old sea sleeps—remembering—and we wake.` cuts "and" into "a" and "nd",
    since no line is folded at a dash.
  - With `--width 16`, a tab and then `Sometimes the sea holds a boat.` is offered `Sometime`.
- **A hyphen that belongs to a word is lost at a line's end.** On `The sea holds a well-⏎fed gull.`,
  `keep well-fed` finds nothing, though that's how the page shows it.
- **A common word can be misread so that no poem can have it,** though README.md only warns of rare
  ones. On `The guest sleeps.`, keeping all three words blames all three, since "guest" is only an
  adjective. "We found a chance" doesn't fit either. `done` still finishes such a poem.
- **`undo` doesn't bring back the list that `more` replaced.** On harbour.txt, `keep mother`, `more`
  and `undo` take back the keep. Straight after a first `more`, there's "no move to take back".
- **A turn can end the game before the draft is revised.** On `We sleep. The sea holds a boat.`, the
  first move `keep We sleep` has the partner strike the rest, and the program prints the poem and
  exits, with no chance to `undo`.
- **A pasted line that has only a full stop ends the prose,** even if it's part of an ellipsis down
  the page. The game is played on what came before, and the rest is read as commands.

## 2027-01-09, second review, of bd922b9

Two bugs, in places that the review above didn't try. Its own findings aren't repeated here.

**Tried,** on the built program:
- About 160 plain sentences and near misses, against the patterns that src/grammar.stet and NOTES.md
  describe, including the same 16 noun phrases in six places each.
- A real terminal, by a pseudo-terminal and by tmux: a paste of 4,500 words, Ctrl-D in odd places,
  arrow keys, stopping and resuming, output through `tee`, and a very long command.
- The emptied page's columns against tmux's own, after 13 kinds of character. They differ only after
  "❤️", by one column, and terminals disagree about that one.
- Whole games on six kinds of page of 1,500 words. The slowest turn took 3 s, as README.md allows.
- A word of 900,000 characters, a word broken over 100,000 lines, and like runs of blank lines, tabs,
  stops, initials and accents, with and without `--width 10`. None panicked.
- Names typed with the page's punctuation, a folder, a pipe for a file, closed input and a full disk.

### Bugs
1. **After "is" or "are", a noun can't have an adjective unless it has a determiner too.**
   - Input: the page `They are old men.`, and `keep They are old men`.
   - Right: it fits. The patterns in src/grammar.stet let "be" take a noun phrase, and let a phrase be
     an adjective and a noun. "They are men", "They are the old men" and "They love old men" all fit.
     NOTES.md's rule 4 says that if any pattern fits, there's a suggestion.
   - Seen: `"men" is in the way. I read it as a noun, and no sentence has room for it there.`
   - It's the same for "It is cold water", "We are hungry children", "They're old men",
     "We are very old men" and "We are mother's children". Every word is read rightly, so README.md's
     warning about guesses doesn't cover it. Each such phrase fits after "bring" or "become".
2. **A paste can give another game than its file, with no warning.** Both cases were pasted through
   tmux 3.3a. They show in the terminal's echo too, and other terminals may not have them.
   - Input: `The sea holds a win-⏎dow.⏎We sleep.⏎`, with Windows line ends (CR LF).
   - Right: three lines, and `The sea holds a window // We sleep`, as from the file. README.md says that
     a paste on a real terminal "gives the same game as its file, or is refused as cut short".
   - Seen: a blank line after every line, so the words stand on other lines, and the first suggestion
     is `The sea holds a dow // We sleep`, which has just a piece of a hyphenated word.
   - Also, in `The old sea ^U holds a boat.`, where ^U is the byte 0x15, the page becomes
     ` holds a boat.`, and three words are lost. NOTES.md says that a control character becomes one
     space, as it does from the file.

### For the owner to decide
Each of these follows README.md or NOTES.md, or lies where they're silent, but could hurt a writer.
- **A name that begins a sentence, or follows "Mr.", isn't read as a name,** even if the page has it
  as one elsewhere. Fiction is full of these. On `Elizabeth loved the sea, and we loved Elizabeth.`,
  `keep Elizabeth#1 loved#1 the sea` blames `loved#1`, and freeing it would leave the name as a verb.
  On `Mary sleeps. We love Mary.`, "Mary sleeps" doesn't fit, and "Mary" alone is offered as a poem.
- **An unknown word with a capital in mid-sentence is only ever a bare name.** On
  `We crossed the Atlantic in a French boat.`, "the Atlantic" and "a French boat" don't fit, and
  `We crossed French` is offered.
- **Some very common sentences have no pattern,** and no document warns of it. On `There was a boat.`
  the partner "can't make any sentence". These don't fit either: "We are here", "Do not sleep",
  "The sea sleeps and wakes", "The two men sleep" and "She gently folded the nets". The last looks
  allowed by the comment in src/grammar.stet, which has `[adverb]` before the predicate. The double
  negative "The sea isn't not cold" does fit.
- **A game that ends by itself doesn't print the draft's lines.** On
  `The old sea⏎holds a⏎boat. Rain falls on⏎the town.`, after `keep The#1 sea holds a boat Rain falls`,
  `draft` shows `The sea / holds a / boat Rain falls`. Then `pass` ends the game with the same words
  as `The sea holds a boat // Rain falls`. No document says which lines such an ending has.
- **A command is cut at the terminal's limit with no warning,** though a paste is refused. It takes a
  lot: with every word kept on 36 copies of harbour.txt, the advice is 4,491 bytes long. Typed back at
  a terminal, it frees only some of its words, and the rest are blamed again.
- **`keep @alice` is taken as a line number,** on a page that has "@alice", though NOTES.md says that a
  word is found whatever the punctuation around it. `keep alice` works.
