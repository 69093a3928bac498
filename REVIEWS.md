# Reviews

## 2027-01-09, of 9d35643

Two small bugs. No panic, lost word or misplaced word was found.

**Tried,** on the built program:
- About 15,000 generated games on folded prose, checked from what they print: the folds against a
  separate model, the marks, `undo`, the advice typed back, `show`, `take`, settings, and `swap`'s
  list against trying every word within reach.
- About 157,000 generated pages of awkward Unicode, with and without `--width`, for panics and for
  names that can't be typed back.
- Odd widths and names, line ends, soft hyphens, dashes, an empty or cut file, a link, and the
  program piped into itself.
- Pages of up to 60,000 words, with nearly every word kept. Time grows in step with the page: 48,000
  words of prose take 43 s to open, and under 30 MB to play.

### Bugs
1. **"A" and "an" are the wrong way round before some words.**
   - Input: the page `We found an island, a utopia.`, and `keep We found a utopia`.
   - Right: "We found a utopia" fits, and "an utopia" is never offered. SPEC.md asks for grammatical
     poems, and the page itself has the right article. README.md only excuses a wrong part of speech,
     and "utopia" is rightly read as a noun.
   - Seen: `"a" is in the way`. After the advised `free a`, the first suggestion is
     `We found an utopia`. In a new game, `keep found utopia` strikes the "a" and offers the same.
   - It also accepts these, and refuses the right article: "an unanimous crowd", "an ukulele",
     "an utensil", "an UFO", "a unidentified boat", "a onerous task", "a FBI man" and
     "a 11-year-old boy".
2. **A word with the ligature œ or æ can't be typed with plain keys.**
   - Input: the page `The phœnix holds the ﬁre, and Cæsar sleeps.`, and `keep phoenix` or
     `keep Caesar`.
   - Right: the word is kept, as it is for `keep fire`. NOTES.md says that a ligature "can be typed
     with plain keys", and older books often have these two.
   - Seen: `I can't find "phoenix" on the page.`, and the same for "Caesar".

### For the owner to decide
Each of these follows the ticket, README.md or NOTES.md, but could hurt a writer.
- **A fold can make a word that isn't in the prose,** with no warning, though SPEC.md says that a poem
  uses only words from the page. This is the open question in NOTES.md.
  - With `--width 20`, `We remember the pre- and post-war years.` is offered `We preand`, and
    `keep pre` finds nothing.
  - With `--width 20`, `The old sea sleeps—remembering—and we wake.` cuts "and" into "a" and "nd",
    since no line is folded at a dash.
  - With `--width 16`, a tab and then `Sometimes the sea holds a boat.` is offered `Sometime`.
- **A hyphen that belongs to a word is lost at a line's end.** On `The sea holds a well-⏎fed gull.`,
  `keep well-fed` finds nothing, though that's how the page shows it.
- **A common word can be misread so that no poem can have it,** though README.md only warns of rare
  ones. On `The guest sleeps.`, keeping all three words blames all three, since "guest" is only an
  adjective. "We found a chance" doesn't fit either. `done` still finishes such a poem.
- **`undo` doesn't bring back the list that `more` replaced.** On harbour.txt, `keep mother`, `more`
  and `undo` take back the keep. Straight after a first `more`, there's "no move to take back".
- **A turn can end the game before the draft is revised.** On `We sleep. The sea holds a boat.`, the
  first move `keep We sleep` has the partner strike the rest, and the program prints the poem and
  exits, with no chance to `undo`.
- **A pasted line that has only a full stop ends the prose,** even if it's part of an ellipsis down
  the page. The game is played on what came before, and the rest is read as commands.
