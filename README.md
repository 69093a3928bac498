# Combing the Page

An erasure poetry partner for the terminal. Give it some English prose, and keep a few words. It
offers small poems that pass through them, in different moods and spacings, and takes turns with you
keeping and striking words until one poem is left.

    stet build
    tmp/main pages/harbour.txt

With no file, paste the prose and end it with a line that has only a full stop, or with Ctrl-D. A
terminal limits the length of a line, to about 700 words on Linux, so put longer ones in a file.

If the prose has each paragraph on one line, add `--width N`, as in `tmp/main --width 60 FILE`. N is
a whole number, 10 or more. A line that's wider than N screen columns is folded at the last space
that fits. The words and the suggestions are the same at any width, while `@3`, the emptied page and
the line breaks of `draft` and `done` go by the folded lines. A word that has to be cut, for want of
a space, is still one word, and belongs to the line where it begins. N doesn't count line numbers or
brackets, and suggestions, messages and poems that are printed alone aren't folded. The terminal's
limit on a pasted line still holds.

On harbour.txt, `keep mother winter`, `strike kept` and `choose 1` end like this:

        my mother tore the water
        like salt

        old fog burned winter

    ---------------------------------------------------------------------
                                                           my mother


                                  tore
                              the water
                          like                                      salt

                                                   old
                                                           fog
                                                                 burned

              winter
    ---------------------------------------------------------------------

## Playing

| Type | To |
|-|-|
| `keep WORD...` | keep words. The partner replies by striking some that no suggestion uses |
| `strike WORD...` | strike words. The partner replies by keeping one, with the small words that lead up to it |
| `pass` | let the partner do both |
| `free WORD...`, `undo` | make words undecided again, or take back a move and its reply |
| `more`, `show N` | ask for other poems, or see one on the emptied page |
| `take N` | keep a suggestion's words and lines, and go on from there |
| `draft` | see the kept words as `done` would print them, and whether they fit the sentence patterns |
| `break WORD...`, `stanza WORD...`, `join WORD...` | have kept words begin a line, begin a stanza, or run on from the word before |
| `swap WORD` | list the words that would make the draft fit in a kept word's place, struck ones too |
| `swap WORD OTHER` | free WORD and keep OTHER, which takes over its setting |
| `choose N`, `done` | finish with a suggestion, or with just the kept words |
| `page`, `text` | see the page as it stands, or as it was |
| `help`, `quit` | list the commands, or leave |

A WORD is spelled as on the page, though `phoenix` finds "phœnix" and `fire` finds "ﬁre". `she#2` is
the second "she", `cold..nets` is a stretch, and `@3` or `@3-5` is whole lines. Kept words are shown
in [brackets], and struck ones as dots. In a suggestion, `/` ends a line and `//` a stanza. If no
sentence pattern fits, the partner names the kept word that's in the way, and says what to free.

The *draft* is the kept words, in the page's order, and revising it never gives the partner a turn.
`break`, `stanza` and `join` give a kept word a *setting*, which holds in the suggestions and in every
poem that's printed alone, until the word is freed or struck. For those three, a stretch or a line
means the kept words in it. `swap` takes single words, and reaches as far as the kept word on either
side, or the page's end.

A word that's hyphenated across two lines is one word, if the second line begins with a small letter.
It's typed and suggested without that hyphen, and belongs to the line where it begins. The page can't
tell such a hyphen from one that's part of the word, so "well-" and "fed" become "wellfed".
Initials such as "U.S." are one word too, which can be typed with or without its last stop.

The partner looks for three poems, each with its own mood and spacing. If it can't find them, two may
share a mood or a spacing, but never both, and the list may be shorter. That's usual late in a game,
on a very short page, or in prose with few words of feeling, and now and then it happens with just a
few words kept. It doesn't mean that no other poem exists, so try `more`.

Parts of speech are guesses, from about 1,200 common words and from endings and neighbors, so a poem
can misread a rare word. A word with a capital in mid-sentence, or after "Mr.", "Mrs.", "Ms." or
"Dr.", is read as a name, and then it's one wherever it has its capital. A name that only ever begins
sentences is still guessed, and one that's a common word too, such as "Rose", is read as that word.

A word takes the "a" or "an" that the page first has right before its spelling. A capital "A" only
counts where it begins a sentence. For any other word the article is guessed from its first letters,
and the guess can be wrong, as in "an utopia".

A turn on a page of 1,500 words takes a second or two, and the time grows in step with the page. It
can take up to twice as long when a mood or a spacing is hard to find.

## Limits

- A terminal can change a paste before the program reads it, as with Windows line ends or Ctrl-U, so
  a file is safer. It also cuts a very long command with no warning.
- Common words can be misread too: "guest" is taken for an adjective. A name takes no determiner, so
  "the Atlantic" doesn't fit.
- A title isn't part of the name after it, so "We love Mr. Darcy" doesn't fit.
- The patterns lack some plain sentences, such as "There was a boat", "We are here", "Do not sleep"
  and "The sea sleeps and wakes". `done` still finishes such a poem, since it takes any kept words.
- The game ends by itself when a turn leaves every word decided and the kept words fit a pattern. It
  then prints the suggestion's lines, which may not be the draft's, and it can't be undone.
- `more` isn't a move for `undo`.
- A WORD that begins with `@` always means lines, so "@alice" is typed `alice`.

## How sure it is

The proofs are about where words stand and their *marks*: kept, struck or undecided. They take the
page's words, their spellings, their guessed parts of speech, whether each takes "a" or "an", and the
patterns in src/grammar.stet as given. So a poem that fits the patterns can still be bad English.

The proofs cover steps such as marking, setting or swapping words. That a typed command takes the
right step, on the words that you named, is only tested, and so is all the text that's printed. The
proofs don't rule out a crash.

**Proved:**
- Every suggestion has only words of the page, each once and in order, with all the kept words and
  none of the struck ones. So does the poem for `show`, `draft` or the game's end.
- Every suggestion fits the sentence patterns. If any poem with all the kept words and no struck ones
  fits them, there's a suggestion.
- If any such poem fits, such as the kept words alone, the advice blames no word.
- There are at most three suggestions. No two are spelled alike, wherever their words stand, and no
  two are labeled with the same mood and spacing.
- Looking up poem N, for `show` or `choose`, gives the words of the Nth suggestion.
- Keeping, striking or freeing words leaves a suggestion on offer, if it still has all the kept words
  and no struck ones. That it also outlasts the partner's reply is only tested.
- When there's no suggestion, either the unstruck words really hold no sentence, or some kept words
  are found to be in the way, and freeing them all lets a poem through.
- Only kept words are blamed, and no more than have to be: every poem of unstruck words leaves out at
  least as many kept ones.
- If freeing struck words can make room for all the kept ones, such words are found, and freeing them
  lets a poem through. They're as few as can be: every poem with all the kept words uses at least as
  many struck ones.
- No command can change a mark but `keep`, `strike`, `pass`, `free`, `undo`, `take` and
  `swap WORD OTHER`.
- The partner takes at most one turn for a command, and only for `keep`, `strike` or `pass`.
- The partner's turn never changes a word that's already kept or struck, or any setting.
- If there was a suggestion before the partner's turn, there's one after. If there was also an
  undecided word, the turn decides at least one.
- The draft is found to fit just when the kept words alone fit the patterns.
- The words that are found for `swap WORD` are just those within reach that would make the draft fit.
  A swap frees WORD, keeps OTHER, gives it WORD's setting, and changes no other mark or setting.
- Once a suggestion is taken, the draft has just that suggestion's words, lines and stanzas, and no
  other word's mark has changed.
- In the draft, and in the poem for `show` or the game's end, each word but the first stands as its
  setting says. Only a kept word has a setting. That a setting lasts from one command to the next,
  until its word is freed or struck, is only tested.
- `break`, `stanza` and `join` don't change the suggestions' words, order or labels.
- None of `draft`, `break`, `stanza`, `join`, `take` and `swap` ends the game.
- Folding a line to N columns leaves no text past column N, and keeps every character once and in
  order, except for spaces at the folds. A line that fits is left whole. This takes the line's
  characters and their widths as given.
- Folding a page leaves it with the same words, in the same order, and with the same text and the
  same punctuation before each for the partner to read. Where their pieces stand is only tested.

**Only tested:**
- `show N` and `choose N` print the poem that was listed under N, with each word in its original
  position.
- The advice names every word that's needed, and works when it's typed back as printed.
- The partner does take its turn when one is due, and says what it did. `undo` takes back one move,
  and the game ends when every word is decided. Generated games are checked from what they print.
- Settings hold in the list of suggestions, and never change the emptied page, later suggestions or
  the partner's moves. A revision is one move for `undo`. Generated games are checked against a plain
  model, and against the same game without `break`, `stanza` and `join`.
- `swap` prints the words that it found in the page's order, by names that can be typed back, and
  `take N` and then `done` print the same text as `choose N`.
- No poem has just a piece of a hyphenated word or of initials. On generated pages, a broken word is
  read as if it were whole, and each piece is marked and printed where it stood.
- Dividing a line into characters, measuring them, choosing where to fold, and turning the parts back
  into text. Generated pages are checked against a plain model.
- At any width, the words are read in the same way, each piece stands where its letters do, and the
  same moves get the same suggestions and replies. Generated pages and games are checked against the
  same prose with no `--width`.
- A suggestion's mood and spacing are those of its words.
- The two pages in pages/ get three moods and three spacings with no marks, and with ten choices of
  kept words. slow/variety.sh, which is run by hand, keeps each of their words in turn. All 296 words
  that a pattern has room for get three poems, in three moods and three spacings.
- Plain statements are the usual suggestions, on two pages with no marks.
- `more` brings a new poem, or says that it hasn't found one. With any one word kept on those pages,
  the first two requests each bring one, as slow/more.sh checks when it's run.
- Plain prose that's pasted on a real terminal arrives whole, or is refused because a line was cut
  short. That's tested on Linux alone.
- Which words are names, and which article each takes. Generated pages are checked against the rules
  above.
- Reading the page and the commands, guessing parts of speech, and the patterns themselves.
