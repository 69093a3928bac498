# Combing the Page

Combing the Page is a partner for making erasure poetry in the terminal. An erasure poem is what's
left when most of a page has been struck out. You give the partner some English prose, and keep a few
words that you like. It offers small poems that pass through those words, and takes turns with you
keeping and striking words until one poem is left.

## A short game

Copy these lines into a shell, in this folder. They build the program, write a page of two lines,
and play two moves: keep the word "mother", and then choose the first poem.

```sh
stet build
printf 'The old sea holds a boat, and my mother\nremembers the cold light of winter.\n' > tmp/sea.txt
printf 'keep mother\nchoose 1\n' | tmp/main tmp/sea.txt
```

After the build's own messages, the game prints this:

```text
1 | The old sea holds a boat, and my mother
2 | remembers the cold light of winter.

I can see:
  1. tender, close        The sea holds a boat // my mother remembers the light
  2. restless, loose      The boat remembers winter
  3. still, close         light winter

Begin with a few words that you like: keep WORD... (or type help).


I strike 4 words.

1 | The old sea holds a boat, ··· my [mother]
2 | remembers the ···· light ·· ······.

I can see:
  1. tender, close        The sea holds a boat // my mother remembers the light
  2. still, close         The old mother / remembers light
  3. tender, loose        The mother remembers

Your turn: keep, strike, pass, more, show N or choose N.


The poem:

    The sea holds a boat

    my mother remembers the light

---------------------------------------
The     sea holds a boat      my mother
remembers the      light
---------------------------------------
```

The partner began by showing the page and three poems, each labeled with its mood and with its
spacing, which is how far apart its words stand. It answered `keep mother` by striking four words.
Then `choose 1` printed the poem twice, once alone and once in its place on the emptied page.

## How to play

To type your own moves, run `tmp/main FILE`. There are two pages to try in pages/, so you could begin
with `tmp/main pages/harbour.txt`. With no file, the program asks you to paste the prose. End it with
a line that has only a full stop, or with Ctrl-D.

Each word of the page has a *mark*: it's kept, struck or undecided. Kept words are shown in
[brackets], and struck ones as dots. Every suggestion has all the kept words and none of the struck
ones. In a suggestion, `/` ends a line and `//` ends a stanza.

| Type | What happens |
|-|-|
| `keep WORD...` | You keep these words. The partner replies by striking some that no suggestion uses. |
| `strike WORD...` | You strike these words. The partner replies by keeping one, with the small words that lead up to it. |
| `pass` | The partner both keeps and strikes. |
| `free WORD...` | These words become undecided again. |
| `undo` | Your last move is taken back, with the partner's reply. |
| `more` | The partner looks for other poems, and says so if it finds none. |
| `show N` | You see poem N on the emptied page. |
| `page`, `text` | You see the page as it stands, or as it was. |
| `choose N` | The game ends with poem N. |
| `done` | The game ends with just the kept words, whether or not they make a sentence. |
| `help`, `quit` | You see the list of commands, or leave without a poem. |

Type a WORD as it's spelled on the page. If the page repeats it, `she#2` means the second "she". You
can also name a stretch of words, as in `cold..nets`, or whole lines, as in `@3` or `@3-5`.

The partner only suggests poems that fit its sentence patterns. If none fits, it names the kept word
that's in the way, and says what to free. The game ends by itself when a turn leaves every word
decided and the kept words fit a pattern.

### Revising a draft

The *draft* is the kept words, in the page's order. Revising it never gives the partner a turn.

| Type | What happens |
|-|-|
| `take N` | The words and lines of poem N become your draft, and the game goes on. |
| `draft` | You see the draft as `done` would print it, and whether it fits the patterns. |
| `break WORD...` | Each of these kept words begins a line. |
| `stanza WORD...` | Each of these kept words begins a stanza. |
| `join WORD...` | Each of these kept words runs on from the word before. |
| `swap WORD` | You see the words that would make the draft fit in this kept word's place, struck ones too. |
| `swap WORD OTHER` | WORD is freed, and OTHER is kept and takes over its setting. |

`break`, `stanza` and `join` give a kept word a *setting*. It holds in the suggestions and in every
poem that's printed alone, until the word is freed or struck. For those three commands, a stretch or
a line means the kept words in it. `swap` takes single words, and reaches as far as the kept word on
either side, or the page's end.

### Folding long lines

If your prose has each paragraph on one line, add `--width N`, as in `tmp/main --width 60 FILE`. N is
a whole number, 10 or more. A line that's wider than N screen columns is then folded at the last
space that fits. The words and the suggestions are the same at any width, while `@3`, the emptied
page and the line breaks of `draft` and `done` go by the folded lines.

## Fine print

### Pasting and typing
- A terminal can change a paste before the program reads it, as with Windows line ends or Ctrl-U, so
  a file is safer.
- A terminal also limits the length of a line, to about 700 words on Linux. A paste with a longer
  line is refused, even with `--width`, but a very long command is cut with no warning.
- A WORD that begins with `@` always means lines, so "@alice" is typed `alice`.
- A ligature can be typed with plain keys, so `phoenix` finds "phœnix" and `fire` finds "ﬁre".

### What counts as a word
- A word that's hyphenated across two lines is one word, if the second line begins with a small
  letter. It's typed and suggested without that hyphen. The program can't tell such a hyphen from one
  that's part of the word, so "well-" and "fed" become "wellfed".
- A word that `--width` has to cut, for want of a space, is still one word. Like a hyphenated one, it
  belongs to the line where it begins.
- Initials such as "U.S." are one word, which can be typed with or without its last stop.

### The partner's English
- Parts of speech are guessed from a list of about 1,200 common words, and from endings and
  neighbors. So a rare word can be misread, and so can a common one: "guest" is taken for an
  adjective.
- The patterns lack some plain sentences, such as "There was a boat", "We are here", "Do not sleep"
  and "The sea sleeps and wakes". `done` still finishes such a poem.
- A word with a capital in mid-sentence, or after "Mr.", "Mrs.", "Ms." or "Dr.", is read as a name,
  and then it's one wherever it has its capital. A name that only ever begins sentences is still
  guessed, and one that's a common word too, such as "Rose", is read as that word.
- A name takes no determiner, which is a word such as "the", so "the Atlantic" doesn't fit.
- A title isn't part of the name after it, so "We love Mr. Darcy" doesn't fit.
- A word takes the "a" or "an" that the page first has right before its spelling. A capital "A" only
  counts where it begins a sentence. For any other word the article is guessed from its first
  letters, and the guess can be wrong, as in "an utopia".

### Suggestions, endings and speed
- The partner looks for three poems, each with its own mood and spacing. If it can't find them, two
  may share a mood or a spacing, but never both, and the list may be shorter. That's usual late in a
  game, on a very short page, or in prose with few words of feeling, and now and then it happens with
  just a few words kept. It doesn't mean that no other poem exists, so try `more`.
- `more` isn't a move for `undo`, which takes back the move before it.
- A game that ends by itself prints the suggestion's lines, which may not be the draft's, and it
  can't be undone.
- `--width` doesn't count line numbers or brackets, and it doesn't fold suggestions, messages or
  poems that are printed alone.
- A turn on a page of 1,500 words takes a second or two, and the time grows in step with the page. It
  can take up to twice as long when a mood or a spacing is hard to find.

## What is proved, and what is only tested

The program is written in Stet, whose compiler can prove that a rule holds for every input. A test
only tries some inputs. `stet prove` checks the proofs, and `stet test --scripts` runs the tests.

In short, it's proved that a suggestion keeps the page's order and obeys the marks, that the partner
finds such a poem whenever one fits its patterns, and that its turn never changes a word that's
already kept or struck. Reading your prose and your commands is only tested, and so is all the text
that's printed.

### Proved

The proofs take the page's words, their spellings, their guessed parts of speech, whether each takes
"a" or "an", and the patterns in src/grammar.stet as given. So a poem that fits the patterns can still
be bad English. They cover steps such as marking, setting or swapping words. That a typed command
takes the right step, on the words that you named, is only tested. The proofs don't rule out a crash.

**Suggestions**
- Every suggestion has only words of the page, each once and in order, with all the kept words and
  none of the struck ones. So does the poem for `show`, `draft` or the game's end.
- Every suggestion fits the sentence patterns. If any poem with all the kept words and no struck ones
  fits them, there's a suggestion.
- There are at most three suggestions. No two are spelled alike, wherever their words stand, and no
  two are labeled with the same mood and spacing.
- Looking up poem N, for `show` or `choose`, gives the words of the Nth suggestion.
- Keeping, striking or freeing words leaves a suggestion on offer, if it still has all the kept words
  and no struck ones. That it also outlasts the partner's reply is only tested.

**When a word is in the way**
- The advice blames no word while any poem with all the kept words and no struck ones fits.
- When there's no suggestion, either the unstruck words really hold no sentence, or some kept words
  are found to be in the way, and freeing them all lets a poem through.
- Only kept words are blamed, and no more than have to be: every poem of unstruck words leaves out at
  least as many kept ones.
- If freeing struck words can make room for all the kept ones, such words are found, and freeing them
  lets a poem through. They're as few as can be: every poem with all the kept words uses at least as
  many struck ones.

**Taking turns**
- No command can change a mark but `keep`, `strike`, `pass`, `free`, `undo`, `take` and
  `swap WORD OTHER`.
- The partner takes at most one turn for a command, and only for `keep`, `strike` or `pass`.
- The partner's turn never changes a word that's already kept or struck, or any setting.
- If there was a suggestion before the partner's turn, there's one after. If there was also an
  undecided word, the turn decides at least one.

**Revising**
- The draft is found to fit just when the kept words alone fit the patterns.
- The words that are found for `swap WORD` are just those within reach that would make the draft fit.
  A swap frees WORD, keeps OTHER, gives it WORD's setting, and changes no other mark or setting.
- Once a suggestion is taken, the draft has just that suggestion's words, lines and stanzas, and no
  other word's mark has changed.
- In the draft, and in the poem for `show` or the game's end, each word but the first stands as its
  setting says. Only a kept word has a setting. That a setting lasts from one command to the next,
  until its word is freed or struck, is only tested.
- `break`, `stanza` and `join` don't change the suggestions' words, order or labels.
- None of `draft`, `break`, `stanza`, `join`, `take` and `swap` ends the game.

**Folding**
- Folding a line to N columns leaves no text past column N, and keeps every character once and in
  order, except for spaces at the folds. A line that fits is left whole. This takes the line's
  characters and their widths as given.
- Folding a page leaves it with the same words, in the same order, and with the same text and the
  same punctuation before each for the partner to read. Where their pieces stand is only tested.

### Only tested

Many of these tests make up pages and games at random. Some compare the program with a *model*, which
is a slow, plain version of the same rule.

**Reading the prose**
- Reading the page, guessing parts of speech and the patterns themselves are only tested.
- No poem has just a piece of a hyphenated word or of initials. On generated pages, a broken word is
  read as if it were whole, and each piece is marked and printed where it stood.
- Names, and the article that each word takes, follow the rules above on generated pages.
- Plain prose that's pasted on a real terminal arrives whole, or is refused because a line was cut
  short. That's tested on Linux alone.

**Suggestions**
- `show N` and `choose N` print the poem that was listed under N, with each word in its original
  position.
- A suggestion's mood and spacing are those of its words.
- The two pages in pages/ get three moods and three spacings with no marks, and with ten choices of
  kept words. slow/variety.sh, which is run by hand, keeps each of their words in turn. All 296 words
  that a pattern has room for get three poems, in three moods and three spacings.
- Plain statements are the usual suggestions, on two pages with no marks.
- `more` brings a new poem, or says that it hasn't found one. With any one word kept on the pages in
  pages/, the first two requests each bring one, as slow/more.sh checks when it's run.

**Taking turns**
- The partner does take its turn when one is due, and says what it did. `undo` takes back one move,
  and the game ends when every word is decided. Generated games are checked from what they print.
- The advice names every word that's needed, and works when it's typed back as printed.
- The short game above prints just what's shown.

**Revising**
- Settings hold in the list of suggestions, and never change the emptied page, later suggestions or
  the partner's moves. A revision is one move for `undo`. Generated games are checked against a
  model, and against the same game without `break`, `stanza` and `join`.
- `swap` prints the words that it found in the page's order, by names that can be typed back.
- `take N` and then `done` print the same text as `choose N`.

**Folding**
- Generated pages are folded just as a model folds them. That tests how a line is divided into
  characters and measured, where it's folded, and how the parts are turned back into text.
- At any width, the words are read in the same way, each piece stands where its letters do, and the
  same moves get the same suggestions and replies. Generated pages and games are checked against the
  same prose with no `--width`.
