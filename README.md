# Combing the Page

An erasure poetry partner for the terminal. Give it some English prose, and keep a few words. It
offers small poems that pass through them, in different moods and spacings, and takes turns with you
keeping and striking words until one poem is left.

    stet build
    tmp/main pages/harbour.txt

With no file, paste the prose and end it with a line that has only a full stop.

On that page, `keep mother winter`, `strike kept` and `choose 1` end like this:

        my mother tore our sea

        the fog burned winter

    ---------------------------------------------------------------------
                                                           my mother


                                  tore
                                                      our


                       sea
                                                       the fog
                                                                 burned

              winter
    ---------------------------------------------------------------------

## Playing

| Type | To |
|-|-|
| `keep WORD...` | keep words. The partner replies by striking some that no suggestion uses |
| `strike WORD...` | strike words. The partner replies by keeping one, with the small words that lead up to it |
| `pass` | let the partner do both |
| `free WORD...`, `undo` | make words undecided again, or take back a move and its reply |
| `more`, `show N` | ask for other poems, or see one on the emptied page |
| `choose N`, `done` | finish with a suggestion, or with just the kept words |
| `page`, `text` | see the page as it stands, or as it was |
| `help`, `quit` | list the commands, or leave |

A WORD is spelled as on the page. `she#2` is the second "she", `cold..nets` is a stretch, and `@3` or
`@3-5` is whole lines. Kept words are shown in [brackets], and struck ones as dots. In a suggestion,
`/` ends a line and `//` a stanza. If no sentence pattern fits, the partner names the kept word that's
in the way, and says what to free.

Parts of speech are guesses, from about 1,200 common words and from endings and neighbors, so a poem
can misread a rare word. A turn on a page of 1,500 words takes under a second, and the time grows in
step with the page, to about 40 seconds for 100,000 words.

## How sure it is

**Checked on every call:** a suggestion has only words of the page, in order, with all the kept words
and none of the struck ones. The search isn't proved. It's proved that the check says exactly this,
and that no suggestion is on offer without meeting it for the current marks.

**Proved:**
- The partner's turn never changes a word that's already kept or struck.
- If there was a suggestion before its turn, there's one after.
- While there's a suggestion and an undecided word, its turn decides at least one word.
- A suggestion stays on offer after a keep, a strike or a free, if it still suits the marks.
- Only a kept word is ever said to be in the way.

**Only tested:**
- Suggestions fit the sentence patterns, and one is found whenever one exists. The search is compared
  with trying every subset of small pages.
- Freeing the words that the partner names lets a poem through.
- Each word is printed in its original position, and what's printed matches the suggestion.
- The suggestions differ in mood and spacing, on the sample page. Tight marks can leave fewer than
  three, or several that are alike.
- Reading the page and the commands, guessing parts of speech, and the patterns themselves.
