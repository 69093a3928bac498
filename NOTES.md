# Notes

## Rules that must always hold
1. At any width, my poem has only whole words from the prose as I gave it, each used once, in the page's order. It never has just a piece of a word that's hyphenated across lines or cut by a fold, or just some of a set of initials.
2. On the emptied page, every letter of my poem stands exactly where it stood on the page in play, folded or not, and nothing of any other word is left.
3. Every suggestion has all the kept words and none of the struck ones.
4. Every suggestion fits a sentence pattern. If any pattern fits, even with my kept words alone, I get a suggestion, and I'm never told that a word is in the way.
5. The partner looks for three suggestions, each with a mood and a spacing of its own, whether or not words are kept. No two in a list read the same, even from different places on the page, or have both the same mood and the same spacing.
6. When the partner says that kept words are in the way, freeing them really does let a poem through, unless it has said that no sentence is left.
7. The partner never asks for more struck words back than a poem needs: no fewer would make room for all the kept words.
8. The partner never changes a word that's already kept or struck, and never spoils the last poem.
9. Taking turns always gets us closer to a finished poem.
10. Every word that `swap` lists makes my draft fit when I swap it in, and no word within reach that would do so is left out.
11. `take N` and then `done` print exactly what `choose N` would have printed.
12. A setting holds wherever the poem is printed alone. It never changes the poem's words, the emptied page, which poems are suggested, their order or their labels, or the partner's moves.
13. None of `draft`, `break`, `stanza`, `join`, `take` and `swap` gives the partner a turn or ends the game.
14. With `--width N`, no line of the folded page is wider than N columns, apart from spaces at its end. Folding adds no character, loses none but the spaces at the folds, and changes nothing if every line already fits.
15. `--width` never changes the words, their spellings, their `#` numbers or their parts of speech. When I mark the same words, it never changes which poems are suggested, or the partner's moves.

## Other rules

### The page
- A page that isn't UTF-8 or has no words is refused with exit code 1, and so is a paste with a line that fills the terminal's limit of 4,095 bytes. A file that can't be read gives 2, and so does a width too large for a 64-bit integer, which is refused as out of range.
- Any of Unicode's line ends, including a bare carriage return and a form feed, ends a line, and lines are never run together. A tab becomes spaces up to the next eighth column, and any other control character becomes one space. Marks that take no room, such as those for direction, are dropped.
- Lines are folded after those changes, so a tab or a control character gives ordinary spaces. For folding, a no-break space or any other special one is text: it's counted, it's never dropped, and no line is folded at it.
- Spaces are dropped on both sides of a fold, so an indent that leaves no room for text becomes an empty line. Spaces at the end of the writer's own line stay.
- A fold never parts a letter from its accents or cuts an emoji, unless that one character is wider than a whole line.
- The rules around the emptied page are as long as the page's widest line, with any spaces at its end, up to 72 columns.

### Words
- A word is a run of letters and digits, with any apostrophes or hyphens inside it, and any comma, point or colon between two digits. Poems keep each word's capitals, and have no punctuation but what's part of a word.
- Initials are two or more single letters, each followed by a full stop, with no space between, and they're printed with their stops. "sea.The" is two words, and so are "U.S.Army" and "U.S.A" with no last stop. Like any word, initials can be part of a longer one, as in "anti-U.S.", "U.S.-led" and "U.S.'s".
- A hyphen only breaks a word if it comes right after a letter, and the word goes on in the very next line. Typeset and soft hyphens count, spaces at either line's edge don't matter, and the word can run over any number of lines. It has the part of speech and the mood that it would have without that hyphen.
- A word that's broken by a hyphen or cut by a fold is kept, struck and freed whole. The page in play marks each piece, hyphen and all, as in `[win-]` and `[dow]`, and the emptied page keeps that hyphen. A fold adds none, and if it comes just before a hyphen that breaks a word, that hyphen is a piece by itself.

### Naming a word
- A word is found whatever its capitals. Punctuation around it is ignored, apart from the `@` at its start that README.md warns of.
- Any ligature, or a typeset apostrophe or hyphen, can be typed with plain keys. It counts as those keys for `#` numbers and parts of speech too, and is printed as the page has it.
- A repeated word needs no number if only one of them is unstruck, or for `free`, if only one is marked. For `break`, `stanza`, `join` and `swap` it needs none if only one is kept, and as `swap`'s OTHER, if only one is within reach. Only those are offered when it's unclear. If any name in a command is unclear, the command does nothing.
- `break`, `stanza`, `join` and `swap` do nothing at all if a single WORD isn't kept, a stretch or a line has no kept word, or OTHER isn't within reach. They name the first such fault. A repeated word of which none is kept, or none within reach, is refused in that way, with no question.
- The ends of a stretch needn't be kept for `break`, `stanza` or `join`. If an end is repeated and none of them is kept, all are offered. `swap` refuses a stretch or a line, even one with just one kept word.

### Moves
- The writer can overrule any mark, including the partner's. But striking a stretch or a line goes around kept words.
- A command that changes a mark or a setting is one move for `undo`, even if the draft looks the same. One that changes neither says so, and isn't a move.
- The partner has no turn after `free`, or while no pattern fits. If it has nothing spare to strike it keeps. Once the suggestion that it's working toward is all kept it strikes, first the spare words and then those of the other suggestions.
- If the unstruck words hold no sentence at all, the partner says that first, and then names every kept word, since none has a place.
- A word has one setting, the latest. Before a word that has none, a suggestion breaks where it would with no settings at all, and the draft breaks where the page does.
- A setting on a poem's first word shows nothing until a word comes before it. `take N` leaves the first word's setting as it was, and gives the others the ones that the list showed.
- If `take` decides the last word, the game goes on until the next turn. The program exits once the poem is printed, and the end of the input exits without one.

### Suggestions
- A poem may be several sentences. A suggestion aims for two, and has more only when words are kept. With kept words far apart it can run to four sentences and over thirty words, and one of its sentences may hold no kept word.
- A suggestion's mood and spacing are measured from its words. Its mood is the commonest among them, and in a tie the one that comes first, or plain if none has one. It's close if it skips at most 2.5 words between picks on average, and loose up to 5.5, with no gap counted as more than 12.
- `more` leans away from the words of the last list.
- The same page and the same commands always give the same poems.

### English
- A word that's all in capitals doesn't make a name, but "MARY" is one if "Mary" is.
- The stop of "Mr.", "Mrs.", "Ms." or "Dr." ends no sentence, in capitals too. That of "ms." or "dr.", with no capital, does. A "Mr" that begins a sentence is guessed like any unknown word, so it can be misread as a verb.
- Initials are read as a noun or an adjective, and unless the page shows otherwise, take "a" or "an" by the name of their first letter.
- An article is right before a word if only spaces of any kind, and at most one line's end, come between. So one that's before an empty line says nothing about the next word. The page is trusted even where it's wrong, as in "a island".
- "This" and "that" can go before a noun that isn't counted, as in "that silence".
- A determiner can go with an owner that ends in 's, as in "an old man's hands", or with what's owned, as in "a children's book". The verb agrees with what's owned. The apostrophe of "the boys' hands" isn't part of a word, so "boys" is no owner.
- After any form of "be", a noun takes the determiners, adjectives and owners that it can after "love". "Seem" takes an adjective, but no noun.
- "Being" takes no -ing verb, so "is being sleeping" doesn't fit. An -ing word can still follow it as an adjective before a noun or after "very", "so" or "too", or if it isn't a known verb, as in "is being charming".
- One "very" can go before any adjective. "So" and "too" can only go before one that completes a verb, as in "is too cold".
- An adverb that can follow a verb can follow its object instead, as in "We hold the sea again". One such as "never" or "often" only goes before a verb, and no other can stand between a subject and its verb, so "She gently folded the nets" doesn't fit.
