# Notes

## Open questions about the spec
- Should a title be part of the name after it? The ticket only says that its stop ends no sentence. So "Darcy sleeps" fits, but "We love Mr. Darcy" doesn't, and a "Mr" that begins a sentence can be misread as a verb.

## Rules that must always hold
1. At any width, my poem has only whole words from the prose as I gave it, each used once, in the page's order.
2. On the emptied page, every letter of my poem stands exactly where it stood on the page in play, folded or not, and nothing of any other word is left.
3. Every suggestion has all the kept words and none of the struck ones.
4. Every suggestion fits a sentence pattern, and if any pattern fits, I get a suggestion.
5. When the partner says that kept words are in the way, freeing them really does let a poem through, unless it has said that no sentence is left.
6. The partner never changes a word that's already kept or struck, and never spoils the last poem.
7. Taking turns always gets us closer to a finished poem.
8. No two suggestions in a list read the same, even from different places on the page, or have the same mood and spacing.
9. The partner looks for three suggestions, each with a mood and a spacing of its own, whether or not words are kept.
10. No poem has just a piece of a word that's hyphenated across lines or cut by a fold, or just some of a set of initials.
11. The partner never asks for more struck words back than a poem needs: no fewer would make room for all the kept words.
12. Every word that `swap` lists makes my draft fit when I swap it in, and no word within reach that would do so is left out.
13. `take N` and then `done` print exactly what `choose N` would have printed.
14. A line break that I've set holds wherever the poem is printed alone, and never changes its words or the emptied page.
15. Settings never change which poems are suggested, their order or their labels, or the partner's moves.
16. None of `draft`, `break`, `stanza`, `join`, `take` and `swap` gives the partner a turn or ends the game.
17. With `--width N`, no line of the folded page is wider than N columns, apart from spaces at its end.
18. Folding adds no character, and loses none but the spaces at the folds.
19. `--width` never changes the words, their spellings, their `#` numbers or their parts of speech. When I mark the same words, it never changes which poems are suggested, or the partner's moves. If every line already fits, it changes nothing.
20. If my kept words fit a sentence pattern, I'm never told that one is in the way.

## Other rules
- Lines are never run together, and without `--width` a paragraph that's pasted as one line stays one line. Any of Unicode's line ends, including a bare carriage return and a form feed, ends a line. A tab becomes spaces up to the next eighth column, and any other control character becomes one space. Marks that take no room, such as those for direction, are dropped.
- Lines are folded after those changes, so a tab or a control character gives ordinary spaces. For folding, a no-break space or any other special one is text: it's counted, it's never dropped, and no line is folded at it.
- Spaces are dropped on both sides of a fold, so an indent that leaves no room for text becomes an empty line. Spaces at the end of the writer's own line stay, and count toward the length of the rules around the emptied page.
- A fold never parts a letter from its accents or cuts an emoji, unless that one character is wider than a whole line.
- A width too large for a 64-bit integer is refused as out of range, with exit code 2.
- A word is a run of letters and digits, with any apostrophes or hyphens inside it, and any comma, point or colon between two digits. Poems keep each word's capitals, and have no punctuation but what's part of a word.
- Two or more single letters, each followed by a full stop, with no space between, are one word. It's printed with its stops, and can be typed with or without the last. "sea.The" is two words, and so are "U.S.Army" and "U.S.A" with no last stop. Like any word, initials can be part of a longer one, as in "anti-U.S.", "U.S.-led" and "U.S.'s".
- A word that's all in capitals doesn't make a name, but "MARY" is one if "Mary" is.
- The stop of "Mr.", "Mrs.", "Ms." or "Dr." ends no sentence, in capitals too. That of "ms." or "dr.", with no capital, does.
- Initials are read as a noun or an adjective, and unless the page shows otherwise, take "a" or "an" by the name of their first letter.
- An article is right before a word if only spaces of any kind, and at most one line's end, come between. So one that's before an empty line says nothing about the next word. The page is trusted even where it's wrong, as in "a island".
- Where a line ends in a letter and a hyphen, typeset and soft ones included, and the very next line begins with a small letter, the pieces are one word, over any number of lines. Spaces at either line's edge don't matter. The word has the spelling, the part of speech and the mood that it would have without that hyphen.
- Such a word is kept, struck and freed whole. The page in play marks each piece, hyphen and all, as in `[win-]` and `[dow]`, and on the emptied page each piece stands where it stood, with its hyphen. For `@N`, and for the line breaks of `draft` and `done`, the word belongs to the line where it begins.
- The pieces of a word that a fold cuts are treated in the same way, with no hyphen added. If a fold comes just before a hyphen that breaks a word, that hyphen is a piece by itself.
- A page that isn't UTF-8 or has no words is refused with exit code 1. So is a paste with a line that fills the terminal's limit of 4,095 bytes, since its end may be lost. A file that can't be read gives 2.
- The writer can overrule any mark, including the partner's. But striking a stretch or a line goes around kept words.
- A word is found whatever its capitals and the punctuation around it. A ligature, including "œ" and "æ", or a typeset apostrophe or hyphen, can be typed with plain keys. It counts as those keys for `#` numbers and parts of speech too, and is printed as the page has it.
- A repeated word needs no number if only one of them is unstruck, or for `free`, if only one is marked. For `break`, `stanza`, `join` and `swap` it needs none if only one is kept, and as `swap`'s OTHER, if only one is within reach. Only those are offered when it's unclear. If any name in a command is unclear, the command does nothing.
- `break`, `stanza`, `join` and `swap` do nothing at all if a single WORD isn't kept, a stretch or a line has no kept word, or OTHER isn't within reach. They name the first such fault. A repeated word of which none is kept, or none within reach, is refused in that way, with no question.
- The ends of a stretch needn't be kept for `break`, `stanza` or `join`. If an end is repeated and none of them is kept, all are offered. `swap` refuses a stretch or a line, even one with just one kept word.
- A word has one setting, the latest, and loses it when it's freed or struck. Before a word that has none, a suggestion breaks where it would with no settings at all, and the draft breaks where the page does.
- A setting on a poem's first word shows nothing until a word comes before it. `take N` leaves the first word's setting as it was, and gives the others the ones that the list showed.
- A command that changes a mark or a setting is one move for `undo`, even if the draft looks the same. One that changes neither says so, and isn't a move.
- The partner strikes after you keep, keeps after you strike, and does both when you pass. It has no turn after `free`, or while no pattern fits. If it has nothing spare to strike it keeps. Once the suggestion that it's working toward is all kept it strikes, first the spare words and then those of the other suggestions.
- If the unstruck words hold no sentence at all, the partner says that first, and then names every kept word, since none has a place.
- The writer may finish with any kept words, whether or not they fit a pattern.
- The game ends by itself when a turn leaves every word decided and the kept words fit a pattern. If `take` decides the last word, the game goes on until the next turn. The program exits once the poem is printed, and `quit` or the end of the input exits without one.
- A poem may be several sentences. A suggestion aims for two, and has more only when words are kept. With kept words far apart it can run to four sentences and over thirty words, and one of its sentences may hold no kept word.
- Three moods and three spacings are sought, and not guaranteed. A suggestion may share its mood or its spacing with another, but never both, so the list can be short.
- "This" and "that" can go before a noun that isn't counted, as in "that silence".
- A determiner can go with an owner that ends in 's, as in "an old man's hands", or with what's owned, as in "a children's book". The verb agrees with what's owned. The apostrophe of "the boys' hands" isn't part of a word, so "boys" is no owner.
- After any form of "be", a noun takes the determiners, adjectives and owners that it can after "love". "Seem" takes an adjective, but no noun.
- "Being" takes no -ing verb, so "is being sleeping" doesn't fit. An -ing word can still follow it as an adjective before a noun or after "very", "so" or "too", or if it isn't a known verb, as in "is being charming".
- One "very" can go before any adjective. "So" and "too" can only go before one that completes a verb, as in "is too cold".
- An adverb that can follow a verb can follow its object instead, as in "We hold the sea again". One such as "never" or "often" only goes before a verb.
- A suggestion's mood and spacing are measured from its words. Its mood is the commonest among them, and in a tie the one that comes first, or plain if none has one. It's close if it skips at most 2.5 words between picks on average, and loose up to 5.5, with no gap counted as more than 12.
- `more` leans away from the words of the last list. If it still finds no poem that wasn't on that list, it says so.
- The same page and the same commands always give the same poems.
