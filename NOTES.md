# Notes

## Open questions about the spec
- **What does the partner do on its turn?** The spec says only that the two "alternate keeping and striking". Here it strikes after you keep, keeps after you strike, and does both when you pass.
- **Is a poem one sentence?** Here it may be several, so that words kept far apart can still be joined.
- **What if no kept word is to blame?** If the unstruck words hold no sentence at all, the partner says that first, and then names every kept word, since none has a place.
- **Must the finished poem be grammatical?** The partner's suggestions always fit a pattern, but the writer may finish with any kept words.

## Rules that must always hold
1. My poem has only words from my page, each used once, in the page's order.
2. On the emptied page, each word stands exactly where it stood, and nothing else is left.
3. Every suggestion has all the kept words and none of the struck ones.
4. Every suggestion fits a sentence pattern, and if any pattern fits, I get a suggestion.
5. When the partner says that kept words are in the way, freeing them really does let a poem through, unless it has said that no sentence is left.
6. The partner never changes a word that's already kept or struck, and never spoils the last poem.
7. Taking turns always gets us closer to a finished poem.
