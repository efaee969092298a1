# Notes

## Open questions about the spec
- **May an ordinary tag be dropped to make room?** The spec forbids that only for warnings, but the one way of making room that it gives is broader terms. So no approved tag is ever dropped, and a story that broader terms can't fit is held.
- **May a warning be replaced by a broader warning?** No: "Violence" doesn't tell a reader what "Torture" did.
- **What if a warning or a rating has no approved term?** Removing it could harm a reader, so the story is held, even if it fits.
- **What counts toward the limit?** Every tag, including fandoms and warnings. The rating doesn't.

## Rules that must always hold
1. My content warnings are never dropped or made vaguer. If one can't be carried over, my story is held.
2. My story's rating is never lowered.
3. A friendship that I tagged never becomes a romance.
4. Every exported story fits the tag limit, and has only approved tags.
5. My story is never lost: it's exported or held, and it's held for its size only if no broader terms could fit it.
6. A nickname is read by my story's fandom, and is never guessed.
7. My note tells me of every tag that was changed or removed, and of nobody else's stories.
