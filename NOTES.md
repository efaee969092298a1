# Notes

## Rules that must always hold
1. My content warnings are never dropped or made vaguer. If one can't be carried over, my story is held until I say what it means or drop it. A `(nothing)` row can say that a tag isn't a warning, but not if the vocabulary has it as one.
2. My story's rating is never lowered.
3. A friendship that I tagged never becomes a romance.
4. Every exported story fits the tag limit, and has only approved tags.
5. My story is never lost: it's exported or held, and it's held for its size only if no broadening that spares my kept terms could fit it.
6. A nickname is read by my story's fandom, and is never guessed.
7. My note tells me of every tag that was changed or removed, even by a `(nothing)` row, and of nobody else's stories.
8. My story is never exported if a tag of mine that matches nothing mentions a higher rating, by a name that isn't just one letter or digit, unless I've said what that tag means or dropped it, or a `(nothing)` row applies to it.
9. No answer takes away an approved warning, or lowers a rating, that my story is read as having, or makes a friendship tag mean a romance.
10. A term that I keep is in my exported story unchanged.
11. An answer changes no other story, and no other tag's reading.
12. If no `(nothing)` row applies to a tag of my story, it comes out as it would without those rows, with the same note.
13. Every file that I name is used, or the run is refused.
14. If a tag of mine is read as a relationship, however I spelled it, or I meant or added one, my exported story has each warning, and at least each rating, that's listed in its fandoms for that relationship's approved name. Those rows give nothing to a tag that isn't read as that relationship, such as "implied Sam/Dean", "Sam/Dean/Cas", or "Sam/Dean" in a crossover with two Sams. Nor do a broader relationship's rows reach a narrower one, even if that's replaced by it to make room.
15. A label such as "rated" never makes a rating's name give a milder rating.

## Other rules
The first four parts say how a tag is read if its author hasn't answered for it, and no `(nothing)` row removes it.

### Names and fandoms
- Blank tags are ignored, and repeated ones count once.
- A fandom that isn't approved is removed, even if a character or a theme has its name. But what is or may be a warning or a rating counts in `fandoms` too, so an unapproved "True Blood" holds the story if "blood" is a warning. A synonym that settles a tag there has to be for a fandom, a warning or a rating.
- Only the approved fandoms in `fandoms` settle a nickname, and the narrowest that has it decides. So "Sam" in a story of Supernatural and an unapproved Middle-earth is Sam Winchester.
- If a crossover's fandoms disagree on a nickname, the tag is removed, and the note lists what it could mean. But a tag that could mean a warning or a rating as well as something else, as "death" could in Discworld, holds the story.

### Relationships
- "A/B" and "A x B" are romances. "A & B", "A + B" and "A and B" are friendships, though a synonym can say otherwise of the last two.
- A tag with &, or a word such as "platonic", "friendship" or "BroTP", is never a romance, and a vocabulary that says it is gets refused.
- In a pair such as "Sam/Dean", only a nickname's meanings as a character count. "platonic X" is settled just as X is, and is then that pair's friendship.
- A relationship's approved name gives it even in a crossover, with any theme that the fandoms agree on for that name. Only a row that gives the name to another relationship, or to a character, hides it.
- In `fandoms`, a relationship gives just the warnings and ratings that are listed for its approved name.
- A relationship that has no approved term of its own kind is removed.

### Warnings, ratings and their labels
- A warning or a rating that has no approved term holds the story, even if it fits. So does an unknown "rated …" tag.
- In `warnings`, or under a warning's label, a name is read as the warning that it stands for, and in `rating` as the rating. The story is held if the fandoms disagree on it, or if that would leave out another warning or rating that the name has in those fandoms, in broader ones or everywhere.
- A tag that starts with a label and a colon, such as "tw:", "CN:" or "content warning:", is treated as if it were in `warnings`. Any other unknown tag holds the story if it has a word such as "tw" or "trigger", or has "CN:", and isn't a label on an approved warning. Without its colon, "CN" is an ordinary word, as in "CN Tower".
- A rating's name after "rated" or "rating:" is read whole, with any warning that it has. So with a synonym for "E for Everyone", "rated E for Everyone" isn't Explicit. But a tag that the vocabulary lists whole, label and all, is read as it's listed.
- Otherwise the name before "for" is the rating, and even a higher rating's name of one letter holds the story, as in "rated T for now, E later" or "rated T for now, E's coming". "I'm" and "T'Challa" name no rating.
- An unknown tag holds the story if it's a rating's name with other spacing or punctuation, as "[NC17]" is, or if it names a rating and says "rated" or "rating", as "E-rated" does.

### Mentions
- A name is mentioned whatever its case, spacing or punctuation, and a sign such as ™ or ² is no part of the word beside it. So "noncon" mentions Non-Con, and "#TWblood", "Gore™", "no character death", "nc17 later!" and "NC-17's coming" are mentions too, but "explicitly" isn't. A warning's names count in every fandom. A rating's count only where they apply, and not if they have just one letter or digit, even with punctuation.
- A mention of a rating is compared with the one that the story would be exported with, and never raises it. If it's higher, the note lists the tag under "To settle:", with the highest rating that it mentions. Otherwise the tag is removed. A story with no rating isn't asked about mentions. It's held for having none, and the tag is under "Would be removed:".
- Accents are ignored in a rating's reason too, so "rated T for violacion" holds a story if Violación is a warning. They still count in a pair of characters, and in a rating's name of one letter, so "é" doesn't name E.
- A tag that's read as a pair doesn't hold the story for having that pair's approved names in it, as "platonic Dean Winchester/Sam Winchester" does. An unknown tag that has one of them mentions its warnings and ratings.

### Fitting the limit
- Every tag counts toward the limit, including fandoms and warnings. The rating doesn't.
- No approved tag is dropped to make room, so a story that broader terms can't fit is held.
- A cluster is all of a story's tags at or below one term, apart from kept terms below it, and is replaced whole. The one whose tags are the fewest steps from that term, in all, goes first. In a tie, the one that the author listed later does.

### The files
- A synonym can't stand for two characters or relationships in one fandom.
- A CSV file that's empty has no rows, and needs no header.
- Authors whose names differ only in case, or in spaces at the ends, are one author. If two authors' notes would have the same file name, the later one gets a number.

### Rows that say `(nothing)`
- A row gives way if its tag stands for a warning, or a higher rating, that the story would lack after its rows and answers. The tag is then read as if it had no row, with all its terms. So "blood" is removed only from a story that has Gore anyway. To retire such a name, take out its other synonym too.
- For that, an unclear tag stands for each warning and rating that the vocabulary lists for it in the story's fandoms, as it's written or without a label such as "tw:" or "rated". A mere mention, as in "Death Eaters", doesn't count.
- A story whose only ratings are removed gets them back if its author adds a milder one, or if a row gives way for a warning.
- A fandom that a row removes still settles nicknames, and still decides which rows apply.
- For the `rating` field, the note says `The rating "n/a" isn't used on the new archive.`
- `means` and `drop` are judged as if there were no row. But `keep` or `give up` of a term that the story no longer has is a mistake.

### Answers
- An answer's `id` is compared exactly, even the spaces at its ends. A cell of only spaces is empty.
- `means` and `drop` are refused if they're a mistake in any place where the tag is written.
- `means` can't put a higher rating in the place of a tag's own, so "T" means Mature is refused. The author can `add` Mature.
- A tag is read as a friendship even if it's unclear whose. So "Sam + Steve" in a crossover with two Sams can't mean a romance, and nor can a nickname that's a different friendship in each fandom. One that's a romance in either fandom can.
- A tag's several meanings, and a story's added terms, are in the order of their rows. The warnings of their relationships follow, and the note tells of those as it does of the answer.
- Each `give up` is judged by what the story had before any of them, so Fluff and Baking can both be given up.
- A warning can be kept, and so can the story's highest rating, which changes nothing. A milder rating can't, since the story doesn't have it.
- A tag that's narrower than a kept term is still in the clusters above that term, and goes with the rest if one of those is replaced.
- The note lists meanings and added terms as changed, and what's dropped or given up as removed. It doesn't tell of adding a term that the story had, and names kept terms only if the story is held for its size.
- Only one mistake is reported in a run. For both `means` and `drop`, its line is the later row's. For meanings that leave out a warning or a rating, it's the first of them.
