# Reviews

## 2027-01-07, at 965c90e
Each case below was run through the built program. Unless it says otherwise, it has example/terms.csv,
example/synonyms.csv with the given rows added, `--limit 9`, and one story whose `rating` is "T".

### What was tried, and was right
- 12,000 random stories with random hierarchies, limits, `keep` answers and `(nothing)` rows, against
  a search of every broadening. Each was exported just when it could fit, with its warnings, rating
  and kept terms, and its note told of each theme that a row removed.
- Files that are cut short, doubled, piped or reached by a link; a BOM and CR LF; repeated or
  misspelled columns, repeated fields, an unclosed quote; control characters in a story's text.
- Friendships in several spellings, authors whose notes' names collide, and held.json as the input.
- An output folder that's in use, is a link or is an input, and two runs at once. Nothing was replaced.
- 300 MB of stories, 20,000 authors, and a tag of 1 MB. Each took at most 2 seconds.

### Bugs, worst first
1. **A warning or a rating whose name is an emoji is lost, unless the emoji is the whole tag.**
   - Input: the synonyms `🩸,Gore,` and `🔞,Explicit,`. A story has one of the `tags` "lots of 🩸", "🩸!",
     "[🔞]" or "rated T for now, 🔞 later".
   - Right: it's held. NOTES.md holds a story for a tag that "mentions a warning by any of its names",
     that's "a rating's name with other spacing or punctuation", or "whose reason names a higher rating".
   - Seen: each is exported as Teen And Up with no warning. The note lists the first three as matching
     no approved tag, and reads the last as Teen And Up. "🩸" and "🔞" alone give Gore and Explicit.
2. **An answer can make a romance of a tag that's a friendship in each of the story's fandoms.**
   - Input: a story with the `fandoms` SPN and MCU and the tag "bros", the answer
     `1,means,bros,Bucky Barnes/Steve Rogers`, and these synonyms:

         bros,Dean Winchester & Sam Winchester,Supernatural
         bros,Fluff,Supernatural
         bros,Bucky Barnes & Steve Rogers,Marvel Cinematic Universe

   - Right: exit code 2. By NOTES.md, "a nickname that's a different friendship in each fandom" can't
     mean a romance (see also its rule 9).
   - Seen: exit code 0, and the story is exported with the romance. The same answer is refused with
     either fandom alone, or without the Fluff row.
3. **A synonyms file with one row and no header is ignored without a word.**
   - Input: the whole synonyms file is `smut,Explicit,`. A story rated "Teen And Up" has the tag "smut".
   - Right: exit code 2, as for two such rows, or for an answers file with no header.
   - Seen: exit code 0. The story is exported as Teen And Up, and "smut" "matches no approved tag".
4. **A dash in `warnings` holds the story, and no `(nothing)` row can settle it.**
   - Input: a story with `"warnings": ["-"]`, a usual way to write "none". Then the row `-,(nothing),`.
   - Right: it's exported. Either "-" is blank, and NOTES.md says that blank tags are ignored, or it
     isn't, and README.md says that the row settles it for every story.
   - Seen: it's held, as `"-" looks like a content warning`, but the row is refused with exit code 2, as
     `the name is blank`. So each such story needs its own `drop`. "—" and a zero-width space hold one too.
5. **A tag that's listed for both a fandom and a theme loses the fandom.**
   - Input: the synonyms `SPN AU,Supernatural,` and `SPN AU,Alternate Universe,`, and "SPN AU" in `tags`.
   - Right: both terms, since README.md says "Repeat a tag to make it stand for several terms". Or else
     the rows are refused, as they are for two fandoms.
   - Seen: the rows are accepted, and the story is exported with only Alternate Universe.

### For the owner to decide
README.md or NOTES.md allows each of these, but they could hurt a reader or an author.
- **Should a pairing's warning follow its other spellings?** With an approved Dean Winchester/Sam
  Winchester and Incest, and a synonym from "Dean/Sam" to each, "Sam/Dean" and "Dean x Sam" are exported
  as that romance with no warning.
- **Should a nickname's rating count in a pair?** With "Dark Dean" listed for Dean Winchester and for
  Mature, it raises the story alone. But "Dark Dean/Cas" is exported as Teen, and so is "Dark Dean &
  Cas", which has no approved term and is removed.
- **Should an answer have to keep something of an unclear tag?** `drop` of "rated E for torture" exports
  a Teen story with no warning. The rating "Explicit!" may mean General Audiences, and "Sam and Death"
  in Discworld may mean Romance. With the row `Gore,Violence,Supernatural`, even "Gore" in a
  Supernatural story's `warnings` is unclear, and can be dropped.
- **Should a `(nothing)` row remove a respelled rating or warning?** Rows for "[NC17]", "E-rated" and
  "graphic torture" each export a Teen story with no warning. Yet those for "blood", "smut" and
  Discworld's "death" give way, and nothing tells the organizer so. That's NOTES.md's open question.
- **Should more tags hold a story?** "#GraphicViolence", "#ExplicitSex", "#RatedEforSmut", "Ratings: E",
  "M for language", "T/M" and "CN: spiders" are removed, and the story goes out as Teen with no warning.
  So does one with "Gore™" or "rated T for now, NC-17's coming", which still await their ticket.
- **Should a note offer a term that can't be given up?** With Coffee Shop AU kept, College AU, Royalty
  AU and `--limit 1`, it says to give up Coffee Shop AU or Alternate Universe. Giving up the second also
  removes the kept term, so the whole run stops with `the story has no "Coffee Shop AU" to keep`.

The owner has settled these already, and they behave as NOTES.md says: "Saw" in `fandoms` gives no
warning, an unapproved fandom doesn't unsettle "Sam", a separate "platonic" doesn't change "Dean/Cas",
and "tortured", "spiders", "nsfw" and "R in later chapters" are removed from `tags`.
