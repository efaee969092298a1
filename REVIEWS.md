# Reviews

## 2027-01-07, at 965c90e
Each case below was run through the built program. Unless it says otherwise, it has example/terms.csv,
example/synonyms.csv with the given rows added, `--limit 9`, and one story whose `rating` is "T".

### What was tried, and was right
- 12,000 random stories with random hierarchies, limits, `keep` answers and `(nothing)` rows, against
  a search of every broadening. Each was exported just when it could fit, with its warnings, rating
  and kept terms, and its note told of each theme that a row removed.
- Files that are cut short, doubled, piped or reached by a link; a BOM and CR LF; repeated or
  misspelled columns, repeated fields, an unclosed quote; control characters in a story's text.
- Friendships in several spellings, authors whose notes' names collide, and held.json as the input.
- An output folder that's in use, is a link or is an input, and two runs at once. Nothing was replaced.
- 300 MB of stories, 20,000 authors, and a tag of 1 MB. Each took at most 2 seconds.

### Bugs, worst first
1. **A warning or a rating whose name is an emoji is lost, unless the emoji is the whole tag.**
   - Input: the synonyms `🩸,Gore,` and `🔞,Explicit,`. A story has one of the `tags` "lots of 🩸", "🩸!",
     "[🔞]" or "rated T for now, 🔞 later".
   - Right: it's held. NOTES.md holds a story for a tag that "mentions a warning by any of its names",
     that's "a rating's name with other spacing or punctuation", or "whose reason names a higher rating".
   - Seen: each is exported as Teen And Up with no warning. The note lists the first three as matching
     no approved tag, and reads the last as Teen And Up. "🩸" and "🔞" alone give Gore and Explicit.
2. **An answer can make a romance of a tag that's a friendship in each of the story's fandoms.**
   - Input: a story with the `fandoms` SPN and MCU and the tag "bros", the answer
     `1,means,bros,Bucky Barnes/Steve Rogers`, and these synonyms:

         bros,Dean Winchester & Sam Winchester,Supernatural
         bros,Fluff,Supernatural
         bros,Bucky Barnes & Steve Rogers,Marvel Cinematic Universe

   - Right: exit code 2. By NOTES.md, "a nickname that's a different friendship in each fandom" can't
     mean a romance (see also its rule 9).
   - Seen: exit code 0, and the story is exported with the romance. The same answer is refused with
     either fandom alone, or without the Fluff row.
3. **A synonyms file with one row and no header is ignored without a word.**
   - Input: the whole synonyms file is `smut,Explicit,`. A story rated "Teen And Up" has the tag "smut".
   - Right: exit code 2, as for two such rows, or for an answers file with no header.
   - Seen: exit code 0. The story is exported as Teen And Up, and "smut" "matches no approved tag".
4. **A dash in `warnings` holds the story, and no `(nothing)` row can settle it.**
   - Input: a story with `"warnings": ["-"]`, a usual way to write "none". Then the row `-,(nothing),`.
   - Right: it's exported. Either "-" is blank, and NOTES.md says that blank tags are ignored, or it
     isn't, and README.md says that the row settles it for every story.
   - Seen: it's held, as `"-" looks like a content warning`, but the row is refused with exit code 2, as
     `the name is blank`. So each such story needs its own `drop`. "—" and a zero-width space hold one too.
5. **A tag that's listed for both a fandom and a theme loses the fandom.**
   - Input: the synonyms `SPN AU,Supernatural,` and `SPN AU,Alternate Universe,`, and "SPN AU" in `tags`.
   - Right: both terms, since README.md says "Repeat a tag to make it stand for several terms". Or else
     the rows are refused, as they are for two fandoms.
   - Seen: the rows are accepted, and the story is exported with only Alternate Universe.

### For the owner to decide
README.md or NOTES.md allows each of these, but they could hurt a reader or an author.
- **Should a pairing's warning follow its other spellings?** With an approved Dean Winchester/Sam
  Winchester and Incest, and a synonym from "Dean/Sam" to each, "Sam/Dean" and "Dean x Sam" are exported
  as that romance with no warning.
- **Should a nickname's rating count in a pair?** With "Dark Dean" listed for Dean Winchester and for
  Mature, it raises the story alone. But "Dark Dean/Cas" is exported as Teen, and so is "Dark Dean &
  Cas", which has no approved term and is removed.
- **Should an answer have to keep something of an unclear tag?** `drop` of "rated E for torture" exports
  a Teen story with no warning. The rating "Explicit!" may mean General Audiences, and "Sam and Death"
  in Discworld may mean Romance. With the row `Gore,Violence,Supernatural`, even "Gore" in a
  Supernatural story's `warnings` is unclear, and can be dropped.
- **Should a `(nothing)` row remove a respelled rating or warning?** Rows for "[NC17]", "E-rated" and
  "graphic torture" each export a Teen story with no warning. Yet those for "blood", "smut" and
  Discworld's "death" give way, and nothing tells the organizer so. That's NOTES.md's open question.
- **Should more tags hold a story?** "#GraphicViolence", "#ExplicitSex", "#RatedEforSmut", "Ratings: E",
  "M for language", "T/M" and "CN: spiders" are removed, and the story goes out as Teen with no warning.
  So does one with "Gore™" or "rated T for now, NC-17's coming", which still await their ticket.
- **Should a note offer a term that can't be given up?** With Coffee Shop AU kept, College AU, Royalty
  AU and `--limit 1`, it says to give up Coffee Shop AU or Alternate Universe. Giving up the second also
  removes the kept term, so the whole run stops with `the story has no "Coffee Shop AU" to keep`.

The owner has settled these already, and they behave as NOTES.md says: "Saw" in `fandoms` gives no
warning, an unapproved fandom doesn't unsettle "Sam", a separate "platonic" doesn't change "Dean/Cas",
and "tortured", "spiders", "nsfw" and "R in later chapters" are removed from `tags`.

## 2027-01-07, a second look, at 743037a
The program is the same as above, so those five bugs still stand. The cases are set up as above too.

### What was tried, and was right
- 8,000 random stories with crossovers and pairs. Shuffling the vocabulary's rows changed neither the
  import nor the notes. Reversing and doubling a story's tags changed neither whether it was exported,
  nor its rating or warnings. An exported story's new tags came through a second run unchanged.
- Doing what the note asks, for 4,000 of those that were held for their size and had no kept terms.
  Giving up a random choice of the offered terms always exported the story, and changed no other export.
- CSV with every cell quoted, a blank first line, or a row that starts with #. Lone CRs, semicolons,
  UTF-16 and short rows are refused, as is JSON with a null `rating` or half a surrogate pair.
- Authors called "..", "Con", an emoji, or 60 Japanese letters. A private output folder stays private.
- A hierarchy that's 200 deep, a crossover of 1,000 fandoms, and 60,000 long tags with a long name for
  a warning. Each took at most 3 seconds.

### Bugs, worst first
1. **If `--synonyms` or `--answers` is given twice, the first file is ignored without a word.**
   - Input: `--synonyms example/synonyms.csv --synonyms more.csv`, where more.csv has the header and
     `none,(nothing),`. A story rated "Teen And Up" has the tags "smut" and "blood". Or
     `--answers ann.csv --answers bo.csv`, with `1,add,,Torture` in the first and `2,add,,Fluff` in the
     second, for two stories.
   - Right: both files count, or the exit code is 2. Otherwise warnings are lost, against rule 1.
   - Seen: exit code 0. The first story is exported as Teen And Up with no warning. With the answers,
     story 1 is exported without Torture.
2. **A label such as "Rating:" can lower a rating whose name has "for" in it.**
   - Input: the synonym `M for sex,Explicit,`, and the `rating` "Rating: M for sex" or "rated M for sex".
   - Right: Explicit, as "M for sex" alone gives, or else held. README.md says that a rating "isn't lost
     to its spacing, punctuation or label".
   - Seen: exported as Mature. It goes the other way too. With `E for Everyone,General Audiences,`,
     "rated E for Everyone" is exported as Explicit.
3. **A Turkish or Greek warning is lost when it's written in capitals.**
   - Input: the terms `Cinsel Saldırı,warning,,` and `Βία,warning,,`. A story has one of the `tags`
     "CİNSEL SALDIRI" or "ΒΙΑ", which is how those languages write them in capitals.
   - Right: it has the warning, or is held. NOTES.md compares tags "without regard to case".
   - Seen: exported with no warning, and the tag "matches no approved tag". "Cinsel saldırı" and "βία" work.
4. **An approved relationship isn't found if a character's name has its / or & in it.**
   - Input: the characters `Archer (Fate/stay night)` and `Rin Tohsaka`, with the synonyms "Archer" and
     "Rin", the romance `Archer (Fate/stay night)/Rin Tohsaka`, and the tag "Archer/Rin".
   - Right: that romance. By README.md, one that's named after its approved characters is "found by
     their nicknames too".
   - Seen: it's removed, and the note wrongly says that the romance "has no approved tag". The same goes
     for "Tav & Cas" in Supernatural, with the friendship `Castiel & Tav (Dungeons & Dragons)`.
5. **The note tells an author that a friendship tag could mean a romance.**
   - Input: the synonyms `otp,Castiel/Dean Winchester,Supernatural` and
     `otp,Bucky Barnes/Steve Rogers,Marvel Cinematic Universe`, the `fandoms` SPN and MCU, and the tag
     "platonic otp".
   - Right: it's removed, and the note names the friendships. By NOTES.md, "platonic X" is "that pair's
     friendship", and "the note lists what it could mean".
   - Seen: `"platonic otp" could mean Castiel/Dean Winchester or Bucky Barnes/Steve Rogers.` If the
     author picks the second, that `means` answer stops the whole run with exit code 2.
6. **A Hindi word is taken for a warning that differs from it in its vowels.**
   - Input: the synonym `खून,Gore,` (blood), and the tag "खाना" (food) or "खान" (Khan).
   - Right: the tag is removed and the story is exported, since it has no sign of a warning.
   - Seen: the story is held, as the tag "looks like a content warning".
7. **"Professor X x Magneto" isn't read as a romance.**
   - Input: that tag, with the characters `Professor X` and `Magneto`, and the romance `Magneto/Professor X`.
   - Right: that romance, since NOTES.md says that "A x B" is one.
   - Seen: it's removed, as it "matches no approved tag". "Magneto x Professor X" works.

### For the owner to decide
README.md or NOTES.md allows each of these, but they could hurt a reader or an author.
- **Should a fandom's ratings apply wherever the story got that fandom?** With
  `lemon,Explicit,Supernatural`, the `tags` "SPN" and "lemon" export a Teen story of Supernatural. So does
  "lemon" with "Supernatural (TV)" in `fandoms`, even once an answer says that it means Supernatural.
- **Should a rating's name of one Chinese character count as a mention?** It's a whole word. With
  `肉,Explicit,` (smut), "后期有肉" (smut later) is removed, and the story goes out as Teen.
- **Should a warning be noticed without its accents?** With the warning Violación, "violacion" is
  removed from `tags`, and the story is exported.
- **Should a fandom's row hide an approved term's own name?** With the row
  `Castiel/Dean Winchester,Mature,Supernatural`, that tag gives Mature and loses the romance. With no
  fandom in the row it gives both. The note's line about the tag is the same either way.
- **Should `means` reach into `fandoms`?** With "Cap" in both `fandoms` and `tags`, the answer that "Cap"
  means Sam Wilson also takes away Captain America, and the story is exported with no fandom.
- **Should a pair of characters come before a mention of a warning?** With an approved
  `Death (Discworld) & Sam Vimes`, "Sam & Death" holds a Discworld story. So does that term with its two
  full names the other way around.
- **May a romance have a character whose name has &?** The term `Castiel/Tav (Dungeons & Dragons)` is
  refused as "written as a friendship", so an archive's list that has it can't be loaded.

## Mended since
- From the first review: bugs 1 and 3, a pairing's warning in its other spellings (for rows on its
  approved name), "Gore™", "CN: spiders" and "rated T for now, NC-17's coming". The owner settled that
  a `(nothing)` row never takes an approved warning or lowers a rating.
- From the second: bugs 1, 2 and 3, a warning without its accents, and a fandom's row that hid a
  relationship's own name.

The other findings still stand.
