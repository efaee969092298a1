# story-tags

story-tags is a command for a writers' circle that's moving its fan fiction to an archive which allows
only approved tags, and only so many on a story. It maps the authors' own tags onto the approved ones,
settles nicknames by fandom, and replaces clusters of narrow tags with broader ones until each story
fits. It writes the file to import, and a note that tells each author what changed.

It never drops a content warning to make room. If a story can't fit, has no rating, or has a tag that
leaves a warning or its rating in doubt, the story is *held* until its author answers. The program
knows only the names that you give it, so read [Known limits](#known-limits) before you import.

## Run the example
From this folder, build the program and run it with a limit of five tags:

    stet build
    tmp/main example/stories.json --terms example/terms.csv --synonyms example/synonyms.csv \
      --limit 5 --out tmp/moved

It prints:

    held: "Eight Legs" (id 103) by moth_writes
    held: "Everything at Once" (id 104) by moth_writes
    2 exported, 2 held

It also creates the folder tmp/moved, which appears whole or not at all. That folder must be new or
empty, so remove it before you run the example again.

| File | What's in it |
|-|-|
| import.json | It has the exported stories, each with its rating and its tags' names and kinds. |
| held.json | It has the held stories, in the input's format. |
| notes/AUTHOR.txt | It says what was changed or removed in that author's stories, and why any is held. |

This is a piece of tmp/moved/notes/moth-writes.txt:

    "Eight Legs" (id 103) is HELD, and needs your help.
      To settle:
        - "spiders" looks like a content warning, but doesn't match an approved one. Please say what you meant.
      Would be changed:
        - The rating "G" → General Audiences
        - "Sam" → Sam Vimes
        - "Christmas" → Holidays

The exit code is 0 if every story was exported, and 1 if some were held, as they are here. It's 2 for a
mistake in the input, and 3 if the folder couldn't be written. In those two cases, nothing is written.

## The input
The files are UTF-8, and example/ has one of each. Every file that you name is used, or the run is
refused: no option can be given twice, and a CSV's first row has to be its header. A header alone is
fine.

**The stories** are a JSON list. Each has an `id`, a `title` and an `author`. It may have a `rating`,
lists of `fandoms`, `warnings` and `tags`, and a `summary` and a `text`, which are passed on as they
are. Any other field is refused, so that a misspelled one can't lose a warning.

**The terms** are a CSV with these columns:
- `term` is the approved name. Name a relationship after its approved characters, as `A/B` or `A & B`,
  and it's found by their nicknames too.
- `kind` is rating, warning, fandom, character, romance, friendship or theme.
- `broader` is empty, or one broader term of the same kind.
- `level` is a number for each rating, with the mildest lowest, and is empty for other kinds.

**The synonyms** are a CSV with the columns `tag`, `term` and `fandom`. A row with a fandom applies
there and in its narrower fandoms, and one without applies everywhere. Repeat a tag to make it stand
for several terms, as "smut" does for a rating and a warning.

Tags are compared without regard to case or a leading #, and any run of spaces, hyphens or underscores
is one space. So "slow_burn" is Slow Burn, but "slowburn" needs a synonym. A tag that matches nothing is
usually removed. A tag is *unclear*, and holds its story, if the program takes it for a possible warning
or rating but can't settle it. A story gets the highest rating that its `rating` or any tag gives.

## The round of notes and answers
Send each author their note. When they reply, put the replies in a CSV like example/answers.csv:

    id,answer,tag,term
    101,keep,,Coffee Shop AU
    101,give up,,College AU
    102,means,Sam,Sam Winchester
    103,drop,spiders,
    103,add,,Teen And Up
    104,give up,,Road Trip

Then run the original stories again with `--answers`, to get one complete import:

    tmp/main example/stories.json --terms example/terms.csv --synonyms example/synonyms.csv \
      --answers example/answers.csv --limit 5 --out tmp/answered

This time it prints:

    4 exported, 0 held

You can also mend the stories in held.json, or add synonyms, and run the program on that file alone.

### What an answer can say
Each row is about the story with exactly that `id`. `tag` is one that the author wrote, wherever it
is in `rating`, `fandoms`, `warnings` or `tags`. `term` is an approved term's own name, and not a
synonym. Both, and `answer`, are compared as tags are, and repeated rows count once. The answers
apply in this order, whatever the order of the rows:

| Answer | Cells | What it does |
|-|-|-|
| `means` | tag and term | The tag is read as that term instead, of any kind. Several rows give it several terms. |
| `drop` | tag | The tag is removed, and no longer holds the story. |
| `add` | term | The story gets the term, after its own tags. Of its ratings, the highest wins. |
| `give up` | term | Every term at or below it is removed. Giving up Fluff removes Baking and Cuddling. |
| `keep` | term | The term is never replaced by a broader one, though narrower tags may merge into it. If the story then can't fit, it's held, and the note names the kept terms. |

Then the usual rules hold the story, or broaden and export it. An answer changes no other tag's
reading, so nicknames are still settled by `fandoms` as written. The note tells of what the answers
did, on lines such as `"Sam" → Sam Winchester (your answer)`.

A mistake in the answers stops the run, and the message names the file and line. These are mistakes:
- A row has an unknown id or answer, a tag that the story lacks, an unapproved term, or the wrong cells
  filled in.
- One tag has both a `means` and a `drop`.
- A `give up` removes nothing, or names a warning or a rating.
- A `keep` names a term that the story doesn't have by then.
- A `means` or a `drop` takes from a tag an approved warning or rating that it's read as without
  answers. "blood" may mean both Gore and Torture, but not Torture alone. An unclear tag, such as
  "death" in Discworld, may mean anything.
- A `means` gives a romance to a tag that's read as a friendship, approved or not, or that has & or a
  word such as "platonic". The author can `drop` it and `add` the romance.

## A tag that means nothing
To settle a tag once for every story, give it a synonym whose `term` is `(nothing)`:

    tag,term,fandom
    none,(nothing),
    road trip,(nothing),Supernatural

A row with no fandom applies everywhere. One with a fandom applies to any story that has it, or a
narrower one, in `fandoms`, even a crossover. The tag is removed from whichever field it's in, even if
it's an approved term or has another synonym. It takes no place and doesn't hold the story, and the
note says `"none" isn't used on the new archive.` A story that's left with no rating is held.

- The row is about the whole tag. With one for "Cas", "Dean/Cas" is still the romance.
- An author's `means` or `drop` for the tag comes first.
- **A row never costs a story an approved warning, or lowers its rating.** Where it would, the tag is
  read as if it had no row. So a row for "blood" doesn't take Gore from a story, while one for "Death
  Eaters" or "explicit language", which only mention a warning or a rating, always works.
- `(nothing)` is compared as tags are, and can't be an approved term. An empty `term` is a mistake.

## A pairing's warnings and rating
To give every story of a relationship a warning or a rating, list it for that relationship's approved
name:

    tag,term,fandom
    Dean Winchester/Sam Winchester,Incest,

Any tag that's read as that romance, such as "Sam/Dean" or "Dean x Sam", then gives Incest too, and so
does a `means` or an `add` of it. A row with a fandom counts if it applies in any of the story's
fandoms, and the approved name still gives the relationship.

- These count like any others. A warning takes a place, no answer takes one away, and the note tells
  of it. It stays even if the author gives up the relationship.
- "platonic Sam/Dean" is the friendship, and gets nothing from the romance's rows.
- **A row for any other name is about that tag alone.** So listing "Destiel smut" for a romance and for
  Explicit doesn't raise a story that's tagged "Dean/Cas", and a warning for "Wincest" doesn't reach
  "Sam/Dean".

## A tag that mentions a warning or a higher rating
A tag that matches nothing holds the story if it has, as whole words, the name or a synonym of a
warning, or of a rating that's higher than the story's. So "graphic torture" holds any story, and
"NC-17 in later chapters" or "explicit language" holds a Teen one. The author can change the tag, answer
for it, or raise the rating to the one that's mentioned. Or the organizer can add a synonym for the
whole tag, which may be `(nothing)`.

A name with no letter or digit, such as an emoji, counts wherever it's in a tag. So if 🔞 is a synonym
for Explicit, "🔞 later" holds a Teen story, and if 🩸 is one for Gore, "lots of 🩸" holds any story. A
rating's name of one letter or digit doesn't count, so "M/M" and "plan E" are removed.

A tag such as "rated M for language" gives the rating that it states. If all that follows the label is
a rating's name, as "M for sex" might be, it's read as that name. Otherwise a higher rating's name
anywhere in it holds the story.

## Capitals and accents
Tags are compared without regard to case, but accents count, since they can tell words apart. So
"violacion" isn't read as the warning Violación. It holds the story instead, as does any tag that
matches nothing but would mention a warning, or a higher rating, if accents were ignored and ı and İ
were i. That covers capitals such as "CİNSEL SALDIRI" and "ΒΙΑ".

Only the accents on Latin and Greek letters are ignored. Marks in other scripts still count, as in the
Russian ё and й. So do letters such as ø, ł and đ, which Unicode doesn't write as a letter and an
accent, and respellings such as "oe" for ö. A tag that differs from a warning in those ways is
removed, unless it has a synonym.

NOTES.md has the finer rules.

## Known limits
### A warning or a rating can be lost
- **A part of a warning's name needs its own synonym.** Among the `tags`, "rape" doesn't give
  Rape/Non-Con, and is removed.
- **Other hints are missed too.** "tortured", "spiders", "nsfw", "#GraphicViolence", "#ExplicitSex",
  "#RatedEforSmut", "Ratings: E", "M for language", "T/M" and "R in later chapters" are all removed from
  `tags`. So is "后期有肉" if 肉 is a rating's name, since that's one letter. Look through what the notes
  list as removed, and add synonyms.
- **A pairing's rows reach only a tag that's read as that relationship.** "Sam/Dean" in a crossover with
  two Sams is removed, and the story goes out without that pair's warning. So it does with "implied
  Sam/Dean" or "Sam/Dean/Cas". A `means` answer or a synonym for the whole tag settles it.
- **A nickname's rating doesn't follow it into a pair.** If "Dark Dean" is listed for Dean Winchester
  and for Mature, "Dark Dean/Cas" isn't Mature. Nor does the rating of a romance's nickname follow it
  under "platonic". List the whole tag for the relationship and the rating.
- **A fandom's rows apply only if `fandoms` names it.** With `lemon,Explicit,Supernatural`, "lemon" is
  removed if the story gets Supernatural only from `tags` or an answer. Put the fandom in `fandoms`, or
  add a synonym for what the author wrote there.
- **An approved fandom in `fandoms` gives no warning,** even with a row such as `Saw,Gore,`. The author
  can `add` it.
- **An answer or a `(nothing)` row can remove an unclear tag.** An author can drop "rated E for
  torture", or say that "Explicit!" means General Audiences. With `Gore,Violence,Supernatural`, even
  "Gore" is unclear there. A row removes "[NC17]", "E-rated" or "graphic torture". Check such answers,
  and give such tags a real synonym.

### A friendship can become a romance
- **A `means` answer can make a romance of some unsettled friendships.** One is "Sam and Death" in
  Discworld, which is unclear. Another is a nickname that's a different friendship in each fandom, and a
  theme in one too. Check the answers that name a romance.
- **Each tag is read alone,** so a separate "platonic" doesn't change "Dean/Cas". The author can say
  that the tag `means` the friendship.

### Other limits
- A tag that's listed for both a fandom and a theme gives only the theme in `tags`. Put the fandom in
  `fandoms`.
- A `means` applies in every field, so one for the character "Cap" also takes away the fandom "Cap".
  The author can `add` the fandom again.
- "Professor X x Magneto" isn't read as a pair. Nor is a relationship found by nicknames if a
  character's name has its / or &, as "Archer (Fate/stay night)" does. Add a synonym for the whole tag.
- A romance's name is refused if it has &, as in "Castiel/Tav (Dungeons & Dragons)". Write "and" in the
  terms file, and put the name right in import.json.
- A dash or a zero-width space in `warnings` holds the story, and can't have a `(nothing)` row. Each
  such story needs its own `drop`.
- Some harmless tags are taken for warnings, such as "Sam & Death" in Discworld, or the Hindi "खाना"
  (food) if "खून" (blood) is a warning. Add a synonym for the whole tag.
- The note may say that an unsettled "platonic otp" could mean a romance, though that answer is refused.
  Answer with the friendship.
- The note may offer a term to give up that's above a kept one, though that answer is refused too. Give
  up the other narrow terms instead.
- Nothing tells the organizer when a `(nothing)` row gives way to keep a warning or a rating.

## What's proved, and what's only tested
A tag is *answered* if it has a `means` or a `drop`, and *unused* if a `(nothing)` row removes it. These
rules are proved for any story, vocabulary and answers:

- **Tags fit and are approved.** An exported story has no more tags than the limit. Each tag, and the
  rating, is in the terms file, and comes from the story's own tags or its answers. Each term that those
  give, unless it's a rating or is given up, stays or is replaced by one of its own broader terms of the
  same kind. A kept term stays unchanged.
- **Warnings and ratings are kept.** An exported story has every warning, and the highest rating, that
  its tags are read as or that an answer gives it. That includes those listed in its fandoms for the
  approved name of a relationship that it's read as having, or is given. No answer or `(nothing)` row
  takes one away. A tag in `warnings` or `rating` that isn't read as a term of that kind holds the
  story, unless it's blank, answered or unused.
- **Listed names count.** If a row that applies to a story lists a whole tag for a warning or a rating,
  the story has that warning and at least that rating, or is held. The exceptions are an approved fandom
  in `fandoms`, and an unclear tag that's answered. The same goes for a rating's name after "rated" or
  "rating:", unless the tag is in `warnings`, is itself listed in any fandom, or is unclear.
- **Stories are held for a reason.** A story is held if a tag that matches nothing mentions a higher
  rating, by a name of several letters or digits that applies in its fandoms. That leaves out answered
  and unused tags, unsettled nicknames and unapproved relationships. A story is held only for mentioning
  a higher rating, for an unclear tag that's neither answered nor unused, for having no rating, or for
  having too many tags.
- **Romances are asked for.** Each exported romance, or a narrower one that it replaced, comes from an
  answer, from a name that's listed for it, or from characters' names joined by /, x or ×. A tag with &
  or a word such as "platonic" never gives one. Nor can an answer make one of such a tag, or of a tag
  that's read as one particular friendship.
- **Nicknames aren't guessed.** A name among a story's `tags` is never read as a character that one of
  its narrowest fandoms disagrees with, unless it's answered or labeled as a warning. No character is
  taken from an unrelated fandom's synonyms. Without an answer, nothing in `fandoms` becomes a
  character, a relationship or a theme.
- **A `(nothing)` row keeps to its tag.** It removes only that whole tag, only in a story that it
  applies to, and only if the tag isn't answered. An unused tag gives the story no term.
- **No story is lost.** import.json has just the exported stories, with their id, title, author, summary
  and text unchanged, and held.json has the others as they came. Both keep the input's order.

The proofs don't show that a tag is read rightly. They'd still hold if every tag were called unclear, or
if "Dean/Cas" gave some other pair's romance. They take as given which spellings are the same, what a
word, an accent or a label is, and which words mark a friendship. They start once the files are read,
and stop at the text that's handed over to be saved.

These jobs are only tested, by examples and mostly by generated inputs too:
- Tests check which tags are unclear or match nothing, that a nickname is found, which relationship a
  pair leads to, and that a pairing gives no warning or rating but its own.
- They check that a warning or a rating is noticed whatever its spacing, punctuation, capitals, accents
  or label, and when its name is an emoji.
- They check that a story fits whenever broader terms could make it, and which clusters are replaced.
- They check that answers are refused only for a mistake and change no other tag's reading, and that a
  `(nothing)` row gives way only where it has to.
- They check the notes, what's printed, the exit code, reading the input, and saving the folder, even
  through a crash, a full disk or a second run.

As it loads the vocabulary, the program checks that broader terms never go in a circle, and that no
name is given to two people in one fandom.

20,000 stories of 30 tags, with a vocabulary of 20,000 terms, take about 5 seconds and 470 MB. With
130,000 answers, they take about 40% longer and 440 MB.

## Finding your way in the code
Start at `convert` in src/conversion.stet, which decides one story's fate and has most of the claims.
src/reader.stet reads each tag, and its `first_that_fits` has the order in which a tag is tried. It
looks names up in src/vocabulary.stet, and searches other tags with src/warning_search.stet and
src/rating_search.stet. The tests share the helpers in src/samples.tests.

To check a change, run `stet prove --thorough` and then `stet test --thorough --scripts`.
