# story-tags

Moves fan fiction to an archive that allows only approved tags, and only so many on a story. It maps
the authors' own tags onto the approved ones, settles nicknames by fandom, and replaces clusters of
narrow tags with broader ones until each story fits. A story that can't be moved safely is held for
its author.

Build it with `stet build`, and try the example:

    tmp/main example/stories.json --terms example/terms.csv --synonyms example/synonyms.csv \
      --limit 5 --out tmp/moved

That creates the folder tmp/moved, which must be new or empty. It appears whole or not at all.

| File | What's in it |
|-|-|
| import.json | The exported stories, each with its rating and its tags' names and kinds. |
| held.json | The held stories, in the input's format. Mend them or add synonyms and run it on this file, or run the original stories again with answers. |
| notes/AUTHOR.txt | What was changed or removed in that author's stories, and why any is held. |

The exit code is 0 if every story was exported, 1 if some were held, 2 for a mistake in the input,
and 3 if the folder couldn't be written.

## The input
The files are UTF-8, and example/ has one of each. Every file that you name is used, or the run is
refused: no option can be given twice, and a CSV's first row has to be its header. A header alone is
fine.

**The stories** are a JSON list. Each has an `id`, a `title` and an `author`. It may have a `rating`,
lists of `fandoms`, `warnings` and `tags`, and a `summary` and a `text`, which are passed on as they
are. Any other field is refused, so that a misspelled one can't lose a warning.

**The terms** are a CSV with these columns:
- `term` is the approved name. Name a relationship after its approved characters, as `A/B` or `A & B`,
  and it's found by their nicknames too.
- `kind` is rating, warning, fandom, character, romance, friendship or theme.
- `broader` is empty, or one broader term of the same kind.
- `level` is a number for each rating, with the mildest lowest, and is empty for other kinds.

**The synonyms** are a CSV with the columns `tag`, `term` and `fandom`. A row with a fandom applies
there and in its narrower fandoms, and one without applies everywhere. Repeat a tag to make it stand
for several terms, as "smut" does for a rating and a warning.

## A pairing's warnings and rating
To give every story of a relationship a warning or a rating, list it for that relationship's approved
name:

    tag,term,fandom
    Dean Winchester/Sam Winchester,Incest,

Any tag that's read as that romance, such as "Sam/Dean" or "Dean x Sam", then gives Incest too, and so
does a `means` or an `add` of it. A row with a fandom counts if it applies in any of the story's
fandoms, and the approved name still gives the relationship.

- These count like any others. A warning takes a place, no answer takes one away, and the note tells
  of it. It stays even if the author gives up the relationship.
- "platonic Sam/Dean" is the friendship, and gets nothing from the romance's rows.
- **A row for any other name is about that tag alone.** So listing "Destiel smut" for a romance and for
  Explicit doesn't raise a story that's tagged "Dean/Cas", and a warning for "Wincest" doesn't reach
  "Sam/Dean".

## A tag that means nothing
To settle a tag once for every story, give it a synonym whose `term` is `(nothing)`:

    tag,term,fandom
    none,(nothing),
    road trip,(nothing),Supernatural

A row with no fandom applies everywhere. One with a fandom applies to any story that has it, or a
narrower one, in `fandoms`, even a crossover. The tag is removed from whichever field it's in, even if
it's an approved term or has another synonym. It takes no place and doesn't hold the story, and the
note says `"none" isn't used on the new archive.` A story that's left with no rating is held.

- The row is about the whole tag. With one for "Cas", "Dean/Cas" is still the romance.
- An author's `means` or `drop` for the tag comes first.
- **A row never costs a story an approved warning, or lowers its rating.** Where it would, the tag is
  read as if it had no row. So a row for "blood" doesn't take Gore from a story, while one for "Death
  Eaters" or "explicit language", which only mention a warning or a rating, always works.
- `(nothing)` is compared as tags are, and can't be an approved term. An empty `term` is a mistake.

## The authors' answers
When authors reply to their notes, put the replies in a CSV like example/answers.csv:

    id,answer,tag,term
    101,keep,,Coffee Shop AU
    101,give up,,College AU
    102,means,Sam,Sam Winchester
    103,drop,spiders,
    103,add,,Teen And Up
    104,give up,,Road Trip

Then run the original stories again with `--answers`, to get one complete import:

    tmp/main example/stories.json --terms example/terms.csv --synonyms example/synonyms.csv \
      --answers example/answers.csv --limit 5 --out tmp/answered

Each row is about the story with exactly that `id`. `tag` is one that the author wrote, wherever it
is in `rating`, `fandoms`, `warnings` or `tags`. `term` is an approved term's own name, and not a
synonym. Both, and `answer`, are compared as tags are, and repeated rows count once. The answers
apply in this order, whatever the order of the rows:

| Answer | Cells | What it does |
|-|-|-|
| `means` | tag and term | The tag is read as that term instead, of any kind. Several rows give it several terms. |
| `drop` | tag | The tag is removed, and no longer holds the story. |
| `add` | term | The story gets the term, after its own tags. Of its ratings, the highest wins. |
| `give up` | term | Every term at or below it is removed. Giving up Fluff removes Baking and Cuddling. |
| `keep` | term | The term is never replaced by a broader one, though narrower tags may merge into it. If the story then can't fit, it's held, and the note names the kept terms. |

Then the usual rules hold the story, or broaden and export it. An answer changes no other tag's
reading, so nicknames are still settled by `fandoms` as written. The note tells of what the answers
did, on lines such as `"Sam" → Sam Winchester (your answer)`.

For these mistakes the exit code is 2, nothing is written, and the message names the file and line:
- An unknown id or answer, a tag that the story lacks, an unapproved term, the wrong cells filled in,
  or a header that lacks a column.
- Both `means` and `drop` for one tag.
- `give up` that removes nothing, or `keep` of a term that the story doesn't have by then.
- `give up` of a warning or a rating.
- `means` or `drop` that takes from a tag an approved warning or rating that it's read as without
  answers. "blood" may mean both Gore and Torture, but not Torture alone. An unclear tag, such as
  "death" in Discworld, may mean anything.
- `means` a romance, for a tag that's read as a friendship, approved or not, or has & or a word such
  as "platonic". The author can `drop` it and `add` the romance.

## A tag that mentions a higher rating
A tag that matches nothing is usually removed. But it holds the story if it has, as whole words, the
name or a synonym of a rating that's higher than the story's. So "NC-17 in later chapters" holds a
Teen story, and so does "explicit language". The author can raise the rating, change the tag or
answer for it, or the organizer can add a synonym for the whole tag, which may be `(nothing)`.

A name with no letter or digit counts wherever it's in a tag. So if 🔞 is a synonym for Explicit,
"🔞 later" holds a Teen story, and if 🩸 is one for Gore, "lots of 🩸" holds any story.

The rule knows only the vocabulary's names, and not those of one letter or digit. So "R in later
chapters", "nsfw" and the like are still removed, unless a synonym says what they mean. So is
"#ExplicitSex", which is one word.

A tag such as "rated M for language" gives the rating that it states. If all that follows the label is
a rating's name, as "M for sex" might be, it's read as that name. Otherwise a higher rating's name
anywhere in it holds the story.

## Capitals and accents
Tags are compared without regard to case, but accents count, since they can tell words apart. So
"violacion" isn't read as the warning Violación. It holds the story instead, as does any tag that
matches nothing but would mention a warning, or a higher rating, if accents were ignored and ı and İ
were i. That covers capitals such as "CİNSEL SALDIRI" and "ΒΙΑ".

Only the accents on Latin and Greek letters are ignored. Marks in other scripts still count, as in the
Russian ё and й. So do letters such as ø, ł and đ, which Unicode doesn't write as a letter and an
accent, and respellings such as "oe" for ö. A tag that differs from a warning in those ways is
removed, unless it has a synonym.

NOTES.md has the finer rules.

## What's proved, and what's tested
A tag is *answered* if it has a `means` or a `drop`, and *unused* if a `(nothing)` row removes it. It's
*unclear* if the program takes it for a possible warning or rating, but can't settle it.

Proved, for any story, vocabulary and answers:
- **The limit.** An exported story has no more tags than the limit.
- **Warnings.** An exported story has every warning that any of its tags is read as, and every one
  that an answer gives it. No answer or `(nothing)` row takes one away. A tag in `warnings` that isn't
  read as an approved warning holds the story, unless it's blank, answered or unused.
- **Ratings.** An exported story has the highest rating that its `rating` or any tag is read as, or
  that an answer gives it. No answer or `(nothing)` row lowers that. A `rating` that isn't read as an
  approved one holds the story, unless it's blank, answered or unused.
- **Neither is lost in the reading.** If the vocabulary lists a whole tag for a warning or a rating, in
  a row that applies to the story, then the story has that warning and at least that rating, or is
  held. The exceptions are an approved fandom in `fandoms`, and an unclear tag that's answered. An
  author can drop an unclear tag, even if it names a warning or a rating.
- **Labels.** If a tag is "rated" or "rating:" and then a rating's name, an exported story has at least
  that rating. That leaves out a tag that's in `warnings`, that the vocabulary lists whole in any
  fandom, or that's unclear and is answered or unused.
- **Pairings.** If a tag is read as a relationship, or an answer gives one, an exported story has each
  warning, and at least each rating, that's listed in its fandoms for that relationship's approved
  name. That holds even if an answer or a `(nothing)` row then removes the relationship.
- **Mentions.** A story is never exported if a tag that matches nothing mentions a higher rating, by a
  name of more than one letter or digit that applies in its fandoms, or by one that was loaded as
  having none. That leaves out answered and unused tags, and those that are removed as an unsettled
  nickname or an unapproved relationship.
- **Held stories.** A story is held only for such a mention, for an unclear tag that's neither answered
  nor unused, for having no rating, or for having too many tags.
- **Unused tags.** A `(nothing)` row removes a tag only if it's for that whole tag, it applies in the
  story's fandoms, and the tag isn't answered. It always removes such a tag, unless the vocabulary also
  lists that for a warning or a rating, with or without a label such as "tw:". Tags that name a
  relationship or are written as one are also left out, if any of that kind has a warning or a rating.
  An unused tag gives the story no term.
- **Romances.** Each exported romance, or a narrower one that it replaced, comes from an answer, from a
  name that the vocabulary lists for it, or from characters' names joined by /, x or ×. So without an
  answer, "A + B" and "A and B" aren't romances unless the vocabulary says so. A tag with & or a
  word such as "platonic" never gives a romance, even by an answer. Nor can an answer make a romance of
  a tag that's read as one particular friendship, approved or not.
- **Approved tags.** Each exported tag, and the rating, is in a row of the terms file. Each comes from
  one of the story's terms: those that its tags are read as or that answers give it, apart from any
  that are given up or come only from unused tags. Each of those terms, other than a rating, stays or
  is replaced by one of its own broader terms, of the same kind.
- **Kept terms.** An exported story has each term that its author keeps, unchanged.
- **No answers.** A story that has no answers is never refused as a mistake in them.
- **Fandoms.** Nothing in a story's `fandoms` is read as a character, a relationship or a theme, unless
  it's answered.
- **Nicknames.** A name among a story's `tags` is never read as a term that one of the story's narrowest
  fandoms disagrees with, unless it's answered or labeled as a warning. If they disagree on who Sam or
  Dean is, "Sam/Dean" isn't a romance, unless it's answered or the vocabulary lists that whole tag. A
  character is never taken from the synonyms of an unrelated fandom. The fandoms needn't agree on a
  relationship's approved name, or on the warnings and ratings that are listed for that.
- **The lists.** import.json has each exported story, with its new rating and tags, and with its id,
  title, author, summary and text unchanged. held.json has each other story as it came. Both keep the
  input's order, and have no other story.

What these proofs leave out:
- **That a tag is read rightly.** The rules above would still hold if every tag were called unclear, or
  if "Dean/Cas" gave some other pair's romance. It's only tested which tags are unclear, which match
  nothing, and that "A + B" is read as a friendship. The same goes for noticing a warning or a rating
  in a tag that the vocabulary doesn't list, such as "graphic torture" or "E-rated".
- **Spelling.** They take as given which spellings are the same, where a tag's words begin and end,
  what an accent or a label is, and which words mark a friendship.
- **The files.** They start from the stories, answers and vocabulary that the command hands over once
  it has read them, and stop at the text that's handed over to be saved.

REVIEWS.md has cases in these gaps where a warning or a rating is lost, or a friendship becomes a
romance.

Only tested:
- That a nickname is found when the fandoms agree on it, how it's settled in a friendship or under a
  label, and which relationship a pair of characters leads to. These are compared with a model of the
  rules, on generated vocabularies.
- That a warning or a rating isn't lost to its spacing, punctuation or label, and that a tag with two
  ratings never gives the milder one, on generated names. So is the rule that a label doesn't raise a
  rating's name either. Other spellings, and the words for a friendship, are tested by examples. A
  warning among the ordinary tags, with no label and no warning's name in it, is removed like any other
  unknown tag, and the author's note says so.
- That a pairing gives no other warning or rating than its own, that it gives those from `fandoms`
  too, and that its approved name gives the relationship. These are compared with a model of the rule,
  on generated rows, spellings and answers.
- That a name with no letter or digit is loaded as one, and that no name is lost to a sign or an
  apostrophe beside it, on generated tags.
- That a warning or a rating isn't lost to capitals or accents, on generated names.
- That a mention is found whatever its case, spacing or punctuation, and that the note gives the
  highest rating mentioned. These are compared with a model of the rule, on generated stories.
- That a story fits whenever broader terms that spare its kept ones could make it, and that clusters
  are replaced whole and never without need. This is compared with a search of every choice, for terms
  of every kind. Which cluster goes first is tested by examples.
- That answers are refused only for a mistake, and by the right line, that an answer changes no other
  tag's reading, and that the note tells of what they did. These are compared with a model of the
  rules, on generated stories and answers. So is the rule that "Sam and Cap" can't mean a romance in a
  crossover with two Sams. Mistakes in a row's own cells are tested by examples.
- That a `(nothing)` row for a warning's or a rating's name gives way only where it has to, and that
  the note tells of each unused tag. These are compared with a model of the rules, on generated stories
  and rows. That rows which don't apply change neither a story nor its note is compared with a run
  that has none.
- The notes, what's printed and the exit code. Generated stories by several authors go through the
  command, and each note has to tell of just its author's stories, and agree with import.json on each
  tag.
- Reading the input, including that each synonym and broader term is loaded as its row gives it, and
  saving the folder, even through a crash, a full disk or a second run.

Checked as the vocabulary is loaded: that broader terms never go in a circle, and that no name is
given to two people in one fandom.

20,000 stories of 30 tags, with a vocabulary of 20,000 terms, take about 5 seconds and 470 MB. With
130,000 answers, they take about 40% longer and 440 MB.
