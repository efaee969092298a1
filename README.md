# story-tags

Moves fan fiction to an archive that allows only approved tags, and only so many on a story. It maps
the authors' own tags onto the approved ones, settles nicknames by fandom, and replaces clusters of
narrow tags with broader ones until each story fits. A story that can't be moved safely is held for
its author.

Build it with `stet build`, and try the example:

    tmp/main example/stories.json --terms example/terms.csv --synonyms example/synonyms.csv \
      --limit 5 --out tmp/moved

That creates the folder tmp/moved, which must be new or empty. It appears whole or not at all.

| File | What's in it |
|-|-|
| import.json | The exported stories, each with its rating and its tags' names and kinds. |
| held.json | The held stories, in the input's format. Mend them or add synonyms, and run it on this file. |
| notes/AUTHOR.txt | What was changed or removed in that author's stories, and why any is held. |

The exit code is 0 if every story was exported, 1 if some were held, 2 for a mistake in the input,
and 3 if the folder couldn't be written.

## The input
The files are UTF-8, and example/ has one of each.

**The stories** are a JSON list. Each has an `id`, a `title` and an `author`. It may have a `rating`,
lists of `fandoms`, `warnings` and `tags`, and a `summary` and a `text`, which are passed on as they
are. Any other field is refused, so that a misspelled one can't lose a warning.

**The terms** are a CSV with these columns:
- `term` is the approved name. Name a relationship after its approved characters, as `A/B` or `A & B`,
  and it's found by their nicknames too.
- `kind` is rating, warning, fandom, character, romance, friendship or theme.
- `broader` is empty, or one broader term of the same kind.
- `level` is a number for each rating, with the mildest lowest, and is empty for other kinds.

**The synonyms** are a CSV with the columns `tag`, `term` and `fandom`. A row with a fandom applies
there and in its narrower fandoms, and one without applies everywhere. Repeat a tag to make it stand
for several terms, as "smut" does for a rating and a warning.

## A tag that mentions a higher rating
A tag that matches nothing is usually removed. But it holds the story if it has, as whole words, the
name or a synonym of a rating that's higher than the story's. So "NC-17 in later chapters" holds a
Teen story, and so does "explicit language". The author can raise the rating or change the tag, or
the organizer can add a synonym for the whole tag.

The rule knows only the vocabulary's names, and not those of one letter or digit. So "R in later
chapters", "nsfw" and the like are still removed, unless a synonym says what they mean. So is
"#ExplicitSex", which is one word.

NOTES.md has the finer rules, and the questions that the spec leaves open.

## What's proved, and what's tested
Proved, for any story and vocabulary:
- **The limit.** An exported story has no more tags than the limit.
- **Warnings.** Each of a story's `warnings` that isn't blank is read as an approved warning, or else
  the story is held. An exported story has every warning that any of its tags is read as, unchanged.
- **Ratings.** An exported story's rating is the highest that its `rating` or any tag is read as. A
  `rating` that's filled in, but isn't read as an approved one, holds the story.
- **Neither is lost in the reading.** If the vocabulary lists a tag, as it's written, for a warning or
  a rating in one of the story's fandoms, in a broader one or everywhere, then the story has that
  warning and at least that rating, or is held. The exception is an approved fandom in `fandoms`.
- **Mentions.** A story is never exported if a tag that matches nothing mentions a higher rating, by a
  name of more than one letter or digit that applies in its fandoms. A story is held only if it has
  such a tag, an unclear warning or rating, no rating or too many tags.
- **Romances.** Each exported romance comes from a tag that isn't recognized as a friendship. That tag
  is a name that the vocabulary lists for the romance or a narrower one, with or without a label, or
  it's characters' names joined by /, x or ×. So "A + B" and "A and B" aren't romances unless the
  vocabulary says so.
- **Approved tags.** Each exported tag, and the rating, is in a row of the terms file. Each is what
  something that the author wrote is read as, or a broader term of that. Every term that's read,
  apart from a rating, is kept or replaced by one of its own broader terms, of the same kind.
- **Fandoms.** Nothing in a story's `fandoms` is read as a character, a relationship or a theme.
- **Nicknames.** A name among a story's `tags`, unless it's labeled as a warning, is never read as a
  term that one of the story's narrowest fandoms disagrees with. Two names make a romance, as in
  "Sam/Dean", only if none of them disagrees on either. A character is never taken from the synonyms
  of an unrelated fandom.
- **The lists.** The text that's saved as import.json is JSON with an entry for each exported story,
  with its id, title, author, summary and text unchanged. That of held.json has each other story as it
  came. They keep the input's order, and have nothing else.

The proofs start from the parsed stories and the loaded vocabulary, and stop at the text that's handed
over to be saved. They take a tag's spelling as given: which spellings are the same, where its words
begin and end, what a label is, and which words mark a friendship. Most say that a wrong term is never
chosen, and not that the right one is found. So, apart from a mention of a rating, it's only tested
that a warning or a rating is noticed in a tag that the vocabulary doesn't list.

Only tested:
- That a nickname is found when the fandoms agree on it, how it's settled in a friendship or under a
  label, and which relationship a pair of characters leads to. These are compared with a model of the
  rules, on generated vocabularies.
- That a warning or a rating isn't lost to its spacing, punctuation or label, and that a tag with two
  ratings never gives the milder one, on generated names. Other spellings, and the words for a
  friendship, are tested by examples. A warning among the ordinary tags, with no label and no warning's
  name in it, is removed like any other unknown tag, and the author's note says so.
- That a mention is found whatever its case, spacing or punctuation, and that the note gives the
  highest rating mentioned. These are compared with a model of the rule, on generated stories.
- That a story fits whenever broader terms could make it, and that clusters are replaced whole and
  never without need. This is compared with a search of every choice, for terms of every kind. Which
  cluster goes first is tested by examples.
- The notes, what's printed and the exit code. Generated stories by several authors go through the
  command, and each note has to tell of just its author's stories, and agree with import.json on each
  tag.
- Reading the input, including that each synonym and broader term is loaded as its row gives it, and
  saving the folder, even through a crash, a full disk or a second run.

Checked as the vocabulary is loaded: that broader terms never go in a circle, and that no name is
given to two people in one fandom.

20,000 stories of 30 tags, with a vocabulary of 20,000 terms, take about 5 seconds and 420 MB.
