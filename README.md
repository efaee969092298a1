# story-tags

Moves fan fiction to an archive that allows only approved tags, and only so many on a story. It maps
the authors' own tags onto the approved ones, settles nicknames by fandom, and replaces clusters of
narrow tags with broader ones until each story fits. A story that can't be moved safely is held for
its author.

Build it with `stet build`, and try the example:

    tmp/main example/stories.json --terms example/terms.csv --synonyms example/synonyms.csv \
      --limit 5 --out tmp/moved

That creates the folder tmp/moved, which must be new or empty. It appears whole or not at all.

| File | What's in it |
|-|-|
| import.json | The exported stories, each with its rating and its tags' names and kinds. |
| held.json | The held stories, in the input's format. Mend them or add synonyms, and run it on this file. |
| notes/AUTHOR.txt | What was changed or removed in that author's stories, and why any is held. |

The exit code is 0 if every story was exported, 1 if some were held, 2 for a mistake in the input,
and 3 if the folder couldn't be written.

## The input
The files are UTF-8, and example/ has one of each.

**The stories** are a JSON list. Each has an `id`, a `title` and an `author`. It may have a `rating`,
lists of `fandoms`, `warnings` and `tags`, and a `summary` and a `text`, which are passed on as they
are. Any other field is refused, so that a misspelled one can't lose a warning.

**The terms** are a CSV with these columns:
- `term` is the approved name. Name a relationship after its approved characters, as `A/B` or `A & B`,
  and it's found by their nicknames too.
- `kind` is rating, warning, fandom, character, romance, friendship or theme.
- `broader` is empty, or one broader term of the same kind.
- `level` is a number for each rating, with the mildest lowest, and is empty for other kinds.

**The synonyms** are a CSV with the columns `tag`, `term` and `fandom`. A row with a fandom applies
there and in its narrower fandoms, and one without applies everywhere. Repeat a tag to make it stand
for several terms, as "smut" does for a rating and a warning.

NOTES.md has the finer rules, and the questions that the spec leaves open.

## What's proved, and what's tested
Proved, for any story and vocabulary:
- An exported story has no more tags than the limit.
- Each of a story's `warnings` that isn't blank is read as an approved warning, or else the story is
  held. An exported story has every warning that any of its tags is read as, unchanged.
- An exported story's rating is at least as high as what its `rating`, and each tag, is read as. A
  `rating` that's filled in, but isn't read as an approved one, holds the story.
- A tag that's recognized as a friendship is never read as a romance, and making room never changes
  a tag's kind.
- Every story is among those to import or those held.

Only tested:
- Which term a tag is read as. That includes settling nicknames, and recognizing friendships, warnings
  and ratings by their wording. A warning among the ordinary tags, with no label and no warning's
  name in it, is removed like any other unknown tag, and the author's note says so.
- That a story fits whenever broader terms could make it, and that no cluster is replaced without
  need. This is compared with a search of every choice.
- That only approved tags are exported, what the notes say, and reading and writing the files, even
  through a crash or a full disk.

20,000 stories of 30 tags, with a vocabulary of 20,000 terms, take about 5 seconds and 400 MB.
