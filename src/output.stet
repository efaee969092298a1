// The files that a run writes.
import json { Json }
import ./conversion { Conversion, Limit }
import ./notes
import ./stories { Story }
import ./terms { Kind }

pub data File { name: Text, contents: Text }

data Tag { name: Text, kind: Kind }

// A story as the archive imports it.
data Entry {
  id: Text,
  title: Text,
  author: Text,
  rating: Text,
  tags: List<Tag>,
  summary: Text?,
  text: Text?,
}

Entry is Json

spec fn is_entry_for(entry: Entry, conversion: Conversion) -> Bool {
  story = conversion.story
  conversion.outcome is :exported(rating)
    and entry.id == story.id
    and entry.title == story.title
    and entry.author == story.author
    and entry.summary == story.summary
    and entry.text == story.text
    and entry.rating == rating.name
    and entry.tags.size == conversion.tags.size
    and every at, tag in conversion.tags {
      entry.tags[at].name == tag.name and entry.tags[at].kind == tag.kind
    }
}

// Whether there's an entry for each exported story, in order, and nothing else.
spec fn are_entries_for(entries: [Entry], conversions: [Conversion]) -> Bool {
  exported = conversions.filter(conversion => conversion.outcome is :exported(_))
  entries.size == exported.size and every at, entry in entries { is_entry_for(entry, exported[at]) }
}

spec fn held_in(conversions: [Conversion]) -> [Story] {
  conversions
    .filter(conversion => conversion.outcome is :held(_))
    .map(conversion => conversion.story)
}

// Whether these files begin with import.json and held.json, and those mean just what they should.
pub spec fn lists_stories(files: [File], conversions: [Conversion]) -> Bool {
  files.size >= 2
    and files[0].name == "import.json"
    and (any entries: List<Entry> {
      json.means(files[0].contents, entries) and are_entries_for(entries, conversions)
    })
    and files[1].name == "held.json"
    and (any held: List<Story> {
      json.means(files[1].contents, held) and held == held_in(conversions)
    })
}

fn entry_of(conversion: Conversion) -> Entry? {
  claim if result is some(entry) {
    is_entry_for(entry, conversion)
  } else {
    conversion.outcome is :held(_)
  }

  :exported(rating) = conversion.outcome else return none
  story = conversion.story
  Entry {
    id: story.id,
    title: story.title,
    author: story.author,
    rating: rating.name,
    tags: conversion.tags.map(tag => { Tag { name: tag.name, kind: tag.kind } }),
    summary: story.summary,
    text: story.text,
  }
}

// Returns the entries to import, and the held stories as they came, so that they can be mended and
// run again.
fn sort_out(conversions: [Conversion]) -> (List<Entry>, List<Story>) {
  claim are_entries_for(result.0, conversions) and result.1 == held_in(conversions)

  var entries = List<Entry>(), held = List<Story>()
  for conversion in conversions {
    if entry_of(conversion) is some(entry) {
      entries.push(entry)
    } else {
      held.push(conversion.story)
    }
  }

  (entries, held)
}

pub fn files(conversions: [Conversion], limit: Limit) -> List<File> {
  claim lists_stories(result, conversions)

  (entries, held) = sort_out(conversions)
  lists: List<File> = [
    File { name: "import.json", contents: json.pretty(json.encode(entries)) + "\n" },
    File { name: "held.json", contents: json.pretty(json.encode(held)) + "\n" },
  ]

  lists + notes.write_all(conversions, limit)
    .map(note => { File { name: "notes/{note.file_name}", contents: note.text } })
}
