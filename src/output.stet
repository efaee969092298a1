// The files that a run writes.
import json { Json }
import ./conversion { Conversion, Limit }
import ./notes
import ./stories { Story }
import ./terms { Term }

pub data File { name: Text, contents: Text }

// A story as the archive imports it.
data Entry {
  id: Text,
  title: Text,
  author: Text,
  rating: Text,
  tags: List<Term>,
  summary: Text?,
  text: Text?,
}

Entry is Json

fn entry_of(conversion: Conversion) -> Entry? {
  :exported(rating) = conversion.outcome else return none
  story = conversion.story
  Entry {
    id: story.id,
    title: story.title,
    author: story.author,
    rating: rating.name,
    tags: conversion.tags,
    summary: story.summary,
    text: story.text,
  }
}

// Returns the entries to import, and the held stories as they came, so that they can be mended and
// run again.
fn sort_out(conversions: [Conversion]) -> (List<Entry>, List<Story>) {
  claim result.0.size + result.1.size == conversions.size
  claim every conversion in conversions {
    result.1.has(conversion.story) or any entry in result.0 { is_entry_for(entry, conversion) }
  }

  claim every entry in result.0 {
    any conversion in conversions { is_entry_for(entry, conversion) }
  }

  var entries = List<Entry>(), held = List<Story>()
  for conversion in conversions {
    if entry_of(conversion) is some(entry) {
      entries.push(entry)
    } else {
      held.push(conversion.story)
    }
  }

  (entries, held)
}

spec fn is_entry_for(entry: Entry, conversion: Conversion) -> Bool {
  conversion.outcome is :exported(rating)
    and entry.id == conversion.story.id
    and entry.rating == rating.name
    and entry.tags == conversion.tags
}

pub fn files(conversions: [Conversion], limit: Limit) -> List<File> {
  (entries, held) = sort_out(conversions)
  lists: List<File> = [
    File { name: "import.json", contents: json.pretty(json.encode(entries)) + "\n" },
    File { name: "held.json", contents: json.pretty(json.encode(held)) + "\n" },
  ]

  lists + notes.write_all(conversions, limit)
    .map(note => { File { name: "notes/{note.file_name}", contents: note.text } })
}
