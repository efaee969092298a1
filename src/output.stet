// The files that a run writes.
import json { Json }
import ./conversion { Conversion, Limit }
import ./notes
import ./terms { Term }

pub data File { name: Text, contents: Text }

// A story as the archive imports it.
data Entry {
  id: Text,
  title: Text,
  author: Text,
  rating: Text,
  tags: List<Term>,
  summary: Text?,
  text: Text?,
}

Entry is Json

fn entry_of(conversion: Conversion) -> Entry? {
  :exported(rating) = conversion.outcome else return none
  story = conversion.story
  Entry {
    id: story.id,
    title: story.title,
    author: story.author,
    rating: rating.name,
    tags: conversion.tags,
    summary: story.summary,
    text: story.text,
  }
}

pub fn files(conversions: [Conversion], limit: Limit) -> List<File> {
  entries = conversions.filter_map(conversion => entry_of(conversion))

  // Held stories are written as they came, so that they can be mended and run again.
  held = conversions.filter_map(conversion => {
    if conversion.outcome is :held(_) { conversion.story } else { none }
  })

  lists: List<File> = [
    File { name: "import.json", contents: json.pretty(json.encode(entries)) + "\n" },
    File { name: "held.json", contents: json.pretty(json.encode(held)) + "\n" },
  ]

  lists + notes.write_all(conversions, limit)
    .map(note => { File { name: "notes/{note.file_name}", contents: note.text } })
}
