// Checks an entry of import.json against the draft that it came from.
import json { Json }
import ./drafts { Draft, forms_of, listed }

// These are declared again, so that a change to the archive's format is noticed.
pub data ImportedTag is Json { name: Text, kind: Text }

pub data Imported is Json {
  id: Text,
  title: Text,
  author: Text,
  rating: Text,
  tags: List<ImportedTag>,
  summary: Text?,
  text: Text?,
}

pub fn Imported.names(self) -> List<Text> { @tags.map(tag => copy tag.name) }

// Returns what the entry has in place of a term.
pub fn Imported.form_of(self, term: Str) -> Text {
  if listed(term).kind == "rating" { return @rating }
  forms_of(term).first_where(form => @names().has(form)) else panic("a tag was lost")
}

pub fn Imported.check(self, draft: Draft, limit: Int) {
  expect (@title, @summary, @text) == (draft.title, draft.summary, draft.text)
  expect @author == draft.author.name_written
  expect @rating == draft.highest_rating()
  expect @names() == Set.of(draft.terms().map(term => @form_of(term))).keys()
  expect @tags.all(tag => tag.kind == listed(tag.name).kind)
  expect @tags.size <= limit
  if draft.terms().size <= limit { expect @names() == draft.terms() }
}
