// Compares generated answers with a model of their rules, which uses none of the program's code.
import ./answers
import ./conversion { Conversion }
import ./csv_rows
import ./drafts { Draft, Written, forms_of, listed }
import ./notes
import ./samples { example }
import ./vocabulary { Vocabulary }

table Verb | word: Str {
  means    | "means"
  drop     | "drop"
  add      | "add"
  give_up  | "give up"
  keep     | "keep"
}

const other_terms: List<Text> = [
  "General Audiences",
  "Explicit",
  "Gore",
  "Violence",
  "Iron Man",
  "The Avengers",
  "Romance",
  "Steve Rogers/Tony Stark",
  "Friendship",
  "Alternate Universe",
  "Modern Setting",
  "Fluff",
  "Baking",
]

const friendships: List<Text> = [Written.plus.text, Written.word_and.text, Written.rivals.text]

// The numbers choose one of the story's tags, and one of its terms or of the others.
data Reply { verb: Verb, tag: u8, term: u8, is_own_term: Bool }

data Row { verb: Verb, tag: Text, term: Text }

fn Reply.row(self, draft: Draft) -> Row {
  tags = draft.all_tags()
  terms = if @is_own_term { tags.flat_map(tag => tag.terms) } else { other_terms }
  Row {
    verb: @verb,
    tag: if @verb is :means | :drop { tags[@tag % tags.size].text } else { "" },
    term: if @verb is :drop { "" } else { terms[@term % terms.size] },
  }
}

data Model { draft: Draft, rows: List<Row> }

fn is_warning_or_rating(term: Str) -> Bool {
  listed(term).kind == "warning" or listed(term).kind == "rating"
}

fn Model.named(self, verb: Verb, tag: Str = "") -> List<Text> {
  @rows.filter(row => row.verb == verb and row.tag == tag).map(row => copy row.term)
}

fn Model.is_answered(self, tag: Str) -> Bool { @rows.any(row => row.tag == tag) }

// Returns the story's terms after `means`, `drop` and `add`.
fn Model.all_terms(self) -> List<Text> {
  @draft.all_tags().flat_map(tag => {
    if @is_answered(tag.text) { @named(:means, tag.text) } else { tag.terms }
  }) + @named(:add)
}

fn Model.rating(self) -> Text? {
  @all_terms().filter(term => listed(term).kind == "rating").max_by(term => listed(term).level)
}

fn Model.tags(self) -> List<Text> {
  Set.of(@all_terms()).keys().filter(term => {
    listed(term).kind != "rating" and not forms_of(term).any(form => @named(:give_up).has(form))
  })
}

fn Model.is_mistake(self, row: Row) -> Bool {
  match row.verb {
    :means | :drop => {
      meanings = @named(:means, row.tag)
      had = @draft.all_tags().filter(tag => tag.text == row.tag).flat_map(tag => tag.terms)
      (not meanings.is_empty() and not @named(:drop, row.tag).is_empty())
        or had.any(term => is_warning_or_rating(term) and not meanings.has(term))
        or (row.verb is :means and listed(row.term).kind == "romance" and friendships.has(row.tag))
    }
    :add => false
    :give_up =>
      is_warning_or_rating(row.term) or not @all_terms().any(term => forms_of(term).has(row.term))
    :keep => not @tags().has(row.term) and @rating() != row.term
  }
}

// A tag takes the least room as a term that's kept anyway, or else as its broadest form.
fn Model.fewest_tags(self) -> Int {
  Set.of(@tags().filter_map(term => {
    forms = forms_of(term)
    copy (forms.first_where(form => @named(:keep).has(form)) else forms.last())
  })).size
}

fn Model.is_held(self, limit: Int) -> Bool {
  rating = @rating() else return true
  unanswered = @draft.tags.filter(tag => not @is_answered(tag.text))
  unanswered.has(:spiders)
    or (unanswered.has(:later) and rating != "Explicit")
    or @fewest_tags() > limit
}

fn Model.check_export(self, done: Conversion, limit: Int) {
  :exported(rating) = done.outcome else {
    expect @is_held(limit)
    return
  }

  names = done.tags.map(tag => copy tag.name)
  expect not @is_held(limit) and rating.name == @rating() and names.size <= limit
  if @tags().size <= limit { expect names == @tags() }
  expect @tags().all(term => forms_of(term).any(form => names.has(form)))
  expect names.all(name => @tags().any(term => forms_of(term).has(name)))
  expect @named(:keep).all(term => names.has(term) or term == rating.name)

  // Whatever the answers, the story has the warnings and the rating that it had without them.
  expect @draft.terms().all(term => not is_warning_or_rating(term) or names.has(term))
  if @draft.highest_rating() is some(had) { expect listed(had).level <= rating.level }
}

fn Model.check_note(self, note: Str, limit: Int) {
  told = note.lines().filter(line => line.ends_with(" (your answer)"))
  if @rows.is_empty() { expect told.is_empty() }
  for row in @rows {
    expect match row.verb {
      :means => told.any(line => line.contains("\"{row.tag}\"") and line.contains(row.term))
      :drop => told.any(line => line.contains("\"{row.tag}\" was dropped"))
      :add => told.any(line => line.contains(row.term))
        or @draft.all_tags().any(tag => tag.terms.has(row.term))
      :give_up => @all_terms().filter(term => forms_of(term).has(row.term)).all(term => {
        told.any(line => line.contains(term) and line.contains("given up"))
      })
      :keep => told.any(line => line.contains("to keep") and line.contains(row.term))
        == (@fewest_tags() > limit)
    }
  }
}

fn Model.run(self, vocabulary: Vocabulary, limit: conversion.Limit) -> List<Conversion> {
  all_stories = [@draft.story(1)]
  text =
    "id,answer,tag,term\n" + @rows.map(row => "1,{row.verb.word},{row.tag},{row.term}\n").join("")
  by_id = answers.parse(text, vocabulary, all_stories)
  conversion.convert_all(vocabulary, all_stories, limit, by_id)
}

type Replies = List<Reply> where it.size <= 8

test "answers are refused or applied as the model says" (draft: Draft, replies: Replies) {
  vocabulary = example.vocabulary()

  // Each reply goes before the earlier ones. It's left out again if it was refused, since a long
  // list would otherwise seldom be free of mistakes.
  var accepted = Model { draft, rows: [] }
  for reply in replies {
    model = Model { draft, rows: [reply.row(draft)] + accepted.rows }
    _ = model.run(vocabulary, 1) catch csv_rows.Mistake(mistake) {
      expect model.is_mistake(model.rows[mistake.line - 2])
      continue
    }

    expect not model.rows.any(row => model.is_mistake(row))
    accepted = model
  }

  for limit in 1..=accepted.tags().size + 1 {
    conversions = accepted.run(vocabulary, limit)
    accepted.check_export(conversions[0], limit)
    accepted.check_note(notes.write_all(conversions, limit)[0].text, limit)
  }
}
