// The authors' answers to their notes, which are read from CSV.
import csv
import ./csv_rows { Mistake, read_rows }
import ./readings { Reading }
import ./senses { Setting }
import ./spelling
import ./stories { Story }
import ./terms { Hierarchy, Term }
import ./vocabulary { Vocabulary }

// The first line that gives an answer, for the message if it turns out to be a mistake.
pub type Line = Int

// What an author says of one tag. It has no meanings if they dropped it.
pub data TagAnswer { tag: Text, line: Line, meanings: Map<Term, Line> = Map() }

// The answers about one story.
pub data Answers {
  about_tags: Map<Text, TagAnswer> = Map(),  // This is looked up by a tag's key.
  added: Set<Term> = Set(),
  given_up: Map<Term, Line> = Map(),
  kept: Map<Term, Line> = Map(),
}

pub spec fn Answers.is_empty(self) -> Bool {
  @about_tags.is_empty() and @added.is_empty() and @given_up.is_empty() and @kept.is_empty()
}

// Whether each term that these answers can give a story is approved.
pub spec fn Answers.are_approved(self, vocabulary: Vocabulary) -> Bool {
  (every term in @added { vocabulary.approves(term) }) and every _, answer in @about_tags {
    every term, _ in answer.meanings { vocabulary.approves(term) }
  }
}

// Whether a reading has just the answer that was given for its tag and what that comes with, or
// none if none was.
pub spec fn Answers.agree_with(
  self,
  vocabulary: Vocabulary,
  setting: Setting,
  reading: Reading,
) -> Bool {
  answer = @about_tags.get(spelling.key(reading.written)) else return reading.answer is none
  reading.answer is some(terms) and vocabulary.adds_attached(answer.meanings.keys(), setting, terms)
}

pub spec fn Answers.is_given_up(self, hierarchy: Hierarchy, term: Term) -> Bool {
  any broad, _ in @given_up { hierarchy.is_within(term, broad) }
}

table Verb | word: Str | takes_tag: Bool | takes_term: Bool | needs: Str {
  means    | "means"   | true            | true             | "a tag and a term"
  drop     | "drop"    | true            | false            | "a tag, and no term"
  add      | "add"     | false           | true             | "a term, and no tag"
  give_up  | "give up" | false           | true             | "a term, and no tag"
  keep     | "keep"    | false           | true             | "a term, and no tag"
}

data Row { id: Text, answer: Text, tag: Text, term: Text }

Row is csv.Csv

// Returns the answers by their story's id. A mistake that depends on the story's tags isn't found
// until the answers are applied.
pub fn parse(text: Str, vocabulary: Vocabulary, stories: [Story]) -> Map<Text, Answers> {
  claim if succeeds {
    every _, answers in result { answers.are_approved(vocabulary) }
  }

  ids = Set.of(stories.map(story => copy story.id))
  var by_id = Map<Text, Answers>()

  // "1" and "1 " may be different stories.
  for (line, row) in read_rows<Row>(text, trim_cells: false) {
    if not ids.has(row.id) {
      fail Mistake { line, message: "no story has the id \"{row.id}\"" }
    }

    edit answers = by_id.get_or_insert(row.id, Answers {})
    match verb_of(line, row) {
      :means => answers.record_for_tag(line, row.tag, vocabulary.listed_term(line, row.term))
      :drop => answers.record_for_tag(line, row.tag, none)
      :add => answers.added.add(vocabulary.listed_term(line, row.term))
      :give_up => _ = answers.given_up.get_or_insert(vocabulary.listed_term(line, row.term), line)
      :keep => _ = answers.kept.get_or_insert(vocabulary.listed_term(line, row.term), line)
    }
  }

  by_id
}

// Returns the kind of answer that a row gives, if it has just the cells for that.
fn verb_of(line: Line, row: Row) -> Verb {
  word = spelling.key(row.answer)
  verb = Verb.all.first_where(each => each.word == word) else {
    words = Verb.all.map(each => each.word).join(", ")
    fail Mistake { line, message: "\"{row.answer}\" isn't one of the answers: {words}" }
  }

  has_tag = not spelling.is_blank(row.tag)
  has_term = not spelling.is_blank(row.term)
  if has_tag != verb.takes_tag or has_term != verb.takes_term {
    fail Mistake { line, message: "\"{verb.word}\" needs {verb.needs}" }
  }

  verb
}

// Records a meaning of a tag or, if there's none, that it's dropped.
fn Answers.record_for_tag(edit self, line: Line, tag: Str, meaning: Term?) {
  edit answer = @about_tags.get_or_insert(spelling.key(tag), TagAnswer { tag, line })
  if answer.line != line and answer.meanings.is_empty() != (meaning is none) {
    fail Mistake {
      line,
      message: "\"{tag}\" can't have both \"means\" and \"drop\" (see line {answer.line})",
    }
  }

  if meaning is some(term) { _ = answer.meanings.get_or_insert(term, line) }
}

// Returns a story's readings with what `means` and `drop` say of them.
pub fn Answers.apply_to(
  self,
  vocabulary: Vocabulary,
  setting: Setting,
  take tag_readings: List<Reading>,
) -> List<Reading> {
  proved require every reading in tag_readings { reading.answer is none }
  claim if @about_tags.is_empty() { succeeds }
  claim if succeeds {
    result.size == tag_readings.size and every at, reading in result {
      reading.is_read_like(tag_readings[at])
        and @agree_with(vocabulary, setting, reading)
        and reading.is_unused == (tag_readings[at].is_unused and reading.answer is none)
    }
  }

  if @about_tags.is_empty() { return tag_readings }
  keys = Set.of(tag_readings.map(reading => spelling.key(reading.written)))
  for key, answer in @about_tags {
    if not keys.has(key) {
      fail Mistake { line: answer.line, message: "the story has no tag \"{answer.tag}\"" }
    }
  }

  tag_readings.map(reading => @applied_to(vocabulary, setting, reading))
}

fn Answers.applied_to(self, vocabulary: Vocabulary, setting: Setting, reading: Reading) -> Reading {
  proved require reading.answer is none
  claim if succeeds {
    result.is_read_like(reading) and @agree_with(vocabulary, setting, result)
  }

  claim if succeeds {
    result.is_unused == (reading.is_unused and result.answer is none)
  }

  answer = @about_tags.get(spelling.key(reading.written)) else return reading
  reading.answered(vocabulary.with_attached(answer.meanings.keys(), setting)) catch refusal {
    fail match refusal {
      :loses(term) => Mistake {
        line: answer.line,
        message: "\"{answer.tag}\" is read as the {term.kind.name} \"{term.name}\", "
          + "which an answer can't take away",
      }
      :friendship_to(romance) => Mistake {
        line: answer.meanings[romance],
        message: "\"{answer.tag}\" is a friendship, so it can't mean the romance "
          + "\"{romance.name}\". Drop the tag and add the romance instead",
      }
    }
  }
}

// Returns those of a story's terms that are at or below one that's given up.
pub fn Answers.given_up_among(self, hierarchy: Hierarchy, all_terms: [Term]) -> Set<Term> {
  claim if @given_up.is_empty() { succeeds }
  claim if succeeds {
    every term in all_terms { result.has(term) == @is_given_up(hierarchy, term) }
  }

  claim if succeeds {
    every term in result { term.kind is not :warning | :rating }
  }

  if @given_up.is_empty() { return Set() }
  in_reach = Set.of(all_terms.flat_map(term => hierarchy.at_or_above(term)))
  for term, line in @given_up {
    if term.kind.protects_readers() {
      fail Mistake {
        line,
        message: "\"{term.name}\" is a {term.kind.name}, so it can't be given up",
      }
    }

    if not in_reach.has(term) {
      fail Mistake { line, message: "giving up \"{term.name}\" removes nothing from the story" }
    }
  }

  Set.of(all_terms.filter(term => hierarchy.at_or_above(term).any(broad => @given_up.has(broad))))
}

// Returns the kept terms, each of which has to be one of a story's tags or its rating.
pub fn Answers.kept_among(self, tags: [Term], rating: Term?) -> Set<Term> {
  claim succeeds == every term, _ in @kept { tags.has(term) or rating == term }
  claim if succeeds {
    every term: Term { result.has(term) == @kept.has(term) }
  }

  if @kept.is_empty() { return Set() }
  had = Set.of(tags)
  for term, line in @kept {
    if not had.has(term) and rating != term {
      fail Mistake { line, message: "the story has no \"{term.name}\" to keep" }
    }
  }

  Set.of(@kept.keys())
}
