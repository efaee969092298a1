// Works out which approved terms a story's tags stand for.
import ./spelling
import ./stories { Story }
import ./terms { Kind, Term }
import ./vocabulary { Vocabulary }

// The part of a story in which a tag was written.
pub type Field = rating | fandoms | warnings | tags

pub type Meaning =
  | approved(List<Term>)
  | unknown
  | unclear_warning  // It is or may be a warning, but no approved one can be chosen.
  | unclear_rating

pub data Reading { field: Field, written: Text, meaning: Meaning }

pub fn Reading.terms(self) -> List<Term> {
  if @meaning is :approved(terms) { terms } else { [] }
}

pub fn Reading.has_kind(self, kind: Kind) -> Bool { @terms().any(term => term.kind == kind) }

// Whether removing the tag could lose a warning or lower the rating.
pub fn Reading.is_unclear(self) -> Bool { @meaning is :unclear_warning | :unclear_rating }

// Returns a reading of the rating and of each tag, apart from blank ones.
pub fn read_story(vocabulary: Vocabulary, story: Story) -> List<Reading> {
  read_field(vocabulary, :rating, [story.rating])
    + read_field(vocabulary, :fandoms, story.fandoms)
    + read_field(vocabulary, :warnings, story.warnings)
    + read_field(vocabulary, :tags, story.tags)
}

fn read_field(vocabulary: Vocabulary, field: Field, tags: [Text]) -> List<Reading> {
  tags
    .filter(tag => not spelling.is_blank(tag))
    .map(written => Reading { field, written, meaning: meaning_of(vocabulary, field, written) })
}

fn meaning_of(vocabulary: Vocabulary, field: Field, written: Str) -> Meaning {
  found = vocabulary.find(spelling.key(written))
  if field is :rating and found?.kind != Kind.rating { return :unclear_rating }
  if field is :warnings and found?.kind != Kind.warning { return :unclear_warning }
  if found is some(term) { :approved([term]) } else { :unknown }
}
