// What one of a story's tags is read as, and what an answer or a `(nothing)` row may make of that.
import ./fidelity
import ./senses { Setting }
import ./spelling
import ./stories { Story }
import ./terms { Kind, Term }
import ./vocabulary { Vocabulary }

// The part of a story in which a tag was written.
pub type Field = rating | fandoms | warnings | tags

pub type Meaning =
  | approved(List<Term>)
  | unknown
  | ambiguous(List<Term>)
  | unapproved_relationship(kind: Kind, members: List<Term>)
  | unclear_warning  // It is or may be a warning, but no approved one can be chosen.
  | unclear_rating

pub type Reading {
  pub readonly field: Field,
  pub readonly written: Text,
  pub readonly meaning: Meaning,  // How it's read without answers or `(nothing)` rows.

  // The highest rating that the tag mentions, if it matches nothing.
  pub readonly mentioned_rating: Term?,

  // What the author says that the tag means instead. It's empty if they dropped the tag.
  pub readonly answer: List<Term>? = none,

  // Whether a `(nothing)` row removes the tag.
  pub readonly is_unused: Bool,

  // The approved warnings and ratings that the tag does or may stand for, if it has such a row.
  pub readonly at_stake: List<Term>,
}
  // What an author gave as a warning or as the rating is read as one, or else as unclear.
  claim if @field is :warnings { is_kept_as(@meaning, :warning) }
  claim if @field is not :rating and spelling.is_labeled_warning(spelling.key(@written)) {
    is_kept_as(@meaning, :warning)
  }
  claim if @field is :rating { is_kept_as(@meaning, :rating) }

  // What an author gave as a fandom never becomes a character, a relationship or a theme.
  claim if @field is :fandoms { suits_fandoms(@meaning) }

  // What's written as a friendship is never read as a romance.
  claim if spelling.is_friendship(spelling.key(@written)) { not stands_for(@meaning, :romance) }

  // An author's answer comes before a `(nothing)` row.
  claim @answer is none or not @is_unused

  // If a row removes a tag, each warning and rating that it's read as is at stake.
  claim every term in @at_stake { term.kind is :warning | :rating }
  claim if @is_unused and @meaning is :approved(terms) {
    every term in terms { term.kind is not :warning | :rating or @at_stake.has(term) }
  }

  // No answer takes a warning or a rating from a tag, or makes a friendship a romance.
  claim if @answer is some(answer) and @meaning is :approved(terms) {
    every term in terms { term.kind is not :warning | :rating or answer.has(term) }
  }
  claim if @answer is some(answer) and is_friendship_tag(@written, @meaning) {
    every term in answer { term.kind is not :romance }
  }

pub spec fn is_friendship_tag(written: Str, meaning: Meaning) -> Bool {
  spelling.is_friendship(spelling.key(written))
    or stands_for(meaning, :friendship)
    or meaning is :unapproved_relationship(:friendship, _)
}

// Whether two readings differ at most in their answers, and in whether a row removes them.
pub spec fn Reading.is_read_like(self, other: Reading) -> Bool {
  @field == other.field
    and @written == other.written
    and @meaning == other.meaning
    and @mentioned_rating == other.mentioned_rating
    and @at_stake == other.at_stake
}

// Whether a tag stands for a term after any answer, so long as no `(nothing)` row removes it.
pub spec fn Reading.may_give(self, term: Term) -> Bool {
  if @answer is some(answer) { return answer.has(term) }
  @meaning is :approved(terms) and terms.has(term)
}

pub spec fn stands_for(meaning: Meaning, kind: Kind) -> Bool {
  meaning is :approved(terms) and any term in terms { term.kind == kind }
}

pub spec fn is_kept_as(meaning: Meaning, kind: Kind) -> Bool {
  stands_for(meaning, kind) or meaning is :unclear_warning | :unclear_rating
}

pub spec fn suits_fandoms(meaning: Meaning) -> Bool {
  :approved(terms) = meaning else return true
  every term in terms { term.kind is :fandom | :warning | :rating }
}

// Whether a meaning keeps a Reading's rules on where and how its tag was written.
pub spec fn suits_tag(field: Field, key: Str, meaning: Meaning) -> Bool {
  (field is not :rating or is_kept_as(meaning, :rating))
    and (not fidelity.is_given_as_warning(field, key) or is_kept_as(meaning, :warning))
    and (field is not :fandoms or suits_fandoms(meaning))
    and not (spelling.is_friendship(key) and stands_for(meaning, :romance))
}

pub spec fn written_in(story: Story, field: Field) -> [Text] {
  match field {
    :rating => [story.rating]
    :fandoms => story.fandoms
    :warnings => story.warnings
    :tags => story.tags
  }
}

// Whether a reading's `mentioned_rating` is right.
pub spec fn has_right_mention(vocabulary: Vocabulary, setting: Setting, reading: Reading) -> Bool {
  if reading.meaning is not :unknown { return reading.mentioned_rating is none }
  fidelity.is_highest_mentioned(vocabulary, setting, reading.written, reading.mentioned_rating)
}

// Whether a `(nothing)` row applies to a tag, and its author hasn't answered for it.
pub spec fn has_row(vocabulary: Vocabulary, setting: Setting, reading: Reading) -> Bool {
  reading.answer is none and vocabulary.lists_as_unused(spelling.key(reading.written), setting)
}

pub spec fn has_right_stakes(vocabulary: Vocabulary, setting: Setting, reading: Reading) -> Bool {
  key = spelling.key(reading.written)
  not vocabulary.lists_as_unused(key, setting)
    or fidelity.are_stakes(vocabulary, setting, key, reading.meaning, reading.at_stake)
}

// Whether each of a field's tags has a reading, unless it's blank.
pub spec fn covers(readings: [Reading], field: Field, tags: [Text]) -> Bool {
  every tag in tags {
    spelling.is_blank(tag)
      or any reading in readings { reading.field == field and reading.written == tag }
  }
}

pub spec fn covers_story(readings: [Reading], story: Story) -> Bool {
  covers(readings, :rating, [story.rating])
    and covers(readings, :fandoms, story.fandoms)
    and covers(readings, :warnings, story.warnings)
    and covers(readings, :tags, story.tags)
}

pub fn Reading.new(
  field: Field,
  written: Str,
  take meaning: Meaning,
  take mentioned_rating: Term?,
  is_unused: Bool,
  take at_stake: List<Term>,
) -> Reading {
  proved require suits_tag(field, spelling.key(written), meaning)
  proved require every term in at_stake { term.kind is :warning | :rating }
  proved require if is_unused and meaning is :approved(terms) {
    every term in terms { term.kind is not :warning | :rating or at_stake.has(term) }
  }

  Reading { field, written, meaning, mentioned_rating, is_unused, at_stake }
}

pub fn Reading.terms(self) -> List<Term> {
  claim if @answer is some(terms) { result == terms }
  claim if @answer is none {
    if @is_unused { result.is_empty() } else { result == @own_terms() }
  }

  claim every term: Term { result.has(term) == (not @is_unused and @may_give(term)) }

  if @is_unused { [] } else { @answer else @own_terms() }
}

// Returns the terms that the tag stands for without answers or `(nothing)` rows.
pub fn Reading.own_terms(self) -> List<Term> {
  claim if @meaning is :approved(terms) { result == terms } else { result.is_empty() }

  if @meaning is :approved(terms) { terms } else { [] }
}

// Returns the reading that the tag would have with no `(nothing)` row.
pub fn Reading.restored(self) -> Reading { Reading { ..self, is_unused: false } }

// Why a tag can't mean what its author says.
pub type Refusal = loses(Term) | friendship_to(romance: Term)

pub fn Reading.answered(self, answer: [Term]) -> Reading {
  claim if succeeds {
    result.is_read_like(self) and result.answer is some(terms) and terms == answer
  }

  for term in @own_terms() {
    if term.kind.protects_readers() and not answer.has(term) { fail Refusal.loses(term) }
  }

  if answer.first_where(term => term.kind is :romance) is some(romance) and @is_friendship() {
    fail Refusal.friendship_to(romance)
  }

  Reading { ..self, answer, is_unused: false }
}

// Whether the tag is written or read as a friendship, even if it's unclear whose.
fn Reading.is_friendship(self) -> Bool {
  key = spelling.key(@written)
  spelling.is_friendship(key) or match @meaning {
    :approved(terms) => terms.any(term => term.kind is :friendship)
    :unapproved_relationship(kind, _) => kind is :friendship
    :ambiguous(candidates) => candidates.all(term => term.kind is :friendship)
      or (candidates.all(term => term.kind is :character)
        and spelling.has_friendship_separator(key))
    :unknown | :unclear_warning | :unclear_rating => false
  }
}

// Whether removing the tag could lose a warning or lower the rating.
pub fn Reading.is_unclear(self) -> Bool {
  match @meaning {
    :unclear_warning | :unclear_rating => true
    :ambiguous(candidates) => candidates.any(term => term.kind.protects_readers())
    :approved(_) | :unknown | :unapproved_relationship(_, _) => false
  }
}

// Returns the rating that the tag mentions, if the story has a rating and that one is milder.
pub fn Reading.higher_rating(self, story_rating: Term?) -> Term? {
  mentioned = try @mentioned_rating
  rating = try story_rating
  if mentioned.level > rating.level { mentioned } else { none }
}

pub fn Reading.holds_story(self, story_rating: Term?) -> Bool {
  @answer is none and not @is_unused and (@is_unclear() or @higher_rating(story_rating) is not none)
}

pub fn terms_in(tag_readings: [Reading]) -> List<Term> {
  claim every reading in tag_readings {
    every term in reading.terms() { result.has(term) }
  }

  claim every term in result {
    any reading in tag_readings { reading.terms().has(term) }
  }

  tag_readings.flat_map(reading => reading.terms())
}
