// Works out which approved terms a story's tags stand for.
import ./fidelity {
  is_all_settled, is_faithful, is_given_as_warning, is_grounded, keeps_labeled_rating,
  loses_nothing,
}
import ./rating_search { RatingName }
import ./readings {
  Field, Meaning, Reading, covers, covers_story, has_right_mention, has_right_stakes, has_row,
  is_kept_as, suits_tag, written_in,
}
import ./senses { Setting }
import ./spelling { Separator, Wording }
import ./stories { Story }
import ./terms { Kind, Term, distinct }
import ./vocabulary { Vocabulary }

part reader_hints

// What a story's tags are read with.
type Reader { vocabulary: read Vocabulary, setting: Setting }

// Returns the approved fandoms among a story's `fandoms`.
pub fn fandoms_of(vocabulary: Vocabulary, story: Story) -> List<Term> {
  claim every fandom in result {
    any written in story.fandoms { vocabulary.fandom(spelling.key(written)) == fandom }
  }

  claim every written in story.fandoms {
    if vocabulary.fandom(spelling.key(written)) is some(fandom) { result.has(fandom) }
  }

  story.fandoms.filter_map(written => vocabulary.fandom(spelling.key(written)))
}

pub fn setting_of(vocabulary: Vocabulary, story: Story) -> Setting {
  claim result.is_for(vocabulary.hierarchy, fandoms_of(vocabulary, story))

  Setting.new(vocabulary.hierarchy, fandoms_of(vocabulary, story))
}

// Returns a reading of the rating and of each tag, apart from blank ones.
pub fn read_story(vocabulary: Vocabulary, story: Story) -> List<Reading> {
  claim covers_story(result, story)
  claim every reading in result {
    written_in(story, reading.field).has(reading.written)
      and is_faithful(
        vocabulary,
        setting_of(vocabulary, story),
        reading.field,
        spelling.key(reading.written),
        reading.meaning,
      )
  }

  claim every reading in result {
    has_right_mention(vocabulary, setting_of(vocabulary, story), reading) and reading.answer is none
  }

  claim every reading in result {
    reading.is_unused == has_row(vocabulary, setting_of(vocabulary, story), reading)
      and has_right_stakes(vocabulary, setting_of(vocabulary, story), reading)
  }

  reader = Reader { vocabulary, setting: setting_of(vocabulary, story) }
  reader.read_field(:rating, [story.rating])
    + reader.read_field(:fandoms, story.fandoms)
    + reader.read_field(:warnings, story.warnings)
    + reader.read_field(:tags, story.tags)
}

fn Reader.read_field(self, field: Field, tags: [Text]) -> List<Reading> {
  claim covers(result, field, tags)
  claim every reading in result {
    reading.field == field
      and tags.has(reading.written)
      and is_faithful(@vocabulary, @setting, field, spelling.key(reading.written), reading.meaning)
  }

  claim every reading in result {
    has_right_mention(@vocabulary, @setting, reading) and reading.answer is none
  }

  claim every reading in result { reading.is_unused == has_row(@vocabulary, @setting, reading) }
  claim every reading in result { has_right_stakes(@vocabulary, @setting, reading) }

  var found = List<Reading>()
  for written in tags {
    if not spelling.is_blank(written) { found.push(@read_tag(field, written)) }
  }

  found
}

fn Reader.read_tag(self, field: Field, written: Str) -> Reading {
  claim result.field == field and result.written == written
  claim is_faithful(@vocabulary, @setting, field, spelling.key(written), result.meaning)
  claim has_right_mention(@vocabulary, @setting, result) and result.answer is none
  claim result.is_unused == has_row(@vocabulary, @setting, result)
  claim has_right_stakes(@vocabulary, @setting, result)

  tag = Wording.new(written)
  meaning = @meaning(field, tag)
  mentioned_rating = if meaning is :unknown { @highest_mentioned(tag) } else { none }
  is_unused = @vocabulary.means_nothing(tag.key, @setting)
  at_stake = if is_unused { @at_stake(tag.key, meaning) } else { [] }
  Reading.new(field, written, meaning, mentioned_rating, is_unused, at_stake)
}

// Returns the warnings and ratings that a tag is read as or, if it's unclear, is a name of.
fn Reader.at_stake(self, key: Str, meaning: Meaning) -> List<Term> {
  proved require is_grounded(@vocabulary, @setting, key, meaning)
  claim fidelity.are_stakes(@vocabulary, @setting, key, meaning, result)
  claim every term in result { term.kind is :warning | :rating }

  if meaning is :approved(terms) { return terms.filter(term => term.kind.protects_readers()) }
  spelling.names_in(key).flat_map(name => @vocabulary.protective_terms(name, @setting))
}

fn Reader.meaning(self, field: Field, tag: Wording) -> Meaning {
  claim is_faithful(@vocabulary, @setting, field, tag.key, result)
  claim suits_tag(field, tag.key, result)

  key = tag.key
  if field is :fandoms and not spelling.is_labeled_warning(key) {
    if @as_fandom(key) is some(fandom) { return fandom }
  }

  meaning = @with_attached(without_romance_if_friends(key, @first_that_fits(field, tag)))
  prove is_grounded(@vocabulary, @setting, key, meaning)
  prove loses_nothing(@vocabulary, @setting, key, meaning)
  prove is_given_as_warning(field, key) or keeps_labeled_rating(@vocabulary, @setting, key, meaning)
  if field is not :fandoms { return meaning }
  protective = only_protective(meaning)
  prove is_grounded(@vocabulary, @setting, key, protective)
  prove loses_nothing(@vocabulary, @setting, key, protective)
  prove is_given_as_warning(field, key)
    or keeps_labeled_rating(@vocabulary, @setting, key, protective)
  protective
}

// Tries each way of reading a tag, in order. What the vocabulary lists for the whole tag comes
// before anything that's read from its parts.
fn Reader.first_that_fits(self, field: Field, tag: Wording) -> Meaning {
  claim is_grounded(@vocabulary, @setting, tag.key, result)
    and loses_nothing(@vocabulary, @setting, tag.key, result)
  claim if field is :rating { is_kept_as(result, :rating) }
  claim if is_given_as_warning(field, tag.key) {
    is_kept_as(result, :warning)
  } else {
    keeps_labeled_rating(@vocabulary, @setting, tag.key, result)
      and (field is :rating or is_all_settled(@vocabulary, @setting, tag.key, result))
  }

  key = tag.key
  whole = match field {
    :rating => @as_listed(key, :rating)
    :warnings => return @as_warning(key)
    :fandoms | :tags if spelling.is_labeled_warning(key) => return @as_warning(key)
    :fandoms | :tags => @as_name(key) else @as_fandom(key)
  }

  if (whole else @as_labeled_rating(key)) is some(meaning) { return meaning }
  if field is :rating { @as_stated_rating(tag) } else { @as_invented(tag) }
}

// The vocabulary refuses a friendship's name for a romance, but a part of the tag may still be one.
fn without_romance_if_friends(key: Str, take meaning: Meaning) -> Meaning {
  claim if meaning is :approved(terms) and spelling.is_friendship(key) {
    result is :approved(kept) and every term: Term {
      kept.has(term) == (terms.has(term) and term.kind is not :romance)
    }
  } else {
    result == meaning
  }

  if meaning is :approved(terms) and spelling.is_friendship(key) {
    return :approved(terms.filter(term => term.kind is not :romance))
  }

  meaning
}

// Adds the warnings and ratings that are attached to a meaning's relationships.
fn Reader.with_attached(self, take meaning: Meaning) -> Meaning {
  claim if meaning is :approved(terms) {
    result is :approved(all_terms)
      and @vocabulary.adds_attached(terms, @setting, all_terms)
      and every term in all_terms { terms.has(term) or @vocabulary.approves(term) }
  } else {
    result == meaning
  }

  claim fidelity.meaning_has_attached(@vocabulary, @setting, result)

  match take meaning {
    :approved(terms) => :approved(@vocabulary.with_attached(terms, @setting))
    other => other
  }
}

// Keeps just what has to do with a warning or a rating, which count wherever they're written.
fn only_protective(meaning: Meaning) -> Meaning {
  claim if is_kept_as(meaning, :warning) { is_kept_as(result, :warning) }
  claim if result is :approved(kept) {
    meaning is :approved(terms)
      and every term in kept { terms.has(term) and term.kind is :warning | :rating }
  }

  match meaning {
    :approved(terms) if terms.any(term => term.kind.protects_readers()) =>
      :approved(terms.filter(term => term.kind.protects_readers()))
    :ambiguous(terms) if terms.any(term => term.kind.protects_readers()) => meaning
    :unclear_warning | :unclear_rating => meaning
    else => :unknown
  }
}

// Reads a name as a warning or as a rating. It returns none only if the name is neither, since one
// that the fandoms disagree on mustn't be settled by trying a part of it.
fn Reader.as_listed(self, name: Str, kind: Kind) -> Meaning? {
  claim if result is some(meaning) { is_kept_as(meaning, kind) and @vocabulary.has_name(name) }
  claim loses_nothing(@vocabulary, @setting, name, result else :unknown)

  if @as_approved_name(name) is some(terms) and terms.any(term => term.kind == kind) {
    return :approved(terms)
  }

  match @vocabulary.candidates(name, @setting, kind) {
    [] => none
    [terms] if terms.any(term => term.kind == kind) => :approved(terms)
    else => if kind is :warning { :unclear_warning } else { :unclear_rating }
  }
}

fn Reader.as_fandom(self, key: Str) -> Meaning? { :approved([try @vocabulary.fandom(key)]) }

fn Reader.as_name(self, key: Str) -> Meaning? {
  claim loses_nothing(@vocabulary, @setting, key, result else :unknown)
  claim if result is some(meaning) {
    is_all_settled(@vocabulary, @setting, key, meaning) and @vocabulary.has_name(key)
  } else {
    every sense: List<Term> { not @vocabulary.gives(key, @setting, none, sense) }
  }

  if @as_approved_name(key) is some(terms) { return :approved(terms) }
  candidates = @vocabulary.candidates(key, @setting, none)
  match candidates {
    [] => none
    [terms] => :approved(terms)
    else => :ambiguous(distinct(candidates.flat_map(terms => terms)))
  }
}

// Reads a relationship's approved name. A fandom's rows add to that, and don't hide it as they do a
// nickname, unless they give the name to other people.
fn Reader.as_approved_name(self, key: Str) -> List<Term>? {
  claim if result is some(terms) {
    (every term in terms {
      @vocabulary.approves(term) and @vocabulary.lists(key, @setting, term)
    }) and loses_nothing(@vocabulary, @setting, key, :approved(terms))
  }

  claim if result is some(terms) { is_all_settled(@vocabulary, @setting, key, :approved(terms)) }

  own = try @vocabulary.relationship(key)
  listed = @vocabulary.candidates(key, @setting, none).flat_map(sense => sense)
  if listed.any(term => term.kind.names_people() and term != own) { return none }
  settled = listed.filter(term => {
    term.kind.protects_readers() or @vocabulary.agrees_on(key, @setting, term)
  })

  spec before = settled
  terms = distinct(settled + [own]).sorted_by(term => term.name[..])
  prove every term in terms { @vocabulary.relationship(key) == term or before.has(term) }
  prove every term in before { terms.has(term) }
  prove every term in listed {
    @vocabulary.approves(term) and @vocabulary.lists(key, @setting, term)
  }

  terms
}

fn Reader.as_warning(self, key: Str) -> Meaning {
  claim is_kept_as(result, :warning)
  claim is_grounded(@vocabulary, @setting, key, result)
    and loses_nothing(@vocabulary, @setting, key, result)

  if @as_listed(key, :warning) is some(meaning) { return meaning }
  for subject in spelling.warning_subjects(key) {
    if @as_listed(subject, :warning) is some(meaning) { return meaning }
  }

  :unclear_warning
}

// Reads all that follows a label, as in "rated M for sex", if that's a rating's name.
fn Reader.as_labeled_rating(self, key: Str) -> Meaning? {
  claim keeps_labeled_rating(@vocabulary, @setting, key, result else :unknown)
  claim if result is some(meaning) {
    is_grounded(@vocabulary, @setting, key, meaning) and is_kept_as(meaning, :rating)
  }

  name = try spelling.after_rating_label(key)
  if @vocabulary.ratings_listed_for(name, @setting).is_empty() { return none }
  @as_listed(name, :rating)
}

// Reads a tag such as "rated M for language" by the name that's before its reason.
fn Reader.as_stated_rating(self, tag: Wording) -> Meaning {
  claim is_kept_as(result, :rating) and is_grounded(@vocabulary, @setting, tag.key, result)

  // Reading "rated M for torture" as only a rating would lose its warning.
  search = @vocabulary.warning_search
  if not search.clues_in(tag).is_empty() or search.is_hidden_by_accents(tag) {
    return :unclear_warning
  }

  name = spelling.stated_rating(tag.key) else return :unclear_rating
  meaning = @as_listed(name, :rating) else return :unclear_rating
  if meaning is :approved(terms) and @goes_above(tag, name, terms) { return :unclear_rating }

  meaning
}

// Reads a tag that the vocabulary doesn't list. A hint of a warning or a rating comes before the
// relationship that the tag is written as.
fn Reader.as_invented(self, tag: Wording) -> Meaning {
  pair = @as_relationship(tag.key) else :unknown
  if @hints_at_warning(tag, pair) { return @as_warning(tag.key) }
  if spelling.stated_rating(tag.key) is not none { return @as_stated_rating(tag) }
  if @hints_at_rating(tag, pair) { return :unclear_rating }
  if pair is not :unknown { return pair }

  // Accents can tell words apart, so this doesn't come before a pair of characters.
  if @vocabulary.warning_search.is_hidden_by_accents(tag) { :unclear_warning } else { :unknown }
}

fn Reader.as_relationship(self, key: Str) -> Meaning? {
  claim if result is some(meaning) { is_grounded(@vocabulary, @setting, key, meaning) }

  is_friendship = spelling.is_friendship(key)
  if @as_joined_names(key, is_friendship) is some(meaning) { return meaning }
  for subject in spelling.friendship_subjects(key) {
    if (@as_platonic(subject) else @as_joined_names(subject, true)) is some(meaning) {
      return meaning
    }
  }

  none
}

// Reads the name in a tag such as "platonic Stucky" as the friendship of that pair.
fn Reader.as_platonic(self, name: Str) -> Meaning? {
  claim if result is some(:approved(terms)) {
    every term in terms {
      @vocabulary.approves(term)
        and (term.kind is :friendship or @vocabulary.lists(name, @setting, term))
    }
  }

  meaning = try @as_name(name)
  (:approved(terms) | :ambiguous(terms)) = meaning else return none
  pair = try terms.first_where(term => term.kind is :romance | :friendship)
  if meaning is :ambiguous(_) or pair.kind is :friendship { return meaning }
  @relationship_of(:friendship, try @vocabulary.relationships.members_of(pair))
}

// Reads a tag such as "Steve/Bucky", if each of its parts is a character's name.
fn Reader.as_joined_names(self, key: Str, is_friendship: Bool) -> Meaning? {
  claim if result is some(:approved(terms)) {
    every term in terms {
      @vocabulary.approves(term)
        and ((term.kind is :friendship
            and (is_friendship or fidelity.joins_friends(@vocabulary, @setting, key)))
          or (term.kind is :romance
            and not is_friendship
            and fidelity.joins_lovers(@vocabulary, @setting, key)))
    }
  }

  for separator in Separator.all {
    parts = key.split_text(separator.text).map(name => @characters_called(name))
    if parts.size < 2 or parts.any(part => part.is_empty()) { continue }
    if parts.first_where(part => part.size > 1) is some(namesakes) { return :ambiguous(namesakes) }
    prove fidelity.joins(@vocabulary, @setting, key, separator.text)
    kind: Kind = if separator.is_romantic and not is_friendship { :romance } else { :friendship }
    return @relationship_of(kind, parts.flat_map(part => part))
  }

  none
}

fn Reader.characters_called(self, name: Str) -> List<Term> {
  claim every term in result {
    term.kind is :character and @vocabulary.lists(name, @setting, term)
  }

  claim every sense: List<Term> {
    if @vocabulary.gives(name, @setting, :character, sense) {
      any term in sense { result.has(term) }
    }
  }

  terms = @vocabulary.candidates(name, @setting, :character).flat_map(sense => sense)
  distinct(terms.filter(term => term.kind is :character))
}

fn Reader.relationship_of(self, kind: Kind, members: [Term]) -> Meaning {
  term = @vocabulary.relationships.find(kind, members)
    else return :unapproved_relationship(kind, members)
  :approved([term])
}
