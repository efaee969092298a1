// Decides whether what a search finds in a tag is a reason to hold this story.
part of reader

// `pair` is the relationship that the tag is written as, or is unknown if there's none.
fn Reader.hints_at_warning(self, tag: Wording, pair: Meaning) -> Bool {
  @vocabulary.warning_search.clues_in(tag).any(clue => match clue {
    :label | :sign => true
    :name(letters) => not @approved_names_of_pair(pair).has(letters)
  })
}

fn Reader.hints_at_rating(self, tag: Wording, pair: Meaning) -> Bool {
  @vocabulary.hints_at_rating(tag.key, @setting, @approved_names_of_pair(pair))
}

// Returns the letters of the approved names that a relationship's members have together. A row can
// make "A/B" a warning's or a rating's name, but that's no hint in a tag such as "platonic A/B".
fn Reader.approved_names_of_pair(self, pair: Meaning) -> List<Text> {
  relationships = @vocabulary.relationships
  members = match pair {
    :approved(terms) => terms.flat_map(term => relationships.members_of(term) else [])
    :unapproved_relationship(_, members) => members
    else => return []
  }

  [Kind.romance, Kind.friendship]
    .filter_map(kind => relationships.find(kind, members))
    .map(term => spelling.letters(spelling.key(term.name)))
}

// Whether a tag names a higher rating than the one that it states: "rated T for now, E later".
fn Reader.goes_above(self, written: Str, stated: Str, terms: [Term]) -> Bool {
  // Where "M" is stated it isn't also "M+", though in the reason it could be either.
  own_letters = [spelling.letters(stated), spelling.unaccented_letters(stated)]
  key = spelling.key_with_signs_apart(written)
  named = @vocabulary.ratings_named(written, @setting, except: own_letters)
    + @vocabulary.ratings_named(spelling.rating_reason(key) else "", @setting)
  named.any(later => {
    not terms.any(term => term.kind is :rating and term.level >= later.level)
  })
}
