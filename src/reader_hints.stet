// Decides whether what a search finds in a tag is a reason to hold this story.
part of reader

// `pair` is the relationship that the tag is written as, or is unknown if there's none.
fn Reader.hints_at_warning(self, tag: Wording, pair: Meaning) -> Bool {
  @vocabulary.warning_search.clues_in(tag).any(clue => match clue {
    :label | :sign => true
    :name(letters) => not @approved_names_of_pair(pair).has(letters)
  })
}

// Whether a tag may give the story's rating. It isn't enough to mention one.
fn Reader.hints_at_rating(self, tag: Wording, pair: Meaning) -> Bool {
  search = @vocabulary.rating_search
  names = search.respellings(tag).filter(name => not @approved_names_of_pair(pair).has(name.form))
    + search.beside_rating_word(tag)
  not @look_up(names).is_empty()
}

// Returns the letters of the approved names that a relationship's members have together. A row can
// make "A/B" a warning's or a rating's name, but that's no hint in a tag such as "platonic A/B".
fn Reader.approved_names_of_pair(self, pair: Meaning) -> List<Text> {
  relationships = @vocabulary.relationships
  members = match pair {
    :approved(terms) => terms.flat_map(term => relationships.members_of(term) else [])
    :unapproved_relationship(_, members) => members
    else => return []
  }

  [Kind.romance, Kind.friendship]
    .filter_map(kind => relationships.find(kind, members))
    .map(term => spelling.letters(spelling.key(term.name)))
}

// Whether a tag names a higher rating than the one that it states: "rated T for now, E later".
fn Reader.goes_above(self, tag: Wording, stated: Str, terms: [Term]) -> Bool {
  // Where "M" is stated it isn't also "M+", though in the reason it could be either.
  own_letters = [spelling.letters(stated), spelling.unaccented_letters(stated)]
  key = tag.key_with_signs_apart()
  search = @vocabulary.rating_search
  names = search.mentions_and_initials(tag).filter(name => not own_letters.has(name.form))
    + search.mentions_and_initials(Wording.new(spelling.rating_reason(key) else ""))
  @look_up(names).any(later => {
    not terms.any(term => term.kind is :rating and term.level >= later.level)
  })
}

// Returns the highest rating that a tag mentions.
fn Reader.highest_mentioned(self, tag: Wording) -> Term? {
  claim fidelity.is_highest_mentioned(@vocabulary, @setting, tag.written, result)

  ratings = @look_up(@vocabulary.rating_search.mentions(tag))
  prove every rating: Term {
    if fidelity.mentions(@vocabulary, @setting, tag.written, rating) { ratings.has(rating) }
  }

  ratings.max_by(rating => rating.level)
}

// Returns the ratings that these names stand for in the story's fandoms.
fn Reader.look_up(self, names: [RatingName]) -> List<Term> {
  claim every term: Term {
    result.has(term)
      == (term.kind is :rating
        and any name in names { @vocabulary.lists(name.key, @setting, term) })
  }

  names.flat_map(name => @vocabulary.ratings_listed_for(name.key, @setting))
}
