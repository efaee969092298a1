// Says, for the claims, when a tag's meaning is faithful to the vocabulary.
import ./rating_search
import ./readings { Field, Meaning }
import ./senses { Setting }
import ./spelling
import ./terms { Kind, Term }
import ./vocabulary { Vocabulary }

// Whether a meaning has a warning or a rating, or else holds the story.
spec fn keeps_or_holds(meaning: Meaning, term: Term) -> Bool {
  match meaning {
    :approved(terms) | :ambiguous(terms) => terms.has(term)
    :unclear_warning | :unclear_rating => true
    :unknown | :unapproved_relationship(_, _) => false
  }
}

// Whether a meaning loses none of the warnings and ratings that the vocabulary lists for a name.
pub spec fn loses_nothing(
  vocabulary: Vocabulary,
  setting: Setting,
  name: Str,
  meaning: Meaning,
) -> Bool {
  every term: Term {
    if term.kind is :warning | :rating and vocabulary.lists(name, setting, term) {
      keeps_or_holds(meaning, term)
    }
  }
}

// Whether a tag is a label and then a name of this rating, and isn't itself a name of anything.
pub spec fn labels_rating(
  vocabulary: Vocabulary,
  setting: Setting,
  key: Str,
  rating: Term,
) -> Bool {
  rating.kind is :rating
    and spelling.after_rating_label(key) is some(name)
    and vocabulary.lists(name, setting, rating)
    and not vocabulary.has_name(key)
}

pub spec fn keeps_labeled_rating(
  vocabulary: Vocabulary,
  setting: Setting,
  key: Str,
  meaning: Meaning,
) -> Bool {
  every rating: Term {
    if labels_rating(vocabulary, setting, key, rating) { keeps_or_holds(meaning, rating) }
  }
}

// Whether none of a story's narrowest fandoms takes a name for something other than this term.
spec fn is_agreed(
  vocabulary: Vocabulary,
  setting: Setting,
  name: Str,
  wanted: Kind?,
  term: Term,
) -> Bool {
  every sense: List<Term> {
    if vocabulary.gives(name, setting, wanted, sense) { sense.has(term) }
  }
}

// Whether the story's fandoms agree that a name has a term. They needn't agree on a relationship
// whose approved name it is, or on that name's warnings and ratings.
spec fn is_settled(vocabulary: Vocabulary, setting: Setting, name: Str, term: Term) -> Bool {
  is_agreed(vocabulary, setting, name, none, term)
    or (vocabulary.relationship(name) is some(own)
      and (term == own or term.kind is :warning | :rating))
}

pub spec fn is_all_settled(
  vocabulary: Vocabulary,
  setting: Setting,
  name: Str,
  meaning: Meaning,
) -> Bool {
  :approved(terms) = meaning else return true
  every term in terms { is_settled(vocabulary, setting, name, term) }
}

// Whether a name is read only as what the story's fandoms settle, and what that comes with.
pub spec fn is_unguessed(
  vocabulary: Vocabulary,
  setting: Setting,
  name: Str,
  meaning: Meaning,
) -> Bool {
  :approved(terms) = meaning else return true
  every term in terms {
    is_settled(vocabulary, setting, name, term)
      or any other in terms { vocabulary.attaches(other, setting, term) }
  }
}

// Whether the vocabulary lists a term for a tag here, as it's written or without a label.
pub spec fn is_named(vocabulary: Vocabulary, setting: Setting, key: Str, term: Term) -> Bool {
  vocabulary.lists(key, setting, term)
    or (any name in spelling.warning_subjects(key) { vocabulary.lists(name, setting, term) })
    or (any name in spelling.friendship_subjects(key) { vocabulary.lists(name, setting, term) })
    or (spelling.after_rating_label(key) is some(name) and vocabulary.lists(name, setting, term))
    or (spelling.stated_rating(key) is some(name) and vocabulary.lists(name, setting, term))
}

// Whether a tag is listed for a relationship, or is written as one of its kind.
pub spec fn may_name(vocabulary: Vocabulary, setting: Setting, key: Str, term: Term) -> Bool {
  is_named(vocabulary, setting, key, term)
    or (term.kind is :romance and joins_lovers(vocabulary, setting, key))
    or (term.kind is :friendship
      and (spelling.is_friendship(key)
        or not spelling.friendship_subjects(key).is_empty()
        or joins_friends(vocabulary, setting, key)))
}

// Whether the vocabulary lists a term for a tag here, or for a relationship that the tag may name.
pub spec fn is_listed_for(vocabulary: Vocabulary, setting: Setting, key: Str, term: Term) -> Bool {
  is_named(vocabulary, setting, key, term) or any relationship: Term {
    vocabulary.attaches(relationship, setting, term)
      and may_name(vocabulary, setting, key, relationship)
  }
}

// Whether these terms have each warning and rating that their relationships come with.
pub spec fn has_attached(vocabulary: Vocabulary, setting: Setting, terms: [Term]) -> Bool {
  every relationship in terms {
    every term: Term {
      if vocabulary.attaches(relationship, setting, term) { terms.has(term) }
    }
  }
}

pub spec fn meaning_has_attached(
  vocabulary: Vocabulary,
  setting: Setting,
  meaning: Meaning,
) -> Bool {
  :approved(terms) = meaning else return true
  has_attached(vocabulary, setting, terms)
}

// Whether these are the warnings and ratings to look out for when a tag is removed as unused.
pub spec fn are_stakes(
  vocabulary: Vocabulary,
  setting: Setting,
  key: Str,
  meaning: Meaning,
  stakes: [Term],
) -> Bool {
  opaque
  (every term in stakes { is_listed_for(vocabulary, setting, key, term) }) and every term: Term {
    if term.kind is :warning | :rating and not stakes.has(term) {
      if meaning is :approved(terms) {
        not terms.has(term)
      } else {
        not vocabulary.lists(key, setting, term)
      }
    }
  }
}

// Whether a name is listed for a character that the story's fandoms agree on.
pub spec fn is_character(vocabulary: Vocabulary, setting: Setting, name: Str, term: Term) -> Bool {
  term.kind is :character
    and vocabulary.lists(name, setting, term)
    and is_agreed(vocabulary, setting, name, :character, term)
}

// Whether a tag is two or more characters' names, with nothing but this between them.
pub spec fn joins(vocabulary: Vocabulary, setting: Setting, key: Str, separator: Str) -> Bool {
  names = key.split_text(separator)
  names.size >= 2 and every name in names {
    any term: Term { is_character(vocabulary, setting, name, term) }
  }
}

// "A + B" and "A and B" aren't among these. They're spelled out, and not taken from the table of
// separators, so that a slip there can't change the claims too.
pub spec fn joins_lovers(vocabulary: Vocabulary, setting: Setting, key: Str) -> Bool {
  joins(vocabulary, setting, key, " / ")
    or joins(vocabulary, setting, key, " × ")
    or joins(vocabulary, setting, key, " x ")
}

pub spec fn joins_friends(vocabulary: Vocabulary, setting: Setting, key: Str) -> Bool {
  joins(vocabulary, setting, key, " & ")
    or joins(vocabulary, setting, key, " + ")
    or joins(vocabulary, setting, key, " and ")
}

// Whether a tag gives reason to export this romance.
pub spec fn asks_for_romance(
  vocabulary: Vocabulary,
  setting: Setting,
  key: Str,
  romance: Term,
) -> Bool {
  not spelling.is_friendship(key)
    and (is_named(vocabulary, setting, key, romance) or joins_lovers(vocabulary, setting, key))
}

// Whether each term is approved, and isn't taken from the synonyms of some other fandom.
pub spec fn is_grounded(
  vocabulary: Vocabulary,
  setting: Setting,
  key: Str,
  meaning: Meaning,
) -> Bool {
  :approved(terms) = meaning else return true
  every term in terms {
    vocabulary.approves(term)
      and (is_listed_for(vocabulary, setting, key, term)
        or vocabulary.fandom(key) == term
        or may_name(vocabulary, setting, key, term))
  }
}

// Whether a tag has a name that a rating has in the story's fandoms: one of more than one letter or
// digit as whole words, or one with none anywhere.
pub spec fn mentions(vocabulary: Vocabulary, setting: Setting, tag: Str, rating: Term) -> Bool {
  opaque
  rating.kind is :rating and any name: Text {
    vocabulary.lists(name, setting, rating)
      and (rating_search.has_as_words(tag, name) or vocabulary.rating_search.has_as_sign(tag, name))
  }
}

// Whether this is the highest rating that a tag mentions, or is none and it mentions none.
pub spec fn is_highest_mentioned(
  vocabulary: Vocabulary,
  setting: Setting,
  tag: Str,
  highest: Term?,
) -> Bool {
  (if highest is some(rating) { mentions(vocabulary, setting, tag, rating) } else { true })
    and every other: Term {
      if mentions(vocabulary, setting, tag, other) {
        highest is some(rating) and other.level <= rating.level
      }
    }
}

// Whether a tag is one of a story's `fandoms`, and is an approved one.
pub spec fn is_fandom(vocabulary: Vocabulary, field: Field, key: Str) -> Bool {
  field is :fandoms and vocabulary.fandom(key) is not none
}

pub spec fn is_given_as_warning(field: Field, key: Str) -> Bool {
  field is :warnings or (field is not :rating and spelling.is_labeled_warning(key))
}

// What holds of every tag's meaning.
pub spec fn is_faithful(
  vocabulary: Vocabulary,
  setting: Setting,
  field: Field,
  key: Str,
  meaning: Meaning,
) -> Bool {
  opaque
  is_grounded(vocabulary, setting, key, meaning)
    and meaning_has_attached(vocabulary, setting, meaning)
    and (is_fandom(vocabulary, field, key) or loses_nothing(vocabulary, setting, key, meaning))
    and (is_given_as_warning(field, key) or keeps_labeled_rating(vocabulary, setting, key, meaning))
    and (field is not :tags
      or spelling.is_labeled_warning(key)
      or is_unguessed(vocabulary, setting, key, meaning))
}
