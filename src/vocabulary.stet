// The controlled vocabulary, and what a name stands for in it.
import csv
import ./csv_rows { Mistake, read_rows }
import ./rating_search { RatingSearch }
import ./relationships { Relationships }
import ./senses { Senses, Setting }
import ./spelling { Wording }
import ./terms { Hierarchy, Kind, Term, distinct }
import ./warning_search { WarningSearch }

part vocabulary_rows

pub type Vocabulary {
  pub readonly hierarchy: Hierarchy,
  pub readonly relationships: Relationships,
  pub readonly warning_search: WarningSearch,
  pub readonly rating_search: RatingSearch,

  // These are all looked up by a name's key.
  approved: Map<Text, Term> = Map(),
  senses: Map<Text, Senses> = Map(),
  unused_in: Map<Text, Set<Term?>> = Map(),  // The fandoms of `(nothing)` rows, or none for all.

  // Fandoms' names are kept apart, since a fandom is often called after one of its characters.
  fandoms: Map<Text, Term> = Map(),
}
  // Whatever a name, a pair of characters or a narrower term leads to is approved.
  claim every _, by_fandom in @senses {
    every _, sense in by_fandom {
      every term in sense { is_among(@approved, term) }
    }
  }
  claim every _, fandom in @fandoms { is_among(@approved, fandom) and fandom.kind is :fandom }
  claim every term: Term {
    if @relationships.has(term) { is_among(@approved, term) }
  }
  claim every term: Term {
    if @hierarchy.leads_to(term) { is_among(@approved, term) }
  }

  // Each name of a rating can be found by its letters.
  claim every key, by_fandom in @senses {
    every _, sense in by_fandom {
      every term in sense {
        if term.kind is :rating { @rating_search.is_indexed(key) }
      }
    }
  }

spec fn is_among(approved: Map<Text, Term>, term: Term) -> Bool {
  any _, each in approved { each == term }
}

pub spec fn Vocabulary.approves(self, term: Term) -> Bool { is_among(@approved, term) }

// Whether a name stands for a term in one of a story's fandoms, in a broader one, or everywhere.
pub spec fn Vocabulary.lists(self, name: Str, setting: Setting, term: Term) -> Bool {
  @senses.get(name) is some(by_fandom) and setting.lists(by_fandom, term)
}

// Whether this is a name of anything, in any fandom.
pub spec fn Vocabulary.has_name(self, name: Str) -> Bool { @senses.has(name) or @fandoms.has(name) }

// A warning or a rating is *attached* to a relationship if it's listed here for its approved name.
pub spec fn Vocabulary.attaches(self, relationship: Term, setting: Setting, term: Term) -> Bool {
  relationship.kind is :romance | :friendship
    and term.kind is :warning | :rating
    and @lists(spelling.key(relationship.name), setting, term)
}

// Whether `all` has just the given terms, and the warnings and ratings that are attached to those.
pub spec fn Vocabulary.adds_attached(self, given: [Term], setting: Setting, all: [Term]) -> Bool {
  every term: Term {
    all.has(term) == (given.has(term) or any each in given { @attaches(each, setting, term) })
  }
}

// Whether a tag has a `(nothing)` row in one of a story's fandoms, in a broader one, or everywhere.
pub spec fn Vocabulary.lists_as_unused(self, key: Str, setting: Setting) -> Bool {
  @unused_in.get(key) is some(scopes) and any scope in scopes { setting.is_in(scope) }
}

// Whether one of a story's narrowest fandoms takes a name to have this sense.
pub spec fn Vocabulary.gives(
  self,
  name: Str,
  setting: Setting,
  wanted: Kind?,
  sense: List<Term>,
) -> Bool {
  @senses.get(name) is some(by_fandom) and setting.gives(by_fandom, wanted, sense)
}

pub fn Vocabulary.fandom(self, key: Str) -> Term? {
  claim if result is some(fandom) {
    @approves(fandom) and fandom.kind is :fandom and @has_name(key)
  }

  @fandoms.get(key)
}

// Returns the relationship whose approved name this is.
pub fn Vocabulary.relationship(self, key: Str) -> Term? {
  claim if result is some(term) {
    @approves(term)
      and term.kind is :romance | :friendship
      and every setting: Setting { @lists(key, setting, term) }
  }

  everywhere = try @senses.get(key)?.get(none)
  everywhere.first_where(term => term.kind.is_relationship() and @approved.get(key) == term)
}

// Whether a `(nothing)` row applies to a whole tag in a story.
pub fn Vocabulary.means_nothing(self, key: Str, setting: Setting) -> Bool {
  claim result == @lists_as_unused(key, setting)

  @unused_in.get(key) is some(scopes) and setting.is_in_any(scopes)
}

// Returns each different thing that a name could mean in a story, apart from a fandom.
pub fn Vocabulary.candidates(self, key: Str, setting: Setting, wanted: Kind?) -> List<List<Term>> {
  claim result.is_empty() or @has_name(key)
  claim every sense in result {
    every term in sense { @approves(term) and @lists(key, setting, term) }
  }

  claim every term: Term {
    if term.kind is :warning | :rating and @lists(key, setting, term) {
      any sense in result { sense.has(term) }
    }
  }

  claim every sense: List<Term> {
    if @gives(key, setting, wanted, sense) { result.has(sense) }
  }

  setting.candidates(@senses.get(key) else return [], wanted)
}

// Whether the story's fandoms agree that a name stands for a term.
pub fn Vocabulary.agrees_on(self, key: Str, setting: Setting, term: Term) -> Bool {
  claim every sense: List<Term> {
    if result and @gives(key, setting, none, sense) { sense.has(term) }
  }

  @senses.get(key) is some(by_fandom) and setting.agrees_on(by_fandom, term)
}

// Returns these terms, and then the warnings and ratings that are listed in a story for the
// approved names of the relationships among them.
pub fn Vocabulary.with_attached(self, take given: List<Term>, setting: Setting) -> List<Term> {
  claim @adds_attached(given, setting, result)
  claim every term in result { given.has(term) or @approves(term) }

  attached = given.flat_map(term => @attached_to(term, setting))
  if attached.is_empty() { given } else { distinct(given + attached) }
}

fn Vocabulary.attached_to(self, term: Term, setting: Setting) -> List<Term> {
  claim every other: Term { result.has(other) == @attaches(term, setting, other) }
  claim every other in result { @approves(other) }

  if term.kind.is_relationship() { @protective_terms(spelling.key(term.name), setting) } else { [] }
}

// Returns the warnings and ratings that a name could mean in a story.
pub fn Vocabulary.protective_terms(self, key: Str, setting: Setting) -> List<Term> {
  claim every term in result { @approves(term) }
  claim every term: Term {
    result.has(term) == (term.kind is :warning | :rating and @lists(key, setting, term))
  }

  @candidates(key, setting, none)
    .flat_map(sense => { sense.filter(term => term.kind.protects_readers()) })
}

// Returns the ratings that a name could mean in a story.
pub fn Vocabulary.ratings_listed_for(self, key: Str, setting: Setting) -> List<Term> {
  claim every term: Term {
    result.has(term) == (term.kind is :rating and @lists(key, setting, term))
  }

  @candidates(key, setting, :rating).flat_map(sense => sense.filter(term => term.kind is :rating))
}
