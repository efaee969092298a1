// The archive's approved terms, and which of them are broader than others.

pub type Kind = rating | warning | fandom | romance | friendship | character | theme

pub fn Kind.protects_readers(self) -> Bool { self is :warning | :rating }

pub fn Kind.is_relationship(self) -> Bool { self is :romance | :friendship }

pub fn Kind.names_people(self) -> Bool { self is :character | :romance | :friendship }

// `level` puts the ratings in order, with the mildest lowest. It's 0 for every other kind.
pub data Term { name: Text, kind: Kind, level: Int = 0 }

// Keeps the first of each term, in order.
pub fn distinct(terms: [Term]) -> List<Term> {
  claim every term in terms { result.has(term) }
  claim every term in result { terms.has(term) }

  Set.of(terms).into_list()
}

pub fn highest_rating_in(all_terms: [Term]) -> Term? {
  claim if result is some(rating) { rating.kind is :rating and all_terms.has(rating) }
  claim every term in all_terms {
    term.kind is not :rating or (result is some(rating) and term.level <= rating.level)
  }

  all_terms.filter(term => term.kind is :rating).max_by(term => term.level)
}

// Each term has at most one broader term, and following them never leads in a circle.
pub type Hierarchy { broader: Map<Term, Term> }
  claim every narrow, broad in @broader { narrow.kind == broad.kind }

pub type LinkError = different_kinds | circle

pub fn Hierarchy.new() -> Hierarchy { Hierarchy { broader: Map() } }

// Whether a term is the broader term of some other.
pub spec fn Hierarchy.leads_to(self, term: Term) -> Bool {
  any _, broad in @broader { broad == term }
}

pub fn Hierarchy.link(edit self, narrow: Term, broad: Term) {
  if narrow.kind != broad.kind { fail LinkError.different_kinds }
  if narrow == broad or @above(broad).has(narrow) { fail LinkError.circle }
  @broader[narrow] = broad
}

// The term that's this many links above another, if they go that far.
pub spec fn Hierarchy.ancestor(self, term: Term, links: Int) -> Term? {
  claim if result is some(broad) { broad == term or @leads_to(broad) }

  if links <= 0 { term } else { @broader.get(try @ancestor(term, links - 1)) }
}

pub spec fn Hierarchy.is_broader(self, broad: Term, term: Term) -> Bool {
  any links: Size { links > 0 and @ancestor(term, links) == broad }
}

pub spec fn Hierarchy.is_within(self, term: Term, broad: Term) -> Bool {
  term == broad or @is_broader(broad, term)
}

// Returns every term that's broader than this one, the nearest first.
pub fn Hierarchy.above(self, term: Term) -> List<Term> {
  claim every broad in result { broad.kind == term.kind and @is_broader(broad, term) }
  claim every broad: Term {
    if @is_broader(broad, term) { result.has(broad) }
  }

  claim every at, broad in result { @ancestor(term, at + 1) == broad }
  claim every links: Size {
    if links > result.size { @ancestor(term, links) is none }
  }

  var chain = List<Term>(), current = term
  while @broader.get(current) is some(broad) {
    invariant @ancestor(term, chain.size) == current
    invariant every at, each in chain { @ancestor(term, at + 1) == each }

    chain.push(broad)
    current = broad
  }

  prove every links: Size {
    if links > chain.size { @ancestor(term, links) is none }
  }

  chain
}

pub fn Hierarchy.at_or_above(self, term: Term) -> List<Term> {
  claim every broad: Term { result.has(broad) == @is_within(term, broad) }
  claim every broad in result { broad.kind == term.kind }

  [term] + @above(term)
}
