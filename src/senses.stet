// Settles what a name means in a story's fandoms.
import ./terms { Hierarchy, Kind, Term }

// The terms that one name stands for in each fandom. Under none is what it means anywhere else.
pub type Senses = Map<Term?, List<Term>>

// Whether a story of these fandoms can use the synonyms of `scope`.
spec fn applies_to(hierarchy: Hierarchy, fandoms: [Term], scope: Term?) -> Bool {
  broad = scope else return true
  any fandom in fandoms { hierarchy.is_within(fandom, broad) }
}

// Where to look a name up for one story. Each path has one of its fandoms, then the broader
// fandoms, and then none. `scopes` has all of those once.
pub type Setting { paths: List<List<Term?>>, scopes: List<Term?> }
  claim @scopes.has(none)
  claim every path in @paths {
    every scope in path { @scopes.has(scope) }
  }

spec fn is_path_from(hierarchy: Hierarchy, fandom: Term, path: [Term?]) -> Bool {
  path.has(none) and every links, scope in path { hierarchy.ancestor(fandom, links) == scope }
}

spec fn is_narrowest(hierarchy: Hierarchy, fandoms: [Term], fandom: Term) -> Bool {
  every other in fandoms { not hierarchy.is_broader(fandom, other) }
}

// Whether this has just the scopes of a story of these fandoms, and a path from each narrowest one.
pub spec fn Setting.is_for(self, hierarchy: Hierarchy, fandoms: [Term]) -> Bool {
  (every scope: Term? { @scopes.has(scope) == applies_to(hierarchy, fandoms, scope) })
    and (not fandoms.is_empty() or @paths == [[none]])
    and every fandom in fandoms {
      if is_narrowest(hierarchy, fandoms, fandom) {
        any path in @paths { is_path_from(hierarchy, fandom, path) }
      }
    }
}

spec fn has_sense(senses: Senses, scope: Term?, wanted: Kind?) -> Bool {
  senses.get(scope) is some(sense) and (wanted is none or any term in sense { term.kind == wanted })
}

// Whether the scope at this position is the first along a path that has the name.
spec fn decides(path: [Term?], at: Int, senses: Senses, wanted: Kind?) -> Bool {
  0 <= at < path.size
    and has_sense(senses, path[at], wanted)
    and every nearer in 0..at { not has_sense(senses, path[nearer], wanted) }
}

// Whether one of a story's narrowest fandoms takes a name to have this sense.
pub spec fn Setting.gives(self, senses: Senses, wanted: Kind?, sense: List<Term>) -> Bool {
  any path in @paths {
    any at, scope in path {
      decides(path, at, senses, wanted) and senses.get(scope) == sense
    }
  }
}

pub spec fn Setting.lists(self, senses: Senses, term: Term) -> Bool {
  any scope, sense in senses { @scopes.has(scope) and sense.has(term) }
}

// Whether a synonym for this scope applies here.
pub spec fn Setting.is_in(self, scope: Term?) -> Bool { @scopes.has(scope) }

pub fn Setting.new(hierarchy: Hierarchy, fandoms: [Term]) -> Setting {
  claim result.is_for(hierarchy, fandoms)

  if fandoms.is_empty() { return Setting { paths: [[none]], scopes: [none] } }

  // Listing a fandom beside a narrower one doesn't make the story a crossover.
  implied = implied_by(hierarchy, fandoms)
  narrowest = terms.distinct(fandoms.filter(fandom => not implied.has(fandom)))
  in_reach = narrowest + implied.keys()
  prove every fandom in fandoms { in_reach.has(fandom) }
  prove every broad: Term {
    if implied.has(broad) { in_reach.has(broad) }
  }

  Setting {
    paths: narrowest.map(fandom => path_from(hierarchy, fandom)),
    scopes: then_everywhere(in_reach),
  }
}

// Returns each fandom that's broader than one of these.
fn implied_by(hierarchy: Hierarchy, fandoms: [Term]) -> Set<Term> {
  claim every broad in result {
    any fandom in fandoms { hierarchy.is_broader(broad, fandom) }
  }

  claim every fandom in fandoms {
    every broad: Term {
      if hierarchy.is_broader(broad, fandom) { result.has(broad) }
    }
  }

  Set.of(fandoms.flat_map(fandom => hierarchy.above(fandom)))
}

fn path_from(hierarchy: Hierarchy, fandom: Term) -> List<Term?> {
  claim is_path_from(hierarchy, fandom, result)
  claim every scope in result {
    if scope is some(broad) { hierarchy.is_within(fandom, broad) }
  }

  then_everywhere([fandom] + hierarchy.above(fandom))
}

fn then_everywhere(fandoms: [Term]) -> List<Term?> {
  claim result.size == fandoms.size + 1 and result[fandoms.size] is none
  claim every at, fandom in fandoms { result[at] == fandom }
  claim every scope: Term? {
    result.has(scope) == if scope is some(fandom) { fandoms.has(fandom) } else { true }
  }

  var scopes: List<Term?> = fandoms.map(fandom => some(fandom))
  scopes.push(none)
  scopes
}

pub fn Setting.is_in_any(self, scopes: Set<Term?>) -> Bool {
  claim result == any scope in scopes { @is_in(scope) }

  @scopes.any(scope => scopes.has(scope))
}

// Returns each different thing that a name could mean here, so it's ambiguous if there are several.
// If a kind is wanted, a fandom's meaning is the nearest sense that has a term of that kind.
pub fn Setting.candidates(self, senses: Senses, wanted: Kind?) -> List<List<Term>> {
  claim every sense in result {
    any scope, each in senses { @scopes.has(scope) and each == sense }
  }

  claim every term: Term {
    if term.kind is :warning | :rating and @lists(senses, term) {
      any sense in result { sense.has(term) }
    }
  }

  claim every sense: List<Term> {
    if @gives(senses, wanted, sense) { result.has(sense) }
  }

  var candidates = List<List<Term>>()
  for path in @paths {
    if nearest_sense(path, senses, wanted) is some(sense) { candidates.push_unique(sense) }
  }

  // A fandom's own meaning hides the others, unless that would hide a warning or a rating.
  for scope in @scopes {
    sense = senses.get(scope) else continue
    is_hidden = sense.any(term => {
      term.kind.protects_readers() and not candidates.any(candidate => candidate.has(term))
    })

    if is_hidden { candidates.push(sense) }
  }

  candidates
}

// Whether none of a story's narrowest fandoms takes a name for something other than this term.
pub fn Setting.agrees_on(self, senses: Senses, term: Term) -> Bool {
  claim every sense: List<Term> {
    if result and @gives(senses, none, sense) { sense.has(term) }
  }

  @paths.all(path => nearest_sense(path, senses, none)?.has(term) else true)
}

fn nearest_sense(path: [Term?], senses: Senses, wanted: Kind?) -> List<Term>? {
  claim if result is some(sense) {
    any scope in path { senses.get(scope) == sense }
  }

  claim every at, scope in path {
    if decides(path, at, senses, wanted) { result == senses.get(scope) }
  }

  for scope in path {
    sense = senses.get(scope) else continue
    if wanted is none or sense.any(term => term.kind == wanted) { return sense }
  }

  none
}
