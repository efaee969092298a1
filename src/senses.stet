// Settles what a name means in a story's fandoms.
import ./terms { Hierarchy, Kind, Term }

// The terms that one name stands for in each fandom. Under none is what it means anywhere else.
pub type Senses = Map<Term?, List<Term>>

// Where to look a name up for one story. Each path has one of its fandoms, then the broader
// fandoms, and then none. `scopes` has all of those once.
pub type Setting { paths: List<List<Term?>>, scopes: List<Term?> }

pub fn Setting.new(hierarchy: Hierarchy, fandoms: [Term]) -> Setting {
  if fandoms.is_empty() { return Setting { paths: [[none]], scopes: [none] } }

  // Listing a fandom beside a narrower one doesn't make the story a crossover.
  implied = Set.of(fandoms.flat_map(fandom => hierarchy.above(fandom)))
  narrowest = Set.of(fandoms).difference(implied).into_list()
  Setting {
    paths: narrowest.map(fandom => then_everywhere([fandom] + hierarchy.above(fandom))),
    scopes: then_everywhere(narrowest + implied.into_list()),
  }
}

fn then_everywhere(fandoms: [Term]) -> List<Term?> {
  var scopes: List<Term?> = fandoms.map(fandom => some(fandom))
  scopes.push(none)
  scopes
}

// Returns each different thing that a name could mean here, so it's ambiguous if there are several.
// If a kind is wanted, a fandom's meaning is the nearest sense that has a term of that kind.
pub fn Setting.candidates(self, senses: Senses, wanted: Kind?) -> List<List<Term>> {
  claim every sense in result {
    any _, each in senses { each == sense }
  }

  var candidates = List<List<Term>>()
  for path in @paths {
    if nearest_sense(path, senses, wanted) is some(sense) { candidates.push_unique(sense) }
  }

  // A fandom's own meaning hides the others, unless that would hide a warning or a rating.
  for scope in @scopes {
    sense = senses.get(scope) else continue
    is_hidden = sense.any(term => {
      term.kind.protects_readers() and not candidates.any(candidate => candidate.has(term))
    })

    if is_hidden { candidates.push(sense) }
  }

  candidates
}

fn nearest_sense(path: [Term?], senses: Senses, wanted: Kind?) -> List<Term>? {
  for scope in path {
    sense = senses.get(scope) else continue
    if wanted is none or sense.any(term => term.kind == wanted) { return sense }
  }

  none
}
