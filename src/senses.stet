// Settles what a name means in a story's fandoms.
import ./terms { Hierarchy, Kind, Term }

// The terms that one name stands for in each fandom. Under none is what it means anywhere else.
pub type Senses = Map<Term?, List<Term>>

// Where to look a name up for one story. Each path has one of its fandoms, then the broader
// fandoms, and then none.
pub type Setting { paths: List<List<Term?>> }

pub fn Setting.new(hierarchy: Hierarchy, fandoms: [Term]) -> Setting {
  if fandoms.is_empty() { return Setting { paths: [[none]] } }

  // Listing a fandom beside a narrower one doesn't make the story a crossover.
  implied = Set.of(fandoms.flat_map(fandom => hierarchy.above(fandom)))
  var paths = List<List<Term?>>()
  for fandom in Set.of(fandoms).difference(implied) {
    var path: List<Term?> = [fandom]
    for broader in hierarchy.above(fandom) { path.push(broader) }
    path.push(none)
    paths.push(path)
  }

  Setting { paths }
}

// Returns each different thing that a name could mean here, so it's ambiguous if there are several.
// If a kind is wanted, only the senses that have a term of that kind count.
pub fn Setting.candidates(self, senses: Senses, wanted: Kind?) -> List<List<Term>> {
  claim every sense in result {
    any _, each in senses { each == sense }
  }

  claim if wanted is some(kind) {
    every sense in result {
      any term in sense { term.kind == kind }
    }
  }

  var candidates = List<List<Term>>()
  for path in @paths {
    along_path = path.filter_map(fandom => copy senses.get(fandom))
    fitting = along_path.filter(sense => wanted is none or sense.any(term => term.kind == wanted))
    nearest = fitting.first() else continue
    candidates.push_unique(nearest)

    // A fandom's own meaning hides the broader ones, unless that would hide a warning or a rating.
    for sense in fitting[1..] {
      if sense.any(term => term.kind.protects_readers() and not nearest.has(term)) {
        candidates.push_unique(sense)
      }
    }
  }

  candidates
}
