// A tag that matches nothing holds its story if only accents keep it from mentioning a warning or a
// higher rating.
import ./conversion
import ./stories { Story }
import ./vocabulary { Vocabulary }

const terms_csv = """
  term,kind,broader,level
  Teen,rating,,1
  Explicit,rating,,2
  Gore,warning,,
  Cinsel Saldırı,warning,,
  Βία,warning,,
  Violación,warning,,
  Café,theme,,
  Goré,character,,
  Ann,character,,
  Ann/Goré,romance,,
  """

// Describes what becomes of a story with one tag.
fn fate(tag: Str, rating: Str = "Teen", synonyms: Str = "Explícito,Explicit,\n") -> Text {
  var vocabulary = Vocabulary.from_terms(terms_csv)
  vocabulary.add_synonyms("tag,term,fandom\n{synonyms}")
  story = Story { id: "1", title: "Title", author: "Ann", rating, tags: [tag] }
  done = conversion.convert(vocabulary, story, 2)
  :exported(given) = done.outcome else return "held"
  "{given.name}: {done.tags.map(term => term.name).join(", ")}"
}

test "capitals or accents don't hide a warning" {
  expect fate(each("CİNSEL SALDIRI", "ΒΙΑ", "violacion", "mencion de violacion")) == "held"
  expect fate("violación") == "Teen: Violación" and fate("βία") == "Teen: Βία"
}

test "accents don't hide a higher rating, and a tag that has no such sign is still removed" {
  expect fate(each("explicito luego", "explicito")) == "held"
  expect fate(each("explicito luego", "explicito"), "Explicit") == "Explicit: "
  expect fate("cafe") == "Teen: "
}
