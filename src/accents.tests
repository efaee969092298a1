// A tag that matches nothing holds its story if only accents keep it from mentioning a warning or a
// higher rating.
import ./conversion
import ./stories { Story }
import ./vocabulary { Vocabulary }

const terms_csv = """
  term,kind,broader,level
  Teen,rating,,1
  Explicit,rating,,2
  Gore,warning,,
  Cinsel Saldırı,warning,,
  Βία,warning,,
  Violación,warning,,
  Café,theme,,
  Goré,character,,
  Ann,character,,
  Ann/Goré,romance,,
  """

// Describes what becomes of a story with one tag.
fn fate(tag: Str, rating: Str = "Teen", synonyms: Str = "Explícito,Explicit,\n") -> Text {
  var vocabulary = Vocabulary.from_terms(terms_csv)
  vocabulary.add_synonyms("tag,term,fandom\n{synonyms}")
  story = Story { id: "1", title: "Title", author: "Ann", rating, tags: [tag] }
  done = conversion.convert(vocabulary, story, 2)
  :exported(given) = done.outcome else return "held"
  "{given.name}: {done.tags.map(term => term.name).join(", ")}"
}

test "capitals or accents don't hide a warning" {
  expect fate(each("CİNSEL SALDIRI", "ΒΙΑ", "violacion", "mencion de violacion")) == "held"
  expect fate("violación") == "Teen: Violación" and fate("βία") == "Teen: Βία"
}

test "accents don't hide a higher rating, and a tag that has no such sign is still removed" {
  expect fate(each("explicito luego", "explicito")) == "held"
  expect fate(each("explicito luego", "explicito"), "Explicit") == "Explicit: "
  expect fate("cafe") == "Teen: "
}

test "accents still tell apart a tag that matches something, and a rating of one letter" {
  expect fate("Goré") == "Teen: Goré" and fate("Goré x Ann") == "Teen: Ann/Goré"
  expect fate("rated Teen for sustos, é isso", synonyms: "E,Explicit,\n") == "Teen: "
}

test "marks on other scripts' letters aren't ignored, and nor are strokes" {
  (listed, written) = each(("бой", "бои"), ("グロ", "クロ"), ("død", "dod"))
  expect fate("{written} later", synonyms: "{listed},{each("Gore", "Explicit")},\n") == "Teen: "
}

// The rest writes each letter of a name in any of its forms.
table Letter | plain: Str | capital: Str | accented: Str | other: Str {
  latin      | "o"        | "Ó"          | "ö"           | "o\u{301}"
  stacked    | "e"        | "E"          | "ệ"           | "ẹ\u{301}"
  cedilla    | "s"        | "Ş"          | "ş"           | "š"
  turkish    | "i"        | "İ"          | "ı"           | "I"
  greek      | "ι"        | "Ι"          | "ί"           | "ΐ"
  polytonic  | "α"        | "Ά"          | "ἄ"           | "α\u{301}"
}

type Form = plain | capital | accented | other

fn Letter.text(self, form: Form) -> Str {
  match form {
    :plain => @plain
    :capital => @capital
    :accented => @accented
    :other => @other
  }
}

data Spelled { letter: Letter, listed: Form, written: Form }

type Letters = List<Spelled> where 2 <= it.size <= 5

test "a name is noticed in any case and with any accents, as a whole word" (letters: Letters) {
  listed = letters.map(each => each.letter.text(each.listed)).join("")
  written = letters.map(each => each.letter.text(each.written)).join("")
  for (term, alone) in [("Gore", "Teen: Gore"), ("Explicit", "Explicit: ")] {
    row = "{listed},{term},\n"
    expect ["held", alone].has(fate(written, synonyms: row))
    for tag in ["much {written} later", "[{written}]", "rated Teen for {written}"] {
      expect fate(tag, synonyms: row) == "held"
    }

    expect fate("x{written} later", synonyms: row) == "Teen: "
  }
}
