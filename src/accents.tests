// A tag that matches nothing holds its story if only accents keep it from mentioning a warning or a
// higher rating.
import ./samples { Archive, tagged }

const terms_csv = """
  term,kind,broader,level
  Teen,rating,,1
  Explicit,rating,,2
  Gore,warning,,
  Cinsel Saldırı,warning,,
  Βία,warning,,
  Violación,warning,,
  Café,theme,,
  Goré,character,,
  Ann,character,,
  Ann/Goré,romance,,
  """

const archive = Archive { terms_csv, limit: 2 }.with_synonyms("T,Teen,\nExplícito,Explicit,\n")

test "capitals or accents don't hide a warning" {
  expect archive.fate(tagged([each("CİNSEL SALDIRI", "ΒΙΑ", "violacion", "mencion de violacion")]))
    == "held: tag_in_question"
  expect archive.fate(tagged(["violación"])) == "Teen: Violación"
  expect archive.fate(tagged(["βία"])) == "Teen: Βία"
}

test "accents don't hide a higher rating, and a tag that has no such sign is still removed" {
  expect archive.fate(tagged([each("explicito luego", "explicito")])) == "held: tag_in_question"
  expect archive.fate(tagged([each("explicito luego", "explicito")], "Explicit")) == "Explicit: "
  expect archive.fate(tagged(["cafe"])) == "Teen: "
}

test "accents still tell apart a tag that matches something, and a rating of one letter" {
  expect archive.fate(tagged(["Goré"])) == "Teen: Goré"
  expect archive.fate(tagged(["Goré x Ann"])) == "Teen: Ann/Goré"
  extended = archive.with_synonyms("E,Explicit,\n")
  expect extended.fate(tagged(["rated Teen for sustos, é isso"])) == "Teen: "
}

test "marks on other scripts' letters aren't ignored, and nor are strokes" {
  (listed, written) = each(("бой", "бои"), ("グロ", "クロ"), ("død", "dod"))
  extended = archive.with_synonyms("{listed},{each("Gore", "Explicit")},\n")
  expect extended.fate(tagged(["{written} later"])) == "Teen: "
}

// The rest writes each letter of a name in any of its forms.
table Letter | plain: Str | capital: Str | accented: Str | other: Str {
  latin      | "o"        | "Ó"          | "ö"           | "o\u{301}"
  stacked    | "e"        | "E"          | "ệ"           | "ẹ\u{301}"
  cedilla    | "s"        | "Ş"          | "ş"           | "š"
  turkish    | "i"        | "İ"          | "ı"           | "I"
  greek      | "ι"        | "Ι"          | "ί"           | "ΐ"
  polytonic  | "α"        | "Ά"          | "ἄ"           | "α\u{301}"
}

type Form = plain | capital | accented | other

fn Letter.text(self, form: Form) -> Str {
  match form {
    :plain => @plain
    :capital => @capital
    :accented => @accented
    :other => @other
  }
}

data Spelled { letter: Letter, listed: Form, written: Form }

type Letters = List<Spelled> where 2 <= it.size <= 5

test "a name is noticed in any case and with any accents, as a whole word" (letters: Letters) {
  listed = letters.map(each => each.letter.text(each.listed)).join("")
  written = letters.map(each => each.letter.text(each.written)).join("")
  for (term, alone) in [("Gore", "Teen: Gore"), ("Explicit", "Explicit: ")] {
    extended = archive.with_synonyms("{listed},{term},\n")
    expect ["held: tag_in_question", alone].has(extended.fate(tagged([written])))
    for tag in ["much {written} later", "[{written}]", "rated Teen for {written}"] {
      expect extended.fate(tagged([tag])) == "held: tag_in_question"
    }

    expect extended.fate(tagged(["x{written} later"])) == "Teen: "
  }
}
