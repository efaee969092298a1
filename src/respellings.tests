// These tests write a name one way in the vocabulary and another way in a story. However it's
// written, a reader must get the warning or the rating, or else the story must be held.
import ./conversion { Conversion }
import ./samples { Archive, tagged }

table Piece | text: Str {
  non       | "Non"
  con       | "con"
  harm      | "HARM"
  twins     | "Twins"  // It begins as a label does.
  number    | "17"
  accented  | "Viölence"
  cyrillic  | "Кровь"
  chinese   | "流血"
  thai      | "เลือด"
}

table Joint | text: Str {
  nothing   | ""
  space     | " "
  hyphen    | "-"
  unbroken  | "\u{2011}"
  low_line  | "_"
  dot       | "."
  slash     | "/"
  star      | "*"
}

// A piece of a name, with what the vocabulary and the author each put before it.
data Link { piece: Piece, listed: Joint, written: Joint }

type Links = List<Link> where it.size <= 3

data Name { first: Piece, links: Links }

fn Name.listed(self) -> Text {
  "{@first.text}{@links.map(link => "{link.listed.text}{link.piece.text}").join("")}"
}

fn Name.written(self) -> Text {
  "{@first.text}{@links.map(link => "{link.written.text}{link.piece.text}").join("")}"
}

const terms_csv = """
  term,kind,broader,level
  Mild,rating,,1
  Strong,rating,,2
  Gore,warning,,
  """

// Converts a story in a vocabulary that has this name for a term.
fn convert(name: Str, term: Str, tags: List<Text>, rating: Str = "Mild") -> Conversion {
  Archive { terms_csv }.with_synonyms("{name},{term},\n").convert(tagged(tags, rating, []))
}

table WarningForm | before: Str       | after: Str {
  alone           | ""                | ""
  hashtag         | "#"               | ""
  bracketed       | "["               | "]!"
  labeled         | "tw: "            | ""
  label_first     | "#TW"             | ""
  label_last      | "#"               | "CW"
  tw_last         | "#"               | "TW"
  long_label      | "#ContentWarning" | "Ahead"
  sentence        | "there's some "   | ", sorry"
  chinese         | "有"              | "场面"
}

test "a warning is never lost to its spelling" (name: Name) {
  for form in WarningForm.all {
    converted = convert(name.listed(), "Gore", ["{form.before}{name.written()}{form.after}"])
    expect converted.outcome is :held(_) or converted.tags.map(tag => tag.name) == ["Gore"]
  }
}

table RatingForm | before: Str          | after: Str {
  alone          | ""                   | ""
  hashtag        | "#"                  | ""
  bracketed      | "["                  | "]!"
  labeled        | "Rating: "           | ""
  dashed         | "Rating - "          | ""
  aside          | "(rated "            | ")"
  label_first    | "#Rated"             | ""
  label_last     | ""                   | "-rated"
  sentence       | "it's rated '"       | "', sorry"
  promised       | "rating goes up to " | " later"
  mentioned      | "gets "              | " in later chapters"
  chinese        | "有"                 | "场面"
}

test "a rating is never lowered by its spelling" (name: Name) {
  for form in RatingForm.all {
    converted = convert(name.listed(), "Strong", ["{form.before}{name.written()}{form.after}"])
    if converted.outcome is :exported(rating) { expect rating.name == "Strong" }
  }
}

table TwoRatings | before: Str | between: Str     | after: Str {
  for_now        | "rated "    | " for now, "     | " for chapter 5"
  aside          | "Rating: "  | " for now ("     | " later)"
  reason         | "rated "    | " for the most " | " parts"
  either         | "rated "    | "/"              | ""
  rising         | "rating "   | " to "           | ""
}

test "a tag with two ratings never gives the milder one" (name: Name, is_mild_first: Bool) {
  for form in TwoRatings.all {
    names = if is_mild_first { ["Mild", name.written()] } else { [name.written(), "Mild"] }
    written = "{form.before}{names[0]}{form.between}{names[1]}{form.after}"
    for converted in [
      convert(name.listed(), "Strong", [written]),
      convert(name.listed(), "Strong", [], written),
    ] {
      if converted.outcome is :exported(rating) { expect rating.name == "Strong" }
    }
  }
}

// Names with no letter or digit, as the vocabulary lists them and as an author may write them.
table Sign | listed: Str    | written: Str {
  drop     | "🩸"           | "🩸"
  styled   | "☠"            | "☠\u{fe0f}"
  joined   | "❤️\u{200d}🔥" | "❤🔥"
  repeated | "🍋🍋"         | "🍋 🍋"
  marks    | "!!"           | "！！"
  face     | ":("           | ":("
  squared  | "🈲"           | "🈲"  // A key spells these two out as letters.
  circled  | "Ⓜ️"           | "Ⓜ"
}

// Where a name stands in a tag.
table Frame | before: Str {
  anywhere  | ""
  reason    | "rated Mild for now, "
}

// Expects a tag to give the term that a name in it is listed for, or else to hold the story.
fn check_not_lost(listed: Str, written: Str) {
  for frame in Frame.all {
    tags: List<Text> = ["{frame.before}{written}"]
    warned = convert(listed, "Gore", tags)
    expect warned.outcome is :held(_) or warned.tags.map(tag => tag.name) == ["Gore"]
    if convert(listed, "Strong", tags).outcome is :exported(rating) {
      expect rating.name == "Strong"
    }
  }
}

test "a name with no letter or digit is never lost, whatever is around it" (
  sign: Sign,
  before: Text,
  after: Text,
) {
  check_not_lost(sign.listed, "{before}{sign.written}{after}")
}

// What may touch a word without being a part of it.
table Neighbor | text: Str {
  nothing      | ""
  trademark    | "™"
  footnote     | "²"
  numbered     | "①"
  emoji        | "🔥"
  quote        | "'"
  possessive   | "’s "
  apostrophe   | "'d'"
  dots         | "…"
}

test "a name is never lost to what touches it" (name: Name, before: Neighbor, after: Neighbor) {
  check_not_lost(name.listed(), "{before.text}{name.written()}{after.text}")
}

// Words for a rating's name, which a label's own rules could take for something else.
table Word | text: Str {
  mild     | "Mild"
  strong   | "Strong"
  word_for | "for"
  warning  | "gore"
  label    | "rated"
  ordinary | "sex"
}

type Words = List<Word> where it.size <= 3

fn rating_of(converted: Conversion) -> Text {
  if converted.outcome is :exported(rating) { rating.name } else { "held" }
}

test "a label changes nothing of a rating's name, and nor is it lowered by more words" (
  first: Word,
  middle: Words,
  last: Word,
  is_strong: Bool,
  more: Words,
) {
  name = ([first] + middle + [last]).map(word => word.text).join(" ")
  term = if is_strong { "Strong" } else { "Mild" }
  for label in ["rated ", "Rated: ", "Rating: "] {
    exact = "{label}{name}"
    expect rating_of(convert(name, term, [exact])) == rating_of(convert(name, term, [name]))
    expect rating_of(convert(name, term, [], exact)) == rating_of(convert(name, term, [], name))

    longer = "{exact} {more.map(word => word.text).join(" ")}!"
    expect rating_of(convert(name, "Strong", [longer])) != "Mild"
    expect rating_of(convert(name, "Strong", [], longer)) != "Mild"
  }
}
