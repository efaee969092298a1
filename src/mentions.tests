// A tag that matches nothing holds its story if it mentions a rating higher than the story's.
import ./conversion
import ./stories { Story }
import ./vocabulary { Vocabulary }

const terms_csv = """
  term,kind,broader,level
  General Audiences,rating,,1
  Teen And Up,rating,,2
  Mature,rating,,3
  Explicit,rating,,4
  Gore,warning,,
  Supernatural,fandom,,
  Supernatural Anime,fandom,Supernatural,
  Discworld,fandom,,
  Fluff,theme,,
  Mature Students,theme,,
  """

const synonyms_csv = """
  tag,term,fandom
  G,General Audiences,
  T,Teen And Up,
  PG-13,Teen And Up,
  M,Mature,
  E,Explicit,
  NC-17,Explicit,
  blood,Gore,
  SPN,Supernatural,
  """

fn vocabulary_with(more_synonyms: Str) -> Vocabulary {
  var vocabulary = Vocabulary.from_terms(terms_csv)
  vocabulary.add_synonyms("{synonyms_csv}\n{more_synonyms}")
  vocabulary
}

// Returns the rating that a story is exported with, or "held".
fn fate(rating: Str, tags: List<Text>, fandoms: List<Text> = ["SPN"], more: Str = "") -> Text {
  story = Story { id: "1", title: "Title", author: "Ann", rating, fandoms, tags }
  match conversion.convert(vocabulary_with(more), story, 5).outcome {
    :exported(given) => given.name
    :held(_) => "held"
  }
}

test "a tag that mentions a higher rating holds the story" {
  expect fate("T", ["Fluff", "NC-17 in later chapters"]) == "held"
  expect fate("G", [each("explicit sex", "teen and up from chapter 3")]) == "held"
  expect fate("T", ["#Mature-Themes"]) == "held"
  expect fate("M", [each("nc17 later!", "PG-13 now and NC-17 later")]) == "held"
  expect fate("T", ["no beta"]) == "Teen And Up"
}

test "a tag that mentions the story's rating, or a milder one, doesn't hold it" {
  expect fate("E", ["NC-17 in later chapters"]) == "Explicit"
  expect fate("M", ["PG-13 at first", "mature themes"]) == "Mature"
}

test "a single letter or a part of a word isn't a mention" {
  expect fate("G", ["M/M", "plan E"]) == "General Audiences"
  expect fate("G", ["premature goodbye", "explicitly requested"]) == "General Audiences"
}

test "a mention is compared with the highest rating that any tag gives" {
  expect fate("T", ["NC-17 in later chapters", "rated E"]) == "Explicit"
  expect fate("T", ["rated M", "NC-17 in later chapters"]) == "held"
}

test "a synonym or an approved name for the whole tag settles a mention" {
  more = "explicit language,Teen And Up,\n"
  expect fate("G", ["explicit language"], more: more) == "Teen And Up"
  expect fate("G", ["mature students"], more: more) == "General Audiences"
  expect fate("G", ["explicit language later"], more: more) == "held"
}

test "a fandom that isn't approved can mention a rating too" {
  expect fate("T", [], ["SPN", "NC-17 fic"]) == "held"
  expect fate("T", [], ["SPN", "Narnia"]) == "Teen And Up"
}
