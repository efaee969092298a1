import ./samples { example }

fn names(terms: [Term]) -> Text { terms.map(term => term.name).join(" + ") }

// Describes how a tag is read in a story of these fandoms.
fn reading_of(tag: Str, fandoms: List<Text> = [], field: Field = :tags, more: Str = "") -> Text {
  var story = Story { id: "1", title: "Title", author: "Ann", fandoms }
  match field {
    :rating => story.rating = tag
    :fandoms => story.fandoms.push(tag)
    :warnings => story.warnings.push(tag)
    :tags => story.tags.push(tag)
  }

  readings = read_story(example.with_synonyms(more).vocabulary(), story)
  reading = readings.last_where(each => each.field == field) else panic("the tag was read")
  match reading.meaning {
    :approved(terms) => names(terms)
    :unknown => "unknown"
    :ambiguous(terms) => "{if reading.is_unclear() { "unclear" } else { "one" }} of {names(terms)}"
    :unapproved_relationship(kind, members) => "no {kind.name} of {names(members)}"
    :unclear_warning => "unclear warning"
    :unclear_rating => "unclear rating"
  }
}

test "a nickname is read by the story's fandom, or a broader one" {
  expect reading_of("sam", ["SPN"]) == "Sam Winchester"
  expect reading_of("sam", ["Discworld"]) == "Sam Vimes"
  expect reading_of("sam", ["Iron Man"]) == "Sam Wilson"
  expect reading_of("Cas", ["Iron Man"]) == "unknown"
  expect reading_of("sam") == "unknown"
  expect reading_of("sam", ["Middle-earth"]) == "unknown"
}

test "in a crossover, a nickname is settled only if the fandoms agree" {
  expect reading_of("Sam", ["SPN", "MCU"]) == "one of Sam Winchester + Sam Wilson"
  expect reading_of("Dean", ["SPN", "MCU"]) == "Dean Winchester"
  expect reading_of("Sam", ["SPN", "Middle-earth"]) == "Sam Winchester"
  expect reading_of("Sam", ["Iron Man", "Captain America"]) == "Sam Wilson"
}

test "the narrowest fandom decides" {
  more = "Boss,Tony Stark,Iron Man\nBoss,Steve Rogers,Marvel Cinematic Universe\n"
  expect reading_of("Boss", ["MCU", "Iron Man"], more: more) == "Tony Stark"
  expect reading_of("Boss", ["MCU"], more: more) == "Steve Rogers"
  expect reading_of("Boss", ["Iron Man", "Cap"], more: more) == "one of Tony Stark + Steve Rogers"
}

test "a name can be both a fandom's and a character's" {
  expect reading_of("Cap", ["MCU"], :fandoms) == "Captain America"
  expect reading_of("Cap", ["MCU"]) == "Steve Rogers"
  expect reading_of("Cap") == "Captain America"
}

test "a tag can stand for several terms" {
  expect reading_of("smut", field: each(Field.all)) == "Explicit + Sexual Content"
  expect reading_of("Fluff and Angst") == "Angst + Fluff"
}

test "a fandom's nickname doesn't hide a warning or a rating" {
  expect reading_of("death", ["Discworld"])
    == "unclear of Death (Discworld) + Major Character Death"
  expect reading_of("death", ["Discworld"], :warnings) == "Major Character Death"

  more = "M,Castiel,Supernatural\n"
  expect reading_of("M", ["SPN"], more: more) == "unclear of Castiel + Mature"
  expect reading_of("M", ["SPN"], :rating, more) == "Mature"
  expect reading_of("M", ["SPN"], :rating, "M,Teen And Up,Supernatural\n") == "unclear rating"
}

test "a warning's name doesn't lose the rating that it has in another fandom, or the reverse" {
  more = "lemon,Explicit,\nlemon,Sexual Content,Supernatural\n"
  expect reading_of("lemon", ["SPN"], :warnings, more) == "unclear warning"
  expect reading_of("tw: lemon", ["SPN"], :tags, more) == "unclear warning"
  expect reading_of("lemon", ["SPN"], :rating, more) == "unclear rating"
  expect reading_of("lemon", ["MCU"], :rating, more) == "Explicit"
}

test "a labeled name that the fandoms disagree on isn't settled by taking its label off" {
  more = "rated M,Mature,\nrated M,Explicit,Supernatural\n"
  expect reading_of("rated M", ["SPN"], :rating, more) == "unclear rating"
  expect reading_of("tw: blood", ["SPN"], more: "tw: blood,Gore,\ntw: blood,Torture,Supernatural\n")
    == "unclear warning"
}

test "a warning is found under its label" {
  tag = each("TW: blood", "cw blood", "blood tw", "blood (cw)", "Trigger warning for blood")
  expect reading_of(tag, field: each(Field.tags, Field.warnings, Field.fandoms)) == "Gore"
}

test "a label that overlaps a warning's name doesn't hide it" {
  expect reading_of("sexual content warning") == "Sexual Content"
}

test "a labeled warning can't become an ordinary tag" {
  expect reading_of(each("tw: spiders", "tw: angst", "spiders cw", "tw:")) == "unclear warning"
  expect reading_of("CW: sad", more: "CW: sad,Angst,\n") == "unclear warning"
  expect reading_of("post-CW", more: "post CW,Captain America,\n") == "Captain America"
}

test "an invented tag that mentions a warning isn't just removed" {
  expect reading_of(each("so much blood!!", "Sexual content later", "gore/torture"))
    == "unclear warning"
  expect reading_of(each("bloodhounds", "sexual tension", "twins", "Gregore")) == "unknown"
}

test "a rating is found under its label" {
  field = each(Field.tags, Field.rating)
  expect reading_of(each("Rated M", "rating:M", "rated M for language"), field: field) == "Mature"
  expect reading_of("rated XXX", field: field) == "unclear rating"
  expect reading_of("rated M for torture", field: field) == "unclear warning"
}

test "a rating's reason may name it again, or a milder one" {
  expect reading_of(each("rated M for mature themes", "rated M for now, T later")) == "Mature"
  expect reading_of("rated T for swearing, I'm sorry") == "Teen And Up"
}

test "a tag that only resembles a rating isn't read as one" {
  tag = each("M/M", "explicit language", "rating won't change", "I'm rating cakes", "grated")
  expect reading_of(tag) == "unknown"
  expect reading_of("[lemon]", ["MCU"], more: "lemon,Explicit,Supernatural\n") == "unknown"
}

test "a romance is found by its members' nicknames, in any order" {
  tag = each("Steve/Bucky", "bucky / cap", "Steve x Bucky", "Bucky×Steve Rogers", "stucky")
  expect reading_of(tag, ["MCU"]) == "Bucky Barnes/Steve Rogers"
  expect reading_of("Steve/Bucky", ["SPN"]) == "unknown"
}

test "a friendship stays one, however it's written" {
  tag = each(
    "Steve & Bucky",
    "steve+bucky",
    "Steve and Bucky",
    "platonic Steve/Bucky",
    "Steve/Bucky (platonic)",
    "Steve x Bucky friendship",
    "BroTP: Stucky",
    "stucky - platonic",
  )

  expect reading_of(tag, ["MCU"]) == "Bucky Barnes & Steve Rogers"
}

test "a platonic nickname is settled as it is without the label" {
  more = "Duo,Castiel/Dean Winchester,Supernatural\n"
    + "Duo,Sam Wilson & Steve Rogers,Marvel Cinematic Universe\n"
    + "Duo,Bucky Barnes/Steve Rogers,Captain America\n"
  expect reading_of("platonic Duo", ["MCU"], more: more) == "Sam Wilson & Steve Rogers"
  expect reading_of("platonic Duo", ["Cap"], more: more) == "Bucky Barnes & Steve Rogers"
  expect reading_of("platonic Duo", ["SPN", "MCU"], more: more)
    == "one of Castiel/Dean Winchester + Sam Wilson & Steve Rogers"
}

test "a relationship isn't swapped for the other kind when only that one is approved" {
  expect reading_of(each("Cas & Dean", "platonic Destiel", "Cas/Dean friendship"), ["SPN"])
    == "no friendship of Castiel + Dean Winchester"
  expect reading_of("Sam/Steve", ["MCU"]) == "no romance of Sam Wilson + Steve Rogers"
}

test "a relationship is never guessed from a part of the tag" {
  expect reading_of("Sam & Dean", ["SPN", "MCU"]) == "one of Sam Winchester + Sam Wilson"
  expect reading_of("Steve/Bucky/Tony", ["MCU"])
    == "no romance of Steve Rogers + Bucky Barnes + Tony Stark"
  tag = each(
    "Steve/Bucky & Sam",
    "Steve/Bucky/Reader",
    "Steve/Bucky but platonic i swear",
    "Steve/",
  )
  expect reading_of(tag, ["MCU"]) == "unknown"
}

test "a slash doesn't make a tag a romance" {
  expect reading_of(each("hurt/comfort", "H/C")) == "Hurt/Comfort"
}

test "the less common ways to flag a warning count too" {
  expect reading_of(each("⚠️ blood", "TWs: blood", "content note blood")) == "Gore"
  expect reading_of(each("⚠️spiders", "CWs spiders", "content note spiders")) == "unclear warning"
  expect reading_of("rated M for spiders (tw)", field: :rating) == "unclear warning"
}
