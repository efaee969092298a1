// A tag that matches nothing holds its story if it mentions a rating higher than the story's.
import ./conversion
import ./notes
import ./stories { Story }
import ./vocabulary { Vocabulary }

const terms_csv = """
  term,kind,broader,level
  General Audiences,rating,,1
  Teen And Up,rating,,2
  Mature,rating,,3
  Explicit,rating,,4
  Gore,warning,,
  Supernatural,fandom,,
  Supernatural Anime,fandom,Supernatural,
  Discworld,fandom,,
  Fluff,theme,,
  Mature Students,theme,,
  """

const synonyms_csv = """
  tag,term,fandom
  G,General Audiences,
  T,Teen And Up,
  PG-13,Teen And Up,
  M,Mature,
  E,Explicit,
  NC-17,Explicit,
  blood,Gore,
  SPN,Supernatural,
  """

fn vocabulary_with(more_synonyms: Str) -> Vocabulary {
  var vocabulary = Vocabulary.from_terms(terms_csv)
  vocabulary.add_synonyms("{synonyms_csv}\n{more_synonyms}")
  vocabulary
}

// Returns the rating that a story is exported with, or "held".
fn fate(rating: Str, tags: List<Text>, fandoms: List<Text> = ["SPN"], more: Str = "") -> Text {
  story = Story { id: "1", title: "Title", author: "Ann", rating, fandoms, tags }
  match conversion.convert(vocabulary_with(more), story, 5).outcome {
    :exported(given) => given.name
    :held(_) => "held"
  }
}

test "a tag that mentions a higher rating holds the story" {
  expect fate("T", ["Fluff", "NC-17 in later chapters"]) == "held"
  expect fate("G", [each("explicit sex", "teen and up from chapter 3")]) == "held"
  expect fate("T", ["#Mature-Themes"]) == "held"
  expect fate("M", [each("nc17 later!", "PG-13 now and NC-17 later")]) == "held"
  expect fate("T", ["no beta"]) == "Teen And Up"
}

test "a tag that mentions the story's rating, or a milder one, doesn't hold it" {
  expect fate("E", ["NC-17 in later chapters"]) == "Explicit"
  expect fate("M", ["PG-13 at first", "mature themes"]) == "Mature"
}

test "a single letter or a part of a word isn't a mention" {
  expect fate("G", ["M/M", "plan E"]) == "General Audiences"
  expect fate("G", ["premature goodbye", "explicitly requested"]) == "General Audiences"
}

test "a mention is compared with the highest rating that any tag gives" {
  expect fate("T", ["NC-17 in later chapters", "rated E"]) == "Explicit"
  expect fate("T", ["rated M", "NC-17 in later chapters"]) == "held"
}

test "a synonym or an approved name for the whole tag settles a mention" {
  more = "explicit language,Teen And Up,\n"
  expect fate("G", ["explicit language"], more: more) == "Teen And Up"
  expect fate("G", ["mature students"], more: more) == "General Audiences"
  expect fate("G", ["explicit language later"], more: more) == "held"
}

test "a fandom that isn't approved can mention a rating too" {
  expect fate("T", [], ["SPN", "NC-17 fic"]) == "held"
  expect fate("T", [], ["SPN", "Narnia"]) == "Teen And Up"
  expect fate("T", [], ["SPN", "Mature Students"]) == "held"
}

test "a tag that's removed for another reason isn't searched for a mention" {
  more = "mature one,Fluff,Supernatural\nmature one,Mature Students,Discworld\n"
  expect fate("G", ["mature one"], ["SPN", "Discworld"], more) == "General Audiences"
}

const emoji = "🩸,Gore,\n🔞,Explicit,\n"

test "a name with no letter or digit is mentioned wherever it's in a tag" {
  tag = each("lots of 🩸", "[🔞]", "🔞 later", "rated T for now, 🔞 later")
  expect fate("T", [tag], more: emoji) == "held"
  expect fate("E", [each("🔞 later", "[🔞]")], more: emoji) == "Explicit"
  expect fate("T", [each("🩸", "lots of 🌸")], more: emoji) == "Teen And Up"
  expect fate("T", [], ["SPN", each("🩸 fic", "🔞 fic")], emoji) == "held"
  expect fate("T", ["🍋 later"], more: "🍋,Explicit,Discworld\n") == "Teen And Up"
}

test "a sign or an apostrophe after a name doesn't hide it" {
  expect fate("T", [each("Gore™", "rated T for now, NC-17's coming")]) == "held"
  expect fate("T", [each("spiders TW™", "rated T for now, E's coming")]) == "held"
  expect fate("G", ["rated G for T'Challa's jokes"]) == "General Audiences"
  expect fate("T", ["rated T for safety, I'm paranoid"]) == "Teen And Up"
}

test "CN: is a warning's label" {
  expect fate("T", ["CN: spiders"]) == "held"
  expect fate("T", [each("CN: blood", "CN Tower")]) == "Teen And Up"
}

const names_with_for = "M for sex,Explicit,\nE for Everyone,General Audiences,\n"

test "a label and a rating's name are read as that name is" {
  tag = each("M for sex", "Rating: M for sex", "rated M for sex")
  expect fate(tag, ["explicit language"], more: names_with_for) == "Explicit"
  expect fate("T", [tag, "explicit language"], more: names_with_for) == "Explicit"
  expect fate("G", ["rated E for Everyone"], more: names_with_for) == "General Audiences"
  expect fate("G", ["rated E for Everyone", "mature themes"], more: names_with_for) == "held"
}

test "otherwise a higher rating's name anywhere after the label holds the story" {
  expect fate("T", ["rated M for sex and language"], more: names_with_for) == "held"
  expect fate("T", ["rated M for language"], more: names_with_for) == "Mature"
  expect fate("T", ["rated M for language", "explicit language"], more: names_with_for) == "held"
}

test "a stated rating isn't taken for a higher one with the same letters" {
  more = "M+,Explicit,\n16,Mature,\n16+,Explicit,\n16 for sex,Explicit,\n"
  expect fate("T", [each("rated M for language", "rated 16 for language")], more: more) == "Mature"
  expect fate("T", [each("rated M for now, M+ later", "rated 16 for sex!")], more: more) == "held"
}

test "a labeled name isn't settled by its first word if the fandoms disagree on it" {
  more = "{names_with_for}E for Everyone,Teen And Up,Supernatural\n"
  expect fate("G", ["rated E for Everyone"], more: more) == "held"
}

test "a (nothing) row for a labeled name doesn't lower the rating either" {
  more = "{names_with_for}rated M for sex,(nothing),\n"
  expect fate("M", ["rated M for sex"], more: more) == "Explicit"
  expect fate("M", ["rated M for sex"], more: "{more}M for sex,Mature,Supernatural\n") == "held"
}

// The rest compares generated stories with the rule, worked out by hand.
const more_names = """
  lemon,Explicit,Supernatural
  lime,Mature,
  lime,Explicit,Supernatural
  zest,Explicit,
  zest,Teen And Up,Supernatural
  M+,Mature,
  Э,Explicit,
  限制,Mature,
  """

// The level that some words mention in Supernatural, and anywhere else. 0 is no rating.
table Words  | text: Str           | in_supernatural: Int | elsewhere: Int {
  general    | "general audiences" | 1                    | 1
  teen       | "TeenAndUp"         | 2                    | 2
  thirteen   | "pg.13"             | 2                    | 2
  mature     | "MATURE"            | 3                    | 3
  explicit   | "explicit"          | 4                    | 4
  seventeen  | "N C 17"            | 4                    | 4
  lemon      | "lemon"             | 4                    | 0
  lime       | "lime"              | 4                    | 3
  zest       | "zest"              | 4                    | 4
  chinese    | "有限制内容"        | 3                    | 3
  letter     | "E"                 | 0                    | 0
  signed     | "M+"                | 0                    | 0
  cyrillic   | "Э"                 | 0                    | 0
  premature  | "premature"         | 0                    | 0
  explicitly | "explicitly"        | 0                    | 0
  longer     | "NC-170"            | 0                    | 0
  partial    | "teen"              | 0                    | 0
}

table Gap    | text: Str {
  space      | " "
  comma      | ", "
  hyphen     | "-"
  slash      | "/"
  possessive | "'s "
  trademark  | "™ "
  footnote   | "¹ "
  emoji      | "🔥"
}

table Given | name_written: Str   | level: Int {
  general   | "General Audiences" | 1
  teen      | "Teen And Up"       | 2
  mature    | "Mature"            | 3
  explicit  | "Explicit"          | 4
}

table Fandom | text: Str            | is_supernatural: Bool {
  broad      | "SPN"                | true
  narrow     | "Supernatural Anime" | true
  other      | "Discworld"          | false
  unapproved | "Narnia"             | false
}

type Parts = List<(Words, Gap)> where it.size <= 3

// A tag that matches nothing, since it ends in "later".
data Remark { parts: Parts, is_in_fandoms: Bool }

fn Remark.text(self) -> Text {
  "{@parts.map(((words, gap)) => "{words.text}{gap.text}").join("")}later"
}

fn Remark.level(self, fandom: Fandom) -> Int {
  levels = @parts.map(((words, _)) => {
    if fandom.is_supernatural { words.in_supernatural } else { words.elsewhere }
  })

  levels.max() else 0
}

type Remarks = List<Remark> where it.size <= 3

test "a story is held for just the tags that mention a higher rating" (
  given: Given,
  tagged: Given?,
  is_tagged_first: Bool,
  fandom: Fandom,
  remarks: Remarks,
) {
  var story = Story { id: "1", title: "Title", author: "Ann", rating: given.name_written }
  story.fandoms.push(fandom.text)
  for remark in remarks {
    edit field = if remark.is_in_fandoms { story.fandoms } else { story.tags }
    field.push(remark.text())
  }

  var rating = given
  if tagged is some(other) {
    story.tags.insert(if is_tagged_first { 0 } else { story.tags.size }, other.name_written)
    if other.level > given.level { rating = other }
  }

  is_held = remarks.any(remark => remark.level(fandom) > rating.level)
  expect fate(story.rating, story.tags, story.fandoms, more_names)
    == if is_held { "held" } else { rating.name_written }

  note = notes.write_all([conversion.convert(vocabulary_with(more_names), story, 5)], 5)[0].text
  for remark in remarks {
    item = "- \"{remark.text()}\" "
    level = remark.level(fandom)
    is_higher = level > rating.level
    expect note.contains("{item}mentions") == is_higher
    removal = if remark.is_in_fandoms { "isn't an approved fandom" } else { "matches no approved" }
    expect note.contains("{item}{removal}") == not is_higher
    if is_higher {
      expect note.contains("{item}mentions the rating {Given.all[level - 1].name_written},")
    }
  }
}
