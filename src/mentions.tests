// A tag that matches nothing holds its story if it mentions a rating higher than the story's.
import ./samples { Archive, tagged }

const terms_csv = """
  term,kind,broader,level
  General Audiences,rating,,1
  Teen And Up,rating,,2
  Mature,rating,,3
  Explicit,rating,,4
  Gore,warning,,
  Supernatural,fandom,,
  Supernatural Anime,fandom,Supernatural,
  Discworld,fandom,,
  Fluff,theme,,
  Mature Students,theme,,
  """

const synonyms_csv = """
  tag,term,fandom
  G,General Audiences,
  T,Teen And Up,
  PG-13,Teen And Up,
  M,Mature,
  E,Explicit,
  NC-17,Explicit,
  blood,Gore,
  SPN,Supernatural,
  """

const archive = Archive { terms_csv, synonyms_csv, limit: 5 }

test "a tag that mentions a higher rating holds the story" {
  expect archive.fate(tagged(["Fluff", "NC-17 in later chapters"])) == "held: tag_in_question"
  expect archive.fate(tagged([each("explicit sex", "teen and up from chapter 3")], "G"))
    == "held: tag_in_question"
  expect archive.fate(tagged(["#Mature-Themes"])) == "held: tag_in_question"
  expect archive.fate(tagged([each("nc17 later!", "PG-13 now and NC-17 later")], "M"))
    == "held: tag_in_question"
  expect archive.fate(tagged(["no beta"])) == "Teen And Up: Supernatural"
}

test "a tag that mentions the story's rating, or a milder one, doesn't hold it" {
  expect archive.fate(tagged(["NC-17 in later chapters"], "E")) == "Explicit: Supernatural"
  expect archive.fate(tagged(["PG-13 at first", "mature themes"], "M")) == "Mature: Supernatural"
}

test "a single letter or a part of a word isn't a mention" {
  expect archive.fate(tagged(["M/M", "plan E"], "G")) == "General Audiences: Supernatural"
  expect archive.fate(tagged(["premature goodbye", "explicitly requested"], "G"))
    == "General Audiences: Supernatural"
}

test "a mention is compared with the highest rating that any tag gives" {
  expect archive.fate(tagged(["NC-17 in later chapters", "rated E"])) == "Explicit: Supernatural"
  expect archive.fate(tagged(["rated M", "NC-17 in later chapters"])) == "held: tag_in_question"
}

test "a synonym or an approved name for the whole tag settles a mention" {
  extended = archive.with_synonyms("explicit language,Teen And Up,\n")
  expect extended.fate(tagged(["explicit language"], "G")) == "Teen And Up: Supernatural"
  expect extended.fate(tagged(["mature students"], "G"))
    == "General Audiences: Supernatural, Mature Students"
  expect extended.fate(tagged(["explicit language later"], "G")) == "held: tag_in_question"
}

test "a fandom that isn't approved can mention a rating too" {
  expect archive.fate(tagged([], fandoms: ["SPN", "NC-17 fic"])) == "held: tag_in_question"
  expect archive.fate(tagged([], fandoms: ["SPN", "Narnia"])) == "Teen And Up: Supernatural"
  expect archive.fate(tagged([], fandoms: ["SPN", "Mature Students"])) == "held: tag_in_question"
}

test "a tag that's removed for another reason isn't searched for a mention" {
  extended =
    archive.with_synonyms("mature one,Fluff,Supernatural\nmature one,Mature Students,Discworld\n")
  expect extended.fate(tagged(["mature one"], "G", ["SPN", "Discworld"]))
    == "General Audiences: Supernatural, Discworld"
}

// The rest compares generated stories with the rule, worked out by hand.
const more_names = """
  lemon,Explicit,Supernatural
  lime,Mature,
  lime,Explicit,Supernatural
  zest,Explicit,
  zest,Teen And Up,Supernatural
  M+,Mature,
  Э,Explicit,
  限制,Mature,
  """

// The level that some words mention in Supernatural, and anywhere else. 0 is no rating.
table Words  | text: Str           | in_supernatural: Int | elsewhere: Int {
  general    | "general audiences" | 1                    | 1
  teen       | "TeenAndUp"         | 2                    | 2
  thirteen   | "pg.13"             | 2                    | 2
  mature     | "MATURE"            | 3                    | 3
  explicit   | "explicit"          | 4                    | 4
  seventeen  | "N C 17"            | 4                    | 4
  lemon      | "lemon"             | 4                    | 0
  lime       | "lime"              | 4                    | 3
  zest       | "zest"              | 4                    | 4
  chinese    | "有限制内容"        | 3                    | 3
  letter     | "E"                 | 0                    | 0
  signed     | "M+"                | 0                    | 0
  cyrillic   | "Э"                 | 0                    | 0
  premature  | "premature"         | 0                    | 0
  explicitly | "explicitly"        | 0                    | 0
  longer     | "NC-170"            | 0                    | 0
  partial    | "teen"              | 0                    | 0
}

table Gap    | text: Str {
  space      | " "
  comma      | ", "
  hyphen     | "-"
  slash      | "/"
  possessive | "'s "
  trademark  | "™ "
  footnote   | "¹ "
  emoji      | "🔥"
}

table Given | name_written: Str   | level: Int {
  general   | "General Audiences" | 1
  teen      | "Teen And Up"       | 2
  mature    | "Mature"            | 3
  explicit  | "Explicit"          | 4
}

table Fandom | text: Str            | term: Str            | is_supernatural: Bool {
  broad      | "SPN"                | "Supernatural"       | true
  narrow     | "Supernatural Anime" | "Supernatural Anime" | true
  other      | "Discworld"          | "Discworld"          | false
  unapproved | "Narnia"             | ""                   | false
}

type Parts = List<(Words, Gap)> where it.size <= 3

// A tag that matches nothing, since it ends in "later".
data Remark { parts: Parts, is_in_fandoms: Bool }

fn Remark.text(self) -> Text {
  "{@parts.map(((words, gap)) => "{words.text}{gap.text}").join("")}later"
}

fn Remark.level(self, fandom: Fandom) -> Int {
  levels = @parts.map(((words, _)) => {
    if fandom.is_supernatural { words.in_supernatural } else { words.elsewhere }
  })

  levels.max() else 0
}

type Remarks = List<Remark> where it.size <= 3

test "a story is held for just the tags that mention a higher rating" (
  given: Given,
  in_tags: Given?,
  is_tagged_first: Bool,
  fandom: Fandom,
  remarks: Remarks,
) {
  var story = tagged([], given.name_written, [fandom.text])
  for remark in remarks {
    edit field = if remark.is_in_fandoms { story.fandoms } else { story.tags }
    field.push(remark.text())
  }

  var rating = given
  if in_tags is some(other) {
    story.tags.insert(if is_tagged_first { 0 } else { story.tags.size }, other.name_written)
    if other.level > given.level { rating = other }
  }

  is_held = remarks.any(remark => remark.level(fandom) > rating.level)
  extended = archive.with_synonyms(more_names)
  expect extended.fate(story)
    == if is_held { "held: tag_in_question" } else { "{rating.name_written}: {fandom.term}" }

  note = extended.note_on(story)
  for remark in remarks {
    item = "- \"{remark.text()}\" "
    level = remark.level(fandom)
    is_higher = level > rating.level
    expect note.contains("{item}mentions") == is_higher
    removal = if remark.is_in_fandoms { "isn't an approved fandom" } else { "matches no approved" }
    expect note.contains("{item}{removal}") == not is_higher
    if is_higher {
      expect note.contains("{item}mentions the rating {Given.all[level - 1].name_written},")
    }
  }
}
