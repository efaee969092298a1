// Tests the synonyms whose term is `(nothing)`.
import ./conversion { Conversion, Limit }
import ./drafts { Draft, DraftTag, listed }
import ./note_parts
import ./notes
import ./samples { example, tagged }

// The limit is tight, so that a tag which took a place would be noticed.
const archive = example.with_limit(2)

fn rows_for(tags: [Str], fandom: Str = "") -> Text {
  tags.map(tag => "{tag},(nothing),{fandom}\n").join("")
}

test "a tag that means nothing takes no place and doesn't hold the story, though another does" {
  rows = rows_for(["No Archive Warnings Apply", "none"])
  story = each(
    tagged(["Angst"], "G", warnings: ["No Archive Warnings Apply"]),
    tagged(["#no-archive-warnings-apply", "Angst"], "G", warnings: ["NONE"]),
  )

  expect archive.with_synonyms(rows).fate(story) == "General Audiences: Supernatural, Angst"
  expect archive.with_synonyms(rows).fate(tagged([], "G", warnings: ["none", "spiders"]))
    == "held: tag_in_question"
}

test "a row settles a mention of a warning or a rating, in just that whole tag and that fandom" {
  rows = rows_for(["Death Eaters"], "Marvel Cinematic Universe") + rows_for(["explicit language"])
  expect archive.with_synonyms(rows)
      .fate(tagged(["death eaters", "Explicit Language"], "T", ["Iron Man"]))
    == "Teen And Up: Iron Man"
  expect archive.with_synonyms(rows).fate(tagged(["Death Eaters"], "T", ["Discworld", "MCU"]))
    == "Teen And Up: Discworld, Marvel Cinematic Universe"
  expect archive.with_synonyms(rows).fate(tagged(["Death Eaters"], "T", ["Discworld"]))
    == "held: tag_in_question"
  expect archive.with_synonyms(rows).fate(tagged(["explicit language and more"]))
    == "held: tag_in_question"
}

test "a row removes an approved term, even in a crossover or where a narrower fandom has it" {
  rows = rows_for(["road trip"], "Supernatural") + rows_for(["Sam"])
  expect archive.with_synonyms(rows).fate(tagged(["Road Trip", "Sam", "Angst"]))
    == "Teen And Up: Supernatural, Angst"
  expect archive.with_synonyms(rows).fate(tagged(["Road Trip", "Angst"], "T", ["Discworld"]))
    == "held: too_many_tags"
  expect archive.with_synonyms(rows).fate(tagged(["road_trip"], "T", ["Discworld", "SPN"]))
    == "Teen And Up: Discworld, Supernatural"
}

test "a row changes no other tag's reading" {
  expect archive.with_synonyms(rows_for(["Cas"]))
      .fate(tagged(["Cas", "Dean/Cas"]), ["keep,,Castiel/Dean Winchester"])
    == "Teen And Up: Supernatural, Castiel/Dean Winchester"
  expect archive.with_synonyms(rows_for(["SPN", "Angst"], "Supernatural"))
      .fate(tagged(["Sam", "Angst"]))
    == "Teen And Up: Sam Winchester"

  rows = rows_for(["blood", "NC-17", "none"])
  expect archive.with_synonyms(rows).fate(tagged(["tw: blood", "rated NC-17"]))
    == "Explicit: Supernatural, Gore"
  expect archive.with_synonyms(rows)
      .fate(tagged([each("lots of blood", "NC-17 later", "tw: none")]))
    == "held: tag_in_question"
}

test "a story that's left with no rating is held" {
  rows = rows_for(["n/a", "PG-13"])
  expect archive.with_synonyms(rows).fate(tagged([], each("n/a", "PG-13"))) == "held: no_rating"
  expect archive.with_synonyms(rows).fate(tagged(["rated T"], "N/A", warnings: ["n/a"]))
    == "Teen And Up: Supernatural"
  expect archive.with_synonyms(rows).fate(tagged([], "n/a"), ["add,,Teen And Up"])
    == "Teen And Up: Supernatural"
}

test "an author's answer comes before a row" {
  rows = rows_for(["road trip"], "Supernatural") + rows_for(["none"])
  means = "means,road trip,Road Trip"
  expect archive.with_synonyms(rows).fate(tagged(["road trip"]), [means, "keep,,Road Trip"])
    == "Teen And Up: Supernatural, Road Trip"
  expect archive.with_synonyms(rows).fate(tagged(["road trip", "Angst"]), [means])
    == "held: too_many_tags"
  expect archive.with_synonyms(rows).fate(tagged(["Angst"], warnings: ["none"]), ["drop,none,"])
    == "Teen And Up: Supernatural, Angst"
}

test "a term that a row removed can't be kept or given up" {
  (story, rows) = (tagged(["road trip"]), rows_for(["road trip"]))
  expect archive.with_synonyms(rows).fate(story, ["keep,,Road Trip"])
    == `line 2: the story has no "Road Trip" to keep`
  expect archive.with_synonyms(rows).fate(story, ["give up,,Road Trip"])
    == `line 2: giving up "Road Trip" removes nothing from the story`
}

test "a row doesn't let an answer drop a warning, or make a friendship a romance" {
  (story, rows) = (tagged(["blood", "Cas + Dean"]), rows_for(["blood", "Cas + Dean"]))
  expect archive.with_synonyms(rows)
    .fate(story, ["drop,blood,"])
    .starts_with(`line 2: "blood" is read as the warning`)
  expect archive.with_synonyms(rows)
    .fate(story, ["means,Cas + Dean,Castiel/Dean Winchester"])
    .starts_with(`line 2: "Cas + Dean" is a friendship`)
}

test "a row never costs a story a warning" {
  tag = each("Gore", "blood", "tw: blood", "blood cw")
  story = each(
    tagged([tag, "Angst"]),
    tagged(["Angst"], warnings: [tag]),
    tagged(["Angst"], "T", ["SPN", tag]),
  )

  expect archive.with_synonyms(rows_for([tag, "Angst"])).fate(story)
    == "Teen And Up: Supernatural, Gore"
}

test "a row never lowers a rating" {
  rows = rows_for(["E", "rated E", "lime"]) + "lime,Mature,\nlime,Sexual Content,\n"
  expect archive.with_synonyms(rows).fate(each(tagged(["rated E"]), tagged(["rated T"], "E")))
    == "Explicit: Supernatural"
  expect archive.with_synonyms(rows).fate(tagged([], "E"), ["add,,Mature"])
    == "Explicit: Supernatural"

  // "lime" is taken back for its warning, and its rating mustn't then be the only one.
  expect archive.with_synonyms(rows).fate(tagged(["lime"], "E"))
    == "Explicit: Supernatural, Sexual Content"
}

test "a tag that may be an approved warning or a higher rating still holds the story" {
  disputed = "the fall,Gore,Supernatural\nthe fall,Torture,Discworld\n"
  tag = each("death", "the fall", "tw: the fall", "rated M for torture")
  expect archive.with_synonyms(disputed + rows_for([tag], "Discworld"))
      .fate(tagged([tag], "T", ["SPN", "Discworld"]))
    == "held: tag_in_question"
}

test "a row gives way for just the tags that are needed" {
  tags = ["blood", "rated T for mature themes"]
  expect archive.with_synonyms(rows_for(tags)).fate(tagged(tags.map(tag => copy tag)))
    == "Teen And Up: Supernatural, Gore"
}

test "a note tells of each tag that a row removed, even a warning or a rating that's had anyway" {
  tags: List<Text> = ["PG-13", "rated T for mature themes", "blood", "Gore", "none"]
  story = tagged(tags, "G", warnings: ["none", "n/a"])
  rows = rows_for(["G", "SPN", "none", "n/a", "rated T for mature themes", "blood"])
  expect archive.with_synonyms(rows).note_on(story, ["drop,n/a,"]) == """
    "Title" (id 1) was exported.
      Rating: Teen And Up
      Tags: Gore
      Changed:
        - "PG-13" → the rating Teen And Up
      Removed:
        - The rating "G" isn't used on the new archive.
        - "SPN" isn't used on the new archive.
        - "none" isn't used on the new archive.
        - "n/a" was dropped (your answer)
        - "rated T for mature themes" isn't used on the new archive.
        - "blood" isn't used on the new archive.
    """
}

// A row's fandom, and whether it applies to a Captain America story and to its crossover.
table Scope  | fandom: Str                 | alone: Bool | in_crossover: Bool {
  everywhere | ""                          | true        | true
  same       | "Captain America"           | true        | true
  broader    | "Marvel Cinematic Universe" | true        | true
  crossed    | "Supernatural"              | false       | true
  sibling    | "Iron Man"                  | false       | false
}

// The number chooses one of a story's tags.
data Row { tag: u8, scope: Scope }

fn Row.tag_in(self, draft: Draft) -> Text {
  tags = draft.all_tags()
  tags[@tag % tags.size].text
}

fn Row.applies_to(self, draft: Draft) -> Bool {
  if draft.is_crossover { @scope.in_crossover } else { @scope.alone }
}

fn as_synonyms(rows: [Row], draft: Draft) -> Text {
  rows.map(row => "{row.tag_in(draft).upper_ascii()},(nothing),{row.scope.fandom}\n").join("")
}

fn whole_note(done: Conversion, limit: Limit) -> Text { notes.write_all([done], limit)[0].text }

// Returns the level of the highest rating that these tags stand for, or 0 if there's none.
fn level_of(tags: [DraftTag]) -> Int {
  tags.flat_map(tag => tag.terms).map(term => listed(term).level).max() else 0
}

fn adds_warning(tag: DraftTag, others: [DraftTag]) -> Bool {
  tag.terms.any(term => {
    listed(term).kind == "warning" and not others.any(other => other.terms.has(term))
  })
}

// A model of which tags the rows remove, which uses none of the program's code.
fn removed_by(rows: [Row], draft: Draft) -> List<DraftTag> {
  named = rows.filter(row => row.applies_to(draft)).map(row => row.tag_in(draft))
  with_row = draft.all_tags().filter(tag => named.has(tag.text))
  others = draft.all_tags().filter(tag => not named.has(tag.text))
  if level_of(others) == 0 and not with_row.any(tag => adds_warning(tag, others)) {
    return with_row
  }

  with_row.filter(tag => not adds_warning(tag, others) and level_of([tag]) <= level_of(others))
}

test "rows remove what the model says, and the note tells of each" (draft: Draft, rows: List<Row>) {
  done = archive.with_synonyms(as_synonyms(rows, draft)).with_limit(99).convert(draft.story(1))
  removed = removed_by(rows, draft)
  left = draft.all_tags().filter(tag => not removed.has(tag))
  names = done.tags.map(tag => copy tag.name)
  terms = Set.of(left.flat_map(tag => tag.terms)).keys()
  expect names == terms.filter(term => listed(term).kind != "rating")

  is_held = level_of(left) == 0 or left.any(tag => draft.question(tag.text) is not none)
  expect (done.outcome is :held(_)) == is_held

  // Whatever the rows, the story has the warnings and the rating that it had without them.
  expect draft.terms().all(term => listed(term).kind != "warning" or names.has(term))
  if done.outcome is :exported(rating) { expect rating.name == draft.highest_rating() }

  sections = note_parts.parse(whole_note(done, 99))[0].sections
  items = sections.get(if is_held { "Would be removed:" } else { "Removed:" }) else []
  lines = removed.map(tag => "{note_parts.subject(tag)} isn't used on the new archive.")
  expect items.filter(item => item.contains("isn't used")) == Set.of(lines).keys()
}

type SmallLimit = Int where 1 <= it <= 9

test "rows for other tags or other fandoms change neither a story nor its note" (
  draft: Draft,
  other: Draft,
  rows: List<Row>,
  limit: SmallLimit,
) {
  written = draft.all_tags().map(tag => copy tag.text)
  synonyms = as_synonyms(rows.filter(row => not row.applies_to(draft)), draft)
    + as_synonyms(rows.filter(row => not written.has(row.tag_in(other))), other)
    + rows_for(["blood", "spiders", "M", "NC-17", "Steve", "Supernatural", "Fluff"])
  before = archive.with_limit(limit).convert(draft.story(1))
  after = archive.with_synonyms(synonyms).with_limit(limit).convert(draft.story(1))
  expect after == before and whole_note(after, limit) == whole_note(before, limit)
}
