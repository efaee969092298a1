// These tests read a nickname with generated vocabularies, and compare that with a model of the
// rules in NOTES.md.
import ./reader
import ./readings { Field, Reading }
import ./stories { Story }
import ./terms { Kind, Term }
import ./vocabulary { Vocabulary }

// The terms that a nickname may stand for, in the order of their names.
table Target | term: Str  | kind: Kind  | level: Str | platonic: Str {
  ann        | "Ann"      | :character  | ""         | ""
  ann_and_bo | "Ann & Bo" | :friendship | ""         | "Ann & Bo"
  ann_and_cy | "Ann & Cy" | :friendship | ""         | "Ann & Cy"
  ann_bo     | "Ann/Bo"   | :romance    | ""         | "Ann & Bo"
  ann_cy     | "Ann/Cy"   | :romance    | ""         | "Ann & Cy"
  bo         | "Bo"       | :character  | ""         | ""
  bo_and_cy  | "Bo & Cy"  | :friendship | ""         | "Bo & Cy"
  bo_cy      | "Bo/Cy"    | :romance    | ""         | "Bo & Cy"
  fluff      | "Fluff"    | :theme      | ""         | ""
  gore       | "Gore"     | :warning    | ""         | ""
  mature     | "Mature"   | :rating     | "2"        | ""
  teen       | "Teen"     | :rating     | "1"        | ""
  torture    | "Torture"  | :warning    | ""         | ""
}

fn Target.is_protective(self) -> Bool { @kind is :warning | :rating }

fn Target.is_people(self) -> Bool { @kind is :character | :romance | :friendship }

const fandom_count = 4

type Fandom = Int where 0 <= it < fandom_count

// A synonym, which applies everywhere if it has no fandom.
data Row { target: Target, fandom: Fandom? }

// A fandom's parent is an earlier fandom, or itself if it has none.
data World { parents: [Fandom; fandom_count], rows: [Row; 5] }

fn World.parent(self, fandom: Fandom) -> Fandom? {
  parent = @parents[fandom] % (fandom + 1)
  if parent < fandom { parent } else { none }
}

// Returns the fandom, each broader one, and then none.
fn World.scopes(self, fandom: Fandom?) -> List<Fandom?> {
  [fandom] + @scopes(@parent(fandom else return [none]))
}

// Leaves out the rows that a vocabulary refuses, which give a name to two people in one fandom.
fn World.accepted_rows(self) -> List<Row> {
  var accepted = List<Row>()
  for row in @rows {
    is_taken = accepted.any(earlier => earlier.fandom == row.fandom and earlier.target.is_people())
    if not (row.target.is_people() and is_taken) { accepted.push(row) }
  }

  accepted
}

// Returns a vocabulary in which each row is a synonym for this name.
fn World.vocabulary(self, name: Str) -> Vocabulary {
  var term_rows = "term,kind,broader,level\nCy,character,,\n", synonym_rows = "tag,term,fandom\n"
  for target in Target.all {
    term_rows += "{target.term},{target.kind.name},,{target.level}\n"
  }

  for fandom in 0..fandom_count {
    term_rows += "{fandom_name(fandom)},fandom,{fandom_name(@parent(fandom))},\n"
  }

  for row in @accepted_rows() {
    synonym_rows += "{name},{row.target.term},{fandom_name(row.fandom)}\n"
  }

  var vocabulary = Vocabulary.from_terms(term_rows)
  vocabulary.add_synonyms(synonym_rows)
  vocabulary
}

fn fandom_name(fandom: Fandom?) -> Text { "F{fandom else return ""}" }

fn World.targets_in(self, scope: Fandom?) -> List<Target> {
  rows = @accepted_rows()
  Target.all.filter(target => rows.has(Row { target, fandom: scope }))
}

// Returns what each of a story's narrowest fandoms takes the name for, without repeats.
fn World.senses(self, fandoms: [Fandom], counts: fn(Target) -> Bool) -> List<List<Target>> {
  var starts: List<Fandom?> = if fandoms.is_empty() { [none] } else { [] }
  for fandom in fandoms {
    if not fandoms.any(other => other != fandom and @scopes(other).has(fandom)) {
      starts.push(fandom)
    }
  }

  var senses = List<List<Target>>()
  for start in starts {
    listed = @scopes(start).map(scope => @targets_in(scope))
    if listed.first_where(targets => targets.any(target => counts(target))) is some(nearest) {
      senses.push_unique(nearest)
    }
  }

  senses
}

// Returns everything that the name is listed for in a story's fandoms, broader ones or everywhere.
fn World.in_reach(self, fandoms: [Fandom]) -> List<Target> {
  scopes = fandoms.flat_map(fandom => @scopes(fandom)) + @scopes(none)
  scopes.flat_map(scope => @targets_in(scope))
}

// Returns the name's one sense, unless the fandoms disagree or it would hide a warning or a rating.
fn World.settled(self, fandoms: [Fandom]) -> List<Target>? {
  [sense] = @senses(fandoms, _ => true) else return none
  if @in_reach(fandoms).any(target => target.is_protective() and not sense.has(target)) {
    return none
  }

  sense
}

// A tag that's a warning's name in any fandom holds the story, unless it's known as it's written.
fn World.is_warning_anywhere(self) -> Bool { @rows.any(row => row.target.kind is :warning) }

type Fandoms = List<Fandom> where it.size <= 3

fn read(vocabulary: Vocabulary, fandoms: [Fandom], tag: Str, field: Field = :tags) -> Reading {
  var story = Story { id: "1", title: "Title", author: "Author" }
  story.fandoms = fandoms.map(fandom => fandom_name(fandom))
  match field {
    :rating => story.rating = tag
    :fandoms => story.fandoms.push(tag)
    :warnings => story.warnings.push(tag)
    :tags => story.tags.push(tag)
  }

  reader.read_story(vocabulary, story).last_where(reading => reading.field == field)
    else panic("the tag was read")
}

fn names(found: [Term]) -> List<Text> { found.map(term => copy term.name) }

fn names_of(targets: [Target]) -> List<Text> { targets.map(target => copy target.term) }

test "a nickname is what the story's fandoms agree on" (world: World, fandoms: Fandoms) {
  reading = read(world.vocabulary("nick"), fandoms, "Nick")
  senses = world.senses(fandoms, _ => true)
  protective = world.in_reach(fandoms).filter(target => target.is_protective())
  if world.settled(fandoms) is some(sense) {
    expect names(reading.terms()) == names_of(sense)
  } else if senses.is_empty() {
    expect reading.meaning == if world.is_warning_anywhere() { :unclear_warning } else { :unknown }
  } else {
    :ambiguous(offered) = reading.meaning else panic("the nickname was guessed")
    expect Set.of(names(offered)).has_all(Set.of(names_of(senses.flat_map(s => s) + protective)))
    expect Set.of(names_of(world.in_reach(fandoms))).has_all(Set.of(names(offered)))
    expect reading.is_unclear() == not protective.is_empty()
  }
}

table Pairing | tag: Str               | joint: Str {
  slash       | "Nick/Cy"              | "/"
  letter_x    | "Cy x Nick"            | "/"
  times       | "Nick×Cy"              | "/"
  ampersand   | "Cy & Nick"            | " & "
  plus        | "Nick+Cy"              | " & "
  word_and    | "Nick and Cy"          | " & "
  platonic    | "Nick/Cy (platonic)"   | " & "
  friendship  | "Cy x Nick friendship" | " & "
}

test "a nickname in a pair is the character that the story's fandoms agree on" (
  world: World,
  fandoms: Fandoms,
) {
  vocabulary = world.vocabulary("nick")
  characters = Set.of(
    world
      .senses(fandoms, target => target.kind is :character)
      .flat_map(sense => sense.filter(target => target.kind is :character))
  ).keys()

  for pairing in Pairing.all {
    reading = read(vocabulary, fandoms, pairing.tag)
    if world.is_warning_anywhere() {
      expect reading.meaning == :unclear_warning
    } else if reading.meaning is :ambiguous(_) {
      // A broader fandom's character isn't hidden if the name gives a rating there too.
      expect characters.size > 1 or world.in_reach(fandoms).any(target => target.is_protective())
    } else if characters is [character] {
      expect names(reading.terms()) == ["{character.term}{pairing.joint}Cy"]
    } else {
      expect characters.is_empty() and reading.meaning == :unknown
    }
  }
}

test "a platonic nickname is the friendship of the pair that the story's fandoms agree on" (
  world: World,
  fandoms: Fandoms,
) {
  reading = read(world.vocabulary("nick"), fandoms, "platonic Nick")
  pair = world.settled(fandoms)?.first_where(target => target.platonic != "")
  could_be_pair = world.senses(fandoms, _ => true).any(s => s.any(target => target.platonic != ""))
  friendships = reading.terms().filter(term => term.kind is :friendship)
  expect not reading.terms().any(term => term.kind is :romance)
  if world.is_warning_anywhere() {
    expect reading.meaning == :unclear_warning
  } else if pair is some(target) {
    expect names(friendships) == [target.platonic]
  } else {
    expect reading.terms().is_empty()
    if could_be_pair { expect reading.meaning is :ambiguous(_) }
  }
}

// A tag, and the synonym that it's looked up by. Without their labels, the last two name other
// terms.
table Labeled  | tag: Str     | name: Str {
  alone        | "Nick"       | "nick"
  warning      | "tw: Nick"   | "nick"
  rating       | "rated Nick" | "nick"
  whole_tw     | "tw: gore"   | "tw: gore"
  whole_rating | "rated teen" | "rated teen"
}

test "no warning or rating that a name is listed for is lost, wherever it's written" (
  world: World,
  fandoms: Fandoms,
) {
  protective = world.in_reach(fandoms).filter(target => target.is_protective())
  for labeled in Labeled.all {
    vocabulary = world.vocabulary(labeled.name)
    for field in Field.all {
      reading = read(vocabulary, fandoms, labeled.tag, field)
      if not reading.is_unclear() {
        expect names_of(protective).all(name => names(reading.terms()).has(name))
      }
    }
  }
}

test "a warning or a rating that the fandoms agree on doesn't hold the story" (
  world: World,
  fandoms: Fandoms,
) {
  vocabulary = world.vocabulary("nick")
  protective = world.in_reach(fandoms).filter(target => target.is_protective())
  for (field, kind) in [(Field.warnings, Kind.warning), (Field.rating, Kind.rating)] {
    reading = read(vocabulary, fandoms, "Nick", field)
    senses = world.senses(fandoms, target => target.kind == kind)
    if senses is [sense] and protective.all(target => sense.has(target)) {
      expect names(reading.terms()) == names_of(sense)
    } else {
      expect reading.is_unclear()
    }
  }
}
