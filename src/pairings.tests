// A relationship comes with the warnings and ratings that are listed for its approved name.
import ./answers
import ./conversion { Conversion, Limit }
import ./notes
import ./stories { Story }
import ./vocabulary { Vocabulary }

const terms_csv = """
  term,kind,broader,level
  Teen And Up,rating,,2
  Mature,rating,,3
  Explicit,rating,,4
  Gore,warning,,
  Incest,warning,,
  Television,fandom,,
  Supernatural,fandom,Television,
  Discworld,fandom,,
  Narnia,fandom,,
  Sam Winchester,character,,
  Dean Winchester,character,,
  Castiel,character,,
  Dean Winchester/Sam Winchester,romance,,
  Castiel/Dean Winchester,romance,,
  Dean Winchester & Sam Winchester,friendship,,
  Fluff,theme,,
  """

const synonyms_csv = """
  tag,term,fandom
  T,Teen And Up,
  SPN,Supernatural,
  Sam,Sam Winchester,Supernatural
  Dean,Dean Winchester,Supernatural
  Cas,Castiel,Supernatural
  Wincest,Dean Winchester/Sam Winchester,
  the brothers,Dean Winchester & Sam Winchester,
  """

const lovers = "Dean Winchester/Sam Winchester"
const friends = "Dean Winchester & Sam Winchester"

fn tagged(tags: List<Text>, fandoms: List<Text> = ["SPN"]) -> Story {
  Story { id: "1", title: "Title", author: "Ann", rating: "T", fandoms, tags }
}

// Each reply is a row of the answers, without its id.
fn converted(story: Story, rows: Str, replies: [Str], limit: Limit) -> Conversion {
  var vocabulary = Vocabulary.from_terms(terms_csv)
  vocabulary.add_synonyms("{synonyms_csv}\n{rows}")
  text = "id,answer,tag,term\n" + replies.map(reply => "1,{reply}\n").join("")
  conversion.convert_all(vocabulary, [story], limit, answers.parse(text, vocabulary, [story]))[0]
}

// Describes what becomes of a story with these further synonyms, or the mistake in its answers.
fn fate(story: Story, rows: Str, replies: [Str] = [], limit: Limit = 9) -> Text {
  done = converted(story, rows, replies, limit) catch mistake { return "{mistake}" }
  match done.outcome {
    :exported(rating) => "{rating.name}: {done.tags.map(tag => tag.name).join(", ")}"
    :held(obstacles) => "held: {obstacles.map(obstacle => obstacle.name).join(", ")}"
  }
}

const incest = "{lovers},Incest,\n"

test "a pairing gives its warning however it's spelled, and that takes a place" {
  story = tagged([each("Sam/Dean", "Dean x Sam", "Wincest", lovers)])
  rows = each(incest, "{lovers},Incest,Supernatural\n")
  expect fate(story, rows) == "Teen And Up: Supernatural, {lovers}, Incest"
  expect fate(story, rows, limit: 2) == "held: too_many_tags"
}

test "a friendship gets nothing from the romance's rows, and nor does another fandom's story" {
  rows = "{lovers},Incest,Supernatural\n"
  expect fate(tagged([each("platonic Sam/Dean", "platonic {lovers}")]), rows)
    == "Teen And Up: Supernatural, {friends}"
  expect fate(tagged(["Wincest"], ["Discworld"]), rows) == "Teen And Up: Discworld, {lovers}"
}

test "a pairing's approved name gives it wherever it's written, unless it's given to others" {
  rows = "{lovers},Incest,Supernatural\n"
  story = each(Story { ..tagged([]), warnings: [lovers] }, tagged(["tw: {lovers}"]))
  expect fate(story, rows) == "Teen And Up: Supernatural, {lovers}, Incest"
  expect fate(tagged([lovers]), "{incest}{lovers},Fluff,Supernatural\n")
    == "Teen And Up: Supernatural, {lovers}, Fluff, Incest"
  expect fate(tagged([lovers], ["SPN", "Narnia"]), "{lovers},Fluff,Supernatural\n")
    == "Teen And Up: Supernatural, Narnia, {lovers}"
  expect fate(tagged([lovers]), "{lovers},{friends},Supernatural\n")
    == "Teen And Up: Supernatural, {friends}"
}

test "a tag that says more than a pairing's approved name still mentions its warning" {
  expect fate(tagged([each("{lovers} if you squint", "{lovers}/Castiel")]), incest)
    == "held: unclear_tag"
}

test "a pairing gives its approved name's rating, but not another name's" {
  rows = "Castiel/Dean Winchester,Mature,\n"
    + "Destiel smut,Castiel/Dean Winchester,\nDestiel smut,Explicit,\n"
  expect fate(tagged(["Dean/Cas", "mature themes"]), rows)
    == "Mature: Supernatural, Castiel/Dean Winchester"
  expect fate(tagged(["Dean/Cas", "explicit language"]), rows) == "held: unclear_tag"
  expect fate(tagged(["Destiel smut", "explicit language"]), rows)
    == "Explicit: Supernatural, Castiel/Dean Winchester"
}

test "a pairing that's meant or added gives its warning, which stays if it's given up" {
  both = "Teen And Up: Supernatural, {lovers}, Incest"
  expect fate(tagged(["the boys"]), incest, ["means,the boys,{lovers}"]) == both
  expect fate(tagged([]), incest, ["add,,{lovers}"]) == both
  expect fate(tagged(["Sam/Dean", "Fluff"]), incest, ["give up,,{lovers}"], 2)
    == "held: too_many_tags"
  expect fate(tagged(["Sam/Dean"]), incest, ["give up,,{lovers}"], 2)
    == "Teen And Up: Supernatural, Incest"
  expect fate(tagged(["the boys"]), incest, ["means,the boys,{friends}"], 2)
    == "Teen And Up: Supernatural, {friends}"
}

test "no answer or (nothing) row takes a pairing's warning away" {
  story = tagged(["Sam/Dean"])
  expect fate(story, incest, [each("drop,Sam/Dean,", "means,Sam/Dean,{friends}")])
    == `line 2: "Sam/Dean" is read as the warning "Incest", which an answer can't take away`

  both = "Teen And Up: Supernatural, {lovers}, Incest"
  expect fate(story, incest, ["means,Sam/Dean,{lovers}"]) == both
  expect fate(story, "{incest}Sam/Dean,(nothing),\n") == both
}

test "a note tells of a pairing's warning and rating" {
  rows = "{incest}Castiel/Dean Winchester,Mature,\n"
  done = converted(tagged(["Sam/Dean"]), rows, ["add,,Castiel/Dean Winchester"], 9)
  expect notes.write_all([done], 9)[0].text.split_text("\n\n")[2].trim() == """
    "Title" (id 1) was exported.
      Rating: Mature
      Tags: Supernatural; Dean Winchester/Sam Winchester; Incest; Castiel/Dean Winchester
      Changed:
        - The rating "T" → Mature (raised from Teen And Up, since the highest rating counts)
        - "SPN" → Supernatural
        - "Sam/Dean" → Dean Winchester/Sam Winchester
        - "Sam/Dean" → Incest
        - Added Castiel/Dean Winchester (your answer)
        - Added the rating Mature (your answer)
    """
}

// The rest compares generated rows with the rule, worked out by hand.
table Spelling | text: Str                                 | is_romance: Bool {
  approved     | "Dean Winchester/Sam Winchester"          | true
  reversed     | "Sam Winchester/Dean Winchester"          | true
  times        | "Dean Winchester × Sam Winchester"        | true
  nicknames    | "Sam x Dean"                              | true
  ship         | "#Wincest"                                | true
  ampersand    | "Dean Winchester & Sam Winchester"        | false
  plus         | "Dean Winchester + Sam Winchester"        | false
  word_and     | "Sam and Dean"                            | false
  brothers     | "the brothers"                            | false
  platonic     | "platonic Dean Winchester/Sam Winchester" | false
  bromance     | "Wincest (bromance)"                      | false
}

table Listed | term: Str     | level: Int {
  gore       | "Gore"        | 0
  incest     | "Incest"      | 0
  teen       | "Teen And Up" | 2
  mature     | "Mature"      | 3
  explicit   | "Explicit"    | 4
}

// A row's fandom, and whether it applies to a Supernatural story and to its Discworld crossover.
table Scope  | fandom: Str    | alone: Bool | in_crossover: Bool {
  everywhere | ""             | true        | true
  same       | "Supernatural" | true        | true
  broader    | "Television"   | true        | true
  crossed    | "Discworld"    | false       | true
  other      | "Narnia"       | false       | false
}

data Row { is_romance: Bool, listed: Listed, scope: Scope }

fn approved_name(is_romance: Bool) -> Str {
  if is_romance { lovers } else { friends }
}

fn Row.text(self) -> Text {
  "{approved_name(@is_romance)},{@listed.term},{@scope.fandom}\n"
}

// How a story comes by the relationship.
type Way = tagged | in_fandoms | meant | added | given_up

type Rows = List<Row> where it.size <= 5

test "a relationship gives just what's listed for its approved name in the story's fandoms" (
  rows: Rows,
  spelling: Spelling,
  way: Way,
  is_crossover: Bool,
) {
  name = approved_name(spelling.is_romance)
  var story = tagged([], if is_crossover { ["SPN", "Discworld"] } else { ["SPN"] })
  var replies = List<Text>()
  match way {
    :tagged | :given_up => story.tags.push(spelling.text)
    :in_fandoms => story.fandoms.push(spelling.text)
    :meant => {
      story.tags.push("the boys")
      replies.push("means,the boys,{name}")
    }
    :added => replies.push("add,,{name}")
  }

  if way is :given_up { replies.push("give up,,{name}") }
  in_reach = rows.filter(row => if is_crossover { row.scope.in_crossover } else { row.scope.alone })
  listed = in_reach.filter(row => row.is_romance == spelling.is_romance).map(row => row.listed)
  var expected = Set.of(listed.filter(each => each.level == 0).map(each => each.term))
  if way is not :in_fandoms | :given_up { expected.add(name) }
  highest = (listed + [Listed.teen]).max_by(each => each.level) else panic("it isn't empty")

  done = converted(story, rows.map(row => row.text()).join(""), replies.map(reply => reply[..]), 9)

  // A pair that gives nothing is just an unapproved fandom there, which can mention a rating.
  is_mention = way is :in_fandoms
    and spelling is :approved | :times | :ampersand | :plus | :platonic
    and listed.is_empty()
    and in_reach.any(row => row.listed.level > Listed.teen.level)
  if is_mention {
    expect done.outcome == :held([:unclear_tag])
    return
  }

  expect done.outcome is :exported(rating) and rating.name == highest.term
  expect Set.of(done.tags.filter(tag => tag.kind is not :fandom).map(tag => tag.name[..]))
    == expected
}
