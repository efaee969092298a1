// A relationship comes with the warnings and ratings that are listed for its approved name.
import ./samples { Archive, tagged }
import ./stories { Story }

const terms_csv = """
  term,kind,broader,level
  Teen And Up,rating,,2
  Mature,rating,,3
  Explicit,rating,,4
  Gore,warning,,
  Incest,warning,,
  Television,fandom,,
  Supernatural,fandom,Television,
  Discworld,fandom,,
  Narnia,fandom,,
  Sam Winchester,character,,
  Dean Winchester,character,,
  Castiel,character,,
  Sam Vimes,character,,
  Romance,romance,,
  Dean Winchester/Sam Winchester,romance,Romance,
  Castiel/Dean Winchester,romance,Romance,
  Dean Winchester & Sam Winchester,friendship,,
  Fluff,theme,,
  """

const synonyms_csv = """
  tag,term,fandom
  T,Teen And Up,
  SPN,Supernatural,
  Sam,Sam Winchester,Supernatural
  Dean,Dean Winchester,Supernatural
  Cas,Castiel,Supernatural
  Wincest,Dean Winchester/Sam Winchester,
  the brothers,Dean Winchester & Sam Winchester,
  """

const archive = Archive { terms_csv, synonyms_csv }

const lovers = "Dean Winchester/Sam Winchester"
const friends = "Dean Winchester & Sam Winchester"

const incest = "{lovers},Incest,\n"

test "a pairing gives its warning however it's spelled, and that takes a place" {
  story = tagged([each("Sam/Dean", "Dean x Sam", "Wincest", lovers)])
  rows = each(incest, "{lovers},Incest,Supernatural\n")
  expect archive.with_synonyms(rows).fate(story) == "Teen And Up: Supernatural, {lovers}, Incest"
  expect archive.with_synonyms(rows).with_limit(2).fate(story) == "held: too_many_tags"
}

test "a friendship gets nothing from the romance's rows, and nor does another fandom's story" {
  rows = "{lovers},Incest,Supernatural\n"
  expect archive.with_synonyms(rows).fate(tagged([each("platonic Sam/Dean", "platonic {lovers}")]))
    == "Teen And Up: Supernatural, {friends}"
  expect archive.with_synonyms(rows).fate(tagged(["Wincest"], fandoms: ["Discworld"]))
    == "Teen And Up: Discworld, {lovers}"
}

test "a pairing's approved name gives it wherever it's written, unless it's given to others" {
  rows = "{lovers},Incest,Supernatural\n"
  story = each(Story { ..tagged([]), warnings: [lovers] }, tagged(["tw: {lovers}"]))
  expect archive.with_synonyms(rows).fate(story) == "Teen And Up: Supernatural, {lovers}, Incest"
  expect archive.with_synonyms("{incest}{lovers},Fluff,Supernatural\n").fate(tagged([lovers]))
    == "Teen And Up: Supernatural, {lovers}, Fluff, Incest"
  expect archive.with_synonyms("{lovers},Fluff,Supernatural\n")
      .fate(tagged([lovers], fandoms: ["SPN", "Narnia"]))
    == "Teen And Up: Supernatural, Narnia, {lovers}"
  expect archive.with_synonyms("{lovers},{friends},Supernatural\n").fate(tagged([lovers]))
    == "Teen And Up: Supernatural, {friends}"
}

test "a tag that says more than a pairing's approved name still mentions its warning" {
  expect archive.with_synonyms(incest)
      .fate(tagged([each("{lovers} if you squint", "{lovers}/Castiel")]))
    == "held: tag_in_question"
}

test "a pairing gives its approved name's rating, but not another name's" {
  rows = "Castiel/Dean Winchester,Mature,\n"
    + "Destiel smut,Castiel/Dean Winchester,\nDestiel smut,Explicit,\n"
  expect archive.with_synonyms(rows).fate(tagged(["Dean/Cas", "mature themes"]))
    == "Mature: Supernatural, Castiel/Dean Winchester"
  expect archive.with_synonyms(rows).fate(tagged(["Dean/Cas", "explicit language"]))
    == "held: tag_in_question"
  expect archive.with_synonyms(rows).fate(tagged(["Destiel smut", "explicit language"]))
    == "Explicit: Supernatural, Castiel/Dean Winchester"
}

test "a pairing's rows reach only a tag that's read as that relationship" {
  extended = archive.with_synonyms("{incest}Sam,Sam Vimes,Discworld\n").with_limit(3)
  expect extended.fate(tagged([each("implied Sam/Dean", "Sam/Dean/Cas"), "Castiel", "Fluff"]))
    == "Teen And Up: Supernatural, Castiel, Fluff"

  crossover: List<Text> = ["SPN", "Discworld"]
  expect extended.fate(tagged(["Sam/Dean", "Fluff"], fandoms: crossover))
    == "Teen And Up: Supernatural, Discworld, Fluff"

  // These are read as the romance, so its warning takes a fourth place.
  expect extended.fate(tagged(["Sam Winchester/Dean Winchester"], fandoms: crossover))
    == "held: too_many_tags"
  story = tagged(["Sam/Dean"], fandoms: crossover)
  expect extended.fate(story, ["means,Sam/Dean,{lovers}"]) == "held: too_many_tags"
  expect extended.with_synonyms("Sam/Dean,{lovers},\n").fate(story) == "held: too_many_tags"
}

test "a broader relationship's rows don't reach a narrower one, even if that's replaced by it" {
  extended = archive.with_synonyms("Romance,Mature,\n").with_limit(2)
  expect extended.fate(tagged(["Romance", "mature themes"])) == "Mature: Supernatural, Romance"
  expect extended.fate(tagged(["Dean/Cas", "mature themes"])) == "held: tag_in_question"
  expect extended.fate(tagged(["Dean/Cas", "Sam/Dean", "mature themes"])) == "held: tag_in_question"
  expect extended.fate(tagged(["Dean/Cas", "Sam/Dean"])) == "Teen And Up: Supernatural, Romance"
}

test "a pairing that's meant or added gives its warning, which stays if it's given up" {
  both = "Teen And Up: Supernatural, {lovers}, Incest"
  expect archive.with_synonyms(incest).fate(tagged(["the boys"]), ["means,the boys,{lovers}"])
    == both
  expect archive.with_synonyms(incest).fate(tagged([]), ["add,,{lovers}"]) == both
  expect archive.with_synonyms(incest)
      .with_limit(2)
      .fate(tagged(["Sam/Dean", "Fluff"]), ["give up,,{lovers}"])
    == "held: too_many_tags"
  expect archive.with_synonyms(incest)
      .with_limit(2)
      .fate(tagged(["Sam/Dean"]), ["give up,,{lovers}"])
    == "Teen And Up: Supernatural, Incest"
  expect archive.with_synonyms(incest)
      .with_limit(2)
      .fate(tagged(["the boys"]), ["means,the boys,{friends}"])
    == "Teen And Up: Supernatural, {friends}"
}

test "no answer or (nothing) row takes a pairing's warning away" {
  story = tagged(["Sam/Dean"])
  expect archive.with_synonyms(incest)
      .fate(story, [each("drop,Sam/Dean,", "means,Sam/Dean,{friends}")])
    == `line 2: "Sam/Dean" is read as the warning "Incest", which an answer can't take away`

  both = "Teen And Up: Supernatural, {lovers}, Incest"
  expect archive.with_synonyms(incest).fate(story, ["means,Sam/Dean,{lovers}"]) == both
  expect archive.with_synonyms("{incest}Sam/Dean,(nothing),\n").fate(story) == both
}

test "a note tells of a pairing's warning and rating" {
  rows = "{incest}Castiel/Dean Winchester,Mature,\n"
  replies = ["add,,Castiel/Dean Winchester"]
  expect archive.with_synonyms(rows).note_on(tagged(["Sam/Dean"]), replies) == """
    "Title" (id 1) was exported.
      Rating: Mature
      Tags: Supernatural; Dean Winchester/Sam Winchester; Incest; Castiel/Dean Winchester
      Changed:
        - The rating "T" → Mature (raised from Teen And Up, since the highest rating counts)
        - "SPN" → Supernatural
        - "Sam/Dean" → Dean Winchester/Sam Winchester
        - "Sam/Dean" → Incest
        - Added Castiel/Dean Winchester (your answer)
        - Added the rating Mature (your answer)
    """
}

// The rest compares generated rows with the rule, worked out by hand.
table Spelling | text: Str                                 | is_romance: Bool {
  approved     | "Dean Winchester/Sam Winchester"          | true
  reversed     | "Sam Winchester/Dean Winchester"          | true
  times        | "Dean Winchester × Sam Winchester"        | true
  nicknames    | "Sam x Dean"                              | true
  ship         | "#Wincest"                                | true
  ampersand    | "Dean Winchester & Sam Winchester"        | false
  plus         | "Dean Winchester + Sam Winchester"        | false
  word_and     | "Sam and Dean"                            | false
  brothers     | "the brothers"                            | false
  platonic     | "platonic Dean Winchester/Sam Winchester" | false
  bromance     | "Wincest (bromance)"                      | false
}

table Listed | term: Str     | level: Int {
  gore       | "Gore"        | 0
  incest     | "Incest"      | 0
  teen       | "Teen And Up" | 2
  mature     | "Mature"      | 3
  explicit   | "Explicit"    | 4
}

// A row's fandom, and whether it applies to a Supernatural story and to its Discworld crossover.
table Scope  | fandom: Str    | alone: Bool | in_crossover: Bool {
  everywhere | ""             | true        | true
  same       | "Supernatural" | true        | true
  broader    | "Television"   | true        | true
  crossed    | "Discworld"    | false       | true
  other      | "Narnia"       | false       | false
}

data Row { is_romance: Bool, listed: Listed, scope: Scope }

fn approved_name(is_romance: Bool) -> Str {
  if is_romance { lovers } else { friends }
}

fn Row.text(self) -> Text {
  "{approved_name(@is_romance)},{@listed.term},{@scope.fandom}\n"
}

// How a story comes by the relationship.
type Way = tagged | in_fandoms | meant | added | given_up

type Rows = List<Row> where it.size <= 5

test "a relationship gives just what's listed for its approved name in the story's fandoms" (
  rows: Rows,
  spelling: Spelling,
  way: Way,
  is_crossover: Bool,
) {
  name = approved_name(spelling.is_romance)
  var story = tagged([], fandoms: if is_crossover { ["SPN", "Discworld"] } else { ["SPN"] })
  var replies = List<Text>()
  match way {
    :tagged | :given_up => story.tags.push(spelling.text)
    :in_fandoms => story.fandoms.push(spelling.text)
    :meant => {
      story.tags.push("the boys")
      replies.push("means,the boys,{name}")
    }
    :added => replies.push("add,,{name}")
  }

  if way is :given_up { replies.push("give up,,{name}") }
  in_reach = rows.filter(row => if is_crossover { row.scope.in_crossover } else { row.scope.alone })
  listed = in_reach.filter(row => row.is_romance == spelling.is_romance).map(row => row.listed)
  var expected = Set.of(listed.filter(each => each.level == 0).map(each => each.term))
  if way is not :in_fandoms | :given_up { expected.add(name) }
  highest = (listed + [Listed.teen]).max_by(each => each.level) else panic("it isn't empty")

  synonyms = rows.map(row => row.text()).join("")
  done = archive.with_synonyms(synonyms).convert(story, replies.map(reply => reply[..]))

  // A pair that gives nothing is just an unapproved fandom there, which can mention a rating.
  is_mention = way is :in_fandoms
    and spelling is :approved | :times | :ampersand | :plus | :platonic
    and listed.is_empty()
    and in_reach.any(row => row.listed.level > Listed.teen.level)
  if is_mention {
    expect done.outcome == :held([:tag_in_question])
    return
  }

  expect done.outcome is :exported(rating) and rating.name == highest.term
  expect Set.of(done.tags.filter(tag => tag.kind is not :fandom).map(tag => tag.name[..]))
    == expected
}
