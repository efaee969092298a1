fn from_rows(rows: Str) -> Vocabulary { Vocabulary.from_terms("term,kind,broader,level\n{rows}") }

// Returns the message with which these rows of terms are refused.
fn refusal_of_terms(rows: Str) -> Text {
  _ = from_rows(rows) catch e { return "{e}" }
  "accepted"
}

test "broader terms are found nearest first, whatever the order of the rows" {
  vocabulary = from_rows("Cafe AU,theme,modern au,\n,,,\nAU,theme,,\nModern AU, theme, AU,\n")
  above = vocabulary.hierarchy.above(Term { name: "Cafe AU", kind: :theme })
  expect above.map(term => term.name) == ["Modern AU", "AU"]
}

test "a broader term has to be approved, of the same kind and not in a circle" {
  expect refusal_of_terms("A,theme,B,\n") == `line 2: "B" isn't an approved term`
  expect refusal_of_terms("Pals,friendship,Love,\nLove,romance,,\n")
    == `line 2: "Pals" is a friendship, but "Love" is a romance`
  expect refusal_of_terms("A,theme,A,\n") == `line 2: "A" would be broader than itself`
  expect refusal_of_terms("A,theme,B,\nB,theme,C,\nC,theme,A,\n")
    == `line 4: "C" would be broader than itself`
}

test "a term is listed once, and has a name and a kind" {
  expect refusal_of_terms("Gore,warning,,\ngore,theme,,\n")
    == `line 3: "gore" is already listed, as "Gore"`
  expect refusal_of_terms("-,theme,,\n") == "line 2: the name is blank"
  expect from_rows("Gore,warnign,,\n") fails csv.RecordError { line: 2, column: "kind", .. }
}

test "each rating has a level of its own" {
  expect refusal_of_terms("Teen,rating,,\n") == "line 2: a rating needs a level"
  expect refusal_of_terms("Teen,rating,,1\nMature,rating,,1\n")
    == "line 3: another rating has the level 1"
  expect refusal_of_terms("Teen,theme,,1\n") == "line 2: only a rating has a level"
}

fn refusal_of_synonyms(rows: Str) -> Text {
  var vocabulary = from_rows(
    "Trek,fandom,,\nWars,fandom,,\nKirk,character,,\nLuke,character,,\n"
      + "Kirk/Luke,romance,,\nKirk & Luke,friendship,,\n"
  )

  vocabulary.add_synonyms("tag,term,fandom\n{rows}") catch e { return "{e}" }
  "accepted"
}

test "a nickname has one meaning in each fandom" {
  expect refusal_of_synonyms("Cap,Kirk,Trek\nCap,Luke,Wars\ncap,Kirk,Trek\n") == "accepted"
  expect refusal_of_synonyms("Cap,Kirk,Trek\ncap,Luke,Trek\n")
    == `line 3: "cap" already means "Kirk"`
  expect refusal_of_synonyms("Kuke,Kirk & Luke,\nKuke,Kirk/Luke,\n")
    == `line 3: "Kuke" already means "Kirk & Luke"`
  expect refusal_of_synonyms("Star,Trek,\nStar,Wars,\n") == `line 3: "Star" already means "Trek"`
}

test "a header may have spaces, other columns and any order, but has to have each column" {
  var vocabulary = from_rows("Gore,warning,,\n")
  vocabulary.add_synonyms("\nfandom, term ,\ttag,why\n,Gore,blood,\n")
  expect vocabulary.warning_search.clues_in(Wording.new("blood")) == [:name("blood")]
  expect vocabulary.add_synonyms("\ntag,term\n") fails Mistake { line: 2, .. }
}

test "a synonym's fandom has to be one" {
  expect refusal_of_synonyms("Cap,Kirk,Luke\n") == `line 2: "Luke" isn't a fandom`
  expect refusal_of_synonyms("Cap,Kirk,Gate\n") == `line 2: "Gate" isn't an approved term`
  expect refusal_of_synonyms("ST,Trek,Wars\n")
    == "line 2: a fandom's name can't depend on the fandom"
}

test "the vocabulary can't turn a friendship into a romance" {
  name = each("Kirk&Luke", "platonic kuke")
  expect refusal_of_synonyms("{name},Kirk/Luke,\n")
    == "line 2: \"{name}\" is written as a friendship, so it can't be a romance"
  expect refusal_of_terms("A & B,romance,,\n")
    == `line 2: "A & B" is written as a friendship, so it can't be a romance`
  expect refusal_of_terms("A/B,friendship,,\n")
    == `line 2: "A/B" is a friendship, so it needs & and not /`
}

test "(nothing) is compared as tags are, and can't be an approved term" {
  name = each("(nothing)", "(Nothing)", "#( NOTHING )")
  expect refusal_of_synonyms("none,{name},\nnone,{name},\nKirk,{name},Trek\n") == "accepted"
  expect refusal_of_terms("{name},theme,,\n")
    == "line 2: \"{name}\" is for synonyms, so it can't be a term"
  expect refusal_of_terms("Nothing,theme,,\n") == "accepted"
  expect refusal_of_synonyms("none,nothing,\n") == `line 2: "nothing" isn't an approved term`
}

test "an empty term isn't (nothing), and such a row needs a tag and an approved fandom" {
  expect refusal_of_synonyms("none,(nothing),\nspiders,,\n").contains("line 3")
  expect refusal_of_synonyms("{each("", " ", "-")},(nothing),\n") == "line 2: the name is blank"
  expect refusal_of_synonyms("road trip,(nothing),Narnia\n")
    == `line 2: "Narnia" isn't an approved term`
  expect refusal_of_synonyms("none,(nothing),Luke\n") == `line 2: "Luke" isn't a fandom`
}

test "a (nothing) row applies in its fandom and narrower ones, even in a crossover" {
  var vocabulary = from_rows("Space,fandom,,\nTrek,fandom,Space,\nDS9,fandom,Trek,\nOz,fandom,,\n")
  vocabulary.add_synonyms("tag,term,fandom\nWarp,(nothing),Trek\nnone,(nothing),\n")
  (names, applies) =
    each(("Trek", true), ("DS9", true), ("Oz DS9", true), ("Space Oz", false), ("", false))
  fandoms = names.words().map(name => vocabulary.listed_term(1, name))
  setting = Setting.new(vocabulary.hierarchy, fandoms)
  expect vocabulary.means_nothing("warp", setting) == applies
  expect vocabulary.means_nothing("none", setting)
}
