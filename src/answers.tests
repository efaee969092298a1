import ./conversion
import ./samples { example, tagged }

const untagged = tagged([], "Mature")

test "means settles an unclear tag, in just the story that it's about" {
  mort = tagged(["Death"], "G", ["Discworld"])
  expect example.with_limit(3).fate(mort, ["means,death,Death (Discworld)"])
    == "General Audiences: Discworld, Death (Discworld)"

  vocabulary = example.vocabulary()
  both = [mort, Story { ..mort, id: "1 " }]
  by_id = parse("id,answer,tag,term\n1 ,means,death,Death (Discworld)", vocabulary, both)
  expect conversion.convert_all(vocabulary, both, 3, by_id).map(each => each.outcome.name)
    == ["held", "exported"]
}

test "a tag can mean several terms, which count toward the limit, and repeated rows count once" {
  rows = ["means,blood,Torture", "means,blood,gore", "means,blood,Torture"]
  expect example.with_limit(3).fate(tagged(["blood"], "Mature"), rows)
    == "Mature: Supernatural, Torture, Gore"
  expect example.with_limit(3).fate(tagged(["blood", "Angst"], "Mature"), rows)
    == "held: too_many_tags"
}

test "a tag can mean a term of any kind, wherever it's written" {
  expect example.fate(tagged([], "R"), ["means,R,Mature"]) == "Mature: Supernatural"
  expect example.fate(tagged([], "R"), ["means,R,Angst"]) == "held: no_rating"
  expect example.fate(tagged([], "M", ["The Avengers"]), ["means,the avengers,The Avengers"])
    == "Mature: The Avengers"
  story = tagged(["#Sad"], "Mature", warnings: ["sad"])
  expect example.fate(story, ["means,SAD,Angst"]) == "Mature: Supernatural, Angst"
}

test "a dropped tag no longer holds the story, but another still does" {
  harmless = Story { ..tagged(["Fluff"], "G"), warnings: ["No Archive Warnings Apply"] }
  expect example.with_limit(3).fate(harmless, ["drop,no archive warnings apply,"])
    == "General Audiences: Supernatural, Fluff"
  expect example.with_limit(3).fate(tagged(["explicit language"]), ["Drop,#Explicit-Language,"])
    == "Teen And Up: Supernatural"
  expect example.with_limit(3)
      .fate(tagged(["tw: spiders", "no character death"]), ["drop,tw: spiders,"])
    == "held: tag_in_question"
  expect example.fate(Story { ..untagged, warnings: ["-"] }, ["drop,-,", "drop, - , "])
    == "Mature: Supernatural"
}

test "nicknames are settled by the fandoms as they're written" {
  expect example.fate(tagged(["Sam"], "Mature"), ["drop,SPN,"]) == "Mature: Sam Winchester"
  expect example.fate(tagged(["Sam"], "Mature"), ["means,SPN,Discworld"])
    == "Mature: Discworld, Sam Winchester"
  crossover = tagged(["Sam", "Sam & Dean"], "M", ["SPN", "MCU"])
  expect example.fate(crossover, ["means,Sam,Sam Winchester"])
    == "Mature: Supernatural, Marvel Cinematic Universe, Sam Winchester"
}

test "an answer can't take a warning or a rating from a tag" {
  rows = ["drop,no beta,", "means,blood,Torture"]
  expect example.fate(tagged(["no beta", "blood"], "Mature"), rows)
    == `line 3: "blood" is read as the warning "Gore", which an answer can't take away`
  expect example.fate(tagged(["smut", "Angst"]), ["means,smut,Sexual Content"])
    == `line 2: "smut" is read as the rating "Explicit", which an answer can't take away`
  row = each("drop,T,", "means,T,General Audiences", "means,T,Explicit")
  expect example.fate(tagged([]), [row]).starts_with(`line 2: "T" is read as the rating`)

  // It's unclear among the tags, but not among the warnings.
  story = Story { ..tagged(["death"], "G", ["Discworld"]), warnings: ["Death"] }
  expect example.fate(story, ["means,death,Death (Discworld)"])
    .starts_with(`line 2: "death" is read as`)
}

test "a friendship can't mean a romance, whether or not it's approved or clear" {
  more = "Pals,Friendship,\nDuo,Friendship,Supernatural\nDuo,Sam Wilson & Steve Rogers,Iron Man\n"
  tag = each(
    "Cas & Dean",
    "Cas + Dean",
    "Steve and Bucky",
    "Sam + Steve",
    "x & y",
    "so platonic",
    "Pals",
    "Duo",
  )

  rows = ["means,{tag},Angst", "means,{tag},Castiel/Dean Winchester"]
  expect example.with_synonyms(more).fate(tagged([tag], "M", ["SPN", "Iron Man"]), rows)
    == "line 3: \"{tag}\" is a friendship, so it can't mean the romance "
      + `"Castiel/Dean Winchester". Drop the tag and add the romance instead`
}

test "any other tag can mean a romance, and a romance can mean a friendship" {
  more = "Duo,Friendship,Supernatural\nDuo,Steve Rogers/Tony Stark,Iron Man\n"
  tag = each("Sam/Steve", "Sam", "Duo", "love and war", "Stucky")
  (term, story) = (each("Romance", "Friendship"), tagged([tag], "M", ["SPN", "Iron Man"]))
  expect example.with_synonyms(more).fate(story, ["means,{tag},{term}"])
    == "Mature: Supernatural, Iron Man, {term}"
}

test "a row has to name an answer, one of the story's tags and an approved term's own name" {
  story = tagged(["yay", " "], "")
  expect example.fate(story, ["erase,yay,"])
    .starts_with(`line 2: "erase" isn't one of the answers: means,`)
  expect example.fate(story, ["drop,nay,"]) == `line 2: the story has no tag "nay"`
  expect example.fate(story, ["drop,-,"]) == `line 2: the story has no tag "-"`
  expect example.fate(story, ["drop,Supernatural,"])
    == `line 2: the story has no tag "Supernatural"`
  expect example.fate(story, ["means,yay,snuggles"]) == `line 2: "snuggles" isn't an approved term`
  expect example.fate(story, [each("means,yay, ", "means,,Fluff")])
    == `line 2: "means" needs a tag and a term`
  expect example.fate(story, [each("drop,yay,Fluff", "drop,,")])
    == `line 2: "drop" needs a tag, and no term`
}

test "a file may have no answers, but an answer needs a header" {
  vocabulary = example.vocabulary()
  expect parse(each("", "id,answer,tag,term\n,,,\n"), vocabulary, [untagged]).is_empty()
  expect parse(each("1,keep,,Supernatural\n", "id,answer,tag\n1,drop,SPN\n"), vocabulary, [
    untagged,
  ]) fails Mistake { line: 1, .. }
}

test "a tag can't be both dropped and given a meaning" {
  rows = each(["drop,Yay,", "means,yay,Fluff"], ["means,Yay,Fluff", "drop,yay,"])
  expect example.fate(tagged(["yay"], "Mature"), rows)
    == `line 3: "yay" can't have both "means" and "drop" (see line 2)`
}

test "a note tells of each meaning and each dropped tag" {
  story = tagged(["cookies", "snuggles", "Gore", "tw: spiders", "Angst", "yay"], "R")
  rows = [
    "means,R,Mature",
    "means,cookies,Baking",
    "means,gore,Gore",
    "means,gore,Torture",
    "drop,tw: spiders,",
    "drop,angst,",
  ]

  expect example.with_limit(4).note_on(story, rows) == """
    "Title" (id 1) was exported.
      Rating: Mature
      Tags: Supernatural; Fluff; Gore; Torture
      Changed:
        - The rating "R" → Mature (your answer)
        - "SPN" → Supernatural
        - "cookies" → Fluff (broader than Baking, to make room) (your answer)
        - "snuggles" → Fluff (broader than Cuddling, to make room)
        - "Gore" → Gore (your answer)
        - "Gore" → Torture (your answer)
      Removed:
        - "tw: spiders" was dropped (your answer)
        - "Angst" was dropped (your answer)
        - "yay" matches no approved tag.
    """
}

test "an added rating counts if it's the highest, and a mention is compared with it" {
  expect example.with_limit(2).fate(tagged(["Fluff"], ""), ["add,,Teen And Up"])
    == "Teen And Up: Supernatural, Fluff"
  later: List<Text> = ["NC-17 in later chapters"]
  expect example.with_limit(2).fate(tagged(later), ["add,,Explicit"]) == "Explicit: Supernatural"
  expect example.with_limit(2).fate(tagged(later, each("T", "")), ["add,,Mature"])
    == "held: tag_in_question"
  expect example.with_limit(2).fate(tagged(later, "E"), ["add,,General Audiences"])
    == "Explicit: Supernatural"
}

test "an added rating doesn't settle an unclear one" {
  expect example.with_limit(2).fate(tagged([], "R"), ["add,,Mature"]) == "held: tag_in_question"
  expect example.with_limit(2).fate(tagged([], "R"), ["add,,Mature", "drop,R,"])
    == "Mature: Supernatural"
}

test "an added term comes after the story's own, and counts once toward the limit" {
  expect example.fate(tagged(["Angst"], "Mature"), ["add,,Road Trip", "add,,gore"])
    == "Mature: Supernatural, Angst, Road Trip, Gore"
  expect example.with_limit(2).fate(tagged(["Angst"], "Mature"), ["add,,Road Trip"])
    == "held: too_many_tags"
  expect example.with_limit(2).fate(tagged(["Angst"], "Mature"), ["add,,Angst", "ADD,,angst"])
    == "Mature: Supernatural, Angst"
  expect example.fate(untagged, [each("add,SPN,Angst", "add,,")])
    == `line 2: "add" needs a term, and no tag`
}

test "an added fandom settles no nickname" {
  expect example.fate(tagged(["Sam"], "M", []), ["add,,Supernatural"]) == "Mature: Supernatural"
}

test "an author can drop a friendship and add the romance" {
  rows = ["add,,Castiel/Dean Winchester", "drop,cas&dean,"]
  expect example.fate(tagged(["Cas & Dean"], "Mature"), rows)
    == "Mature: Supernatural, Castiel/Dean Winchester"
}

test "a note tells of each added term that the story didn't have" {
  rows = ["add,,Angst", "add,,Baking", "add,,Gore", "add,,Explicit", "add,,General Audiences"]
  expect example.with_limit(3).note_on(tagged(["Angst", "Cuddling"], "Mature", []), rows) == """
    "Title" (id 1) was exported.
      Rating: Explicit
      Tags: Angst; Fluff; Gore
      Changed:
        - The rating "Mature" → Explicit (raised from Mature, since the highest rating counts)
        - "Cuddling" → Fluff (broader than Cuddling, to make room)
        - Added Baking → Fluff (broader than Baking, to make room) (your answer)
        - Added Gore (your answer)
        - Added the rating Explicit (your answer)
        - Added the rating General Audiences → Explicit (raised from General Audiences, since the highest rating counts) (your answer)
    """
}

test "giving up a term removes all that's at or below it, and nothing else" {
  story = tagged(["Baking", "snuggles", "Angst"], "Mature")
  expect example.with_limit(2).fate(story, ["give up,,Fluff"]) == "Mature: Supernatural, Angst"
  expect example.with_limit(2).fate(story, ["give up,,Baking"]) == "held: too_many_tags"
  expect example.fate(tagged(["fluff and angst"], "Mature"), ["Give_Up,,Fluff"])
    == "Mature: Supernatural, Angst"
}

test "terms are given up after the meanings and additions, whatever the rows' order" {
  rows = ["give up,,Fluff", "give up,,Baking", "give up,,Fluff", "means,cookies,Baking"]
  expect example.with_limit(2).fate(tagged(["cookies", "Angst"], "Mature"), rows)
    == "Mature: Supernatural, Angst"
  expect example.fate(untagged, ["give up,,Fluff", "add,,Baking"]) == "Mature: Supernatural"
}

test "a fandom that's given up still settles nicknames" {
  rows = ["give up,,Supernatural"]
  expect example.with_limit(2).fate(tagged(["Sam", "Angst"], "Mature"), rows)
    == "Mature: Sam Winchester, Angst"
  expect example.with_limit(2).fate(tagged(["Sam", "Angst", "Road Trip"], "Mature"), rows)
    == "held: too_many_tags"
}

test "giving up has to remove something, and not a warning or a rating" {
  story = Story { ..tagged(["Fluff", "Angst"], "Mature"), warnings: ["Torture"] }
  expect example.fate(story, ["give up,,Baking"])
    == `line 2: giving up "Baking" removes nothing from the story`
  expect example.fate(story, ["give up,,Angst", "drop,Angst,"])
    == `line 2: giving up "Angst" removes nothing from the story`
  (term, kind) = each(("Violence", "warning"), ("Torture", "warning"), ("Mature", "rating"))
  expect example.with_limit(2).fate(story, ["give up,,{term}"])
    == "line 2: \"{term}\" is a {kind}, so it can't be given up"
}

test "a note lists what's given up as removed, and not as changed" {
  story = tagged(["Baking", "fluff and angst", "cookies"], "", [])
  expect example.note_on(story, ["give up,,Fluff", "add,,Holidays", "means,cookies,Baking"]) == """
    "Title" (id 1) is HELD, and needs your help.
      To settle:
        - It needs an approved rating. Please choose one.
      Would be changed:
        - "fluff and angst" → Angst
      Would be removed:
        - "Baking" was given up (your answer)
        - "fluff and angst", read as Fluff, was given up (your answer)
        - "cookies", read as Baking, was given up (your answer)
        - Holidays was added, and then given up (your answer)
    """
}

test "a kept term isn't replaced, so room is made elsewhere or the story is held" {
  keep = ["keep,,Bucky Barnes/Steve Rogers"]
  expect example.with_limit(3).fate(tagged(["Stucky", "Baking", "Cuddling"], "M", ["MCU"]), keep)
    == "Mature: Marvel Cinematic Universe, Bucky Barnes/Steve Rogers, Fluff"
  crowded = tagged(["Stucky", "Steve/Tony", "Angst"], "M", ["MCU"])
  expect example.with_limit(3).fate(crowded, keep) == "held: too_many_tags"
  expect example.with_limit(3).fate(crowded) == "Mature: Marvel Cinematic Universe, Romance, Angst"
}

test "a kept term can stand beside its broader term" {
  story = tagged(["Baking", "Cuddling", "Christmas"], "Mature")
  expect example.with_limit(3).fate(story, ["keep,,Baking"])
    == "Mature: Supernatural, Baking, Fluff"
  expect example.with_limit(3).fate(story, ["keep,,Baking", "keep,,Cuddling"])
    == "held: too_many_tags"
}

test "narrower tags can merge into a kept term, and then free no more room above it" {
  keep = ["keep,,Modern Setting"]
  expect example.with_limit(3)
      .fate(tagged(["Modern Setting", "coffeeshop", "College AU", "Angst"], "Mature"), keep)
    == "Mature: Supernatural, Modern Setting, Angst"
  story = tagged(
    ["Baking", "Cuddling", "Holidays", "Modern Setting", "coffeeshop", "Royalty AU"],
    "Mature",
  )
  expect example.with_limit(5).fate(story, keep)
    == "Mature: Supernatural, Fluff, Modern Setting, Coffee Shop AU, Royalty AU"
  expect example.with_limit(4).fate(story, keep)
    == "Mature: Supernatural, Fluff, Modern Setting, Royalty AU"
}

test "a term can be kept only if the story has it after the other answers" {
  story = tagged(["Baking", "Cuddling", "Gore", "cookies"])
  rows = ["keep,,Angst", "keep,,Holidays", "keep,,Gore", "keep,,Mature", "keep,,Gore"]
  expect example.with_limit(5)
      .fate(story, rows + ["add,,Angst", "means,cookies,Holidays", "add,,Mature"])
    == "Mature: Supernatural, Fluff, Gore, Holidays, Angst"

  (term, other) = each(
    ("Fluff", "add,,Angst"),
    ("Baking", "give up,,Fluff"),
    ("Baking", "drop,baking,"),
    ("Baking", "means,baking,Fluff"),
    ("Teen And Up", "add,,Mature"),
  )

  expect example.with_limit(3).fate(story, ["keep,,{term}", other])
    == "line 2: the story has no \"{term}\" to keep"
}

test "a note names the kept terms of a story that doesn't fit" {
  story = tagged(["Baking", "Cuddling", "Holidays"], "Mature", [])
  expect example.with_limit(2).note_on(story, ["keep,,Baking", "keep,,Cuddling"]) == """
    "Title" (id 1) is HELD, and needs your help.
      To settle:
        - Even with broader tags it has 3. Please give up 1 of these: Baking; Cuddling; Holidays
        - You asked to keep these as they are: Baking; Cuddling (your answer)
    """
}
