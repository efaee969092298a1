import ./samples { Archive, example, tagged }

test "approved tags are kept once each, in the author's order, and others are removed" {
  story = tagged(["slow-burn", "i wrote this at 3am", "ANGST", " ", "Slow Burn"], fandoms: [])
  expect example.fate(story) == "Teen And Up: Slow Burn, Angst"
}

test "fandoms and warnings count toward the limit, and the rating doesn't" {
  expect example.with_limit(3).fate(tagged(["Angst"], fandoms: ["Discworld"], warnings: ["Gore"]))
    == "Teen And Up: Discworld, Gore, Angst"
  expect example.with_limit(2).fate(tagged(["Angst"], fandoms: ["Discworld"], warnings: ["Gore"]))
    == "held: too_many_tags"
}

test "a tag can raise the rating, but not lower it" {
  expect example.fate(tagged(["Explicit", "Mature"], fandoms: [])) == "Explicit: "
  expect example.fate(tagged(["General Audiences"], fandoms: [])) == "Teen And Up: "
  expect example.fate(tagged(["Mature"], "", [])) == "Mature: "
}

test "a story is held if its rating is missing or isn't an approved one" {
  expect example.fate(tagged([], "", [])) == "held: no_rating"
  expect example.fate(tagged(["General Audiences"], each("XXX", "Angst"), []))
    == "held: tag_in_question"
}

test "a story is held if one of its warnings isn't an approved warning" {
  expect example.fate(tagged([], fandoms: [], warnings: ["Gore", each("spiders", "Angst", "-")]))
    == "held: tag_in_question"
}

test "the narrowest cluster is replaced first, and only as far as the limit needs" {
  tags: List<Text> = ["Royalty AU", "coffeeshop", "Angst", "College AU"]
  expect example.with_limit(4).fate(tagged(tags, fandoms: []))
    == "Teen And Up: Royalty AU, Coffee Shop AU, Angst, College AU"
  expect example.with_limit(3).fate(tagged(tags, fandoms: []))
    == "Teen And Up: Royalty AU, Modern Setting, Angst"
  expect example.with_limit(2).fate(tagged(tags, fandoms: []))
    == "Teen And Up: Alternate Universe, Angst"
  expect example.with_limit(1).fate(tagged(tags, fandoms: [])) == "held: too_many_tags"
}

test "of two equal clusters, the one that the author listed first is kept" {
  expect example.with_limit(3)
      .fate(tagged(["Baking", "Cuddling", "Steve Rogers", "Tony Stark"], fandoms: []))
    == "Teen And Up: Baking, Cuddling, The Avengers"
}

test "a small cluster is kept if a larger one has to go anyway" {
  expect example.with_limit(3)
      .fate(tagged(["Baking", "Cuddling", "Holidays", "Steve Rogers", "Tony Stark"], fandoms: []))
    == "Teen And Up: Fluff, Steve Rogers, Tony Stark"
}

test "warnings are never merged to make room" {
  warnings: List<Text> = ["Gore", "Torture", "Violence"]
  expect example.with_limit(4).fate(tagged(["Baking", "Fluff"], fandoms: [], warnings: warnings))
    == "Teen And Up: Gore, Torture, Violence, Fluff"
  expect example.with_limit(2).fate(tagged(warnings, fandoms: [])) == "held: too_many_tags"
}

test "friendships are never merged with romances" {
  tags: List<Text> = ["Steve & Bucky", "Steve/Bucky", "Steve/Tony", "Sam & Steve"]
  expect example.with_limit(3).fate(tagged(tags, fandoms: ["MCU"]))
    == "Teen And Up: Marvel Cinematic Universe, Friendship, Romance"
  expect example.with_limit(2).fate(tagged(tags, fandoms: ["MCU"])) == "held: too_many_tags"
}

test "two themes or two friendships can share a place, but not two warnings or one of each kind" {
  terms_csv = "{example.terms_csv}Castiel & Dean Winchester,friendship,Friendship,\n"
  archive = Archive { ..example, terms_csv, limit: 2 }
  expect archive.fate(tagged(["Baking", "Cuddling"])) == "Teen And Up: Supernatural, Fluff"
  expect archive.fate(tagged(["Gore", "Torture"])) == "held: too_many_tags"
  expect archive.fate(tagged(["Sam & Dean", "Cas + Dean"]))
    == "Teen And Up: Supernatural, Friendship"
  expect archive.fate(tagged(["Sam & Dean", "Cas/Dean"])) == "held: too_many_tags"
}

test "a tag is the same with any kind of hyphen" {
  hyphen = each("\u{2010}", "\u{2011}", "\u{2012}", "\u{2015}", "\u{2212}")
  expect example.fate(tagged(["NC{hyphen}17", "slow{hyphen}burn"], fandoms: []))
    == "Explicit: Slow Burn"
}

test "a warning that's written without its spaces isn't removed" {
  tag = each("#SexualContent", "#TWblood", "#TriggerWarningSpiders", "T/W: spiders")
  expect example.fate(tagged([tag], fandoms: [])) == "held: tag_in_question"
}

test "a rating that's written another way isn't removed" {
  tag = each("Rating - Explicit", "E-rated", "(rated E)", "#RatedE", "[Explicit]", "NC17")
  expect example.fate(tagged([tag], fandoms: [])) == "held: tag_in_question"
}

test "a rating that goes up in later chapters isn't taken for the milder one" {
  written = "Rated T for now, E for chapter 5"
  expect example.fate(tagged([written], fandoms: [])) == "held: tag_in_question"
  expect example.fate(tagged([], written, [])) == "held: tag_in_question, no_rating"
}

test "a fandom that isn't approved doesn't become some other tag" {
  unapproved = each("The Avengers", "Road Trip", "Cas", "Destiel")
  expect example.fate(tagged([], fandoms: ["SPN", unapproved])) == "Teen And Up: Supernatural"
}
