import ./samples

// Converts a story, and describes how that ended.
fn outcome_of(
  tags: List<Text>,
  limit: Limit = 10,
  rating: Str = "Teen And Up",
  fandoms: List<Text> = [],
  warnings: List<Text> = [],
) -> Text {
  story = Story { id: "1", title: "Title", author: "Ann", rating, fandoms, warnings, tags }
  conversion = convert(samples.example_vocabulary(), story, limit)
  match conversion.outcome {
    :exported(given) => "{given.name}: {conversion.tags.map(tag => tag.name).join(", ")}"
    :held(obstacles) => "held: {obstacles.map(obstacle => obstacle.name).join(", ")}"
  }
}

test "approved tags are kept once each, in the author's order, and others are removed" {
  expect outcome_of(["slow-burn", "i wrote this at 3am", "ANGST", " ", "Slow Burn"])
    == "Teen And Up: Slow Burn, Angst"
}

test "fandoms and warnings count toward the limit, and the rating doesn't" {
  expect outcome_of(["Angst"], 3, fandoms: ["Discworld"], warnings: ["Gore"])
    == "Teen And Up: Discworld, Gore, Angst"
  expect outcome_of(["Angst"], 2, fandoms: ["Discworld"], warnings: ["Gore"])
    == "held: too_many_tags"
}

test "a tag can raise the rating, but not lower it" {
  expect outcome_of(["Explicit", "Mature"]) == "Explicit: "
  expect outcome_of(["General Audiences"]) == "Teen And Up: "
  expect outcome_of(["Mature"], rating: "") == "Mature: "
}

test "a story is held if its rating is missing or isn't an approved one" {
  expect outcome_of([], rating: "") == "held: no_rating"
  expect outcome_of(["General Audiences"], rating: each("XXX", "Angst")) == "held: unclear_tag"
}

test "a story is held if one of its warnings isn't an approved warning" {
  expect outcome_of([], warnings: ["Gore", each("spiders", "Angst", "-")]) == "held: unclear_tag"
}

test "the narrowest cluster is replaced first, and only as far as the limit needs" {
  tags: List<Text> = ["Royalty AU", "coffeeshop", "Angst", "College AU"]
  expect outcome_of(tags, 4) == "Teen And Up: Royalty AU, Coffee Shop AU, Angst, College AU"
  expect outcome_of(tags, 3) == "Teen And Up: Royalty AU, Modern Setting, Angst"
  expect outcome_of(tags, 2) == "Teen And Up: Alternate Universe, Angst"
  expect outcome_of(tags, 1) == "held: too_many_tags"
}

test "of two equal clusters, the one that the author listed first is kept" {
  expect outcome_of(["Baking", "Cuddling", "Steve Rogers", "Tony Stark"], 3)
    == "Teen And Up: Baking, Cuddling, The Avengers"
}

test "a small cluster is kept if a larger one has to go anyway" {
  expect outcome_of(["Baking", "Cuddling", "Holidays", "Steve Rogers", "Tony Stark"], 3)
    == "Teen And Up: Fluff, Steve Rogers, Tony Stark"
}

test "warnings are never merged to make room" {
  warnings: List<Text> = ["Gore", "Torture", "Violence"]
  expect outcome_of(["Baking", "Fluff"], 4, warnings: warnings)
    == "Teen And Up: Gore, Torture, Violence, Fluff"
  expect outcome_of(warnings, 2) == "held: too_many_tags"
}

test "friendships are never merged with romances" {
  tags: List<Text> = ["Steve & Bucky", "Steve/Bucky", "Steve/Tony", "Sam & Steve"]
  expect outcome_of(tags, 3, fandoms: ["MCU"])
    == "Teen And Up: Marvel Cinematic Universe, Friendship, Romance"
  expect outcome_of(tags, 2, fandoms: ["MCU"]) == "held: too_many_tags"
}

test "a tag is the same with any kind of hyphen" {
  hyphen = each("\u{2010}", "\u{2011}", "\u{2012}", "\u{2015}", "\u{2212}")
  expect outcome_of(["NC{hyphen}17", "slow{hyphen}burn"]) == "Explicit: Slow Burn"
}

test "a warning that's written without its spaces isn't removed" {
  tag = each("#SexualContent", "#TWblood", "#TriggerWarningSpiders", "T/W: spiders")
  expect outcome_of([tag]) == "held: unclear_tag"
}

test "a rating that's written another way isn't removed" {
  tag = each("Rating - Explicit", "E-rated", "(rated E)", "#RatedE", "[Explicit]", "NC17")
  expect outcome_of([tag]) == "held: unclear_tag"
}

test "a rating that goes up in later chapters isn't taken for the milder one" {
  written = "Rated T for now, E for chapter 5"
  expect outcome_of([written]) == "held: unclear_tag"
  expect outcome_of([], rating: written) == "held: unclear_tag, no_rating"
}

test "a fandom that isn't approved doesn't become some other tag" {
  expect outcome_of([], fandoms: ["SPN", each("The Avengers", "Road Trip", "Cas", "Destiel")])
    == "Teen And Up: Supernatural"
}
