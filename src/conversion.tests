import ./samples

// Converts a story, and describes how that ended.
fn outcome_of(
  tags: List<Text>,
  limit: Limit = 10,
  rating: Str = "Teen And Up",
  fandoms: List<Text> = [],
  warnings: List<Text> = [],
) -> Text {
  story = Story { id: "1", title: "Title", author: "Ann", rating, fandoms, warnings, tags }
  conversion = convert(samples.example_vocabulary(), story, limit)
  match conversion.outcome {
    :exported(given) => "{given.name}: {conversion.tags.map(tag => tag.name).join(", ")}"
    :held(obstacles) => "held: {obstacles.map(obstacle => obstacle.name).join(", ")}"
  }
}

test "approved tags are kept once each, in the author's order, and others are removed" {
  expect outcome_of(["slow-burn", "i wrote this at 3am", "ANGST", " ", "Slow Burn"])
    == "Teen And Up: Slow Burn, Angst"
}

test "fandoms and warnings count toward the limit, and the rating doesn't" {
  expect outcome_of(["Angst"], 3, fandoms: ["Discworld"], warnings: ["Gore"])
    == "Teen And Up: Discworld, Gore, Angst"
  expect outcome_of(["Angst"], 2, fandoms: ["Discworld"], warnings: ["Gore"])
    == "held: too_many_tags"
}

test "a tag can raise the rating, but not lower it" {
  expect outcome_of(["Explicit", "Mature"]) == "Explicit: "
  expect outcome_of(["General Audiences"]) == "Teen And Up: "
  expect outcome_of(["Mature"], rating: "") == "Mature: "
}

test "a story is held if its rating is missing or isn't an approved one" {
  expect outcome_of([], rating: "") == "held: no_rating"
  expect outcome_of(["General Audiences"], rating: each("XXX", "Angst")) == "held: unclear_tag"
}

test "a story is held if one of its warnings isn't an approved warning" {
  expect outcome_of([], warnings: ["Gore", each("spiders", "Angst", "-")]) == "held: unclear_tag"
}
