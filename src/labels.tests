// Tests the tags that have a label, such as "CN:" or "rated".
import ./samples { example, tagged }

test "CN: is a warning's label" {
  expect example.fate(tagged([each("CN: spiders", "ch. 2 CN: spiders")])) == "held: tag_in_question"
  expect example.fate(tagged(["CN: blood"])) == "Teen And Up: Supernatural, Gore"
  expect example.fate(tagged(["CN Tower"])) == "Teen And Up: Supernatural"
}

test "a labeled rating's name gives its warning too, and that takes a place" {
  tight = example.with_limit(1)
  expect tight.fate(tagged(["rated smut", "explicit language"], fandoms: []))
    == "Explicit: Sexual Content"
  expect tight.fate(tagged(["rated smut", "Fluff"], fandoms: [])) == "held: too_many_tags"
}

const with_long_names =
  example.with_synonyms("M for sex,Explicit,\nE for Everyone,General Audiences,\n")

test "a label and a rating's name are read as that name is" {
  tag = each("M for sex", "Rating: M for sex", "rated M for sex")
  expect with_long_names.fate(tagged(["explicit language"], tag)) == "Explicit: Supernatural"
  expect with_long_names.fate(tagged([tag, "explicit language"])) == "Explicit: Supernatural"
  expect with_long_names.fate(tagged(["rated E for Everyone"], "G"))
    == "General Audiences: Supernatural"
  expect with_long_names.fate(tagged(["rated E for Everyone", "mature themes"], "G"))
    == "held: tag_in_question"
}

test "otherwise a higher rating's name anywhere after the label holds the story" {
  expect with_long_names.fate(tagged(["rated M for sex and language"])) == "held: tag_in_question"
  expect with_long_names.fate(tagged(["rated M for language"])) == "Mature: Supernatural"
  expect with_long_names.fate(tagged(["rated M for language", "explicit language"]))
    == "held: tag_in_question"
}

test "a stated rating isn't taken for a higher one with the same letters" {
  extended =
    example.with_synonyms("M+,Explicit,\n16,Mature,\n16+,Explicit,\n16 for sex,Explicit,\n")
  expect extended.fate(tagged([each("rated M for language", "rated 16 for language")]))
    == "Mature: Supernatural"
  expect extended.fate(tagged([each("rated M for now, M+ later", "rated 16 for sex!")]))
    == "held: tag_in_question"
}

test "a labeled name isn't settled by its first word if the fandoms disagree on it" {
  extended = with_long_names.with_synonyms("E for Everyone,Teen And Up,Supernatural\n")
  expect extended.fate(tagged(["rated E for Everyone"], "G")) == "held: tag_in_question"
}

test "a (nothing) row for a labeled name doesn't lower the rating either" {
  extended = with_long_names.with_synonyms("rated M for sex,(nothing),\n")
  expect extended.fate(tagged(["rated M for sex"], "M")) == "Explicit: Supernatural"
  disputed = extended.with_synonyms("M for sex,Mature,Supernatural\n")
  expect disputed.fate(tagged(["rated M for sex"], "M")) == "held: tag_in_question"
}
