test "spellings of one tag have one key" {
  expect key(each("Slow Burn", " slow  burn ", "#slow_burn", "SLOW-BURN")) == "slow burn"
  expect key("Hurt/Comfort") == key("hurt / comfort")
  expect key("Valentine’s Day") == key("valentine's day")
  expect key("Cafe\u{301}") == key("CAFÉ")
  expect key("Steve＆Bucky") == key("Steve & Bucky")
  expect key("go\u{200b}re") == "gore"
}

test "a slash and an ampersand stay different" { expect key("Steve/Bucky") != key("Steve&Bucky") }

// The claims call these functions too, so only a test can notice a word that goes missing.
test "each word for a friendship marks one" {
  word = each("platonic", "Platonically", "queerplatonic", "friendship", "bromance", "BroTP")
  tag = key(each("{word} A/B", "{word}: A/B", "A/B ({word})", "A/B - {word}"))
  expect is_friendship(tag) and friendship_subjects(tag).has("a / b")
}

test "an ampersand marks a friendship, and a slash or an x doesn't" {
  expect is_friendship(key(each("A&B", "A/B & C")))
  expect not is_friendship(key(each("A/B", "A x B", "A×B")))
}

test "CN is a label with its colon, and only then" {
  tag = key(each("CN: spiders", "#cn：spiders"))
  expect is_labeled_warning(tag) and warning_subjects(tag).has("spiders")
  expect has_warning_word(key(each("[CN: spiders]", "ch. 2: CN: spiders", "C/N: spiders")))
  expect not has_warning_word(key(each("CN Tower", "setting: CN", "BCN: a city")))
}

test "each label for a warning marks one" {
  label = each(
    "TW",
    "TWs",
    "CW",
    "CWs",
    "warning",
    "warnings",
    "trigger",
    "triggers",
    "triggering",
    "trigger warning",
    "trigger warnings",
    "content warning",
    "content warnings",
    "content note",
    "⚠️",
  )

  expect is_labeled_warning(key("{label}: spiders"))
  tag = key(each("{label}: spiders", "{label} spiders", "spiders ({label})", "spiders {label}"))
  expect has_warning_word(tag) and warning_subjects(tag).has("spiders")
}
