test "spellings of one tag have one key" {
  expect key(each("Slow Burn", " slow  burn ", "#slow_burn", "SLOW-BURN")) == "slow burn"
  expect key("Hurt/Comfort") == key("hurt / comfort")
  expect key("Valentine’s Day") == key("valentine's day")
  expect key("Cafe\u{301}") == key("CAFÉ")
  expect key("Steve＆Bucky") == key("Steve & Bucky")
  expect key("go\u{200b}re") == "gore"
}

test "a slash and an ampersand stay different" { expect key("Steve/Bucky") != key("Steve&Bucky") }
