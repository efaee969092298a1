// A warning or a rating is noticed if its name is a sign, such as an emoji, or has one beside it.
import ./samples { example, tagged }

const with_emoji = example.with_synonyms("🩸,Gore,\n🔞,Explicit,\n")

test "a name with no letter or digit is mentioned wherever it's in a tag" {
  tag = each("lots of 🩸", "[🔞]", "🔞 later", "rated T for now, 🔞 later")
  expect with_emoji.fate(tagged([tag])) == "held: tag_in_question"
  expect with_emoji.fate(tagged([each("🔞 later", "[🔞]")], "E")) == "Explicit: Supernatural"
  expect with_emoji.fate(tagged(["🩸"])) == "Teen And Up: Supernatural, Gore"
  expect with_emoji.fate(tagged(["lots of 🌸"])) == "Teen And Up: Supernatural"
  expect with_emoji.fate(tagged([], fandoms: ["SPN", each("🩸 fic", "🔞 fic")]))
    == "held: tag_in_question"
  expect example.with_synonyms("🍋,Explicit,Discworld\n").fate(tagged(["🍋 later"]))
    == "Teen And Up: Supernatural"
}

test "a sign or an apostrophe after a name doesn't hide it" {
  expect example.fate(tagged([each("Gore™", "rated T for now, NC-17's coming")]))
    == "held: tag_in_question"
  expect example.fate(tagged([each("spiders TW™", "rated T for now, E's coming")]))
    == "held: tag_in_question"
  expect example.fate(tagged(["rated G for T'Challa's jokes"], "G"))
    == "General Audiences: Supernatural"
  expect example.fate(tagged(["rated T for safety, I'm paranoid"])) == "Teen And Up: Supernatural"
}
