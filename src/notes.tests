import ./samples { example, tagged }
import ./stories { Story }

const untagged = tagged([], "Mature", [])

fn notes_for(stories: [Story], limit: Limit = 3) -> List<Note> {
  vocabulary = example.vocabulary()
  write_all(stories.map(story => conversion.convert(vocabulary, story, limit)), limit)
}

// Returns the part of a note that's about this story.
fn part_about(story: Story, limit: Limit = 3) -> Text {
  notes_for([story], limit)[0].text.trim_prefix(greeting("Ann", limit)).trim()
}

test "a note explains each change and each removal" {
  story = Story {
    ..untagged,
    rating: "T",
    fandoms: ["Supernatural", "MCU"],
    tags: ["smut", "snuggles", "Baking", "Sam", "Cas & Dean", "no beta"],
  }

  expect part_about(story, 4) == """
    "Title" (id 1) was exported.
      Rating: Explicit
      Tags: Supernatural; Marvel Cinematic Universe; Sexual Content; Fluff
      Changed:
        - The rating "T" → Explicit (raised from Teen And Up, since the highest rating counts)
        - "MCU" → Marvel Cinematic Universe
        - "smut" → the rating Explicit
        - "smut" → Sexual Content
        - "snuggles" → Fluff (broader than Cuddling, to make room)
        - "Baking" → Fluff (broader than Baking, to make room)
      Removed:
        - "Sam" could mean Sam Winchester or Sam Wilson.
        - "Cas & Dean" is the friendship of Castiel and Dean Winchester, which has no approved tag.
        - "no beta" matches no approved tag.
    """
}

test "a note says that a fandom isn't approved, even if another kind of tag has its name" {
  note = part_about(Story { ..untagged, fandoms: ["The Avengers"] })
  expect note.ends_with("Removed:\n    - \"The Avengers\" isn't an approved fandom.")
}

test "a note says so if nothing was changed" {
  expect part_about(untagged) == """
    "Title" (id 1) was exported.
      Rating: Mature
      Tags: none
      Nothing was changed.
    """
}

test "a note gives every reason for holding a story" {
  story = Story { ..untagged, rating: "", tags: ["tw: spiders", "blood", "Angst", "Fluff", "yay"] }
  expect part_about(story, 2) == """
    "Title" (id 1) is HELD, and needs your help.
      To settle:
        - "tw: spiders" looks like a content warning, but doesn't match an approved one. Please say what you meant.
        - It needs an approved rating. Please choose one.
        - Even with broader tags it has 3. Please give up 1 of these: Angst; Fluff
      Would be changed:
        - "blood" → Gore
      Would be removed:
        - "yay" matches no approved tag.
    """
}

test "a note asks about a tag that mentions a higher rating, and doesn't list it as removed" {
  tags: List<Text> = ["NC-17 in later chapters", "PG-13 at first", "mature now, explicit later"]
  expect part_about(Story { ..untagged, rating: "Teen And Up", tags }) == """
    "Title" (id 1) is HELD, and needs your help.
      To settle:
        - "NC-17 in later chapters" mentions the rating Explicit, which is higher than the story's. Please say what you meant.
        - "mature now, explicit later" mentions the rating Explicit, which is higher than the story's. Please say what you meant.
      Would be removed:
        - "PG-13 at first" matches no approved tag.
    """
}

test "a story with no rating is asked for one, and not about a tag that mentions one" {
  expect part_about(Story { ..untagged, rating: "", tags: ["NC-17 in later chapters"] }) == """
    "Title" (id 1) is HELD, and needs your help.
      To settle:
        - It needs an approved rating. Please choose one.
      Would be removed:
        - "NC-17 in later chapters" matches no approved tag.
    """
}

test "a note tells of a repeated tag once" {
  tags: List<Text> = ["blood", "yay", "tw: spiders"]
  expect part_about(Story { ..untagged, tags: tags + tags })
    == part_about(Story { ..untagged, tags })
}

test "a note never asks an author to give up a warning" {
  note = part_about(Story { ..untagged, tags: ["Gore", "Torture", "Angst"] }, 1)
  expect note.contains("Its 2 content warnings alone are over the limit")
  expect not note.contains("give up")
}

test "a tag can't add lines to a note" {
  note = part_about(Story { ..untagged, tags: ["a\n  Rating: none\u{1b}"] })
  expect note.contains("\"a\u{fffd}  Rating: none\u{fffd}\"")
}

test "each author has one note, with only their stories and a name of its own" {
  authors: List<Text> = ["Ann Lee", "ann-lee", "ANN LEE ", "ann lee_2", "../..", "★", "Зоя"]
  var stories = List<Story>()
  for at, author in authors { stories.push(Story { ..untagged, id: "{at}", author }) }

  notes = notes_for(stories)
  expect notes.map(note => note.file_name)
    == ["ann-lee.txt", "ann-lee_2.txt", "ann-lee-2.txt", "author.txt", "author_2.txt", "зоя.txt"]
  expect notes.map(note => note.text.count("(id ")) == [2, 1, 1, 1, 1, 1]
  expect notes[0].text.contains("(id 0)") and notes[0].text.contains("(id 2)")
}

test "no two authors' notes have the same file name" (
  names: [Text; 2],
  picks: List<(Bool, Ending)>,
) {
  var stories = List<Story>()
  for id, (is_first, ending) in picks {
    author = "a{names[if is_first { 0 } else { 1 }]}{ending.text}"
    stories.push(Story { ..untagged, id: "{id}", author })
  }

  notes = notes_for(stories)
  expect Set.of(notes.map(note => copy note.file_name)).size == notes.size
}

// Endings that a file name leaves out, or that look like the number that it's given.
table Ending | text: Str {
  nothing    | ""
  mark       | "!"
  dot        | "."
  numbered   | "_2"
  spaced     | " 2"
}
