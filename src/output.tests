// These tests check the rules against the files themselves, for stories with generated tags.
import ./samples { example }

// What each tag means in a Captain America story, worked out by hand. `root` is the broadest tag
// that it may become, and `level` is the rating that it asks for.
table Sample | text: Str              | root: Str        | is_warning: Bool | level: Int {
  blood      | "tw: blood"            | "Gore"           | true             | 0
  torture    | "TORTURE"              | "Torture"        | true             | 0
  violence   | "violence cw"          | "Violence"       | true             | 0
  smut       | "smut"                 | "Sexual Content" | true             | 4
  rated_m    | "rated M for language" | ""               | false            | 3
  general    | "G"                    | ""               | false            | 1
  stucky     | "stucky"               | "Romance"        | false            | 0
  stony      | "Tony x Steve"         | "Romance"        | false            | 0
  platonic   | "platonic Steve/Bucky" | "Friendship"     | false            | 0
  pals       | "Sam & Cap"            | "Friendship"     | false            | 0
  rivals     | "Steve & Tony"         | ""               | false            | 0
  coffee     | "coffeeshop"           | "AU"             | false            | 0
  college    | "college au"           | "AU"             | false            | 0
  royalty    | "royalty-au"           | "AU"             | false            | 0
  chatter    | "no beta"              | ""               | false            | 0
}

const ratings: List<Text> = ["General Audiences", "Teen And Up", "Mature", "Explicit"]

type SmallLimit = Int where 1 <= it <= 10

fn files_for(story: Story, limit: Limit) -> List<File> {
  files([conversion.convert(example.vocabulary(), story, limit)], limit)
}

fn has_kind(entry: Entry, kind: Kind) -> Bool { entry.tags.any(term => term.kind == kind) }

test "the written files keep every rule" (tags: List<Sample>, limit: SmallLimit) {
  story = Story {
    id: "1",
    title: "Title",
    author: "Ann",
    rating: "PG-13",
    fandoms: ["Captain America"],
    tags: tags.map(tag => copy tag.text),
  }

  [imported, held, note] = files_for(story, limit) else panic("one author has one note")
  for tag in tags { expect note.contents.contains("\"{tag.text}\"") }

  roots = Set.of(tags.map(tag => tag.root).filter(root => root != ""))
  if 1 + roots.size > limit {
    expect imported.contents == "[]\n" and stories.parse(held.contents) == [story]
    return
  }

  [entry] = json.decode<List<Entry>>(imported.contents) else panic("a story that can fit is held")
  expect held.contents == "[]\n" and entry.tags.size <= limit
  expect entry.rating == ratings[max(tags.map(tag => tag.level).max() else 2, 2) - 1]
  expect has_kind(entry, :romance) == roots.has("Romance")
  expect has_kind(entry, :friendship) == roots.has("Friendship")
  for tag in tags {
    if tag.is_warning {
      expect entry.tags.has(Tag { name: tag.root, kind: :warning })
    }
  }

  for term in entry.tags {
    expect example.terms_csv.contains("\n{term.name},{term.kind.name},")
  }
}

test "any text can be a tag, a fandom or an author's name" (text: Text, author: stories.Name) {
  story = Story { id: "1", title: text, author, rating: "M", fandoms: [text], tags: [text] }
  [imported, held, note] = files_for(story, 5) else panic("one author has one note")
  expect json.decode<List<Entry>>(imported.contents).size + stories.parse(held.contents).size == 1
  expect note.name.count("/") == 1 and note.name.count(".") == 1 and note.name.size < 255
}
