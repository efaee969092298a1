// The stories, as their authors tagged them.
import json { Json }
import ./spelling

pub type Name = Text where not spelling.is_blank(it), "can't be blank"

pub data Story {
  id: Name,
  title: Text,
  author: Name,
  rating: Text = "",
  fandoms: List<Text> = [],
  warnings: List<Text> = [],
  tags: List<Text> = [],
  summary: Text? = none,
  text: Text? = none,
}

pub Story is Json

pub data RepeatedId { id: Text }

RepeatedId is Shown {
  fn text(self) -> Text { "two stories have the id \"{@id}\"" }
}

pub fn parse(source: [u8]) -> List<Story> {
  // Strictly, or a misspelled "warnings" would be skipped with all that's in it.
  stories = json.decode_strict<List<Story>>(source)
  var ids = Set<Text>()
  for story in stories {
    if not ids.add(story.id) { fail RepeatedId { id: story.id } }
  }

  stories
}
