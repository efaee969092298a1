// What the tests share: a story to convert, an archive to convert it for, and what comes of that.
import ./answers
import ./conversion { Conversion, Limit }
import ./notes
import ./stories { Story }
import ./vocabulary { Vocabulary }

pub fn tagged(
  tags: List<Text>,
  rating: Str = "T",
  fandoms: List<Text> = ["SPN"],
  warnings: List<Text> = [],
) -> Story {
  Story { id: "1", title: "Title", author: "Ann", rating, fandoms, warnings, tags }
}

// All that the organizer gives the command, apart from the stories and the answers.
pub data Archive { terms_csv: Text, synonyms_csv: Text = "tag,term,fandom", limit: Limit = 9 }

const example_terms: [u8] = embed "../example/terms.csv"
const example_synonyms: [u8] = embed "../example/synonyms.csv"

pub const example = Archive {
  terms_csv: example_terms.utf8_lossy(),
  synonyms_csv: example_synonyms.utf8_lossy(),
}

// Adds these rows after the synonyms that the archive has.
pub fn Archive.with_synonyms(self, rows: Str) -> Archive {
  Archive { ..self, synonyms_csv: "{@synonyms_csv.trim_end()}\n{rows}" }
}

pub fn Archive.with_limit(self, limit: Limit) -> Archive { Archive { ..self, limit } }

pub fn Archive.vocabulary(self) -> Vocabulary {
  var loaded = Vocabulary.from_terms(@terms_csv)
  loaded.add_synonyms(@synonyms_csv)
  loaded
}

// Each reply is a row of the answers, without its id. The first is on line 2.
pub fn Archive.convert(self, story: Story, replies: [Str] = []) -> Conversion {
  loaded = @vocabulary()
  text = "id,answer,tag,term\n" + replies.map(reply => "{story.id},{reply}\n").join("")
  conversion.convert_all(loaded, [story], @limit, answers.parse(text, loaded, [story]))[0]
}

// Describes what becomes of a story, or the mistake in its answers.
pub fn Archive.fate(self, story: Story, replies: [Str] = []) -> Text {
  done = @convert(story, replies) catch mistake { return "{mistake}" }
  match done.outcome {
    :exported(rating) => "{rating.name}: {done.tags.map(tag => tag.name).join(", ")}"
    :held(obstacles) => "held: {obstacles.map(obstacle => obstacle.name).join(", ")}"
  }
}

// Returns the part of the author's note that's about a story.
pub fn Archive.note_on(self, story: Story, replies: [Str] = []) -> Text {
  note = notes.write_all([@convert(story, replies)], @limit)[0].text
  note.split_text("\n\n")[2].trim()
}
