// Stories to generate for the example's vocabulary, and what should become of them. That's worked
// out here by hand, with none of the program's own code.
import ./samples { example }
import ./stories { Story }

// What a tag means in a Captain America story, and in a crossover with Supernatural if that
// differs.
pub table Written | text: Str              | meaning: Str                  | in_crossover: Str? {
  blood           | "tw: blood"            | "Gore"                        | none
  torture         | "Torture"              | "Torture"                     | none
  smut            | "smut"                 | "Explicit; Sexual Content"    | none
  spiders         | "tw: spiders"          | ""                            | none
  rated_m         | "rated M for language" | "Mature"                      | none
  later           | "NC-17 later on"       | ""                            | none
  general         | "General Audiences"    | "General Audiences"           | none
  stucky          | "stucky"               | "Bucky Barnes/Steve Rogers"   | none
  stony           | "Tony x Steve"         | "Steve Rogers/Tony Stark"     | none
  plus            | "Steve + Bucky"        | "Bucky Barnes & Steve Rogers" | none
  word_and        | "Sam and Cap"          | "Sam Wilson & Steve Rogers"   | ""
  rivals          | "Steve and Tony"       | ""                            | none
  steve           | "Steve Rogers"         | "Steve Rogers"                | none
  sam             | "Sam"                  | "Sam Wilson"                  | ""
  dean            | "Dean"                 | ""                            | "Dean Winchester"
  iron_man        | "Iron Man"             | "Iron Man"                    | none
  coffee          | "coffeeshop"           | "Coffee Shop AU"              | none
  college         | "College AU"           | "College AU"                  | none
  royalty         | "royalty-au"           | "Royalty AU"                  | none
  both            | "fluff and angst"      | "Angst; Fluff"                | none
  cuddling        | "Cuddling"             | "Cuddling"                    | none
  chatter         | "no beta"              | ""                            | none
  blank           | " "                    | ""                            | none
}

pub table Rating | text: Str | meaning: Str {
  teen           | "PG-13"   | "Teen And Up"
  mature         | "Mature"  | "Mature"
  general        | "g"       | "General Audiences"
  missing        | ""        | ""
}

// The first two are one person. The third is another, whose note would have the same file name.
pub table Author | name_written: Str | person: Int | stem: Str {
  ann            | "Ann Lee"         | 1           | "ann-lee"
  shouting       | " ANN LEE"        | 1           | "ann-lee"
  namesake       | "ann_lee"         | 2           | "ann-lee"
  bo             | "Bo"              | 3           | "bo"
}

pub data Draft {
  author: Author,
  title: Text,
  summary: Text?,
  text: Text?,
  rating: Rating,
  is_crossover: Bool,
  warns_of_death: Bool,
  tags: List<Written>,
}

// Something that an author wrote, with the names of the terms that it stands for.
pub data DraftTag { text: Text, terms: List<Text>, is_rating_field: Bool = false }

fn draft_tag(text: Str, meaning: Str) -> DraftTag {
  DraftTag {
    text,
    terms: meaning.split_text("; ").filter(name => name != "").map(name => copy name),
  }
}

pub fn Draft.story(self, id: Int) -> Story {
  Story {
    id: "{id}",
    title: @title,
    author: @author.name_written,
    rating: @rating.text,
    fandoms: if @is_crossover { ["Captain America", "SPN"] } else { ["Captain America"] },
    warnings: if @warns_of_death { ["deathfic"] } else { [] },
    tags: @tags.map(tag => copy tag.text),
    summary: @summary,
    text: @text,
  }
}

// Returns all that isn't blank, in the order of the story's fields.
pub fn Draft.all_tags(self) -> List<DraftTag> {
  var found: List<DraftTag> = [
    DraftTag { ..draft_tag(@rating.text, @rating.meaning), is_rating_field: true },
    draft_tag("Captain America", "Captain America"),
  ]

  if @is_crossover { found.push(draft_tag("SPN", "Supernatural")) }
  if @warns_of_death { found.push(draft_tag("deathfic", "Major Character Death")) }
  for tag in @tags {
    special = if @is_crossover { tag.in_crossover } else { none }
    found.push(draft_tag(tag.text, special else tag.meaning))
  }

  found.filter(each => not each.text.is_blank())
}

// A row of example/terms.csv.
pub data Listed { kind: Text, broader: Text, level: Int }

pub fn listed(name: Str) -> Listed {
  rows = example.terms_csv
  cells = rows.lines().first_where(row => row.starts_with("{name},"))?.split_text(",")
    else panic("the term is approved")
  Listed { kind: cells[1], broader: cells[2], level: cells[3].to_int() else 0 }
}

// Returns everything that a term may become, starting with itself.
pub fn forms_of(name: Str) -> List<Text> {
  row = listed(name)
  var forms: List<Text> = [name]
  if row.broader != "" and row.kind != "warning" { forms += forms_of(row.broader) }
  forms
}

// Returns the names of the terms that the story's tags stand for, apart from ratings.
pub fn Draft.terms(self) -> List<Text> {
  named = @all_tags().flat_map(each => each.terms)
  Set.of(named.filter(name => listed(name).kind != "rating")).keys()
}

pub fn Draft.highest_rating(self) -> Text? {
  named = @all_tags().flat_map(each => each.terms)
  named.filter(name => listed(name).kind == "rating").max_by(name => listed(name).level)
}

pub fn Draft.fewest_tags(self) -> Int {
  Set.of(@terms().filter_map(name => copy forms_of(name).last())).size
}

// Returns what the note has to ask about a tag, if that tag holds the story.
pub fn Draft.question(self, tag: Str) -> Text? {
  if tag == Written.spiders.text { return "looks like a content warning" }
  if tag == Written.later.text and @highest_rating() is some(rating) and rating != "Explicit" {
    return "mentions the rating Explicit"
  }

  none
}

pub fn Draft.is_held(self, limit: Int) -> Bool {
  @tags.any(tag => @question(tag.text) is not none)
    or @highest_rating() is none
    or @fewest_tags() > limit
}
