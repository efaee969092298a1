// The note that tells an author what became of their stories' tags.
import printf
import unicode
import ./conversion { Conversion, Limit, Obstacle }
import ./readings { Reading }
import ./spelling
import ./terms { Term }

pub data Note { file_name: Text, text: Text }

// Leaves room for a number and an extension within a file system's 255 bytes.
const max_stem_bytes = 100

// Ends each line that tells of what an answer did.
const your_answer = "(your answer)"

// Returns one note for each author.
pub fn write_all(conversions: [Conversion], limit: Limit) -> List<Note> {
  var notes = Map<Text, Note>(), stem_uses = Map<Text, Int>()
  for conversion in conversions {
    author = conversion.story.author
    edit note = notes.get_or_insert_by(unicode.name_key(author), () => {
      Note { file_name: new_file_name(author, edit stem_uses), text: greeting(author, limit) }
    })

    note.text.add("\n" + as_text(story_lines(conversion, limit)))
  }

  notes.values()
}

// A stem has no underscore, so a numbered name can't be another author's unnumbered one.
fn new_file_name(author: Str, edit stem_uses: Map<Text, Int>) -> Text {
  spelled = spelling.words(spelling.key(author)).join("-")
  stem = if spelled.is_empty() { "author" } else { spelled.first_bytes(max_stem_bytes) }
  edit count = stem_uses.get_or_insert(stem, 0)
  count += 1
  if count == 1 { "{stem}.txt" } else { "{stem}_{count}.txt" }
}

// A line break or an escape in a tag mustn't pass for a part of the note.
fn as_text(lines: [Text]) -> Text {
  lines.map(line => printf.replace_control_chars(line) + "\n").join("")
}

fn greeting(author: Str, limit: Limit) -> Text {
  as_text([
    "Dear {unicode.trim(author)},",
    "",
    "The new archive allows only approved tags, and at most {limit} on a story.",
    "Here is what that means for yours.",
  ])
}

fn story_lines(conversion: Conversion, limit: Limit) -> List<Text> {
  heading = "\"{conversion.story.title}\" (id {conversion.story.id})"
  added = new_terms(conversion)
  changes = conversion.readings.flat_map(reading => changes_to(reading, conversion))
    + added.filter_map(term => addition(term, conversion))
  removals = conversion.readings
      .filter(reading => not reading.holds_story(conversion.highest_rating))
      .filter_map(reading => problem_with(reading, conversion))
    + given_up(added, conversion)

  match conversion.outcome {
    :exported(rating) => {
      var lines: List<Text> = [
        "{heading} was exported.",
        "  Rating: {rating.name}",
        "  Tags: {if conversion.tags.is_empty() { "none" } else { names(conversion.tags, "; ") }}",
      ]

      if changes.is_empty() and removals.is_empty() { lines.push("  Nothing was changed.") }
      lines + section("Changed:", changes) + section("Removed:", removals)
    }
    :held(obstacles) => {
      reasons = obstacles.flat_map(obstacle => explain(obstacle, conversion, limit))
      var lines: List<Text> = ["{heading} is HELD, and needs your help."]
      lines += section("To settle:", reasons)
      lines + section("Would be changed:", changes) + section("Would be removed:", removals)
    }
  }
}

// A tag that the author repeated is told of once.
fn section(title: Str, items: [Text]) -> List<Text> {
  if items.is_empty() { return [] }
  ["  {title}"] + Set.of(items).keys().map(item => "    - {item}")
}

fn names(terms: [Term], separator: Str) -> Text { terms.map(term => term.name).join(separator) }

fn subject(reading: Reading) -> Text {
  "{if reading.field is :rating { "The rating " } else { "" }}\"{reading.written}\""
}

// Returns a line for each term of a tag, unless it has no answer and stays as it was written.
fn changes_to(reading: Reading, conversion: Conversion) -> List<Text> {
  reading.terms().filter_map(term => {
    if conversion.given_up.has(term) { return none }
    final = conversion.final_form(term)
    is_moved = term.kind is :rating and reading.field is not :rating
    prefix = if is_moved { "the rating " } else { "" }
    line = "{subject(reading)} → {prefix}{final.name}{reason_for(term, final)}"
    if reading.answer is not none { return "{line} {your_answer}" }
    if final.name == reading.written and not is_moved { none } else { line }
  })
}

// Returns the added terms that the story's own tags don't stand for.
fn new_terms(conversion: Conversion) -> List<Term> {
  if conversion.added.is_empty() { return [] }
  had = Set.of(conversion.readings.flat_map(reading => reading.terms()))
  conversion.added.filter(term => not had.has(term))
}

fn addition(term: Term, conversion: Conversion) -> Text? {
  if conversion.given_up.has(term) { return none }
  final = conversion.final_form(term)
  prefix = if term.kind is :rating { "the rating " } else { "" }
  change = if final == term { "" } else { " → {final.name}{reason_for(term, final)}" }
  "Added {prefix}{term.name}{change} {your_answer}"
}

// Returns a line for each term that was given up, which says where it came from.
fn given_up(added: [Term], conversion: Conversion) -> List<Text> {
  if conversion.given_up.is_empty() { return [] }
  var lines = List<Text>()
  for reading in conversion.readings {
    for term in reading.terms().filter(term => conversion.given_up.has(term)) {
      read_as = if term.name == reading.written { "" } else { ", read as {term.name}," }
      lines.push("{subject(reading)}{read_as} was given up {your_answer}")
    }
  }

  for term in added.filter(term => conversion.given_up.has(term)) {
    lines.push("{term.name} was added, and then given up {your_answer}")
  }

  lines
}

fn reason_for(term: Term, final: Term) -> Text {
  if final == term { return "" }
  if term.kind is :rating {
    return " (raised from {term.name}, since the highest rating counts)"
  }

  " (broader than {term.name}, to make room)"
}

// Says why a tag has no approved term, or returns none if it has one.
fn problem_with(reading: Reading, conversion: Conversion) -> Text? {
  if reading.answer is some(meanings) {
    return if meanings.is_empty() { "{subject(reading)} was dropped {your_answer}" } else { none }
  }

  if reading.is_unused { return "{subject(reading)} isn't used on the new archive." }

  problem: Text = match reading.meaning {
    :approved(_) => return none
    :unknown if reading.higher_rating(conversion.highest_rating) is some(rating) =>
      "mentions the rating {rating.name}, which is higher than the story's"
    :unknown if reading.field is :fandoms => "isn't an approved fandom"
    :unknown => "matches no approved tag"
    :ambiguous(candidates) => "could mean {names(candidates, " or ")}"
    :unapproved_relationship(kind, members) =>
      "is the {kind.name} of {names(members, " and ")}, which has no approved tag"
    :unclear_warning => "looks like a content warning, but doesn't match an approved one"
    :unclear_rating => "doesn't match an approved rating"
  }

  "{subject(reading)} {problem}."
}

fn explain(obstacle: Obstacle, conversion: Conversion, limit: Limit) -> List<Text> {
  match obstacle {
    :tag_in_question => conversion.readings
      .filter(reading => reading.holds_story(conversion.highest_rating))
      .filter_map(reading => problem_with(reading, conversion))
      .map(problem => "{problem} Please say what you meant.")
    :no_rating => ["It needs an approved rating. Please choose one."]
    :too_many_tags => [too_many_tags(conversion.tags, limit)] + kept_terms(conversion.kept)
  }
}

fn kept_terms(kept: Set<Term>) -> List<Text> {
  if kept.is_empty() { return [] }
  ["You asked to keep these as they are: {names(kept.keys(), "; ")} {your_answer}"]
}

fn too_many_tags(tags: [Term], limit: Limit) -> Text {
  warnings = tags.filter(tag => tag.kind is :warning)
  if warnings.size > limit {
    return "Its {warnings.size} content warnings alone are over the limit, and none is dropped "
      + "to make room. Please talk to the organizers about: {names(warnings, "; ")}"
  }

  others = tags.filter(tag => tag.kind is not :warning)
  "Even with broader tags it has {tags.size}. "
    + "Please give up {tags.size - limit} of these: {names(others, "; ")}"
}
