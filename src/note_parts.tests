// Reads a note as its author would, and checks what it says of each story.
import printf
import ./drafts { Draft, DraftTag, forms_of, listed }
import ./imports { Imported }

// What a note says of one story. `sections` has the items under each title, such as "Changed:".
pub data Part { heading: Text, facts: List<Text> = [], sections: Map<Text, List<Text>> = Map() }

// Returns all that follows the greeting.
pub fn parse(note: Str) -> List<Part> {
  var parts = List<Part>()
  for paragraph in note.split_text("\n\n")[2..] {
    lines = paragraph.lines()
    var part = Part { heading: lines[0] }, title = ""
    for line in lines[1..] {
      if line.strip_prefix("    - ") is some(item) {
        part.sections.get_or_insert(title, []).push(item)
      } else if line.ends_with(":") {
        title = line.trim()
      } else {
        part.facts.push(line.trim())
      }
    }

    parts.push(part)
  }

  parts
}

fn Part.items(self, title: Str) -> List<Text> { @sections.get(title) else [] }

pub fn subject(tag: DraftTag) -> Text {
  if tag.is_rating_field { "The rating \"{tag.text}\"" } else { "\"{tag.text}\"" }
}

// Returns what a note has to say if one of a tag's terms ends up as `final`.
fn change(tag: DraftTag, term: Str, final: Str) -> Text? {
  is_rating = listed(term).kind == "rating"
  is_moved = is_rating and not tag.is_rating_field
  if final == tag.text and not is_moved { return none }

  line = "{subject(tag)} → {if is_moved { "the rating " } else { "" }}{final}"
  if final == term { return line }
  if is_rating {
    return "{line} (raised from {term}, since the highest rating counts)"
  }

  "{line} (broader than {term}, to make room)"
}

// Expects an item for each tag that stands for no term and doesn't hold the story, and no others.
fn check_removals(items: [Text], draft: Draft) {
  removed =
    draft.all_tags().filter(each => each.terms.is_empty() and draft.question(each.text) is none)
  subjects = Set.of(removed.map(each => subject(each))).keys()
  expect items.size == subjects.size
  for at, item in items { expect item.starts_with(subjects[at] + " ") }
}

fn heading(draft: Draft, id: Int) -> Text {
  "\"{printf.replace_control_chars(draft.title)}\" (id {id})"
}

pub fn Part.check_exported(self, draft: Draft, id: Int, entry: Imported) {
  expect @heading == "{heading(draft, id)} was exported."
  changes = draft.all_tags().flat_map(each => {
    each.terms.filter_map(term => change(each, term, entry.form_of(term)))
  })

  expect @items("Changed:") == Set.of(changes).keys()
  check_removals(@items("Removed:"), draft)
  expect @sections.all((title, _) => title == "Changed:" or title == "Removed:")

  var facts: List<Text> = ["Rating: {entry.rating}", "Tags: {entry.names().join("; ")}"]
  if @sections.is_empty() { facts.push("Nothing was changed.") }
  expect @facts == facts
}

pub fn Part.check_held(self, draft: Draft, id: Int, limit: Int) {
  expect @heading == "{heading(draft, id)} is HELD, and needs your help." and @facts.is_empty()
  check_removals(@items("Would be removed:"), draft)

  var reasons = List<Text>()
  for tag in draft.tags {
    if draft.question(tag.text) is some(question) {
      reasons.push_unique("\"{tag.text}\" {question}")
    }
  }

  if draft.highest_rating() is none { reasons.push("It needs an approved rating") }
  warnings = draft.terms().count(term => listed(term).kind == "warning")
  fewest = draft.fewest_tags()
  if warnings > limit {
    reasons.push("Its {warnings} content warnings alone are over the limit")
  } else if fewest > limit {
    reasons.push("Even with broader tags it has {fewest}. Please give up {fewest - limit} of")
  }

  expect @items("To settle:").size == reasons.size
  for at, item in @items("To settle:") { expect item.starts_with(reasons[at]) }

  // There's no entry to compare with, so a term may end up as any of its forms.
  items = @items("Would be changed:")
  var allowed = Set<Text>()
  for tag in draft.all_tags() {
    for term in tag.terms {
      is_rating = listed(term).kind == "rating"
      finals = if is_rating { [draft.highest_rating() else term] } else { forms_of(term) }
      lines = finals.map(final => change(tag, term, final))
      expect lines.any(line => if line is some(text) { items.has(text) } else { true })
      allowed.extend(lines.filter_map(line => line))
    }
  }

  expect allowed.has_all(Set.of(items))
}
