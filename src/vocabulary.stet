// The controlled vocabulary, which is read from CSV.
import csv
import ./spelling
import ./terms { Hierarchy, Kind, Term }

pub type Vocabulary {
  pub readonly hierarchy: Hierarchy,
  approved: Map<Text, Term>,  // by the key of its name
}

pub data Mistake { line: Int, message: Text }

Mistake is Shown {
  fn text(self) -> Text { "line {@line}: {@message}" }
}

data TermRow { term: Text, kind: Kind, broader: Text?, level: Int? }

TermRow is csv.Csv

// Returns each row with the number of its line.
fn read_rows<Row: csv.Csv + Owned>(text: Str) -> List<(Int, Row)> {
  var reader = csv.named_reader(text, ','), rows = List<(Int, Row)>()
  while reader.next() {
    if reader.row.all(cell => spelling.is_blank(cell)) { continue }
    rows.push((reader.line, reader.decode<Row>(csv.RecordOptions { trim_cells: true })))
  }

  rows
}

pub fn Vocabulary.from_terms(text: Str) -> Vocabulary {
  rows = read_rows<TermRow>(text)
  var vocabulary = Vocabulary { hierarchy: Hierarchy.new(), approved: Map() }
  for (line, row) in rows { vocabulary.add_term(line, row) }

  // A row may name a broader term that's in a later row.
  for (line, row) in rows {
    if row.broader is some(broader) { vocabulary.add_link(line, row.term, broader) }
  }

  vocabulary
}

fn Vocabulary.add_term(edit self, line: Int, row: TermRow) {
  key = spelling.key(row.term)
  if key.is_empty() { fail Mistake { line, message: "the term is blank" } }
  if @approved.get(key) is some(earlier) {
    fail Mistake { line, message: "\"{row.term}\" is already listed, as \"{earlier.name}\"" }
  }

  @approved[key] = Term { name: row.term, kind: row.kind, level: @level_of(line, row) }
}

fn Vocabulary.level_of(self, line: Int, row: TermRow) -> Int {
  if row.kind is not :rating {
    if row.level is not none { fail Mistake { line, message: "only a rating has a level" } }
    return 0
  }

  level = row.level else fail Mistake { line, message: "a rating needs a level" }
  if @approved.any((_, term) => term.kind is :rating and term.level == level) {
    fail Mistake { line, message: "another rating has the level {level}" }
  }

  level
}

fn Vocabulary.add_link(edit self, line: Int, narrow_name: Str, broad_name: Str) {
  narrow = @listed_term(line, narrow_name)
  broad = @listed_term(line, broad_name)
  @hierarchy.link(narrow, broad) catch problem {
    message = match problem {
      :different_kinds =>
        "\"{narrow.name}\" is a {narrow.kind.name}, but \"{broad.name}\" is a {broad.kind.name}"
      :circle => "\"{narrow.name}\" would be broader than itself"
    }

    fail Mistake { line, message }
  }
}

// Finds a term that a row refers to.
fn Vocabulary.listed_term(self, line: Int, name: Str) -> Term {
  @approved.get(spelling.key(name))
    else fail Mistake { line, message: "\"{name}\" isn't an approved term" }
}

pub fn Vocabulary.find(self, key: Str) -> Term? { @approved.get(key) }
