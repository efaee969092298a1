// Loads the vocabulary from the rows of its two CSV files, and refuses any that are mistakes.
part of vocabulary

// What a synonym has in place of a term, to say that its tag isn't used.
const nothing_key = spelling.key("(nothing)")

data TermRow { term: Text, kind: Kind, broader: Text?, level: Int? }

TermRow is csv.Csv

spec fn TermRow.describes(self, term: Term) -> Bool {
  term.name == @term and term.kind == @kind and term.level == (@level else 0)
}

data SynonymRow { tag: Text, term: Text, fandom: Text? }

SynonymRow is csv.Csv

pub fn Vocabulary.from_terms(text: Str) -> Vocabulary {
  Vocabulary.from_rows(read_rows<TermRow>(text))
}

fn Vocabulary.from_rows(rows: [(Int, TermRow)]) -> Vocabulary {
  // Only a row of the terms file approves a term.
  claim if succeeds {
    every _, term in result.approved {
      any row in rows { row.1.describes(term) }
    }
  }

  var vocabulary = Vocabulary {
    hierarchy: Hierarchy.new(),
    relationships: Relationships.new(Map()),
    warning_search: WarningSearch.new(),
    rating_search: RatingSearch.new(),
  }

  for (line, row) in rows { vocabulary.add_term(line, row) }

  // A row may name a broader term that's in a later row.
  for (line, row) in rows {
    if row.broader is some(broader) { vocabulary.add_link(line, row.term, broader) }
  }

  vocabulary.relationships = Relationships.new(vocabulary.approved)
  vocabulary
}

fn Vocabulary.add_term(edit self, line: Int, row: TermRow) {
  claim every key, term in @approved { (old @approved).get(key) == term or row.describes(term) }

  key = spelling.key(row.term)
  if key == nothing_key {
    fail Mistake { line, message: "\"{row.term}\" is for synonyms, so it can't be a term" }
  }

  if @approved.get(key) is some(earlier) {
    fail Mistake { line, message: "\"{row.term}\" is already listed, as \"{earlier.name}\"" }
  }

  // Readers of the archive would take it for a romance.
  if row.kind is :friendship and key.has('/') and not spelling.is_friendship(key) {
    fail Mistake { line, message: "\"{row.term}\" is a friendship, so it needs & and not /" }
  }

  term = Term { name: row.term, kind: row.kind, level: @level_of(line, row) }
  @approved[key] = term
  @add_name(line, row.term, term, none)
}

fn Vocabulary.level_of(self, line: Int, row: TermRow) -> Int {
  if row.kind is not :rating {
    if row.level is not none { fail Mistake { line, message: "only a rating has a level" } }
    return 0
  }

  level = row.level else fail Mistake { line, message: "a rating needs a level" }
  if @approved.any((_, term) => term.kind is :rating and term.level == level) {
    fail Mistake { line, message: "another rating has the level {level}" }
  }

  level
}

fn Vocabulary.add_link(edit self, line: Int, narrow_name: Str, broad_name: Str) {
  claim identical(@approved, old @approved)

  narrow = @listed_term(line, narrow_name)
  broad = @listed_term(line, broad_name)
  @hierarchy.link(narrow, broad) catch problem {
    message = match problem {
      :different_kinds =>
        "\"{narrow.name}\" is a {narrow.kind.name}, but \"{broad.name}\" is a {broad.kind.name}"
      :circle => "\"{narrow.name}\" would be broader than itself"
    }

    fail Mistake { line, message }
  }
}

pub fn Vocabulary.add_synonyms(edit self, text: Str) {
  // A synonym can't approve a term.
  claim identical(@approved, old @approved)

  for (line, row) in read_rows<SynonymRow>(text) {
    term = if spelling.key(row.term) == nothing_key { none } else { @listed_term(line, row.term) }
    fandom = row.fandom.map(name => @listed_term(line, name))
    if fandom is some(scope) and scope.kind is not :fandom {
      fail Mistake { line, message: "\"{scope.name}\" isn't a fandom" }
    }

    if term is some(meant) {
      @add_name(line, row.tag, meant, fandom)
    } else {
      @unused_in.get_or_insert(wording_of(line, row.tag).key, Set()).add(fandom)
    }
  }
}

fn wording_of(line: Int, name: Str) -> Wording {
  wording = Wording.new(name)
  if wording.key.is_empty() { fail Mistake { line, message: "the name is blank" } }
  wording
}

// Makes a name stand for a term, along with any that it already stands for in that fandom.
fn Vocabulary.add_name(edit self, line: Int, name: Str, term: Term, fandom: Term?) {
  proved require @approves(term)
  claim identical(@approved, old @approved)

  wording = wording_of(line, name)
  key = wording.key
  if term.kind is :romance and spelling.is_friendship(key) {
    fail Mistake {
      line,
      message: "\"{name}\" is written as a friendship, so it can't be a romance",
    }
  }

  if term.kind is :fandom {
    if fandom is not none {
      fail Mistake { line, message: "a fandom's name can't depend on the fandom" }
    }

    earlier = @fandoms.get_or_insert(key, term)
    if earlier != term { fail conflict(line, name, earlier) }
    return
  }

  if term.kind is :warning { @warning_search.add(wording) }
  if term.kind is :rating { @rating_search.add(wording) }

  edit sense = @senses.get_or_insert(key, Map()).get_or_insert(fandom, [])
  if sense.has(term) { return }

  // "smut" can be both a rating and a warning, but "Sam" isn't two people at once.
  if term.kind.names_people() and sense.first_where(t => t.kind.names_people()) is some(earlier) {
    fail conflict(line, name, earlier)
  }

  sense.push(term)
  sense.sort_by(each => each.name[..])  // So that senses with the same terms are equal.
}

fn conflict(line: Int, name: Str, earlier: Term) -> Mistake {
  Mistake { line, message: "\"{name}\" already means \"{earlier.name}\"" }
}

// Finds a term that a row refers to.
pub fn Vocabulary.listed_term(self, line: Int, name: Str) -> Term {
  claim if succeeds { @approves(result) }

  @approved.get(spelling.key(name))
    else fail Mistake { line, message: "\"{name}\" isn't an approved term" }
}
