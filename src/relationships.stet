// Finds an approved romance or friendship by the characters who are in it.
import ./terms { Kind, Term }

pub type Relationships {
  by_members: Map<(Kind, List<Text>), Term> = Map(),
  members: Map<Term, List<Term>> = Map(),
}
  // A friendship's members never lead to a romance, or the other way around.
  claim every key, term in @by_members { term.kind == key.0 }

pub spec fn Relationships.has(self, relationship: Term) -> Bool {
  any _, term in @by_members { term == relationship }
}

// Indexes each relationship whose name is made of approved characters' names. `approved` has the
// terms by their keys.
pub fn Relationships.new(approved: Map<Text, Term>) -> Relationships {
  claim every term: Term {
    if result.has(term) {
      any _, each in approved { each == term }
    }
  }

  var relationships = Relationships {}
  for key, term in approved {
    if term.kind is not :romance | :friendship { continue }
    names = key.split_text(if term.kind is :romance { " / " } else { " & " }).list()
    members = names.filter_map(name => copy approved.get(name))
    if members.size == names.size and members.all(member => member.kind is :character) {
      _ = relationships.by_members.get_or_insert((term.kind, sorted_names(members)), term)
      relationships.members[term] = members
    }
  }

  relationships
}

fn sorted_names(members: [Term]) -> List<Text> { members.map(member => copy member.name).sorted() }

// The order of the members doesn't matter.
pub fn Relationships.find(self, kind: Kind, members: [Term]) -> Term? {
  claim if result is some(term) { term.kind == kind and @has(term) }

  @by_members.get((kind, sorted_names(members)))
}

pub fn Relationships.members_of(self, relationship: Term) -> List<Term>? {
  @members.get(relationship)
}
