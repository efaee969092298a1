// These tests compare a broadening with a search of every way to broaden the same tags.
import ./terms { Kind }

const term_count = 8

type Position = Int where 0 <= it < term_count

// A term's parent is an earlier term, or itself if it has none. One of another kind doesn't count.
data Node { parent: Position, is_other_kind: Bool }

// Most terms are of one kind, so that their trees are deep.
data World { nodes: [Node; term_count], main_kind: Kind, other_kind: Kind, kept: List<Int> }

fn World.term(self, at: Int) -> Term {
  kind = if @nodes[at].is_other_kind and at >= 5 { @other_kind } else { @main_kind }
  Term { name: "{at}", kind }
}

fn World.parent(self, at: Int) -> Int? {
  parent = @nodes[at].parent % (at + 1)
  if parent < at and @term(parent).kind == @term(at).kind { parent } else { none }
}

// Returns everything that a tag may become, starting with itself.
fn World.choices(self, at: Int) -> List<Int> {
  if @term(at).kind is :warning | :rating or @kept.has(at) { return [at] }
  @at_or_above(at)
}

fn World.at_or_above(self, at: Int) -> List<Int> {
  [at] + @at_or_above(@parent(at) else return [at])
}

fn World.hierarchy(self) -> Hierarchy {
  var hierarchy = Hierarchy.new()
  for at in 0..term_count {
    if @parent(at) is some(parent) { hierarchy.link(@term(at), @term(parent)) }
  }

  hierarchy
}

// Returns the fewest tags that these could become, together with those already chosen.
fn World.fewest(self, tags: [Int], chosen: Set<Int>) -> Int {
  first = tags.first() else return chosen.size
  sizes = @choices(first).map(choice => @fewest(tags[1..], chosen.union(Set.of([choice]))))
  sizes.min() else panic("a tag can always stay as it is")
}

fn check_broadening(world: World, tags: [Int], limit: Int) {
  kept = Set.of(world.kept.map(at => world.term(at)))
  broadening = Broadening.to_fit(world.hierarchy(), tags.map(at => world.term(at)), kept, limit)
  results = tags.map(at => broadening.apply(world.term(at)).name.to_int() else panic("a number"))
  size = Set.of(results).size
  fewest = world.fewest(tags, Set())
  expect if fewest <= limit { size <= limit } else { size == fewest }

  for at, tag in tags {
    expect world.choices(tag).has(results[at])
    if results[at] == tag { continue }

    // A cluster is replaced whole.
    for other_at, other in tags {
      if world.choices(other).has(results[at]) { expect results[other_at] == results[at] }
    }

    // No tag is replaced alone, and no cluster is replaced if the story fits without that.
    expect results.count(other => other == results[at]) >= 2
    var undone = List<Int>()
    for other_at, other in tags {
      undone.push(if results[other_at] == results[at] { other } else { results[other_at] })
    }

    expect Set.of(undone).size > limit
  }
}

test "tags are made to fit whenever they can be, and never without need" (
  nodes: [Node; term_count],
  other_kind: Kind,
  is_tagged: [Bool; term_count],
  is_kept: [Bool; term_count],
  start: Position,
) {
  var tags = List<Int>()
  for offset in 0..term_count {
    if is_tagged[offset] { tags.push((start + offset) % term_count) }
  }

  for main_kind in Kind.all {
    for kept in [[], tags.filter(at => is_kept[at])] {
      world = World { nodes, main_kind, other_kind, kept }
      for limit in 1..=tags.size { check_broadening(world, tags, limit) }
    }
  }
}

// Random worlds seldom have a kept term with tags both below it and beside it.
test "every choice of tags to have and to keep, in a tree of four levels" {
  var nodes = [Node { parent: 0, is_other_kind: false }; term_count]
  parents: List<Position> = [0, 0, 1, 2, 2, 1, 0, 0]
  for at, parent in parents { nodes[at].parent = parent }

  positions = List.filled_by(term_count, at => at)
  for choice in 0..Int(3).pow(term_count) {
    digits = positions.map(at => choice / Int(3).pow(at) % 3)
    tags = positions.filter(at => digits[at] > 0)
    kept = tags.filter(at => digits[at] == 2)
    if kept.size > 2 { continue }
    world = World { nodes, main_kind: :theme, other_kind: :theme, kept }
    for limit in 1..tags.size { check_broadening(world, tags, limit) }
  }
}
