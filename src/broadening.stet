// Makes room by replacing clusters of narrow tags with a broader one.
import ./terms { Hierarchy, Term }

// The broader term that takes the place of each tag that's replaced.
pub type Broadening { replacements: Map<Term, Term> }
  claim every tag, broad in @replacements { can_replace(broad, tag) }

spec fn can_replace(broad: Term, tag: Term) -> Bool {
  broad.kind == tag.kind and tag.kind is not :warning | :rating
}

pub fn Broadening.apply(self, tag: Term) -> Term {
  claim result.kind == tag.kind
  claim if tag.kind is :warning { result == tag }

  @replacements.get(tag) else tag
}

// Returns the tags that these become, each of them once.
pub fn Broadening.apply_to_all(self, tags: [Term]) -> List<Term> {
  claim every tag in tags { result.has(@apply(tag)) }
  claim every broad in result {
    any tag in tags { @apply(tag) == broad }
  }

  terms.distinct(tags.map(tag => @apply(tag)))
}

// All of a story's tags that are at or below one term, apart from kept ones that are below it.
type Cluster {
  broad: Term,
  members: List<Term>,
  steps: Int,  // How far the members are from `broad`, in all. It measures the detail that's lost.
}
  claim every member in @members { can_replace(@broad, member) }

spec fn Cluster.follows(self, hierarchy: Hierarchy, kept: Set<Term>) -> Bool {
  every member in @members {
    hierarchy.is_within(member, @broad) and (member == @broad or not kept.has(member))
  }
}

fn Cluster.add(edit self, tag: Term, steps: Int) {
  proved require can_replace(@broad, tag)
  claim @broad == old @broad and @members == old @members + [tag]

  @members.push(tag)
  @steps += steps
}

// A cluster to replace, and how many places that frees once the narrower ones have been replaced.
data Merge { cluster: read Cluster, places: Int }

// Chooses replacements that bring these distinct tags within the limit. If none can, it returns
// those that come closest. A tag that's kept isn't replaced.
pub fn Broadening.to_fit(
  hierarchy: Hierarchy,
  tags: [Term],
  kept: Set<Term>,
  limit: Int,
) -> Broadening {
  claim every tag: Term { hierarchy.is_within(tag, result.apply(tag)) }
  claim every tag in kept { result.apply(tag) == tag }
  claim if tags.size <= limit {
    every tag: Term { result.apply(tag) == tag }
  }

  var broadening = Broadening { replacements: Map() }
  if tags.size <= limit { return broadening }
  clusters = clusters_of(hierarchy, tags, kept)
  merges = plan_merges(clusters, kept, tags.size - limit)

  // A large cluster can free more than was needed, so an earlier one may not have to go after all.
  var spare = limit - tags.size + merges.sum(merge => merge.places)
  for merge in reverse merges {
    is_within_a_broader_one = merge.cluster.members.any(tag => broadening.replacements.has(tag))
    if is_within_a_broader_one { continue }
    if merge.places <= spare { spare -= merge.places } else { broadening.replace(merge.cluster) }
  }

  broadening
}

fn Broadening.replace(edit self, cluster: Cluster) {
  claim every tag, broad in @replacements {
    (old @replacements).get(tag) == broad or (broad == cluster.broad and cluster.members.has(tag))
  }

  for member in cluster.members { @replacements[member] = cluster.broad }
}

// Returns the clusters, with those that lose the least detail first. So each comes after any that
// are within it. Of two that tie, the one that the author listed later comes first.
fn clusters_of(hierarchy: Hierarchy, tags: [Term], kept: Set<Term>) -> List<Cluster> {
  claim every cluster in result { cluster.follows(hierarchy, kept) }

  var clusters = Map<Term, Cluster>()
  for tag in tags {
    if tag.kind.protects_readers() { continue }
    for steps, broad in [tag] + hierarchy.above(tag) {
      invariant every term, cluster in clusters {
        cluster.broad == term and cluster.follows(hierarchy, kept)
      }

      invariant steps == 0 or not kept.has(tag)

      prove can_replace(broad, tag)
      clusters.get_or_insert(broad, Cluster { broad, members: [], steps: 0 }).add(tag, steps)
      if kept.has(tag) { break }
    }
  }

  clusters.values().reversed().sorted_by(cluster => cluster.steps)
}

// Takes clusters in order until they free enough places, and skips any that would free none.
fn plan_merges(clusters: [Cluster], kept: Set<Term>, places_needed: Int) -> List<Merge> {
  claim every merge in result { clusters.has(merge.cluster) }

  var merges = List<Merge>(), so_far = Broadening { replacements: Map() }, freed = 0
  for cluster in clusters {
    if freed >= places_needed { break }

    // Members that have merged into a narrower kept term have already freed their places.
    forms = so_far.apply_to_all(cluster.members)
    places = forms.count(form => form == cluster.broad or not kept.has(form)) - 1
    if places <= 0 { continue }
    so_far.replace(cluster)
    merges.push(Merge { cluster, places })
    freed += places
  }

  merges
}
