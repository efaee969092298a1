// Decides whether a story is exported, and with which rating and tags.
import ./broadening { Broadening }
import ./readings { Reading }
import ./stories { Story }
import ./terms { Term }
import ./vocabulary { Vocabulary }

pub type Limit = Int where it >= 1

pub data Conversion {
  story: Story,
  readings: List<Reading>,
  broadening: Broadening,
  highest_rating: Term?,
  tags: List<Term>,
  outcome: Outcome,
}

pub type Outcome = exported(rating: Term) | held(List<Obstacle>)

pub type Obstacle = unclear_tag | no_rating | too_many_tags

pub fn convert(vocabulary: Vocabulary, story: Story, limit: Limit) -> Conversion {
  readings = readings.read_story(vocabulary, story)
  terms = readings.flat_map(reading => reading.terms())
  highest_rating = terms.filter(term => term.kind is :rating).max_by(term => term.level)
  narrow_tags = Set.of(terms.filter(term => term.kind is not :rating)).into_list()
  broadening = Broadening.to_fit(vocabulary.hierarchy, narrow_tags, limit)
  tags = Set.of(narrow_tags.map(tag => broadening.apply(tag))).into_list()

  var obstacles = List<Obstacle>()
  if readings.any(reading => reading.is_unclear()) { obstacles.push(:unclear_tag) }
  if highest_rating is none { obstacles.push(:no_rating) }
  if tags.size > limit { obstacles.push(:too_many_tags) }

  outcome: Outcome = if highest_rating is some(rating) and obstacles.is_empty() {
    :exported(rating)
  } else {
    :held(obstacles)
  }

  Conversion { story, readings, broadening, highest_rating, tags, outcome }
}

// Returns what the story has in place of a term that one of its tags stands for.
pub fn Conversion.final_form(self, term: Term) -> Term {
  if term.kind is :rating and @highest_rating is some(rating) { return rating }
  @broadening.apply(term)
}
