// Decides whether a story is exported, and with which rating and tags.
import ./answers { Answers }
import ./broadening { Broadening }
import ./fidelity
import ./reader { read_story, setting_of }
import ./readings { Reading, terms_in }
import ./spelling
import ./stories { Story }
import ./terms { Term, highest_rating_in }
import ./unused_tags { follows_rows, is_left, spares_readers }
import ./vocabulary { Vocabulary }

pub type Limit = Int where it >= 1

pub data Conversion {
  story: Story,
  readings: List<Reading>,
  added: List<Term>,
  given_up: Set<Term>,  // The terms that `give up` removed.
  kept: Set<Term>,
  broadening: Broadening,
  highest_rating: Term?,
  tags: List<Term>,
  outcome: Outcome,
}

pub type Outcome = exported(rating: Term) | held(List<Obstacle>)

// A tag is in question if it's unclear, or if it mentions a higher rating than the story's.
pub type Obstacle = tag_in_question | no_rating | too_many_tags

// Reads a story's tags, applies its answers, and broadens what's left to fit. It fails if one of
// the answers is a mistake.
pub fn convert(
  vocabulary: Vocabulary,
  story: Story,
  limit: Limit,
  answers: Answers = Answers {},
) -> Conversion {
  proved require answers.are_approved(vocabulary)
  claim if answers.is_empty() { succeeds }
  claim if succeeds {
    result.story == story and readings.covers_story(result.readings, story)
  }

  claim if succeeds {
    every reading in result.readings {
      fidelity.is_faithful(
        vocabulary,
        setting_of(vocabulary, story),
        reading.field,
        spelling.key(reading.written),
        reading.meaning,
      )
    }
  }

  // Tags are answered for, and terms are added, just as the author said, with what their
  // relationships come with.
  claim if succeeds {
    (every reading in result.readings {
      answers.agree_with(vocabulary, setting_of(vocabulary, story), reading)
    })
      and vocabulary.adds_attached(
        answers.added.keys(),
        setting_of(vocabulary, story),
        result.added,
      )
  }

  // Tags are removed as unused just as the `(nothing)` rows say.
  claim if succeeds {
    every reading in result.readings {
      follows_rows(
        vocabulary,
        setting_of(vocabulary, story),
        spelling.key(reading.written),
        reading,
      )
    }
  }

  claim if succeeds and result.outcome is :exported(rating) {
    result.tags.size <= limit
      and (every term: Term {
        if result.asks_for(term) { is_shown_to_readers(result.tags, rating, term) }
      })
      and every reading in result.readings { leaves_no_doubt(reading) }
  }

  // No answer or row takes away a warning or lowers a rating that the story has without them.
  claim if succeeds and result.outcome is :exported(rating) {
    every reading in result.readings {
      every term in reading.own_terms() { is_shown_to_readers(result.tags, rating, term) }
    }
  }

  // However a tag is read, an exported story has each warning that the vocabulary lists for it
  // in the story's fandoms, and a rating that's as high as any that it lists. Only if the tag is
  // unclear can its author say otherwise.
  claim if succeeds and result.outcome is :exported(rating) {
    every reading in result.readings {
      fidelity.is_fandom(vocabulary, reading.field, spelling.key(reading.written))
        or (reading.answer is not none and not is_clear(reading))
        or every term: Term {
          if vocabulary.lists(spelling.key(reading.written), setting_of(vocabulary, story), term) {
            is_shown_to_readers(result.tags, rating, term)
          }
        }
    }
  }

  // A label never makes a rating's name give a milder rating.
  claim if succeeds and result.outcome is :exported(rating) {
    every reading in result.readings {
      key = spelling.key(reading.written)
      fidelity.is_given_as_warning(reading.field, key)
        or not is_clear(reading)
        or every term: Term {
          if fidelity.labels_rating(vocabulary, setting_of(vocabulary, story), key, term) {
            term.level <= rating.level
          }
        }
    }
  }

  // However a relationship is spelled, and even if an answer or a row then removes it, an exported
  // story has each warning and rating that's listed for its approved name.
  claim if succeeds and result.outcome is :exported(rating) {
    every relationship: Term {
      every term: Term {
        if result.is_tagged_with(relationship)
            and vocabulary.attaches(relationship, setting_of(vocabulary, story), term) {
          is_shown_to_readers(result.tags, rating, term)
        }
      }
    }
  }

  // No tag that matches nothing is removed from a story that's milder than a rating it mentions.
  claim if succeeds and result.outcome is :exported(rating) {
    every reading in result.readings { not hides_rating(vocabulary, story, reading, rating) }
  }

  // Nothing is made up. Each tag is approved, and comes from something that the author wrote or
  // added, and didn't give up.
  claim if succeeds {
    every reading in result.readings {
      readings.written_in(story, reading.field).has(reading.written)
    }
  }

  claim if succeeds {
    every tag in result.tags {
      vocabulary.approves(tag) and tag.kind is not :rating and any term: Term {
        result.asks_for(term)
          and not answers.is_given_up(vocabulary.hierarchy, term)
          and can_become(vocabulary, term, tag)
      }
    }
  }

  claim if succeeds and result.outcome is :exported(rating) {
    vocabulary.approves(rating) and rating.kind is :rating and result.asks_for(rating)
  }

  // Each romance was added, or comes from a tag that asks for it, or for a narrower one. So no
  // friendship can become a romance, even in a story that has both.
  claim if succeeds {
    every tag in result.tags {
      if tag.kind is :romance {
        (any term in result.added { can_become(vocabulary, term, tag) })
          or any reading in result.readings {
            any term in reading.terms() {
              can_become(vocabulary, term, tag) and is_romantic(vocabulary, story, reading, term)
            }
          }
      }
    }
  }

  // Every term that isn't given up is still there, or one of its broader terms is in its place.
  claim if succeeds {
    every term: Term {
      if result.asks_for(term) and not answers.is_given_up(vocabulary.hierarchy, term) {
        term.kind is :rating
          or (result.tags.has(result.final_form(term))
            and can_become(vocabulary, term, result.final_form(term)))
      }
    }
  }

  // A term that's kept is exported unchanged.
  claim if succeeds and result.outcome is :exported(rating) {
    every term, _ in answers.kept { result.tags.has(term) or term == rating }
  }

  // A story isn't held without a reason.
  claim if succeeds and result.outcome is :held(_) {
    result.tags.size > limit
      or (any reading in result.readings { not leaves_no_doubt(reading) })
      or (result.highest_rating is some(rating)
        and result.is_rated_at_least(rating)
        and any reading in result.readings { hides_rating(vocabulary, story, reading, rating) })
      or (every term: Term { term.kind is not :rating or not result.asks_for(term) })
  }

  added = added_terms(vocabulary, story, answers)
  readings = final_readings(vocabulary, story, answers, added)
  all_terms = terms_in(readings) + added
  highest_rating = highest_rating_in(all_terms)
  given_up = answers.given_up_among(vocabulary.hierarchy, all_terms)
  narrow_tags = tags_in(all_terms, given_up)
  kept = answers.kept_among(narrow_tags, highest_rating)
  broadening = Broadening.to_fit(vocabulary.hierarchy, narrow_tags, kept, limit)
  tags = broadening.apply_to_all(narrow_tags)
  prove every term in added { all_terms.has(term) }
  prove every reading in readings {
    every term in reading.terms() { all_terms.has(term) }
  }

  prove every term in all_terms {
    term.kind is :rating
      or answers.is_given_up(vocabulary.hierarchy, term)
      or tags.has(broadening.apply(term))
  }

  var obstacles = List<Obstacle>()
  if readings.any(reading => reading.holds_story(highest_rating)) {
    obstacles.push(:tag_in_question)
  }

  if highest_rating is none { obstacles.push(:no_rating) }
  if tags.size > limit { obstacles.push(:too_many_tags) }

  outcome: Outcome = if highest_rating is some(rating) and obstacles.is_empty() {
    :exported(rating)
  } else {
    :held(obstacles)
  }

  if outcome is :exported(rating) {
    prove every term in all_terms { is_shown_to_readers(tags, rating, term) }
    prove every term: Term { is_left(readings, added, term) == all_terms.has(term) }
    prove is_left(readings, added, rating)
    prove every reading in readings {
      not reading.is_unused
        or every term in reading.at_stake { is_shown_to_readers(tags, rating, term) }
    }

    prove every reading in readings {
      every term in reading.own_terms() { is_shown_to_readers(tags, rating, term) }
    }

    prove fidelity.has_attached(vocabulary, setting_of(vocabulary, story), all_terms)
  }

  Conversion { story, readings, added, given_up, kept, broadening, highest_rating, tags, outcome }
}

pub fn convert_all(
  vocabulary: Vocabulary,
  stories: [Story],
  limit: Limit,
  answers_by_id: Map<Text, Answers>,
) -> List<Conversion> {
  proved require every _, answers in answers_by_id { answers.are_approved(vocabulary) }
  claim if answers_by_id.is_empty() { succeeds }
  claim if succeeds {
    result.size == stories.size and every at, story in stories {
      answers = answers_by_id.get(story.id) else Answers {}
      identical(result[at], convert(vocabulary, story, limit, answers))
    }
  }

  stories.map(story => {
    convert(vocabulary, story, limit, answers_by_id.get(story.id) else Answers {})
  })
}

// Returns the terms that a story's answers add, and the warnings and ratings that those come with.
fn added_terms(vocabulary: Vocabulary, story: Story, answers: Answers) -> List<Term> {
  proved require answers.are_approved(vocabulary)
  claim vocabulary.adds_attached(answers.added.keys(), setting_of(vocabulary, story), result)
  claim every term in result { vocabulary.approves(term) }
  claim fidelity.has_attached(vocabulary, setting_of(vocabulary, story), result)

  vocabulary.with_attached(answers.added.keys(), setting_of(vocabulary, story))
}

// Returns a story's readings after its answers and the `(nothing)` rows.
fn final_readings(
  vocabulary: Vocabulary,
  story: Story,
  answers: Answers,
  added: [Term],
) -> List<Reading> {
  proved require answers.are_approved(vocabulary)
  claim if answers.is_empty() { succeeds }
  claim if succeeds { readings.covers_story(result, story) }
  claim if succeeds {
    every reading in result { is_sound(vocabulary, story, answers, reading) }
  }

  claim if succeeds {
    every reading in result {
      every term in reading.terms() { is_exportable(vocabulary, story, reading, term) }
    }
  }

  claim if succeeds {
    every reading in result {
      follows_rows(
        vocabulary,
        setting_of(vocabulary, story),
        spelling.key(reading.written),
        reading,
      )
    }
  }

  claim if succeeds { spares_readers(result, added) }
  claim if succeeds {
    every reading in result { reading_has_attached(vocabulary, story, reading) }
  }

  answered = read_with_answers(vocabulary, story, answers)
  spec before = answered
  final = unused_tags.with_protection_restored(answered, added)
  prove every reading in final { is_sound(vocabulary, story, answers, reading) }
  prove every reading in final { reading_has_attached(vocabulary, story, reading) } by {
    terms_have_attached(vocabulary, story, answers, reading)
  }

  prove every at, reading in final {
    every term in reading.terms() { before[at].may_give(term) }
  }

  prove every at, reading in final {
    every term in reading.terms() { is_exportable(vocabulary, story, before[at], term) }
  }

  prove every reading in final {
    if readings.has_row(vocabulary, setting_of(vocabulary, story), reading) {
      reading.is_unused or not reading.at_stake.is_empty()
    } else {
      not reading.is_unused
    }
  }

  final
}

fn read_with_answers(vocabulary: Vocabulary, story: Story, answers: Answers) -> List<Reading> {
  proved require answers.are_approved(vocabulary)
  claim if answers.is_empty() { succeeds }
  claim if succeeds { readings.covers_story(result, story) }
  claim if succeeds {
    every reading in result {
      is_sound(vocabulary, story, answers, reading)
        and reading.is_unused
          == readings.has_row(vocabulary, setting_of(vocabulary, story), reading)
    }
  }

  claim if succeeds {
    every reading in result {
      every term: Term {
        if reading.may_give(term) { is_exportable(vocabulary, story, reading, term) }
      }
    }
  }

  answered =
    answers.apply_to(vocabulary, setting_of(vocabulary, story), read_story(vocabulary, story))
  prove every reading in answered { is_sound(vocabulary, story, answers, reading) }
  proof terms_are_exportable(vocabulary, story, answers, answered)
  answered
}

// Returns each term that isn't a rating or given up, once and in the author's order.
fn tags_in(all_terms: [Term], given_up: Set<Term>) -> List<Term> {
  claim every term in all_terms {
    term.kind is :rating or given_up.has(term) or result.has(term)
  }

  claim every tag in result {
    tag.kind is not :rating and not given_up.has(tag) and all_terms.has(tag)
  }

  terms.distinct(all_terms.filter(term => term.kind is not :rating and not given_up.has(term)))
}

// Returns what the story has in place of a term that one of its tags stands for, or that was added.
pub fn Conversion.final_form(self, term: Term) -> Term {
  if term.kind is :rating and @highest_rating is some(rating) { return rating }
  @broadening.apply(term)
}

// The rest is only for the claims above.

// Whether one of the story's tags stands for a term, after any answer or row about it, or it was
// added.
spec fn Conversion.asks_for(self, term: Term) -> Bool {
  @added.has(term) or any reading in @readings { reading.terms().has(term) }
}

// Whether the story has a term before or after its answers and the `(nothing)` rows.
spec fn Conversion.is_tagged_with(self, term: Term) -> Bool {
  @asks_for(term) or any reading in @readings { reading.own_terms().has(term) }
}

// Whether these tags and this rating give readers what a term does, if it's a warning or a rating.
spec fn is_shown_to_readers(tags: [Term], rating: Term, term: Term) -> Bool {
  (term.kind is not :warning or tags.has(term))
    and (term.kind is not :rating or term.level <= rating.level)
}

spec fn Conversion.is_rated_at_least(self, rating: Term) -> Bool {
  rating.kind is :rating and every term: Term {
    if @asks_for(term) and term.kind is :rating { term.level <= rating.level }
  }
}

// Whether a tag, as it's written, raises no question about a warning or a rating.
spec fn is_clear(reading: Reading) -> Bool {
  match reading.meaning {
    :unclear_warning | :unclear_rating => false
    :ambiguous(candidates) => every term in candidates { term.kind is not :warning | :rating }
    else => true
  }
}

// Whether a tag is clear, or else an answer or a `(nothing)` row has said what to do with it.
spec fn leaves_no_doubt(reading: Reading) -> Bool {
  is_clear(reading) or reading.answer is not none or reading.is_unused
}

// Whether a tag matches nothing, has no answer or row, and mentions a higher rating than this one.
spec fn hides_rating(vocabulary: Vocabulary, story: Story, reading: Reading, rating: Term) -> Bool {
  reading.meaning is :unknown
    and reading.answer is none
    and not reading.is_unused
    and any higher: Term {
      fidelity.mentions(vocabulary, setting_of(vocabulary, story), reading.written, higher)
        and higher.level > rating.level
    }
}

spec fn can_become(vocabulary: Vocabulary, term: Term, tag: Term) -> Bool {
  tag.kind == term.kind and vocabulary.hierarchy.is_within(term, tag)
}

// Whether a tag gives reason to export this romance, by its answer or else as it's written.
spec fn is_romantic(vocabulary: Vocabulary, story: Story, reading: Reading, romance: Term) -> Bool {
  opaque
  if reading.answer is not none {
    return not readings.is_friendship_tag(reading.written, reading.meaning)
  }

  key = spelling.key(reading.written)
  fidelity.asks_for_romance(vocabulary, setting_of(vocabulary, story), key, romance)
}

// Whether a reading is of one of a story's tags, and agrees with the vocabulary and the answers.
spec fn is_sound(vocabulary: Vocabulary, story: Story, answers: Answers, reading: Reading) -> Bool {
  setting = setting_of(vocabulary, story)
  key = spelling.key(reading.written)
  readings.written_in(story, reading.field).has(reading.written)
    and fidelity.is_faithful(vocabulary, setting, reading.field, key, reading.meaning)
    and readings.has_right_mention(vocabulary, setting, reading)
    and readings.has_right_stakes(vocabulary, setting, reading)
    and answers.agree_with(vocabulary, setting, reading)
}

// Whether a term is approved, and is a romance only if its tag gives reason for that.
spec fn is_exportable(vocabulary: Vocabulary, story: Story, reading: Reading, term: Term) -> Bool {
  vocabulary.approves(term)
    and (term.kind is not :romance or is_romantic(vocabulary, story, reading, term))
}

// Whether a tag has what's attached to its relationships, both after any answer or row and before.
spec fn reading_has_attached(vocabulary: Vocabulary, story: Story, reading: Reading) -> Bool {
  setting = setting_of(vocabulary, story)
  fidelity.has_attached(vocabulary, setting, reading.terms())
    and fidelity.has_attached(vocabulary, setting, reading.own_terms())
}

proof fn terms_are_exportable(
  vocabulary: Vocabulary,
  story: Story,
  answers: Answers,
  tag_readings: [Reading],
) {
  require answers.are_approved(vocabulary)
  require every reading in tag_readings { is_sound(vocabulary, story, answers, reading) }
  claim every reading in tag_readings {
    every term: Term {
      if reading.may_give(term) { is_exportable(vocabulary, story, reading, term) }
    }
  }
}

proof fn terms_have_attached(
  vocabulary: Vocabulary,
  story: Story,
  answers: Answers,
  reading: Reading,
) {
  require is_sound(vocabulary, story, answers, reading)
  claim reading_has_attached(vocabulary, story, reading)
}
