// Keeps a `(nothing)` row from costing a story a warning, or lowering its rating.
import ./fidelity
import ./readings { Reading, terms_in }
import ./senses { Setting }
import ./terms { Term, highest_rating_in }
import ./vocabulary { Vocabulary }

// Whether a tag is unused only if it has a row, and always then, unless it's a name of a warning or
// a rating, or of a relationship that comes with one.
pub spec fn follows_rows(
  vocabulary: Vocabulary,
  setting: Setting,
  key: Str,
  reading: Reading,
) -> Bool {
  opaque
  if reading.answer is not none or not vocabulary.lists_as_unused(key, setting) {
    return not reading.is_unused
  }

  reading.is_unused
    or (reading.at_stake.first() is some(term)
      and fidelity.is_listed_for(vocabulary, setting, key, term))
}

// Whether a term is the same warning as one that's removed, or is a rating that's at least as high.
spec fn makes_up_for(term: Term, removed: Term) -> Bool {
  term == removed
    or (term.kind is :rating and removed.kind is :rating and term.level >= removed.level)
}

pub spec fn is_left(tag_readings: [Reading], added: [Term], term: Term) -> Bool {
  added.has(term)
    or any reading in tag_readings { not reading.is_unused and reading.may_give(term) }
}

// Whether the terms that a story is left with make up for each unused tag, unless it has no rating.
pub spec fn spares_readers(tag_readings: [Reading], added: [Term]) -> Bool {
  opaque
  (every term: Term {
    term.kind is not :rating or not is_left(tag_readings, added, term)
  })
    or every reading in tag_readings {
      not reading.is_unused or every term in reading.at_stake {
        any other: Term {
          is_left(tag_readings, added, other) and makes_up_for(other, term)
        }
      }
    }
}

// If `(nothing)` rows would cost a story a warning or lower its rating, this takes back the tags
// that stand for those.
pub fn with_protection_restored(take tag_readings: List<Reading>, added: [Term]) -> List<Reading> {
  claim result.size == tag_readings.size and every at, reading in result {
    before = tag_readings[at]
    reading.is_read_like(before)
      and reading.answer == before.answer
      and (reading.is_unused == before.is_unused
        or (before.is_unused and not before.at_stake.is_empty()))
  }

  claim spares_readers(result, added)

  if tag_readings.all(reading => reading.at_stake.is_empty()) { return tag_readings }
  removed = tag_readings.filter(reading => reading.is_unused).flat_map(reading => reading.at_stake)
  prove every reading in tag_readings {
    not reading.is_unused or every term in reading.at_stake { removed.has(term) }
  }

  left = terms_in(tag_readings) + added
  prove every term: Term { is_left(tag_readings, added, term) == left.has(term) }
  lost = lost_among(removed, left)
  if lost.is_empty() { return tag_readings }

  restored = tag_readings.map(reading => {
    if reading.at_stake.any(term => lost.has(term)) { reading.restored() } else { reading }
  })

  prove every at, reading in tag_readings { reading.is_unused or restored[at] == reading }
  prove every term in left { is_left(restored, added, term) }
  prove every reading in restored {
    not reading.is_unused or every term in reading.at_stake {
      any other in left { makes_up_for(other, term) }
    }
  }

  restored
}

// Returns the removed warnings and ratings that the terms that are `left` don't make up for.
fn lost_among(removed: [Term], left: [Term]) -> Set<Term> {
  proved require every term in removed { term.kind is :warning | :rating }
  claim (result.is_empty() and every term in left { term.kind is not :rating })
    or every term in removed {
      result.has(term) or any other in left { makes_up_for(other, term) }
    }

  had = Set.of(left)
  missing = removed.filter(term => not had.has(term))
  if highest_rating_in(left) is some(rating) {
    return Set.of(missing.filter(term => term.kind is :warning or term.level > rating.level))
  }

  // A story with no rating is held, and so isn't lowered. But a tag that's taken back for its
  // warning may bring a rating too.
  if missing.any(term => term.kind is :warning) { Set.of(missing) } else { Set() }
}
