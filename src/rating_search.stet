// Searches a tag for the names that ratings have in any fandom. The vocabulary says which rating
// each one stands for in a story.
import ./spelling { Wording }

// `form` is the letters or the sign that a tag has, and `key` is the name that it's a form of.
pub data RatingName { form: Text, key: Text }

pub type RatingSearch {
  // The names' keys by their unaccented letters, and the size of the longest name's letters.
  by_letters: Map<Text, List<Text>> = Map(),
  longest: Int = 0,

  // The names that have no letter or digit.
  signs: List<RatingName> = [],
}
  // A name is found by no letters but its own.
  claim every letters, keys in @by_letters {
    every key in keys { spelling.has_unaccented_letters(key, letters) }
  }

// Whether a name can be found by its letters, if it has any.
pub spec fn RatingSearch.is_indexed(self, key: Str) -> Bool {
  opaque
  every letters: Text {
    if spelling.has_unaccented_letters(key, letters) and not letters.is_empty() {
      letters.size <= @longest and @by_letters.get(letters) is some(keys) and keys.has(key)
    }
  }
}

// Whether a tag has a name that was added as having no letter or digit.
pub spec fn RatingSearch.has_as_sign(self, tag: Str, key: Str) -> Bool {
  opaque
  any sign in @signs {
    sign.key == key and spelling.text_for_signs(tag).contains(sign.form)
  }
}

// Whether a tag has a name of more than one letter or digit as whole words, accents aside.
pub spec fn has_as_words(tag: Str, key: Str) -> Bool {
  opaque
  any letters: Text {
    spelling.has_unaccented_letters(key, letters)
      and letters.char_count() > 1
      and spelling.has_phrase(spelling.unaccented_key(tag), letters)
  }
}

pub fn RatingSearch.new() -> RatingSearch { RatingSearch {} }

pub fn RatingSearch.add(edit self, name: Wording) {
  claim @is_indexed(name.key)
  claim every other: Text {
    if (old self).is_indexed(other) { @is_indexed(other) }
  }

  key = name.key
  for form in spelling.signs_of(name.written) { @signs.push_unique(RatingName { form, key }) }

  unaccented = spelling.unaccented_letters(key)
  if unaccented.is_empty() { return }
  @longest = max(@longest, max(spelling.letters(key).size, unaccented.size))
  @by_letters.get_or_insert(unaccented, []).push_unique(key)
}

// Returns the names that a tag mentions. One of a single letter or digit doesn't count, since "M/M"
// and "plan E" have those.
pub fn RatingSearch.mentions(self, tag: Wording) -> List<RatingName> {
  claim every name in result {
    has_as_words(tag.written, name.key) or @has_as_sign(tag.written, name.key)
  }

  claim every key: Text {
    if (@is_indexed(key) and has_as_words(tag.written, key)) or @has_as_sign(tag.written, key) {
      any name in result { name.key == key }
    }
  }

  phrases = spelling.phrases(spelling.unaccented_key(tag.written), @longest)
  @matches_ignoring_accents(phrases.filter(phrase => phrase.char_count() > 1)) + @signs_in(tag)
}

// Returns those, and the names of a single letter or digit too, for a tag that's about a rating.
pub fn RatingSearch.mentions_and_initials(self, tag: Wording) -> List<RatingName> {
  @mentions(tag) + @matches_with_accents(@phrases_of(tag.key_with_signs_apart()))
}

// Returns the names that a whole tag is another spelling of, as "[NC17]" and "#RatedE" are.
pub fn RatingSearch.respellings(self, tag: Wording) -> List<RatingName> {
  @matches_with_accents(spelling.rating_subjects(tag.key))
}

// Returns the names in a tag that also says "rated" or "rating", as "E-rated" does.
pub fn RatingSearch.beside_rating_word(self, tag: Wording) -> List<RatingName> {
  if spelling.has_rating_word(tag.key) { @matches_with_accents(@phrases_of(tag.key)) } else { [] }
}

// Returns what may be a name in a key, even of one letter. "E's" has E, but "I'm" and "won't" don't
// have M and T.
fn RatingSearch.phrases_of(self, key: Str) -> List<Text> {
  spelling.phrases(key.replace("'", ""), @longest) + spelling.possessors(key)
}

fn RatingSearch.matches_with_accents(self, forms: [Text]) -> List<RatingName> {
  forms.flat_map(form => {
    keys = @by_letters.get(spelling.without_accents(form)) else return []
    keys.filter(key => spelling.letters(key) == form).map(key => { RatingName { form, key } })
  })
}

// The forms have to be without their accents already.
fn RatingSearch.matches_ignoring_accents(self, forms: [Text]) -> List<RatingName> {
  claim every name in result {
    forms.has(name.form) and spelling.has_unaccented_letters(name.key, name.form)
  }

  claim every form in forms {
    if @by_letters.get(form) is some(keys) {
      every key in keys {
        any name in result { name.key == key }
      }
    }
  }

  forms.flat_map(form => {
    keys = @by_letters.get(form) else return []
    keys.map(key => { RatingName { form, key } })
  })
}

fn RatingSearch.signs_in(self, tag: Wording) -> List<RatingName> {
  claim every name in result { @has_as_sign(tag.written, name.key) }
  claim every key: Text {
    if @has_as_sign(tag.written, key) {
      any name in result { name.key == key }
    }
  }

  if @signs.is_empty() { return [] }
  text = spelling.text_for_signs(tag.written)
  @signs.filter(sign => text.contains(sign.form))
}
