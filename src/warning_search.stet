// Searches a tag for what suggests a warning. A warning's names count here in every fandom.
import ./spelling { Wording }

pub type WarningSearch {
  // The letters of each name, with and without their accents, and the size of the longest.
  letters: Set<Text> = Set(),
  unaccented_letters: Set<Text> = Set(),
  has_accents: Bool = false,
  longest: Int = 0,

  // The names that have no letter or digit.
  signs: Set<Text> = Set(),
}

pub type Clue =
  | label  // A word such as "tw".
  | sign   // A warning's name that has no letter or digit.
  | name(letters: Text)

pub fn WarningSearch.new() -> WarningSearch { WarningSearch {} }

pub fn WarningSearch.add(edit self, name: Wording) {
  @signs.extend(spelling.signs_of(name.written))

  (letters, unaccented) = (spelling.letters(name.key), spelling.unaccented_letters(name.key))
  if unaccented.is_empty() { return }
  @longest = max(@longest, max(letters.size, unaccented.size))
  if letters != unaccented { @has_accents = true }
  @letters.add(letters)
  @unaccented_letters.add(unaccented)
}

// A label is clue enough. Otherwise this finds each name, however it's spaced, as in "lots of
// torture, sorry" or "#SelfHarm". Its accents count.
pub fn WarningSearch.clues_in(self, tag: Wording) -> List<Clue> {
  key = tag.key_with_signs_apart()
  if spelling.has_warning_word(key) { return [:label] }
  var clues =
    @possible_names(key).filter(letters => @letters.has(letters)).map(letters => Clue.name(letters))
  if @has_sign_in(tag) { clues.push(:sign) }
  clues
}

// Whether a tag that has no clue would have a warning's name if accents were ignored.
pub fn WarningSearch.is_hidden_by_accents(self, tag: Wording) -> Bool {
  if tag.written.is_ascii() and not @has_accents { return false }
  @possible_names(spelling.without_accents(tag.key_with_signs_apart()))
    .any(letters => @unaccented_letters.has(letters))
}

fn WarningSearch.possible_names(self, key: Str) -> List<Text> {
  spelling.phrases(key, @longest) + spelling.hashtag_subjects(key)
}

fn WarningSearch.has_sign_in(self, tag: Wording) -> Bool {
  if @signs.is_empty() { return false }
  text = spelling.text_for_signs(tag.written)
  @signs.any(sign => text.contains(sign))
}
