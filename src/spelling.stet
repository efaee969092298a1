// What can be told from the way a tag is written, without a vocabulary.
import unicode

// Returns the form in which tags are compared. It ignores case, spacing, hyphens, underscores, a
// hashtag's # and the shape of an apostrophe.
pub fn key(tag: Str) -> Text {
  var spaced = ""
  for character in unicode.name_key(unicode.nfkc(tag)).trim_prefix("#").chars {
    match character {
      '_' | '−' => spaced.push(' ')  // The minus sign passes for a hyphen.
      _ if unicode.category(character) is :dash_punctuation => spaced.push(' ')
      '’' | '‘' => spaced.push('\'')
      '/' | '&' | '+' | '×' | ':' | '(' | ')' => spaced.add(" {character} ")
      else => if not unicode.is_default_ignorable(character) { spaced.push_char(character) }
    }
  }

  unicode.words(spaced).join(" ")
}

// A tag or a name in both its forms. It's looked up by its key, but a search for signs needs it as
// it was written.
pub type Wording { pub readonly written: Str, pub readonly key: Text }

pub fn Wording.new(written: Str) -> Wording { Wording { written, key: key(written) } }

pub fn is_blank(text: Str) -> Bool { unicode.trim(text).is_empty() }

fn is_word_part(each: Char) -> Bool { unicode.is_letter(each) or unicode.is_digit(each) }

// Returns a key's runs of letters and digits.
pub fn words(key: Str) -> List<Str> {
  unicode.split_where(key, each => not is_word_part(each)).filter(word => not word.is_empty())
}

// Returns just a key's letters and digits, so that "non-con" and "noncon" come out the same.
pub fn letters(key: Str) -> Text { words(key).join("") }

// Returns a key with no accents on its Latin and Greek letters, and with ı as i. A key has İ as i
// with an accent. In other scripts, a mark often makes another letter.
pub fn without_accents(key: Str) -> Text {
  if key.is_ascii() { return key }
  var unaccented = "", drops_marks = false
  for character in unicode.nfd(key).chars {
    is_mark = unicode.category(character) is :nonspacing_mark
    if not is_mark { drops_marks = unicode.script(character) is :latin | :greek }
    if not (is_mark and drops_marks) {
      unaccented.push_char(if character == 'ı' { 'i' } else { character })
    }
  }

  unicode.nfc(unaccented)
}

pub fn unaccented_letters(key: Str) -> Text { letters(without_accents(key)) }

// This is false if `unaccented_letters` doesn't return, so that a type's claim can use it.
pub spec fn has_unaccented_letters(key: Str, expected: Str) -> Bool {
  opaque
  unaccented_letters(key) returns _ and unaccented_letters(key) == expected
}

// These don't set every word off with spaces, so one could begin at any character.
const unspaced_scripts: List<unicode.Script> = [
  :han,
  :hiragana,
  :katakana,
  :hangul,
  :thai,
  :lao,
  :khmer,
  :myanmar,
]

fn is_unspaced(character: Char) -> Bool { unspaced_scripts.has(unicode.script(character)) }

// Returns a key with spaces wherever one of its words could begin or end.
fn fully_spaced(key: Str) -> Text {
  var spaced = ""
  for character in key.chars {
    if is_unspaced(character) { spaced.add(" {character} ") } else { spaced.push_char(character) }
  }

  spaced
}

// Returns a key in which to look for whole words. `key` alone spells "™" and "²" out, which makes
// them part of the word before.
fn key_with_signs_apart(tag: Str) -> Text {
  if tag.is_ascii() { return key(tag) }
  var spaced = ""
  for character in tag.chars {
    is_sign = unicode.category(character) is :other_symbol | :other_number
    if is_sign { spaced.add(" {character} ") } else { spaced.push_char(character) }
  }

  key(spaced)
}

// The same, without working out again a key that has no signs.
pub fn Wording.key_with_signs_apart(self) -> Text {
  if @written.is_ascii() { @key } else { key_with_signs_apart(@written) }
}

// Returns the key in which to look for a mention, for which accents don't matter.
pub fn unaccented_key(tag: Str) -> Text { without_accents(key_with_signs_apart(tag)) }

fn without_spaces(text: Str) -> Text {
  unicode.split_where(text, each => each.is_space() or unicode.is_default_ignorable(each)).join("")
}

// Returns a text as it's written and as its key, without their spaces. A key spells some signs out
// as letters, as it does "Ⓜ️".
fn sign_forms(text: Str) -> List<Text> { [without_spaces(text), without_spaces(key(text))] }

// Returns what to look for if a name has no letter or digit, as "🩸" hasn't.
pub fn signs_of(name: Str) -> List<Text> {
  sign_forms(name).filter(form => letters(form).is_empty())
}

// Returns the text in which to look for those.
pub fn text_for_signs(tag: Str) -> Text { sign_forms(tag).join(" ") }

// Returns each word of a key that has "'s" after it.
pub fn possessors(key: Str) -> List<Text> {
  unicode
    .split_where(key, each => not is_word_part(each) and each != '\'')
    .filter_map(word => copy word.trim_chars("'").strip_suffix("'s"))
}

// The letters of `count` words in a row.
spec fn run_of(all_words: [Str], start: Int, count: Int) -> [u8] {
  if count <= 0 or start < 0 or start + count > all_words.size { return [] }
  run_of(all_words, start, count - 1) + all_words[start + count - 1].bytes
}

spec fn is_run_from(all_words: [Str], start: Int, phrase: Str) -> Bool {
  any count in 1..=all_words.size - start { run_of(all_words, start, count) == phrase.bytes }
}

// Whether these letters are one or more of a key's words, whole and in a row.
pub spec fn has_phrase(key: Str, phrase: Str) -> Bool {
  all_words = words(fully_spaced(key))
  any start in 0..all_words.size { is_run_from(all_words, start, phrase) }
}

// Returns the letters of each run of a key's words, apart from those longer than `max_bytes`.
pub fn phrases(key: Str, max_bytes: Int) -> List<Text> {
  claim every phrase in result { has_phrase(key, phrase) }
  claim every phrase: Text {
    if has_phrase(key, phrase) and phrase.size <= max_bytes { result.has(phrase) }
  }

  spaced = fully_spaced(key)
  all_words = words(spaced)
  var found = List<Text>()
  for start in 0..all_words.size { found += runs_from(all_words, start, max_bytes) }
  found
}

fn runs_from(all_words: [Str], start: Size, max_bytes: Int) -> List<Text> {
  require start <= all_words.size
  claim every phrase in result { is_run_from(all_words, start, phrase) }
  claim every phrase: Text {
    if is_run_from(all_words, start, phrase) and phrase.size <= max_bytes { result.has(phrase) }
  }

  var found = List<Text>(), phrase = ""
  for count, word in all_words[start..] {
    invariant found.size == count and phrase.bytes == run_of(all_words, start, count)

    if phrase.size + word.size > max_bytes {
      prove every more in count + 1..=all_words.size - start {
        run_of(all_words, start, more).size > max_bytes
      }

      break
    }

    phrase.add(word)
    found.push(phrase)
  }

  found
}

// Words that say what kind of tag this is, as "tw" does in "tw: blood" or "blood (tw)".
data Label { text: Text, needs_colon: Bool = false }

fn as_labels(texts: [Text]) -> List<Label> {
  texts.map(text => { Label { text } })
}

// Returns what's left of a key for each way of taking one of these labels off either end.
fn without_label(key: Str, labels: [Label]) -> List<Text> {
  var rests = List<Text>()
  for label in labels {
    if key.strip_prefix("{label.text} : ") is some(rest) { rests.push(rest) }
    if label.needs_colon { continue }
    for prefix in ["{label.text} for ", "( {label.text} ) ", "{label.text} "] {
      if key.strip_prefix(prefix) is some(rest) { rests.push(rest) }
    }

    for suffix in [" ( {label.text} )", " {label.text}"] {
      if key.strip_suffix(suffix) is some(rest) { rests.push(rest) }
    }
  }

  rests
}

const warning_words: List<Text> = [
  "tw", "tws", "cw", "cws", "warning", "warnings", "trigger", "triggers", "triggering",
]

const other_warning_labels: List<Label> = [
  Label { text: "trigger warning" },
  Label { text: "trigger warnings" },
  Label { text: "content warning" },
  Label { text: "content warnings" },
  Label { text: "content note" },
  Label { text: "⚠" },
  Label { text: "cn", needs_colon: true },  // "CN Tower" warns of nothing.
]

const warning_labels = as_labels(warning_words) + other_warning_labels

fn is_warning_label(text: Str) -> Bool { warning_labels.any(label => label.text == text) }

// Whether the author says outright that this is a warning, as in "tw: blood". Without the colon,
// it could be "post-CW" or "Storm Warning".
pub fn is_labeled_warning(key: Str) -> Bool {
  (start, some(_)) = key.cut_text(" :") else return false
  is_warning_label(start)
}

// These are too long to turn up by chance in another word, so they count anywhere in a hashtag.
const long_warning_labels: List<Text> = ["triggerwarning", "contentwarning", "contentnote"]

const longest_warning_word = warning_words.map(word => word.size).max() else 0

pub fn has_warning_word(key: Str) -> Bool {
  joined = letters(key)
  key.contains("⚠")
    or long_warning_labels.any(label => joined.contains(label))
    or phrases(key, longest_warning_word).any(phrase => warning_words.has(phrase))
    or phrases_before_colons(key).any(phrase => is_warning_label(phrase))
}

// Returns the letters of the last word before each colon, and of the last two, as in "C/N:".
fn phrases_before_colons(key: Str) -> List<Text> {
  (before_last, some(_)) = key.cut_last(':') else return []
  before_last.split_text(":")
    .flat_map(part => { [1, 2].map(count => words(part).last_items(count).join("")) })
}

// Returns the letters of what a hashtag such as "#TWblood" or "#BloodCW" may be warning of.
pub fn hashtag_subjects(key: Str) -> List<Text> {
  joined = letters(key)
  warning_words.filter_map(word => copy joined.strip_prefix(word))
    + warning_words.filter_map(word => copy joined.strip_suffix(word))
}

// Returns what a tag such as "tw: blood" or "blood cw" may be warning of.
pub fn warning_subjects(key: Str) -> List<Text> { without_label(key, warning_labels) }

// Returns all that follows the label in a tag such as "rating: M" or "rated M for language".
pub fn after_rating_label(key: Str) -> Str? {
  rest = try (key.strip_prefix("rating : ") else key.strip_prefix("rated "))
  rest.trim_prefix(": ")
}

// Returns that without any reason, so it's "m" for both.
pub fn stated_rating(key: Str) -> Str? { (try after_rating_label(key)).cut_text(" for ").0 }

// Returns a key, and what's left of it without a warning's or a rating's label.
pub fn names_in(key: Str) -> List<Text> {
  claim result.has(key)
  claim every name in result {
    name == key
      or after_rating_label(key) == name
      or stated_rating(key) == name
      or warning_subjects(key).has(name)
  }

  var names: List<Text> = [key]
  if after_rating_label(key) is some(name) { names.push(name) }
  if stated_rating(key) is some(name) { names.push(name) }
  names + warning_subjects(key)
}

// Returns what follows the name in a tag such as "rated M for language".
pub fn rating_reason(key: Str) -> Str? { key.cut_text(" for ").1 }

const rating_words: List<Text> = ["rated", "rating"]

pub fn has_rating_word(key: Str) -> Bool { words(key).any(word => rating_words.has(word)) }

// Returns the letters of the rating that a tag such as "[NC17]" or "#RatedE" may be.
pub fn rating_subjects(key: Str) -> List<Text> {
  joined = letters(key)
  [joined] + rating_words.filter_map(word => copy joined.strip_prefix(word))
}

const friendship_words: List<Text> = [
  "platonic", "platonically", "queerplatonic", "friendship", "bromance", "brotp",
]

const friendship_labels = as_labels(friendship_words)

// Whether a tag can't be a romance, whatever else is in it: "Sam & Dean", or "platonic Sam/Dean".
pub fn is_friendship(key: Str) -> Bool {
  key.has('&') or words(key).any(word => friendship_words.has(word))
}

// Returns who a tag such as "platonic Stucky" may be about.
pub fn friendship_subjects(key: Str) -> List<Text> { without_label(key, friendship_labels) }

// What stands between the names in a relationship's key.
pub table Separator | text: Str | is_romantic: Bool {
  ampersand         | " & "     | false
  slash             | " / "     | true
  plus              | " + "     | false
  word_and          | " and "   | false
  times             | " × "     | true
  letter_x          | " x "     | true
}

// Whether a key is joined as a friendship's names are, as "Sam + Dean" is.
pub fn has_friendship_separator(key: Str) -> Bool {
  Separator.all.any(separator => not separator.is_romantic and key.contains(separator.text))
}
