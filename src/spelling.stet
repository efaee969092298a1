// What can be told from the way a tag is written, without a vocabulary.
import unicode

// Returns the form in which tags are compared. It ignores case, spacing, hyphens, underscores, a
// hashtag's # and the shape of an apostrophe.
pub fn key(tag: Str) -> Text {
  var spaced = ""
  for character in unicode.name_key(unicode.nfkc(tag)).trim_prefix("#").chars {
    match character {
      '-' | '_' | '–' | '—' => spaced.push(' ')
      '’' | '‘' => spaced.push('\'')
      '/' | '&' | ':' | '(' | ')' => spaced.add(" {character} ")
      else => if not unicode.is_default_ignorable(character) { spaced.push_char(character) }
    }
  }

  unicode.words(spaced).join(" ")
}

pub fn is_blank(text: Str) -> Bool { unicode.trim(text).is_empty() }
