// The example's vocabulary, which the tests share.
import ./vocabulary { Vocabulary }

pub const terms_csv: [u8] = embed "../example/terms.csv"
pub const synonyms_csv: [u8] = embed "../example/synonyms.csv"

pub fn example_vocabulary(more_synonyms: Str = "") -> Vocabulary {
  var vocabulary = Vocabulary.from_terms(terms_csv.utf8_lossy())
  vocabulary.add_synonyms(synonyms_csv.utf8_lossy() + more_synonyms)
  vocabulary
}
