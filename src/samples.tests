// The example's vocabulary, which the tests share.
import ./vocabulary { Vocabulary }

pub const terms_csv: [u8] = embed "../example/terms.csv"

pub fn example_vocabulary() -> Vocabulary { Vocabulary.from_terms(terms_csv.utf8_lossy()) }
