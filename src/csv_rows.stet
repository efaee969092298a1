// Reads the rows of an input file, and says on which line a mistake is.
import csv
import ./spelling

pub data Mistake { line: Int, message: Text }

pub Mistake is Shown {
  fn text(self) -> Text { "line {@line}: {@message}" }
}

// Returns each row with the number of its line.
pub fn read_rows<Row: csv.Csv + Owned>(text: Str, trim_cells: Bool = true) -> List<(Int, Row)> {
  var reader = csv.named_reader(text, ','), rows = List<(Int, Row)>()
  while reader.next() {
    if reader.row.all(cell => spelling.is_blank(cell)) { continue }
    rows.push((reader.line, reader.decode<Row>(csv.RecordOptions { trim_cells })))
  }

  rows
}
