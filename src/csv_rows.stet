// Reads the rows of an input file, and says on which line a mistake is.
import csv
import ./spelling

pub data Mistake { line: Int, message: Text }

pub Mistake is Shown {
  fn text(self) -> Text { "line {@line}: {@message}" }
}

// Returns each row with the number of its line.
pub fn read_rows<Row: csv.Csv + Owned>(text: Str, trim_cells: Bool = true) -> List<(Int, Row)> {
  var reader = csv.named_reader(text, ','), rows = List<(Int, Row)>()
  names = reader.names.map(name => if trim_cells { name.trim() } else { name[..] })
  check_header(reader.line, names, csv.column_names<Row>())
  while reader.next() {
    if reader.row.all(cell => spelling.is_blank(cell)) { continue }
    rows.push((reader.line, reader.decode<Row>(csv.RecordOptions { trim_cells })))
  }

  rows
}

// A lone row would otherwise be taken for the header, and be ignored. An empty file has no names.
fn check_header(line: Int, names: [Str], columns: [Text]) {
  if names.is_empty() or columns.all(column => names.has(column)) { return }
  listed = "{columns[..columns.size - 1].join(", ")} and {columns[columns.size - 1]}"
  fail Mistake { line, message: "the header needs the columns {listed}" }
}
