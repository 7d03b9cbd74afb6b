// CSV files as spreadsheets save and open them.
import csv

pub data MissingColumn { name: Text }

pub MissingColumn is Shown {
  fn text(self) -> LogLine { "there's no column named {@name}" }
}

// Returns each record with the row number that a spreadsheet shows for it. A missing column is a
// failure even if there are no rows, so an empty file can't pass for a game with no text.
pub fn read<T: csv.Csv + Owned>(sheet: Str) -> List<(Int, T)> {
  var reader = csv.named_reader(sheet, separator_of(sheet))
  reader.rename_columns(name => name.trim().lower_ascii())
  for name in csv.column_names<T>() {
    if not reader.names.has(name) { fail MissingColumn { name } }
  }

  var rows = List<(Int, T)>()
  while reader.next() {
    if reader.row.all(cell => cell.is_blank()) { continue }
    rows.push((reader.row_number, reader.decode<T>()))
  }

  rows
}

// Only the header is consulted, since punctuation in dialogue can fool `csv.guess_separator`.
fn separator_of(sheet: Str) -> csv.Separator {
  (header, _) = sheet.trim_start().cut('\n')
  if header.has('\t') { '\t' } else if header.count(";") > header.count(",") { ';' } else { ',' }
}

// Writes a sheet for people to open. A cell that a spreadsheet would run as a formula, such as the
// dialogue "- Hej", gets a ' before it. The byte-order mark makes Excel read "åäö" properly.
pub fn write(header: [Text], rows: [List<Text>]) -> Text {
  var writer = csv.Writer.for_people(',', List.filled(header.size, csv.ColumnFormat.words))
  writer.write_row(header)
  for row in rows { writer.write_row(row) }
  "\u{feff}{writer.take_text()}"
}
