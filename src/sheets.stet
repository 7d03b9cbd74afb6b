// CSV files as spreadsheets save and open them.
import csv

pub data MissingColumn { name: Text }

pub MissingColumn is Shown {
  fn text(self) -> LogLine { "there's no column named {@name}" }
}

// Returns each record with the row number that a spreadsheet shows for it. A missing column is a
// failure even if there are no rows, so an empty file can't pass for a game with no text.
pub fn read<T: csv.Csv + Owned>(sheet: Str) -> List<(Int, T)> {
  columns = csv.column_names<T>()
  var reader = csv.named_reader(sheet, separator_of(sheet, columns))
  reader.rename_columns(column_name)
  for name in columns {
    if not reader.names.has(name) { fail MissingColumn { name } }
  }

  var rows = List<(Int, T)>()
  while reader.next() {
    if reader.row.all(cell => cell.is_blank()) { continue }
    rows.push((reader.row_number, reader.decode<T>()))
  }

  rows
}

fn column_name(heading: Str) -> Text { heading.trim().lower_ascii() }

// A tab wins a tie, since trimming a name would otherwise hide the tabs around it.
const separators: List<csv.Separator> = ['\t', ',', ';']

// Returns the one that finds the most of these columns in the header. Counting signs, as
// `csv.guess_separator` does, is fooled by the punctuation in dialogue and in other columns' names.
fn separator_of(sheet: Str, columns: [Text]) -> csv.Separator {
  separators.max_by(separator => columns_found(sheet, separator, columns))
    else panic("there are separators")
}

// Returns -1 if the header can't be read, as a quoted one can't with the wrong separator.
fn columns_found(sheet: Str, separator: csv.Separator, columns: [Text]) -> Int {
  var reader = csv.reader(sheet, separator)
  _ = reader.next() catch _ { return -1 }
  columns.count(name => reader.row.any(heading => column_name(heading) == name))
}

// Writes a sheet for people to open. A cell that a spreadsheet would run as a formula, such as the
// dialogue "- Hej", gets a ' before it. The byte-order mark makes Excel read "åäö" properly.
pub fn write(header: [Text], rows: [List<Text>]) -> Text {
  var writer = marking_writer(header.size)
  writer.write_row(header)
  for row in rows { writer.write_row(row) }
  "\u{feff}{writer.take_text()}"
}

fn marking_writer(columns: Size) -> csv.Writer {
  csv.Writer.for_people(',', List.filled(columns, csv.ColumnFormat.words))
}

// Takes off each ' that `write` would have put in this cell, and no others. `csv.unescape_formula`
// alone also takes the one in "'80s music", since a column of codes would have marked that.
pub fn unmarked(cell: Str) -> Text {
  text = csv.unescape_formula(cell)
  if not cell.starts_with("'") { return text }

  was_marked = leading_apostrophes(as_written(text)) >= leading_apostrophes(cell)
  if was_marked { text } else { "'{text}" }
}

// Returns a row that has just this cell, from where the cell's own text or mark starts. csv has no
// call that says which cells it marks, so the only way to find out is to write one.
fn as_written(cell: Str) -> Text {
  var writer = marking_writer(columns: 1)
  writer.write_row([cell])
  row = writer.take_text()
  row.trim_prefix("\"")
}

fn leading_apostrophes(text: Str) -> Int { text.bytes.skip(0, "'") }
