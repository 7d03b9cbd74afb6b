// The game's current text, as the writers export it.
import csv
import unicode
import ./sheets

// What a translator is given. A change to either part calls for a new translation.
pub data Wording { text: Text, context: Text }

pub data Line { id: Text, wording: Wording }

// Editors differ in how they store "å" and a line break. Neither difference is a change of wording,
// so all text that comes in is put in one form.
pub fn normalize(text: Str) -> Text { unicode.nfc(text.replace("\r\n", "\n").replace("\r", "\n")) }

pub fn Wording.new(text: Str, context: Str) -> Wording {
  Wording { text: normalize(text), context: normalize(context) }
}

data Row { id: Text, text: Text, context: Text }
Row is csv.Csv

pub type BadId = blank(row: Int) | repeated(row: Int, id: Text)

pub BadId is Shown {
  fn text(self) -> LogLine {
    match self {
      :blank(row) => "row {row} has no id"
      :repeated(row, id) => "row {row} repeats the id {id}"
    }
  }
}

pub fn parse(sheet: Str) -> List<Line> {
  // No id comes twice, so an export never has two rows for one.
  claim if succeeds {
    every a in 0..result.size {
      every b in 0..a { result[a].id != result[b].id }
    }
  }

  var lines = List<Line>(), ids = Set<Text>()
  for (number, row) in sheets.read<Row>(sheet) {
    id = row.id.trim()
    if id.is_empty() { fail BadId.blank(number) }
    if not ids.add(id) { fail BadId.repeated(number, id) }
    lines.push(Line { id, wording: Wording(row.text, row.context) })
  }

  lines
}
