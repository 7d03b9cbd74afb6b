// Checks an order sheet that a vendor has filled in.
import csv
import unicode
import ./ledger { Ledger, Refusal }
import ./lines { Wording }
import ./sheets

// `item` is text, so that one damaged number doesn't stop the other rows from being read.
pub data Row { item: Text, context: Text, text: Text, translation: Text }
Row is csv.Csv

pub type Verdict =
  | accepted
  | corrected  // it replaces an earlier translation
  | unchanged
  | outdated  // it's kept for reuse, but no line has that wording now
  | blank
  | refused(Refusal)

pub data Checked { row_number: Int, item: Text, verdict: Verdict }

pub fn receive(edit ordered: Ledger, sheet: Str, in_game: Set<Wording>) -> List<Checked> {
  var checked = List<Checked>()
  for (row_number, row) in sheets.read<Row>(sheet) {
    verdict = receive_row(edit ordered, row, in_game) catch refusal { :refused(refusal) }
    checked.push(Checked { row_number, item: row.item, verdict })
  }

  checked
}

fn receive_row(edit ordered: Ledger, row: Row, in_game: Set<Wording>) -> Verdict {
  translation = lines.normalize(csv.unescape_formula(row.translation))
  if looks_blank(translation) { return :blank }

  number = row.item.trim().to_int() else fail Refusal.unknown_item
  wording = Wording(csv.unescape_formula(row.text), csv.unescape_formula(row.context))
  match ordered.accept(number, wording, translation) {
    :returned(earlier) if earlier == translation => :unchanged
    _ if not in_game.has(wording) => :outdated
    :returned(_) => :corrected
    :away | :canceled => :accepted
  }
}

fn looks_blank(cell: Str) -> Bool {
  cell.chars.all(c => c.is_space() or unicode.is_default_ignorable(c))
}
