// Checks an order sheet that a vendor has filled in.
import csv
import ./faults
import ./ledger { Item, Ledger, Refusal }
import ./lines { Wording }
import ./sheets

// `item` is text, so that one damaged number doesn't stop the other rows from being read.
pub data Row { item: Text, context: Text, text: Text, translation: Text }
Row is csv.Csv

pub type Verdict =
  | accepted
  | corrected  // it replaces an earlier translation
  | unchanged
  | outdated  // it's kept for reuse, but no line has that wording now
  | blank
  | refused(Refusal)

pub data Checked { row_number: Int, item: Text, verdict: Verdict }

pub fn receive(edit ordered: Ledger, sheet: Str, in_game: Set<Wording>) -> List<Checked> {
  var checked = List<Checked>()
  for (row_number, row) in sheets.read<Row>(sheet) {
    verdict = receive_row(edit ordered, row, in_game) catch refusal { :refused(refusal) }
    checked.push(Checked { row_number, item: row.item, verdict })
  }

  checked
}

fn receive_row(edit ordered: Ledger, row: Row, in_game: Set<Wording>) -> Verdict {
  // A row changes only the item that it names, and only if it came back with that item's wording.
  claim ordered.items.size == old ordered.items.size
  claim every at in 0..ordered.items.size {
    ordered.items[at] == (old ordered.items)[at] or is_filed_at(row, ordered.items, at)
  }

  // The verdict says truthfully whether the translation was kept.
  claim if succeeds and result is not :blank {
    any at in 0..ordered.items.size { is_filed_at(row, ordered.items, at) }
  } else {
    ordered.items == old ordered.items
  }

  translation = lines.normalize(sheets.unmarked(row.translation))
  if faults.looks_blank(translation) { return :blank }

  number = row.item.trim().to_int() else fail Refusal.unknown_item
  wording = Wording(sheets.unmarked(row.text), sheets.unmarked(row.context))
  match ordered.accept(number, wording, translation) {
    :returned(earlier) if earlier == translation => :unchanged
    _ if not in_game.has(wording) => :outdated
    :returned(_) => :corrected
    :away | :canceled => :accepted
  }
}

spec fn is_filed_at(row: Row, items: [Item], at: Int) -> Bool {
  row.item.trim().to_int() == at + 1
    and items.get(at) is some(item)
    and item.job.wording.text == as_read(row.text)
    and item.job.wording.context == as_read(row.context)
    and item.progress == :returned(as_read(row.translation))
}

spec fn as_read(cell: Str) -> Text { lines.normalize(sheets.unmarked(cell)) }
