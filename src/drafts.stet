// A text for every current line, finished or not, so that a test build has no holes.
import time { Date }
import ./config { Hold }
import ./faults
import ./ledger { Item }
import ./lines { Line }
import ./status
import ./studio { Studio }

pub data Row { id: Text, text: Text }

pub fn of(state: Studio, current: [Line], language: Str, hold: Hold, today: Date) -> List<Row> {
  items = state.ledger.items
  by_id = positions_by_id(items, language)
  current.map(line => Row {
    id: line.id,
    text: match status.of(state, line, language, hold, today) {
      :finished(translation) => translation
      else => borrow(items, by_id, line) else line.wording.text
    },
  })
}

// Each id's items in this language, from the lowest number to the highest.
fn positions_by_id(items: [Item], language: Str) -> Map<Text, List<Size>> {
  var by_id = Map<Text, List<Size>>()
  for position, item in items {
    if item.job.language == language { by_id.get_or_insert(item.line_id, []).push(position) }
  }

  by_id
}

// The game fills in the current text's placeholders, so a translation has to fit that text too.
fn borrow(items: [Item], by_id: Map<Text, List<Size>>, line: Line) -> Text? {
  positions = try by_id.get(line.id)
  for position in reverse positions {
    translation = items[position].sound_translation() else continue
    if faults.find(line.wording.text, translation) is none { return translation }
  }

  none
}
