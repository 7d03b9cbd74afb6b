// A text for every current line, finished or not, so that a test build has no holes.
import time { Date }
import ./config { Hold }
import ./faults
import ./ledger { Item }
import ./lines { Line }
import ./status
import ./studio { Studio }

pub data Row { id: Text, text: Text }

pub fn of(state: Studio, current: [Line], language: Str, hold: Hold, today: Date) -> List<Row> {
  // Each current line has one row, in the writers' order.
  claim result.size == current.size
  claim every at in 0..current.size { result[at].id == current[at].id }

  // A finished line is just as `export` gives it, and any other borrows if it can.
  claim every at in 0..current.size {
    match status.of(state, current[at], language, hold, today) {
      :finished(translation) => result[at].text == translation
      else => is_stand_in(result[at].text, state.ledger.items, current[at], language)
    }
  }

  // The game gets nothing but a line's own text, or what `receive` would accept for it.
  claim every at in 0..current.size {
    source = current[at].wording.text
    result[at].text == source or faults.find(source, result[at].text) is none
  }

  items = state.ledger.items
  by_id = positions_by_id(items, language)
  current.map(line => Row {
    id: line.id,
    text: match status.of(state, line, language, hold, today) {
      :finished(translation) => translation
      else => borrow(items, by_id, line, language) else line.wording.text
    },
  })
}

// It's the translation of the highest item that can lend one, or Swedish if none can.
spec fn is_stand_in(text: Text, items: [Item], line: Line, language: Str) -> Bool {
  is_borrowed(text, items, line, language)
    or (text == line.wording.text and every item in items { not can_lend(item, line, language) })
}

spec fn is_borrowed(text: Text, items: [Item], line: Line, language: Str) -> Bool {
  any at in 0..items.size {
    items[at].progress == :returned(text)
      and can_lend(items[at], line, language)
      and every higher in at + 1..items.size { not can_lend(items[higher], line, language) }
  }
}

spec fn can_lend(item: Item, line: Line, language: Str) -> Bool {
  item.line_id == line.id
    and item.job.language == language
    and item.progress is :returned(translation)
    and faults.find(item.job.wording.text, translation) is none
    and faults.find(line.wording.text, translation) is none
}

// Each id's items in this language, from the lowest number to the highest.
fn positions_by_id(items: [Item], language: Str) -> Map<Text, List<Size>> {
  claim is_index(result, items, language)

  var by_id = Map<Text, List<Size>>()
  for position, item in items {
    invariant is_index(by_id, items[..position], language)

    if item.job.language == language { by_id.get_or_insert(item.line_id, []).push(position) }
  }

  by_id
}

spec fn is_index(by_id: Map<Text, List<Size>>, items: [Item], language: Str) -> Bool {
  (every id, positions in by_id {
    positions.is_sorted() and every at in positions {
      at < items.size and items[at].line_id == id and items[at].job.language == language
    }
  })
    and every at in 0..items.size {
      if items[at].job.language == language {
        by_id.get(items[at].line_id) is some(positions) and positions.has(at)
      }
    }
}

// The game fills in the current text's placeholders, so a translation has to fit that text too.
fn borrow(items: [Item], by_id: Map<Text, List<Size>>, line: Line, language: Str) -> Text? {
  proved require is_index(by_id, items, language)
  claim match result {
    some(text) => is_borrowed(text, items, line, language)
    none => every item in items { not can_lend(item, line, language) }
  }

  positions = try by_id.get(line.id)
  for position in reverse positions {
    translation = items[position].sound_translation() else continue
    if faults.find(line.wording.text, translation) is none { return translation }
  }

  none
}
