// Where each current line stands in a language.
import time { Date }
import ./config { Hold }
import ./faults { Fault }
import ./ledger { Job, item_number }
import ./lines { Line }
import ./studio { Studio }

pub type Status =
  | finished(translation: Text)
  | away(order: Int, item: Int, fault: Fault?)  // with a fault, it waits for a correction
  | held                                        // it's still changing often
  | waiting                                     // it goes out with the next order or notice

pub fn of(state: Studio, line: Line, language: Str, hold: Hold, today: Date) -> Status {
  // A line with words is finished exactly when its current wording has a sound translation.
  claim if studio.has_words(line) {
    match result {
      :finished(translation) => state.ledger.translation(line, language) == translation
      else => state.ledger.translation(line, language) is none
    }
  }

  // No translation that `receive` would refuse is exported, whenever it was kept.
  claim if result is :finished(text) {
    faults.find(line.wording.text, text) is none
      or (text == line.wording.text and not studio.has_words(line))
  }

  // A line whose kept translation has a fault is away, for that reason.
  claim every at in 0..state.ledger.items.size {
    kept = state.ledger.items[at]
    if kept.job == Job { language, wording: line.wording } and kept.fault() is not none {
      result is :away(order, number, fault)
        and order == kept.order
        and number == at + 1
        and fault == kept.fault()
    }
  }

  if state.ledger.translation(line, language) is some(translation) { return :finished(translation) }
  if state.ledger.find(Job { language, wording: line.wording }) is some(position) {
    item = state.ledger.items[position]
    if item.progress is not :canceled {
      return :away(item.order, item_number(position), item.fault())
    }
  }

  if not studio.has_words(line) { return :finished(line.wording.text) }
  if state.history.is_changing_often(line, hold, today) { :held } else { :waiting }
}

pub data LineStatus { id: Text, status: Status }

pub fn of_all(
  state: Studio,
  current: [Line],
  language: Str,
  hold: Hold,
  today: Date,
) -> List<LineStatus> {
  current.map(line => LineStatus { id: line.id, status: of(state, line, language, hold, today) })
}

pub data Counts {
  language: Text,
  finished: Int = 0,
  away: Int = 0,
  held: Int = 0,
  waiting: Int = 0,
}

pub fn count(language: Str, statuses: [LineStatus]) -> Counts {
  var counts = Counts { language }
  for line in statuses {
    match line.status {
      :finished(_) => counts.finished += 1
      :away(_, _, _) => counts.away += 1
      :held => counts.held += 1
      :waiting => counts.waiting += 1
    }
  }

  counts
}
