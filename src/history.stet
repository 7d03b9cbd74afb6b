// When each line was seen to change, which decides whether it's worth sending yet.
import time { Date }
import ./config { Hold }
import ./lines { Line, Wording }

pub data Edits { latest: Wording, dates: List<Date> }

// A line that's removed is kept here, in case it comes back.
pub data History { by_id: Map<Text, Edits> = Map() }

// Appearing for the first time isn't a change.
pub fn History.observe(edit self, current: [Line], today: Date) {
  for line in current {
    edit edits = @by_id.get_or_insert_by(line.id, () => Edits { latest: line.wording, dates: [] })
    if edits.latest != line.wording {
      edits.latest = line.wording
      edits.dates.push(today)
    }
  }
}

// A change that's still to be recorded counts as today's, so that `status` foresees `order`.
pub fn History.is_changing_often(self, line: Line, hold: Hold, today: Date) -> Bool {
  claim result
    == (@by_id.get(line.id) is some(edits)
      and edits.dates.count(date => -hold.days < time.days_between(date, today) < hold.days)
        >= if edits.latest == line.wording { hold.changes } else { hold.changes - 1 })

  // A line that's left alone is released, even if a wrong clock dated a change far in the future.
  claim if result and @by_id.get(line.id) is some(edits) and edits.latest == line.wording {
    any date in edits.dates { -hold.days < time.days_between(date, today) < hold.days }
  }

  edits = @by_id.get(line.id) else return false
  recorded = edits.dates.count(date => time.days_between(date, today).abs() < hold.days)
  unrecorded = if edits.latest == line.wording { 0 } else { 1 }
  recorded + unrecorded >= hold.changes
}
