// What the commands print.
import ./batching { Batch }
import ./documents { Document }
import ./studio { Round }

pub fn of_round(round: Round) -> Text {
  var text = ""
  for notice in round.notices {
    items = notice.positions.size.with_noun("item", "items")
    text += "Notice {notice.number} to {notice.vendor}: {notice.action.name} {items}\n"
  }

  for order in round.orders {
    batch = order.batch
    text += "Order {order.number} to {batch.vendor.name}: {word_count(batch)}, "
    text += "{batch.estimate.total} {batch.vendor.currency}"
    if batch.estimate.top_up > 0 { text += ", of which {batch.estimate.top_up} is a top-up" }
    text += "\n"
  }

  if text.is_empty() { text += "Nothing new to send\n" }
  for batch in round.too_small {
    text += "Waiting for {batch.vendor.name}'s minimum: {word_count(batch)}, "
    text += "{batch.estimate.top_up} {batch.vendor.currency} short\n"
  }

  if round.held_lines > 0 {
    text += "Held back for changing often: {round.held_lines.with_noun("line", "lines")}\n"
  }

  text
}

fn word_count(batch: Batch) -> Text { batch.words().with_noun("word", "words") }

pub fn of_written(written: [Document]) -> Text {
  written.map(document => "Wrote outbox/{document.vendor}/{document.name}\n").join("")
}
