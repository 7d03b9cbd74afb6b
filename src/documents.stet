// The files that go to vendors.
import unicode
import ./batching { Order, Quote }
import ./ledger { Ledger, item_number }
import ./sheets

pub data Document { vendor: Text, name: Text, contents: Text }

// A document's place in the outbox.
pub data Address { vendor: Text, name: Text }

pub fn Document.address(self) -> Address { Address { vendor: @vendor, name: @name } }

const outbox: Path = "outbox"

pub fn outbox_folder(vendor: Str) -> Path { "{outbox}/{vendor}" }
pub fn Address.outbox_path(self) -> Path { "{outbox_folder(@vendor)}/{@name}" }

// A Path wouldn't show a name that can't be a file's, which an edited ledger may have.
pub fn Address.for_report(self) -> Text { "{outbox}/{@vendor}/{@name}" }

pub type Serial = order(Int) | notice(Int)

// A saved document has its number only in its name.
pub fn Document.serial(self) -> Serial? {
  match @name.split('-').list() {
    ["order", number, ..] => :order(try number.to_int())
    ["notice", number, ..] => :notice(try number.to_int())
    else => none
  }
}

// Returns a sheet to fill in for each language, and the estimate for them all.
pub fn for_order(order: Order) -> List<Document> {
  var rows = Map<Text, List<List<Text>>>()
  for at, quote in order.batch.quotes {
    row = order_row(item_number(order.first_position + at), quote)
    rows.get_or_insert(quote.job.language, []).push(row)
  }

  vendor = order.batch.vendor.name
  stem = "order-{order.number.zero_pad(4)}"
  var files = rows.map((language, in_language) => Document {
    vendor,
    name: "{stem}-{language}.csv",
    contents: sheets.write(order_columns, in_language),
  })

  files.push(Document { vendor, name: "{stem}-estimate.txt", contents: estimate_text(order) })
  files
}

const order_columns: List<Text> = [
  "item", "line", "context", "text", "translation", "words", "band", "match", "earlier_text",
  "earlier_translation",
]

fn order_row(number: Int, quote: Quote) -> List<Text> {
  wording = quote.job.wording
  var row: List<Text> = ["{number}", quote.line_id, wording.context, wording.text, ""]
  row.append(["{quote.work.words}", quote.work.band.name])
  row.append(match quote.reuse {
    some(reuse) => ["{reuse.likeness}", reuse.earlier.text, reuse.earlier.translation]
    none => ["", "", ""]
  })

  row
}

fn estimate_text(order: Order) -> Text {
  vendor = order.batch.vendor
  estimate = order.batch.estimate
  var rows: List<List<Text>> = [["language", "band", "words", "rate", "discount", vendor.currency]]
  for charge in estimate.charges {
    rows.push([
      charge.language,
      charge.work.band.name,
      "{charge.work.words}",
      "{charge.rate}",
      "{charge.discount}%",
      "{charge.amount}",
    ])
  }

  if estimate.top_up > 0 { rows.push(["top-up", "", "", "", "", "{estimate.top_up}"]) }
  rows.push(["total", "", "{order.batch.words()}", "", "", "{estimate.total}"])
  "Estimate for order {order.number} from {vendor.name}\n\n"
    + unicode.format_table(rows, [:left, :left, :right, :right, :right, :right])
}

pub type Action = cancel | reinstate

// Tells a vendor to stop work on some items, or to take them up again.
pub data Notice { number: Int, vendor: Text, action: Action, positions: List<Size> }

const notice_columns: List<Text> = [
  "action", "item", "order", "language", "line", "context", "text", "words", "band",
]

pub fn for_notice(notice: Notice, ordered: Ledger) -> Document {
  var rows = List<List<Text>>()
  for position in notice.positions {
    item = ordered.items[position]
    rows.push([
      notice.action.name,
      "{item_number(position)}",
      "{item.order}",
      item.job.language,
      item.line_id,
      item.job.wording.context,
      item.job.wording.text,
      "{item.work.words}",
      item.work.band.name,
    ])
  }

  Document {
    vendor: notice.vendor,
    name: "notice-{notice.number.zero_pad(4)}-{notice.action.name}.csv",
    contents: sheets.write(notice_columns, rows),
  }
}
