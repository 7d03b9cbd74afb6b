// What the commands print.
import csv
import printf
import unicode
import ./accounts { Account, Figures, Overview, Receipt, Stage }
import ./batching { Batch }
import ./documents { Address }
import ./drafts
import ./ledger { Refusal }
import ./returns { Checked, Verdict }
import ./status { Counts, LineStatus }
import ./studio { Round }

pub fn of_round(round: Round) -> Text {
  var text = ""
  for notice in round.notices {
    items = notice.positions.size.with_noun("item", "items")
    text += "Notice {notice.number} to {notice.vendor}: {notice.action.name} {items}\n"
  }

  for order in round.orders {
    batch = order.batch
    text += "Order {order.number} to {batch.vendor.name}: {word_count(batch)}, "
    text += "{batch.estimate.total} {batch.vendor.currency}"
    if batch.estimate.top_up > 0 { text += ", of which {batch.estimate.top_up} is a top-up" }
    text += "\n"
  }

  if text.is_empty() { text += "No new orders or notices\n" }
  for batch in round.too_small {
    text += "Waiting for {batch.vendor.name}'s minimum: {word_count(batch)}, "
    text += "{batch.estimate.top_up} {batch.vendor.currency} short\n"
  }

  if round.held_lines > 0 {
    text += "Held back for changing often: {round.held_lines.with_noun("line", "lines")}\n"
  }

  text
}

fn word_count(batch: Batch) -> Text { batch.words().with_noun("word", "words") }

pub fn of_written(written: [Address]) -> Text { list_files("Wrote", written) }

pub fn of_dry_run(left_over: [Address]) -> Text {
  list_files("An earlier run didn't write", left_over) + "Dry run: nothing was saved\n"
}

fn list_files(lead: Str, addresses: [Address]) -> Text {
  addresses.map(address => "{lead} {address.for_report()}\n").join("")
}

pub fn of_returned(file_name: Str, rows: [Checked]) -> Text {
  var counts = Map<Text, Int>(), problems = ""
  for row in rows {
    counts.increment(verdict_name(row.verdict))
    if row.verdict is :refused(refusal) {
      problem = "row {row.row_number}, item {row.item}: {refusal_text(refusal)}"
      problems += "  {printf.replace_control_chars(problem)}\n"
    }
  }

  summary = counts.map((name, count) => "{count} {name}").join(", ")
  "{printf.replace_control_chars(file_name)}: {if rows.is_empty() { "no rows" } else { summary }}\n{problems}"
}

table verdict_name(verdict: Verdict) -> Str {
  :accepted   => "accepted"
  :corrected  => "corrected"
  :unchanged  => "unchanged"
  :outdated   => "outdated"
  :blank      => "blank"
  :refused(_) => "refused"
}

fn refusal_text(refusal: Refusal) -> Text {
  match refusal {
    :unknown_item => "no such item was ordered"
    :other_wording => "the text or context isn't what was ordered"
    :faulty(fault) => fault.message()
  }
}

pub fn of_counts(languages: [Counts]) -> Text {
  var rows: List<List<Text>> = [["language", "finished", "away", "held", "waiting"]]
  for Counts { language, finished, away, held, waiting } in languages {
    rows.push([language, "{finished}", "{away}", "{held}", "{waiting}"])
  }

  unicode.format_table(rows, [:left, :right, :right, :right, :right])
}

pub fn of_unfinished(statuses: [LineStatus]) -> Text {
  var rows = List<List<Text>>()
  for line in statuses {
    match line.status {
      :finished(_) => {}
      :away(order, item, fault) => {
        reason = fault.map(found => ": {found.message()}") else ""
        rows.push([line.id, "away in order {order}, as item {item}{reason}"])
      }
      :held => rows.push([line.id, "held"])
      :waiting => rows.push([line.id, "waiting"])
    }
  }

  unicode.format_table(rows, [])
}

// The game reads this, so its cells aren't marked for a spreadsheet.
fn start_export() -> csv.Writer {
  var writer = csv.Writer.for_programs(',', line_ending: :lf)
  writer.write_row(["id", "text"])
  writer
}

pub fn of_finished(statuses: [LineStatus]) -> Text {
  var writer = start_export()
  for line in statuses {
    if line.status is :finished(translation) { writer.write_row([line.id, translation]) }
  }

  writer.take_text()
}

pub fn of_draft(rows: [drafts.Row]) -> Text {
  var writer = start_export()
  for row in rows { writer.write_row([row.id, row.text]) }
  writer.take_text()
}

pub fn of_account(account: Account) -> Text {
  var rows: List<List<Text>> = [["language", "band", "state", "words", account.terms.currency]]
  for row in account.rows {
    shares = [
      (Stage.delivered, row.words.delivered, row.delivered),
      (Stage.away, row.words.away, row.away),
      (Stage.canceled, row.words.canceled, row.fee),
    ]
    for (stage, words, amount) in shares {
      if words == 0 { continue }
      rows.push([row.charge.language, row.charge.work.band.name, stage.name, "{words}", "{amount}"])
    }
  }

  if account.figures.top_up > 0 {
    rows.push(["top-up", "", "", "", "{account.figures.top_up}"])
  }

  all_words = account.rows.sum(row => row.charge.work.words)
  rows.push(["total", "", "", "{all_words}", "{account.figures.cost}"])
  billed = account.invoices.map((reference, amount) => {
    "Invoice {printf.replace_control_chars(reference)}: {amount} {account.terms.currency}\n"
  })

  unicode.format_table(rows, [:left, :left, :left, :right, :right]) + billed.join("")
}

pub fn of_recorded(receipt: Receipt) -> Text { invoice_line("Recorded", receipt, "is") }
pub fn of_refused(receipt: Receipt) -> Text { invoice_line("Refused", receipt, "would be") }

fn invoice_line(lead: Str, receipt: Receipt, verb: Str) -> Text {
  reference = printf.replace_control_chars(receipt.entry.reference)
  "{lead} invoice {reference} for order {receipt.entry.order}: "
    + "due {verb} {receipt.due} {receipt.currency}\n"
}

const overview_columns: List<Text> = [
  "order", "vendor", "currency", "estimate", "delivered", "away", "fees", "top-up", "cost",
  "invoiced", "due",
]

pub fn of_overview(overview: Overview) -> Text {
  var rows: List<List<Text>> = [overview_columns]
  for Account { terms, figures, .. } in overview.accounts {
    rows.push(overview_row("{terms.order}", terms.vendor, terms.currency, figures))
  }

  for (vendor, currency), figures in overview.totals {
    rows.push(overview_row("total", vendor, currency, figures))
  }

  alignments = List.filled(3, unicode.Align.left) + List.filled(8, unicode.Align.right)
  unpriced = overview.unpriced.map((order, vendor) => "Order {order} to {vendor} has no prices\n")
  unicode.format_table(rows, alignments) + unpriced.join("")
}

fn overview_row(heading: Str, vendor: Str, currency: Str, figures: Figures) -> List<Text> {
  Figures { estimate, delivered, away, fees, top_up, cost, invoiced, due } = figures
  var row: List<Text> = [heading, vendor, currency]
  for amount in [estimate, delivered, away, fees, top_up, cost, invoiced, due] {
    row.push("{amount}")
  }

  row
}
