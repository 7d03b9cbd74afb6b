// What vendors have billed. Entries are only ever added, so an older list is the start of a newer.
import ./faults
import ./pricing { Money }

pub type Amount = Money where it >= 0

// Sets one invoice's amount. An amount of 0 removes the invoice.
pub data Entry { order: Int, reference: Text, amount: Amount }

pub type BadEntry = blank_reference | bad_amount

pub BadEntry is Shown {
  fn text(self) -> LogLine {
    match self {
      :blank_reference => "an invoice's reference can't be blank"
      :bad_amount => "an invoice's amount is 0 or more, with at most two decimals, such as 1250.50"
    }
  }
}

pub fn parse(order: Int, reference: Str, amount: Str) -> Entry {
  if faults.looks_blank(reference) { fail BadEntry.blank_reference }
  Entry { order, reference, amount: parse_amount(amount) else fail BadEntry.bad_amount }
}

// `Money.read` alone would take "1.500" for 1.50, though whoever typed it may have meant 1500.
fn parse_amount(text: Str) -> Amount? {
  decimals = text.cut('.').1 else ""
  if decimals.size > 2 or not text.bytes.all(c => c is '0'..='9' | '.') { return none }
  Amount.of(try Money.read(text))
}

// Returns an order's invoices by reference, in the order first recorded.
pub fn for_order(entries: [Entry], order: Int) -> Map<Text, Amount> {
  claim lists_invoices(result, entries, order)

  var standing = Map<Text, Amount>()
  for at, entry in entries {
    invariant lists_invoices(standing, entries[..at], order)

    if entry.order != order { continue }
    standing[entry.reference] = entry.amount
    if entry.amount == 0 { standing.retain((_, amount) => amount > 0) }
  }

  standing
}

// Each invoice is listed with its latest amount, unless that's 0.
pub spec fn lists_invoices(listed: Map<Text, Amount>, entries: [Entry], order: Int) -> Bool {
  (every _, amount in listed { amount > 0 })
    and (every reference: Text {
      (listed.get(reference) else 0) == latest_amount(entries, order, reference)
    })
    and listed.values().sum(amount => amount.units) == cents_billed(entries, order)
}

pub spec fn latest_amount(entries: [Entry], order: Int, reference: Str) -> Amount {
  last = entries.last() else return 0
  if last.order == order and last.reference == reference { return last.amount }
  latest_amount(entries[..entries.size - 1], order, reference)
}

// Each entry takes the place of the one before it for the same invoice.
pub spec fn cents_billed(entries: [Entry], order: Int) -> Int {
  last = entries.last() else return 0
  earlier = entries[..entries.size - 1]
  change = last.amount.units - latest_amount(earlier, order, last.reference).units
  cents_billed(earlier, order) + if last.order == order { change } else { 0 }
}
