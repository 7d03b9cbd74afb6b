// What each order costs now, on the terms that it was placed on, and what's due for it.
import ./batching { Terms }
import ./invoices { Amount, Entry }
import ./ledger { Item }
import ./pricing { Charge, Money, Percent, TooLarge }
import ./studio { Studio }

pub type Stage = delivered | away | canceled

// An item whose kept translation is broken is still to be delivered.
fn stage_of(item: Item) -> Stage {
  match item.progress {
    :returned(_) if item.fault() is none => :delivered
    :returned(_) | :away => :away
    :canceled => :canceled
  }
}

pub data Words { delivered: Size = 0, away: Size = 0, canceled: Size = 0 }

// One row of an estimate, split by what became of its words.
pub data Row { charge: Charge, words: Words, delivered: Money, away: Money, fee: Money }

pub data Figures {
  estimate: Money = 0,
  delivered: Money = 0,
  away: Money = 0,
  fees: Money = 0,
  top_up: Money = 0,
  cost: Money = 0,
  invoiced: Money = 0,
  due: Money = 0,
}

fn Figures.plus(self, other: Figures) -> Figures {
  Figures {
    estimate: add(@estimate, other.estimate),
    delivered: add(@delivered, other.delivered),
    away: add(@away, other.away),
    fees: add(@fees, other.fees),
    top_up: add(@top_up, other.top_up),
    cost: add(@cost, other.cost),
    invoiced: add(@invoiced, other.invoiced),
    due: add(@due, other.due),
  }
}

fn add(a: Money, b: Money) -> Money { a.checked_add(b) else fail TooLarge {} }

pub data Account { terms: Terms, rows: List<Row>, invoices: Map<Text, Amount>, figures: Figures }

pub type NoAccount = unknown(order: Int) | unpriced(order: Int) | edited(order: Int)

pub NoAccount is Shown {
  fn text(self) -> LogLine {
    match self {
      :unknown(order) => "there's no order {order}"
      :unpriced(order) => "order {order} has no prices, since an earlier release placed it"
      :edited(order) => "ledger.json: order {order} doesn't match its estimate"
    }
  }
}

pub fn of_order(state: Studio, order: Int) -> Account {
  if not state.ledger.items.any(item => item.order == order) { fail NoAccount.unknown(order) }
  terms = terms_of(state, order) else fail NoAccount.unpriced(order)
  work_out(terms, state.ledger.items, state.invoices)
}

fn terms_of(state: Studio, order: Int) -> Terms? {
  state.terms.first_where(terms => terms.order == order)
}

// `totals` are by vendor and currency, and `unpriced` has each earlier release's order's vendor.
pub data Overview {
  accounts: List<Account> = [],
  totals: Map<(Text, Text), Figures> = Map(),
  unpriced: Map<Int, Text> = Map(),
}

pub fn of_all(state: Studio) -> Overview {
  var overview = Overview {}

  // An order's items are added to the ledger together.
  for items in state.ledger.items.chunks_by(item => item.order).sorted_by(run => run[0].order) {
    terms = terms_of(state, items[0].order) else {
      overview.unpriced[items[0].order] = items[0].vendor
      continue
    }

    account = work_out(terms, items, state.invoices)
    edit total = overview.totals.get_or_insert((terms.vendor, terms.currency), Figures {})
    total = total.plus(account.figures)
    overview.accounts.push(account)
  }

  overview
}

// `due` is what the invoice leaves due, or would.
pub data Receipt { entry: Entry, due: Money, currency: Text }
pub data Overbilled { refused: Receipt }

pub fn record(edit state: Studio, entry: Entry) -> Receipt {
  account = of_order(state, entry.order)
  increase = entry.amount - (account.invoices.get(entry.reference) else 0)
  due = add(account.figures.due, -increase)
  receipt = Receipt { entry, due, currency: account.terms.currency }
  if increase > 0 and due < 0 { fail Overbilled { refused: receipt } }
  if increase != 0 {
    state.invoices.push(entry)
    state.has_unconfirmed_invoice = true
  }

  receipt
}

// `items` and `entries` may have other orders' too.
fn work_out(terms: Terms, items: [Item], entries: [Entry]) -> Account {
  var rows = List<Row>()
  for at, words in count_words(terms, items) {
    rows.push(
      split(terms.charges[at], words, terms.cancel_fee) else fail NoAccount.edited(terms.order)
    )
  }

  estimate = pricing.estimate(terms.charges, terms.minimum).total
  delivered = rows.sum(row => row.delivered)
  away = rows.sum(row => row.away)
  fees = rows.sum(row => row.fee)
  charged = delivered + away + fees
  is_all_canceled = rows.all(row => row.words.delivered == 0 and row.words.away == 0)
  cost = if is_all_canceled { charged } else { max(charged, terms.minimum) }

  billed = invoices.for_order(entries, terms.order)
  var invoiced: Money = 0
  for amount in billed.values() { invoiced = add(invoiced, amount) }
  payable = if rows.any(row => row.words.away > 0) { delivered } else { cost }

  top_up = cost - charged
  due = payable - invoiced
  figures = Figures { estimate, delivered, away, fees, top_up, cost, invoiced, due }
  Account { terms, rows, invoices: billed, figures }
}

// Returns the order's words for each row of its estimate.
fn count_words(terms: Terms, items: [Item]) -> List<Words> {
  var counts = List.filled(terms.charges.size, Words {})
  for item in items {
    if item.order != terms.order { continue }
    at = row_of(item, terms.charges) else fail NoAccount.edited(terms.order)
    match stage_of(item) {
      :delivered => counts[at].delivered += item.work.words
      :away => counts[at].away += item.work.words
      :canceled => counts[at].canceled += item.work.words
    }
  }

  counts
}

fn row_of(item: Item, charges: [Charge]) -> Size? {
  charges.find_where(row => row.work.band == item.work.band and row.language == item.job.language)
}

// Returns none unless these are the words that the row charges for. Each share is the difference
// between two rounded prices, so rounding can't take the shares past the row's amount.
fn split(charge: Charge, words: Words, cancel_fee: Percent) -> Row? {
  if words.delivered + words.away + words.canceled != charge.work.words
      or charge.price_of(charge.work.words) != charge.amount {
    return none
  }

  delivered = charge.price_of(words.delivered)
  uncanceled = charge.price_of(words.delivered + words.away)
  fee = (charge.amount - uncanceled).mul_div(cancel_fee, 100, :half_up) else fail TooLarge {}
  Row { charge, words, delivered, away: uncanceled - delivered, fee }
}
