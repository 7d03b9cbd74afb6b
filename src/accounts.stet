// What each order costs now, on the terms that it was placed on, and what's due for it.
import ./batching { Terms }
import ./invoices { Amount, Entry, cents_billed, latest_amount }
import ./ledger { Item }
import ./pricing { Charge, Money, Percent, TooLarge }
import ./studio { Studio }

pub type Stage = delivered | away | canceled

// An item whose kept translation is broken is still to be delivered.
fn stage_of(item: Item) -> Stage {
  claim (result is :delivered) == (item.sound_translation() is not none)
  claim (result is :canceled) == (item.progress is :canceled)

  match item.progress {
    :returned(_) if item.fault() is none => :delivered
    :returned(_) | :away => :away
    :canceled => :canceled
  }
}

pub data Words { delivered: Size = 0, away: Size = 0, canceled: Size = 0 }

spec fn Words.at(self, stage: Stage) -> Int {
  match stage {
    :delivered => @delivered
    :away => @away
    :canceled => @canceled
  }
}

// One row of an estimate, split by what became of its words.
pub data Row { charge: Charge, words: Words, delivered: Money, away: Money, fee: Money }

pub data Figures {
  estimate: Money = 0,
  delivered: Money = 0,
  away: Money = 0,
  fees: Money = 0,
  top_up: Money = 0,
  cost: Money = 0,
  invoiced: Money = 0,
  due: Money = 0,
}

fn Figures.plus(self, other: Figures) -> Figures {
  Figures {
    estimate: add(@estimate, other.estimate),
    delivered: add(@delivered, other.delivered),
    away: add(@away, other.away),
    fees: add(@fees, other.fees),
    top_up: add(@top_up, other.top_up),
    cost: add(@cost, other.cost),
    invoiced: add(@invoiced, other.invoiced),
    due: add(@due, other.due),
  }
}

fn add(a: Money, b: Money) -> Money { a.checked_add(b) else fail TooLarge {} }

pub data Account { terms: Terms, rows: List<Row>, invoices: Map<Text, Amount>, figures: Figures }

pub type NoAccount = unknown(order: Int) | unpriced(order: Int) | edited(order: Int)

pub NoAccount is Shown {
  fn text(self) -> LogLine {
    match self {
      :unknown(order) => "there's no order {order}"
      :unpriced(order) => "order {order} has no prices, since an earlier release placed it"
      :edited(order) => "ledger.json: order {order} doesn't match its estimate"
    }
  }
}

pub fn of_order(state: Studio, order: Int) -> Account {
  claim if succeeds {
    result.terms.order == order
      and state.terms.has(result.terms)
      and keeps_to_estimate(result, state.ledger.items)
      and counts_words_once(result.rows, result.terms, state.ledger.items)
      and adds_up(result, state.ledger.items)
      and counts_invoices(result, state.invoices)
  }

  if not state.ledger.items.any(item => item.order == order) { fail NoAccount.unknown(order) }
  terms = terms_of(state, order) else fail NoAccount.unpriced(order)
  work_out(terms, state.ledger.items, state.invoices)
}

fn terms_of(state: Studio, order: Int) -> Terms? {
  state.terms.first_where(terms => terms.order == order)
}

// `totals` are by vendor and currency, and `unpriced` has each earlier release's order's vendor.
pub data Overview {
  accounts: List<Account> = [],
  totals: Map<(Text, Text), Figures> = Map(),
  unpriced: Map<Int, Text> = Map(),
}

pub fn of_all(state: Studio) -> Overview {
  var overview = Overview {}

  // An order's items are added to the ledger together.
  for items in state.ledger.items.chunks_by(item => item.order).sorted_by(run => run[0].order) {
    terms = terms_of(state, items[0].order) else {
      overview.unpriced[items[0].order] = items[0].vendor
      continue
    }

    account = work_out(terms, items, state.invoices)
    edit total = overview.totals.get_or_insert((terms.vendor, terms.currency), Figures {})
    total = total.plus(account.figures)
    overview.accounts.push(account)
  }

  overview
}

// `due` is what the invoice leaves due, or would.
pub data Receipt { entry: Entry, due: Money, currency: Text }
pub data Overbilled { refused: Receipt }

pub fn record(edit state: Studio, entry: Entry) -> Receipt {
  claim if fails { identical(state, old state) }

  // The invoice has this amount, and no other is touched. The same one again changes nothing.
  claim if succeeds {
    if latest_amount(old state.invoices, entry.order, entry.reference) == entry.amount {
      identical(state, old state)
    } else {
      identical(state, Studio { ..old state, invoices: state.invoices })
        and state.invoices == old state.invoices + [entry]
    }
  }

  // No invoice is accepted beyond what's due, and so none takes the total past the estimate.
  claim if succeeds {
    billed = cents_billed(state.invoices, entry.order)
    rise = billed - cents_billed(old state.invoices, entry.order)
    last of_order returned account
      and account.terms.order == entry.order
      and result.due.units == account.figures.due.units - rise
      and (rise <= 0 or (result.due >= 0 and billed <= account.figures.estimate.units))
  }

  // One that's lowered, or is no more than what's due, is never refused.
  claim if fails Overbilled(_) {
    rise = entry.amount - latest_amount(state.invoices, entry.order, entry.reference)
    last of_order returned account
      and account.terms.order == entry.order
      and rise > 0
      and rise > account.figures.due
  }

  account = of_order(state, entry.order)
  increase = entry.amount - (account.invoices.get(entry.reference) else 0)
  due = add(account.figures.due, -increase)
  receipt = Receipt { entry, due, currency: account.terms.currency }
  if increase > 0 and due < 0 { fail Overbilled { refused: receipt } }
  if increase != 0 { state.invoices.push(entry) }
  receipt
}

// `items` and `entries` may have other orders' too.
fn work_out(terms: Terms, items: [Item], entries: [Entry]) -> Account {
  claim if succeeds { result.terms == terms }
  claim if succeeds { keeps_to_estimate(result, items) }
  claim if succeeds { counts_words_once(result.rows, terms, items) }
  claim if succeeds { adds_up(result, items) }
  claim if succeeds { counts_invoices(result, entries) }

  rows = split_rows(terms, items)
  estimate = pricing.estimate(terms.charges, terms.minimum).total
  delivered = rows.sum(row => row.delivered)
  away = rows.sum(row => row.away)
  fees = rows.sum(row => row.fee)
  charged = delivered + away + fees
  is_all_canceled = items.all(item => item.order != terms.order or item.progress is :canceled)
  cost = if is_all_canceled { charged } else { max(charged, terms.minimum) }

  billed = invoices.for_order(entries, terms.order)
  var invoiced: Money = 0
  for amount in billed.values() { invoiced = add(invoiced, amount) }
  is_any_away = items.any(item => item.order == terms.order and stage_of(item) is :away)
  payable = if is_any_away { delivered } else { cost }

  top_up = cost - charged
  due = payable - invoiced
  figures = Figures { estimate, delivered, away, fees, top_up, cost, invoiced, due }
  Account { terms, rows, invoices: billed, figures }
}

// An order never costs more than its estimate, and costs exactly that if nothing in it is canceled.
spec fn keeps_to_estimate(account: Account, items: [Item]) -> Bool {
  Account { terms, figures, .. } = account
  figures.estimate == max(terms.charges.sum(charge => charge.amount), terms.minimum)
    and 0 <= figures.delivered <= figures.cost <= figures.estimate
    and (figures.cost == figures.estimate
      or (every item in items { item.order != terms.order })
      or any item in items { item.order == terms.order and item.progress is :canceled })
}

// Each of the order's words is at its item's stage, and each row has just the estimate's words.
spec fn counts_words_once(rows: [Row], terms: Terms, items: [Item]) -> Bool {
  rows.size == terms.charges.size
    and (every at in 0..rows.size {
      rows[at].charge == terms.charges[at] and every stage: Stage {
        rows[at].words.at(stage) == items.sum(item => words_in_row(item, terms, at, stage))
      }
    })
    and every stage: Stage {
      rows.sum(row => row.words.at(stage)) == items.sum(item => words_of(item, terms.order, stage))
    }
}

spec fn words_of(item: Item, order: Int, stage: Stage) -> Int {
  if item.order == order and stage_of(item) == stage { item.work.words } else { 0 }
}

spec fn words_in_row(item: Item, terms: Terms, at: Int, stage: Stage) -> Int {
  if row_of(item, terms.charges) == at { words_of(item, terms.order, stage) } else { 0 }
}

// The figures follow from the rows, and the rows from their words.
spec fn adds_up(account: Account, items: [Item]) -> Bool {
  Account { terms, rows, figures, .. } = account
  charged = figures.delivered + figures.away + figures.fees
  is_all_canceled = every item in items { item.order != terms.order or item.progress is :canceled }
  is_any_away = any item in items { item.order == terms.order and stage_of(item) is :away }
  (every row in rows { is_split_fairly(row, terms.cancel_fee) })
    and figures.delivered == rows.sum(row => row.delivered)
    and figures.away == rows.sum(row => row.away)
    and figures.fees == rows.sum(row => row.fee)
    and figures.cost == charged + figures.top_up
    and figures.cost == (if is_all_canceled { charged } else { max(charged, terms.minimum) })
    and figures.due + figures.invoiced == if is_any_away { figures.delivered } else { figures.cost }
}

spec fn counts_invoices(account: Account, entries: [Entry]) -> Bool {
  invoices.lists_invoices(account.invoices, entries, account.terms.order)
    and account.figures.invoiced.units == cents_billed(entries, account.terms.order)
}

spec fn is_split_fairly(row: Row, cancel_fee: Percent) -> Bool {
  Row { charge, words, delivered, away, fee } = row
  words.delivered + words.away + words.canceled == charge.work.words
    and delivered.units == cents_for(words.delivered, charge)
    and (delivered + away).units == cents_for(words.delivered + words.away, charge)
    and fee.units == ((charge.amount - delivered - away).units * cancel_fee + 50) / 100
}

spec fn cents_for(words: Int, charge: Charge) -> Int {
  (charge.rate.units * words * (100 - charge.discount) + 5000) / 10_000
}

fn split_rows(terms: Terms, items: [Item]) -> List<Row> {
  claim if succeeds { counts_words_once(result, terms, items) }
  claim if succeeds {
    every row in result { is_split_fairly(row, terms.cancel_fee) }
  }

  claim if succeeds {
    are_within(
      result,
      terms.charges.sum(charge => charge.amount),
      result.sum(row => row.words.canceled),
    )
  }

  counts = count_words(terms, items)
  var rows = List<Row>()
  for at, words in counts {
    invariant rows.size == at
    invariant every done in 0..at {
      rows[done].words == counts[done] and rows[done].charge == terms.charges[done]
    }

    invariant every stage: Stage {
      rows.sum(row => row.words.at(stage)) == counts[..at].sum(done => done.at(stage))
    }

    invariant are_within(
      rows,
      terms.charges[..at].sum(charge => charge.amount),
      rows.sum(row => row.words.canceled),
    )

    row = split(terms.charges[at], words, terms.cancel_fee) else fail NoAccount.edited(terms.order)
    rows.push(row)
  }

  rows
}

// The rows' shares come to no more than their amount, and to all of it if no word is canceled.
spec fn are_within(rows: [Row], amount: Money, canceled: Int) -> Bool {
  delivered = rows.sum(row => row.delivered)
  shares = delivered + rows.sum(row => row.away) + rows.sum(row => row.fee)
  0 <= delivered <= shares <= amount and (canceled > 0 or shares == amount)
}

// Returns the order's words for each row of its estimate.
fn count_words(terms: Terms, items: [Item]) -> List<Words> {
  claim if succeeds { result.size == terms.charges.size }
  claim if succeeds {
    every at in 0..result.size {
      every stage: Stage {
        result[at].at(stage) == items.sum(item => words_in_row(item, terms, at, stage))
      }
    }
  }

  claim if succeeds {
    every stage: Stage {
      result.sum(words => words.at(stage)) == items.sum(item => words_of(item, terms.order, stage))
    }
  }

  var counts = List.filled(terms.charges.size, Words {})
  for item in items {
    if item.order != terms.order { continue }
    at = row_of(item, terms.charges) else fail NoAccount.edited(terms.order)
    match stage_of(item) {
      :delivered => counts[at].delivered += item.work.words
      :away => counts[at].away += item.work.words
      :canceled => counts[at].canceled += item.work.words
    }
  }

  counts
}

fn row_of(item: Item, charges: [Charge]) -> Size? {
  claim if result is some(at) {
    at < charges.size
      and charges[at].language == item.job.language
      and charges[at].work.band == item.work.band
  }

  charges.find_where(row => row.work.band == item.work.band and row.language == item.job.language)
}

// Returns none unless these are the words that the row charges for. Each share is the difference
// between two rounded prices, so rounding can't take the shares past the row's amount.
fn split(charge: Charge, words: Words, cancel_fee: Percent) -> Row? {
  claim if succeeds and result is some(row) {
    row.charge == charge and row.words == words and is_split_fairly(row, cancel_fee)
  }

  claim if succeeds and result is some(row) {
    row.delivered >= 0
      and row.away >= 0
      and row.fee >= 0
      and row.delivered + row.away + row.fee <= charge.amount
      and (words.canceled > 0 or row.delivered + row.away + row.fee == charge.amount)
  }

  if words.delivered + words.away + words.canceled != charge.work.words
      or charge.price_of(charge.work.words) != charge.amount {
    return none
  }

  delivered = charge.price_of(words.delivered)
  uncanceled = charge.price_of(words.delivered + words.away)
  fee = (charge.amount - uncanceled).mul_div(cancel_fee, 100, :half_up) else fail TooLarge {}
  Row { charge, words, delivered, away: uncanceled - delivered, fee }
}
