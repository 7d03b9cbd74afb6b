import ./config { Vendor }
import ./fixtures { line_of, place, vendor_with }
import ./ledger { Ledger, Progress }

const without_fee = vendor_with([("de", 1.125)], minimum: 3)
const with_fee = Vendor { ..without_fee, cancel_fee: 25 }
const free = Vendor { ..vendor_with([("de", 0)], minimum: 3), cancel_fee: 25 }

// Has one order, with an item of one word for each progress.
fn studio_with(progress: [Progress], vendor: Vendor = with_fee) -> Studio {
  var placed = Ledger(), ledger = Ledger()
  order = place(edit placed, List.filled_by(progress.size, n => line_of("{n}")), vendor)
  for at, item in placed.items { _ = ledger.add(Item { ..item, progress: progress[at] }) }
  Studio { ledger, terms: [order.terms()] }
}

fn costs(progress: [Progress], vendor: Vendor = with_fee) -> Text {
  Figures { delivered, away, fees, top_up, cost, .. } =
    of_order(studio_with(progress, vendor), 1).figures
  "{delivered} + {away} + {fees} + {top_up} = {cost}"
}

test "the shares of a row add up to its amount, though each would round up by itself" {
  expect costs([:returned("Ja"), :away, :away, :away]) == "1.13 + 3.37 + 0.00 + 0.00 = 4.50"
  expect costs([:returned("Ja"), :away, :away, :canceled], Vendor { ..with_fee, cancel_fee: 100 })
    == "1.13 + 2.25 + 1.12 + 0.00 = 4.50"
}

test "a fee is rounded half up, and there's none unless it's given" {
  canceled = List.filled(4, Progress.canceled)
  expect costs(canceled) == "0.00 + 0.00 + 1.13 + 0.00 = 1.13"
  expect costs(canceled, without_fee) == "0.00 + 0.00 + 0.00 + 0.00 = 0.00"
}

test "the minimum holds while any item isn't canceled, even a free one" {
  expect costs([:away, :canceled, :canceled]) == "0.00 + 1.13 + 0.56 + 1.31 = 3.00"
  expect costs([each(:away, :returned("Ja")), :canceled], free)
    == "0.00 + 0.00 + 0.00 + 3.00 = 3.00"
}

test "only what's delivered is due while any item is away, even a free one" {
  expect of_order(studio_with([:returned("Ja"), :canceled, :away]), 1).figures.due == 1.13
  expect of_order(studio_with([:returned("Ja"), :away], free), 1).figures.due == 0
  expect of_order(studio_with([:returned("Ja"), :canceled], free), 1).figures.due == 3
}

test "an item whose kept translation is broken is away" {
  expect costs([:returned(each("#NAME?", " ", "Ja %s"))]) == "0.00 + 1.13 + 0.00 + 1.87 = 3.00"
}

test "an order that's unknown, or from an earlier release, has no account" {
  state = studio_with([:away])
  expect of_order(state, each(-1, 0, 2)) fails NoAccount.unknown(_)
  expect of_order(Studio { ..state, terms: [] }, 1) fails NoAccount.unpriced(1)
}

test "an order that was edited away from its estimate has no account" {
  var state = studio_with([:away, :away])
  edit row = state.terms[0].charges[0]
  match each(0..4) {
    0 => row.language = "fr"
    1 => row.work.band = :close
    2 => row.work.words = 3
    else => row.amount = 2.24
  }

  expect of_order(state, 1) fails NoAccount.edited(1)
}

fn Studio.bill(edit self, reference: Str, amount: Amount) -> Text {
  receipt = record(edit self, Entry { order: 1, reference, amount }) catch Overbilled(over) {
    return "refused {over.refused.due}"
  }

  "recorded {receipt.due}"
}

test "invoices are accepted up to what's due, and the same one again changes nothing" {
  var state = studio_with([:returned("Ja"), :canceled])
  expect state.bill("A", 2) == "recorded 1.00"
  expect state.bill("B", 1.01) == "refused -0.01"
  expect state.bill("B", 1) == "recorded 0.00"
  expect state.bill("B", 1) == "recorded 0.00"
  expect state.bill("C", 0) == "recorded 0.00"
  expect state.invoices.size == 2
}

test "once a reinstatement has made due negative, an invoice can be lowered but not raised" {
  var state = studio_with([:returned("Ja"), :canceled])
  expect state.bill("A", 3) == "recorded 0.00"
  state.ledger.reinstate(1)
  expect state.bill("A", 3) == "recorded -1.87"
  expect state.bill("A", 2) == "recorded -0.87"
  expect state.bill("A", 2.01) == "refused -0.88"
  expect state.bill("B", Money.units(Int.max_value())) fails TooLarge {}
  expect state.bill("A", 0) == "recorded 1.13"
}
