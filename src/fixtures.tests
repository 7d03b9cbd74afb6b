// Helpers that the tests of several modules share. Those that run commands are in main.tests.
import time { Date }
import ./batching { Order }
import ./config { Language, Minimum, Vendor }
import ./ledger { Ledger }
import ./lines { Line, Wording }
import ./pricing { Rate }

pub fn line_of(text: Str, context: Str = "") -> Line {
  Line { id: "a", wording: Wording(text, context) }
}

pub fn vendor_with(rates: [(Language, Rate)], minimum: Minimum = 0) -> Vendor {
  Vendor { name: "v", currency: "SEK", minimum, rates: Map.of_pairs(rates) }
}

// Orders the lines that are new, with a top-up if they're below the vendor's minimum.
pub fn place(edit ordered: Ledger, ready: [Line], vendor: Vendor) -> Order {
  :placed(order) = batching.order_from(edit ordered, ready, vendor, may_top_up: true)
    else panic("there should be work to order")
  order
}

// Day 0 is the first of January.
pub fn day(number: Int) -> Date {
  Date.of(2027, 1, 1)?.plus_days(number) else panic("that's a date")
}

// Returns a table's lines, with single spaces between the columns.
pub fn squeezed(report: Str) -> List<Text> {
  report.lines().map(line => line.words().list().join(" "))
}
