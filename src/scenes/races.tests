// Two runs at once in one folder.
import server/scenarios
import ../main { with_a_rewrite_pending, with_an_order_delivered }

with scenarios

table Concurrent | arguments: Str {
  order          | "order --top-up"
  receive        | "receive back.csv"
  status         | "status de"
}

test "two commands at once act as if one ran after the other" (
  first: Concurrent,
  second: Concurrent,
) {
  with_a_rewrite_pending(() => scenarios.check_concurrent(first.arguments, second.arguments))
}

test "an order that's placed during a dry run doesn't make the ledger look old" {
  with_a_rewrite_pending(() => scenarios.check_concurrent("order --dry-run", "order"))
}

test "of two invoices at once, neither is lost, and only what's due is accepted" {
  second = each("invoice 1 B 6.50", "invoice 1 B 6.51", "invoice 1 A 5", "receive back.csv")
  with_an_order_delivered(() => scenarios.check_concurrent("invoice 1 A 10", second))
}

test "an account that's read while an invoice is recorded is from before or after it" {
  (first, second) = each(("account", "invoice 1 A 10"), ("invoice 1 A 10", "account"))
  with_an_order_delivered(() => scenarios.check_concurrent(first, second))
}
