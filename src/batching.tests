import ./fixtures { line_of, place, vendor_with }

const rates: List<(config.Language, pricing.Rate)> = [("de", 1), ("fr", 2)]

fn bands_ordered(edit ordered: Ledger, ready: [Line]) -> List<Text> {
  order = place(edit ordered, ready, vendor_with(rates))
  order.batch.quotes.map(quote => "{quote.job.language} {quote.work.band.name}")
}

test "lines with one wording are ordered once, and the same text elsewhere is a repeat" {
  var ordered = Ledger()
  ready = [line_of("Ja"), line_of("Ja"), line_of("Ja", "Vakt")]
  expect bands_ordered(edit ordered, ready) == ["de new", "de repeat", "fr new", "fr repeat"]
  expect order_from(edit ordered, ready, vendor_with(rates), false) is :no_work
}

test "only a returned translation in the same language earns a discount" {
  var ordered = Ledger()
  first = line_of("Öppna den stora porten")
  _ = bands_ordered(edit ordered, [first])
  _ = ordered.accept(1, first.wording, "Öffne das große Tor")
  ready = [
    line_of("Öppna den stora porten", "Vakt"),
    line_of("Öppna den stora porten", "Kung"),
    line_of("Öppna den stora porten!"),
    line_of("Stäng den stora porten"),
  ]
  expect bands_ordered(edit ordered, ready).join(", ")
    == "de exact, de exact, de close, de similar, fr new, fr repeat, fr new, fr new"
}

test "a batch waits until its languages together reach the minimum" {
  var ordered = Ledger()
  expect order_from(edit ordered, [line_of("Ja")], vendor_with(rates, minimum: 6), false)
    is :too_small(_)
  decision =
    order_from(edit ordered, [line_of("Ja"), line_of("Nej")], vendor_with(rates, minimum: 6), false)
  expect decision is :placed(order) and order.number == 1 and order.batch.estimate.total == 6
}

test "a top-up sends a small batch, but never an empty one" {
  var ordered = Ledger()
  expect order_from(edit ordered, [], vendor_with(rates, minimum: 10), true) is :no_work
  decision = order_from(edit ordered, [line_of("Ja")], vendor_with(rates, minimum: 10), true)
  expect decision is :placed(order) and order.batch.estimate.top_up == 7
}
