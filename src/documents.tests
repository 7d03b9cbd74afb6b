import ./config
import ./lines { Wording }

fn place(edit ordered: Ledger, rows: Str) -> List<Document> {
  terms = `"name": "v", "currency": "EUR", "minimum": 1, "discounts": {"similar": 25}`
  vendor =
    config.parse(`{"vendors": [{` + terms + `, "rates": {"de": 0.1, "fr": 0.11}}]}`).vendors[0]
  ready = lines.parse("id,text,context\n{rows}")
  :placed(order) = batching.order_from(edit ordered, ready, vendor, true) else panic("it's new")
  for_order(order)
}

test "an order has a sheet for each language, with the translation to reuse, and an estimate" {
  var ordered = Ledger()
  _ = place(edit ordered, "a,Ta det röda svärdet,")
  _ = ordered.accept(1, Wording("Ta det röda svärdet", ""), "Nimm das rote Schwert")
  files = place(edit ordered, "a,Ta det blå svärdet,Smed")
  expect files.map(file => file.name)
    == ["order-0002-de.csv", "order-0002-fr.csv", "order-0002-estimate.txt"]
  expect files.all(file => file.serial() == :order(2))
  expect files[0].contents.starts_with("\u{feff}")
  expect files[0].contents.lines() == [
    "item,line,context,text,translation,words,band,match,earlier_text,earlier_translation",
    "3,a,Smed,Ta det blå svärdet,,4,similar,75,Ta det röda svärdet,Nimm das rote Schwert",
  ]
  expect files[1].contents.lines()[1] == "4,a,Smed,Ta det blå svärdet,,4,new,,,"
  expect files[2].contents == """
    Estimate for order 2 from v

    language  band     words    rate  discount   EUR
    de        similar      4  0.1000       25%  0.30
    fr        new          4  0.1100        0%  0.44
    top-up                                      0.26
    total                  8                    1.00

    """
}

test "a notice names each item's order, and no dialogue runs as a formula" {
  var ordered = Ledger()
  _ = place(edit ordered, "a,- Hej då,Mor")
  file = for_notice(Notice { number: 3, vendor: "v", action: :cancel, positions: [1] }, ordered)
  expect file.name == "notice-0003-cancel.csv" and file.serial() == :notice(3)
  expect file.contents.lines()[1] == `"cancel","2","1","fr","a","Mor","'- Hej då","2","new"`
}
