import ./config { Vendor }
import ./fixtures { line_of, place, vendor_with }
import ./lines { Wording }
import ./pricing { Discounts }

const euro_vendor = Vendor {
  ..vendor_with([("de", 0.1), ("fr", 0.11)], minimum: 1),
  currency: "EUR",
  discounts: Discounts { similar: 25 },
}

test "an order has a sheet for each language, with the translation to reuse, and an estimate" {
  var ordered = Ledger()
  _ = place(edit ordered, [line_of("Ta det röda svärdet")], euro_vendor)
  _ = ordered.accept(1, Wording("Ta det röda svärdet", ""), "Nimm das rote Schwert")
  files = for_order(place(edit ordered, [line_of("Ta det blå svärdet", "Smed")], euro_vendor))
  expect files.map(file => file.name)
    == ["order-0002-de.csv", "order-0002-fr.csv", "order-0002-estimate.txt"]
  expect files.all(file => file.serial() == :order(2))
  expect files[0].contents.starts_with("\u{feff}")
  expect files[0].contents.lines() == [
    "item,line,context,text,translation,words,band,match,earlier_text,earlier_translation",
    "3,a,Smed,Ta det blå svärdet,,4,similar,75,Ta det röda svärdet,Nimm das rote Schwert",
  ]
  expect files[1].contents.lines()[1] == "4,a,Smed,Ta det blå svärdet,,4,new,,,"
  expect files[2].contents == """
    Estimate for order 2 from v

    language  band     words    rate  discount   EUR
    de        similar      4  0.1000       25%  0.30
    fr        new          4  0.1100        0%  0.44
    top-up                                      0.26
    total                  8                    1.00

    """
}

test "a notice names each item's order, and no dialogue runs as a formula" {
  var ordered = Ledger()
  _ = place(edit ordered, [line_of("- Hej då", "Mor")], euro_vendor)
  file = for_notice(Notice { number: 3, vendor: "v", action: :cancel, positions: [1] }, ordered)
  expect file.name == "notice-0003-cancel.csv" and file.serial() == :notice(3)
  expect file.contents.lines()[1] == `"cancel","2","1","fr","a","Mor","'- Hej då","2","new"`
}
