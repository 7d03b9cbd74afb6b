const two_vendors = `{"vendors": [`
  + `{"name": "Språkbyrån", "currency": "SEK", "minimum": 500, "rates": {"de": 1.25, "pt-br": 1}},`
  + `{"name": "kotoba", "currency": "EUR", "minimum": 0, "rates": {"ja": 0.1875},`
  + `"discounts": {"close": 50}, "cancel_fee": 35}]}`

fn complaint(right: Str, wrong: Str) -> Text {
  _ = parse(two_vendors.replace(right, wrong)) catch e { return "{e}" }
  "none"
}

test "vendors are read, and what's left out has a default" {
  config = parse(two_vendors)
  expect config.languages() == ["de", "pt-br", "ja"]
  expect config.vendors[1].discounts == Discounts { similar: 0, close: 50, exact: 0, repeat: 0 }
  expect config.vendors.map(vendor => vendor.cancel_fee) == [0, 35]
  expect config.hold == Hold { changes: 2, days: 7 }
}

test "a language has one vendor and one spelling" {
  expect complaint(`"ja"`, `"de"`) == "two vendors have a rate for de"
  expect complaint("Språkbyrån", "kotoba") == "two vendors are named kotoba"
  expect complaint("pt-br", "pt_BR").contains("must be a lower-case code")
}

test "a wrong or misspelled setting is named" {
  expect complaint("kotoba", "../kotoba").contains("vendors[1].name")
  expect complaint("1.25", "-1.25").contains("vendors[0].rates")
  expect complaint("500", "-500").contains("vendors[0].minimum")
  expect complaint(": 50}", ": 101}").contains("vendors[1].discounts.close")
  expect complaint("35", each("-1", "101", "2.5")).contains("vendors[1].cancel_fee")
  expect complaint("discounts", "discount").contains("discount")
}

test "a name that's too long for a file is refused" {
  expect complaint(each("kotoba", "pt-br"), "a".repeat(300)).contains("too long")
}
