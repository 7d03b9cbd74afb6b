// The commands `account` and `invoice`.
import json
import server/scenarios { CommandResult, remove_file, run_command, write_file }
import ../main { contents_of, in_studio, output_of, refusal, report_of, settings, three_vendors }
import ../folder

with scenarios

const two_vendors = `{"vendors": [`
  + `{"name": "v", "currency": "SEK", "minimum": 10, "rates": {"de": 1.125, "fr": 1.5},`
  + `"discounts": {"repeat": 70}, "cancel_fee": 25},`
  + `{"name": "w", "currency": "EUR", "minimum": 3.5, "rates": {"ja": 0.18}}]}`

const one_dearer_vendor = `{"vendors": [`
  + `{"name": "v", "currency": "SEK", "minimum": 10, "rates": {"de": 2, "fr": 2},`
  + `"discounts": {"repeat": 70}, "cancel_fee": 100}]}`

const earlier_ledger = `{"items": [`
  + `{"job": {"language": "de", "wording": {"text": "Nej", "context": ""}}, "line_id": "z",`
  + `"vendor": "v", "order": 1, "work": {"words": 1, "band": "new"},`
  + `"progress": {"returned": "Nein"}}],`
  + `"history": {"by_id": {}}, "notices_sent": 0, "unwritten": []}`

const six_lines = """
  id,text,context
  a,Ingen får gå in i staden efter mörkrets inbrott.,
  b,"Välkommen hem, \{name}!",
  c,Det här svärdet kostar %d guldmynt.,
  d,Visst.,Smed
  e,Visst.,Vakt
  f,Vem går där?,
  """

const some_returned = """
  item,context,text,translation
  2,,Ingen får gå in i staden efter mörkrets inbrott.,Nachts darf niemand in die Stadt.
  3,,"Välkommen hem, \{name}!","Willkommen zu Hause, \{name}!"
  10,,Det här svärdet kostar %d guldmynt.,Cette épée coûte cher.
  8,,Ingen får gå in i staden efter mörkrets inbrott.,Personne n'entre en ville après la nuit.
  14,,Ingen får gå in i staden efter mörkrets inbrott.,日没後は誰も町に入れない。
  17,Smed,Visst.,もちろん。
  18,Vakt,Visst.,はいはい。
  19,,Vem går där?,誰だ？
  """

// Order 1 is from an earlier release. Orders 2 and 3 are partly canceled and partly back, and their
// vendors' settings have changed or gone. Order 4 is away.
fn with_four_orders(scene: fn()) {
  in_studio(() => {
    write_file("ledger.json", earlier_ledger)
    write_file("settings.json", two_vendors)
    write_file("lines.csv", six_lines)
    expect report_of("order")
      == ["Order 2 to v: 42 words, 53.29 SEK", "Order 3 to w: 21 words, 3.78 EUR"]

    write_file("settings.json", one_dearer_vendor)
    kept = six_lines.lines().filter(line => not line.starts_with("b,")).join("\n")
    write_file("lines.csv", kept.replace("Det här svärdet kostar %d guld", "Svärdet kostar %d "))
    expect report_of("order") == [
      "Notice 1 to v: cancel 4 items",
      "Notice 2 to w: cancel 2 items",
      "Order 4 to v: 6 words, 12.00 SEK",
    ]

    write_file("back.csv", some_returned)
    expect run_command("receive back.csv").stdout.lines()[0]
      == "back.csv: 6 accepted, 1 outdated, 1 refused"
    scene()
  })
}

test "an order's terms are saved with it, and outlast a change of settings" {
  in_studio(() => {
    write_file("settings.json", settings.replace(`"rates"`, `"cancel_fee": 25, "rates"`))
    _ = output_of("order")
    write_file("settings.json", three_vendors)
    _ = output_of("order --top-up")
    kept = json.decode<folder.Saved>(contents_of("ledger.json")).terms
    expect kept.map(it => "{it.order} {it.vendor} {it.currency} {it.minimum} {it.cancel_fee}")
      == ["1 nordord SEK 10.00 25", "2 kotoba JPY 500.00 0", "3 sana EUR 5.00 0"]
    expect kept[0].charges.map(row => "{row.language} {row.rate} {row.amount}")
      == ["de 1.5000 16.50"]
  })
}

test "an order's account splits its estimate, on the terms that it was placed on" {
  with_four_orders(() => {
    remove_file("settings.json")
    remove_file("lines.csv")
    expect output_of("account 2") == [
      "language  band    state      words    SEK",
      "de        new     delivered     11  12.38",
      "de        new     away           4   4.50",
      "de        new     canceled       5   1.41",
      "de        repeat  away           1   0.34",
      "fr        new     delivered      9  13.50",
      "fr        new     away           4   6.00",
      "fr        new     canceled       7   2.63",
      "fr        repeat  away           1   0.45",
      "total                           42  41.21",
    ]
    expect output_of("account 3") == [
      "language  band    state      words   EUR",
      "ja        new     delivered     13  2.34",
      "ja        new     canceled       7  0.00",
      "ja        repeat  delivered      1  0.18",
      "top-up                              0.98",
      "total                           21  3.50",
    ]
    expect run_command("account 5") == refusal("there's no order 5")
    expect run_command("account 1")
      == refusal("order 1 has no prices, since an earlier release placed it")
  })
}

test "each vendor and currency has its own total, and an earlier release's order is only named" {
  with_four_orders(() => {
    write_file("settings.json", one_dearer_vendor.replace("SEK", "NOK"))
    write_file("lines.csv", "{contents_of("lines.csv")}\ng,Stanna där du är!,")
    _ = output_of("order")
    expect output_of("account") == [
      "order  vendor  currency  estimate  delivered   away  fees  top-up   cost  invoiced    due",
      "2      v       SEK          53.29      25.88  11.29  4.04    0.00  41.21      0.00  25.88",
      "3      w       EUR           3.78       2.52   0.00  0.00    0.98   3.50      0.00   3.50",
      "4      v       SEK          12.00       0.00  12.00  0.00    0.00  12.00      0.00   0.00",
      "5      v       NOK          16.00       0.00  16.00  0.00    0.00  16.00      0.00   0.00",
      "total  v       SEK          65.29      25.88  23.29  4.04    0.00  53.21      0.00  25.88",
      "total  w       EUR           3.78       2.52   0.00  0.00    0.98   3.50      0.00   3.50",
      "total  v       NOK          16.00       0.00  16.00  0.00    0.00  16.00      0.00   0.00",
      "Order 1 to v has no prices",
    ]
  })
}

test "with no priced orders, the account's table has only its header" {
  header = "order  vendor  currency  estimate  delivered  away  fees  top-up  cost  invoiced  due"
  in_studio(() => {
    expect output_of("account") == [header]
    write_file("ledger.json", earlier_ledger)
    expect output_of("account") == [header, "Order 1 to v has no prices"]
  })
}

test "an invoice is recorded only if that much is due" {
  with_four_orders(() => {
    expect output_of("invoice 2 F-17 20") == ["Recorded invoice F-17 for order 2: due is 5.88 SEK"]
    before = (contents_of("ledger.json"), contents_of("issued.json"))
    expect output_of("invoice 2 F-17 20") == ["Recorded invoice F-17 for order 2: due is 5.88 SEK"]
    expect run_command("invoice 2 F-18 5.89") == CommandResult {
      exit_code: 1,
      stdout: "Refused invoice F-18 for order 2: due would be -0.01 SEK\n",
    }

    expect output_of("account") == [
      "order  vendor  currency  estimate  delivered   away  fees  top-up   cost  invoiced   due",
      "2      v       SEK          53.29      25.88  11.29  4.04    0.00  41.21     20.00  5.88",
      "3      w       EUR           3.78       2.52   0.00  0.00    0.98   3.50      0.00  3.50",
      "4      v       SEK          12.00       0.00  12.00  0.00    0.00  12.00      0.00  0.00",
      "total  v       SEK          65.29      25.88  23.29  4.04    0.00  53.21     20.00  5.88",
      "total  w       EUR           3.78       2.52   0.00  0.00    0.98   3.50      0.00  3.50",
      "Order 1 to v has no prices",
    ]
    expect output_of("account 2")[9..]
      == ["total                           42  41.21", "Invoice F-17: 20.00 SEK"]
    expect (contents_of("ledger.json"), contents_of("issued.json")) == before

    expect output_of("invoice 3 F-17 3.5") == ["Recorded invoice F-17 for order 3: due is 0.00 EUR"]
  })
}

test "an unknown order, or a bad reference or amount, records nothing" {
  with_four_orders(() => {
    before = contents_of("ledger.json")
    for operands in ["5 F 1", "1 F 0", "x F 1", "2 '' 1", "2 ' ' 1", "2 F -1", "2 F 1.001", "2 F"] {
      outcome = run_command("invoice {operands}")
      expect (outcome.exit_code, outcome.stdout) == (2, "")
    }

    expect contents_of("ledger.json") == before
  })
}

test "a reference may start with a dash, and can't add a line to a report" {
  with_four_orders(() => {
    expect output_of("invoice 3 '-A\nB' 1")
      == ["Recorded invoice -A\u{fffd}B for order 3: due is 2.50 EUR"]
    expect output_of("account 3")[6..] == ["Invoice -A\u{fffd}B: 1.00 EUR"]
  })
}
