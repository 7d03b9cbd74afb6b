test "an amount is digits, with at most two decimals" {
  expect ["0", "20", "5.8", "05.89", ".5"].map(text => "{parse(1, "F", text).amount}")
    == ["0.00", "20.00", "5.80", "5.89", "0.50"]
  wrong =
    each("", ".", "-1", "-0", "+1", "1.500", "0.001", "1,50", "1e3", " 1", "1..", "9".repeat(18))
  expect parse(1, "F", wrong) fails :bad_amount
}

test "a reference is kept as it's given, unless it's blank" {
  expect parse(1, " f-1 ", "1").reference == " f-1 "
  expect parse(1, each("", " \t", "\u{a0}", "\u{200b}"), "1") fails :blank_reference
}

test "an invoice keeps its place when it's changed, but not once it has been removed" {
  recorded = [
    (1, "A", "1"),
    (1, "B", "2"),
    (1, "b", "3"),
    (1, "C", "4"),
    (2, "B", "5"),
    (1, "A", "0"),
    (1, "B", "6"),
    (1, "A", "7"),
  ]
  entries = recorded.map(((order, reference, amount)) => parse(order, reference, amount))
  expect for_order(entries, 1).map((reference, amount) => "{reference} {amount}")
    == ["B 6.00", "b 3.00", "C 4.00", "A 7.00"]
}
