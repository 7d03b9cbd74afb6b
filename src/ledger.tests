import ./fixtures { line_of }

fn item_for(line: Line, language: Str = "de") -> Item {
  job = Job { language, wording: line.wording }
  Item {
    job,
    line_id: line.id,
    vendor: "v",
    order: 1,
    work: Work { words: 1, band: :new },
    progress: :away,
  }
}

fn ledger_with(line: Line) -> Ledger {
  var ledger = Ledger()
  _ = ledger.add(item_for(line))
  ledger
}

test "a wording is ordered once for each language, even if it was canceled" {
  var ledger = ledger_with(line_of("Hej"))
  expect ledger.add(item_for(line_of("Hej"), "fr")) == 1
  expect ledger.add(item_for(line_of("Hej", "Vakt"))) == 2
  expect ledger.cancel_unneeded([line_of("Hej", "Vakt")]) == [0, 1]
  expect ledger.add(item_for(line_of("Hej"))) fails AlreadyOrdered { .. }
}

test "a translation finishes only the wording and language that it was made for" {
  line = line_of("Hej")
  var ledger = ledger_with(line)
  expect ledger.translation(line, "de") is none
  expect ledger.accept(1, line.wording, "Hallo") == :away
  expect ledger.translation(line, "de") == "Hallo"
  expect ledger.translation(line, "fr") is none
  expect ledger.translation(line_of("Hej!"), "de") is none
  expect ledger.translation(line_of("Hej", "Vakt"), "de") is none
}

test "a wrong number, wording or placeholder is refused" {
  line = line_of("Hej %s")
  var ledger = ledger_with(line)
  expect ledger.accept(each(Int.min_value(), 0, 2), line.wording, "Hallo %s") fails :unknown_item
  expect ledger.accept(1, Wording("Hej då %s", ""), "Tschüss %s") fails :other_wording
  expect ledger.accept(1, line.wording, "Hallo") fails :faulty(:bad_placeholders(:missing("%s")))
}

test "an item is canceled once, until it's reinstated" {
  var ledger = ledger_with(line_of("Hej"))
  expect ledger.cancel_unneeded([]) == [0]
  expect ledger.cancel_unneeded([]).is_empty()
  ledger.reinstate(0)
  expect ledger.cancel_unneeded([]) == [0]
}

test "an item that already has a translation keeps it, but only a sound one finishes its line" {
  line = line_of("Hej %s")
  var ledger = Ledger()
  expect ledger.add(Item { ..item_for(line), progress: :returned("Hallo") }) == 0
  expect ledger.add(Item { ..item_for(line, "fr"), progress: :returned("Salut %s") }) == 1
  expect ledger.cancel_unneeded([]).is_empty()
  expect ledger.items[0].fault() == :bad_placeholders(:missing("%s"))
  expect ledger.translation(line, "de") is none
  expect ledger.translation(line, "fr") == "Salut %s"
  expect ledger.accept(1, line.wording, "Hallo %s") == :returned("Hallo")
}
