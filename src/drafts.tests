import ./fixtures { day, line_of }
import ./ledger { Job, Progress }
import ./lines { Wording }
import ./pricing { Work }

// Returns the draft's text for a line, given what was ordered under its id, oldest first.
fn drafted(text: Str, ordered: [(Str, Progress)]) -> Text {
  var state = Studio {}
  for (source, progress) in ordered {
    job = Job { language: "de", wording: Wording(source, "") }
    work = Work { words: 1, band: :new }
    _ = state.ledger.add(Item { job, line_id: "a", vendor: "v", order: 1, work, progress })
  }

  rows = of(state, [line_of(text)], "de", Hold {}, day(0))
  rows[0].text
}

test "a line borrows from its highest item that has come back, unless it's finished" {
  ordered: List<(Str, Progress)> = [
    ("Ett", :away),
    ("Två", :returned("Zwei")),
    ("Tre", :returned("Drei")),
    ("Fyra", :canceled),
    ("Fem", :away),
  ]
  expect drafted(each("Ett", "Tre", "Fyra", "Fem", "Sex"), ordered) == "Drei"
  expect drafted("Två", ordered) == "Zwei"
  expect drafted("", ordered) == ""
}

test "a translation that doesn't fit the current text isn't borrowed" {
  (source, translation, text) = each(
    ("Hej", "Hallo", `Hej {name}`),
    (`Hej {name}`, `Hallo {name}`, "Hej"),
    ("%s har %d liv", "%s hat %d Leben", "%d liv har %s"),
    ("Helt klart", "100 % fertig", "100%% klart"),
  )
  expect drafted(text, [(source, :returned(translation))]) == text
}

test "a broken translation that was kept isn't borrowed, even if it fits the current text" {
  text = each("Styrka %+d", "Styrka: %+d", "Styrka")
  expect drafted(text, [("Styrka %+d", :returned("Stärke"))]) == text
}

test "a lower item stands in for one that's broken or doesn't fit" {
  (source, translation) = each(("Hej %s", "Hallo %s"), ("Hej du", "#NAME?"), ("Hej du", "\u{200b}"))
  expect drafted("Hej!", [("Hej", :returned("Hallo")), (source, :returned(translation))]) == "Hallo"
}
