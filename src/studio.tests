import ./fixtures { day, vendor_with }

// Runs a round, and returns the documents that it makes, apart from estimates.
fn Studio.send(
  edit self,
  day_number: Int,
  rows: Str,
  policy: Policy = Policy {},
  vendor: Str = "v",
  language: Str = "de",
) -> List<Text> {
  current = lines.parse("id,text,context\n{rows}")
  settings = Config { vendors: [Vendor { ..vendor_with([(language, 1)]), name: vendor }] }
  _ = @run_round(current, settings, policy, day(day_number))
  made = replace(edit @unwritten, [])
  made.map(file => "{file.vendor}/{file.name}").filter(name => name.ends_with(".csv"))
}

test "a line that changes while it's away is canceled, and its new wording is ordered" {
  var studio = Studio {}
  expect studio.send(1, "a,Hej,") == ["v/order-0001-de.csv"]
  expect studio.send(2, "a,Hej,").is_empty()
  expect studio.send(3, each("a,Hej då,", "a,Hej,Vakt"))
    == ["v/notice-0001-cancel.csv", "v/order-0002-de.csv"]
}

test "a new id for the same wording, or a line with no words, sends nothing" {
  var studio = Studio {}
  _ = studio.send(1, "a,Hej,")
  expect studio.send(2, "b,Hej,\nc,...,\nd,,").is_empty()
}

test "a wording that comes back is reinstated once the line has settled" {
  var studio = Studio {}
  _ = studio.send(1, "a,Hej,")
  _ = studio.send(2, "a,Hej då,")
  expect studio.send(3, "a,Hej,") == ["v/notice-0002-cancel.csv"]
  expect studio.send(8, "a,Hej,").is_empty()
  expect studio.send(9, "a,Hej,") == ["v/notice-0003-reinstate.csv"]
}

test "a held line can be sent anyway, and isn't then canceled for being held" {
  var studio = Studio {}
  for text in ["Ett", "Två", "Tre"] { _ = studio.send(1, "a,{text},") }
  expect studio.send(1, "a,Tre,", Policy { holds_back: false }) == ["v/order-0003-de.csv"]
  expect studio.send(1, "a,Tre,").is_empty()
}

test "when a language moves, the first vendor keeps its items" {
  var studio = Studio {}
  _ = studio.send(1, "a,Hej,")
  expect studio.send(2, "a,Hej,", vendor: "w").is_empty()
  expect studio.send(3, "a,Hej då,", vendor: "w")
    == ["v/notice-0001-cancel.csv", "w/order-0002-de.csv"]
}

test "nothing is reinstated for a language that has been dropped" {
  var studio = Studio {}
  _ = studio.send(1, "a,Hej,")
  _ = studio.send(2, "")
  expect studio.send(3, "a,Hej,", language: "fr") == ["v/order-0002-fr.csv"]
}
