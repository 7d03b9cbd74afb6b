test "a sheet from a Swedish spreadsheet is read, whatever else it has" {
  sheet = "\u{feff}Context;ID;Writer;Text\r\nVakt;gate;Åsa;Stanna, du!\r\n;;;\r\n"
  expect parse(sheet) == [Line { id: "gate", wording: Wording("Stanna, du!", "Vakt") }]
}

test "the name of another column, or a blank line, doesn't hide the separator" {
  sheet = each(
    "id;text;context;Anteckning (vem, när, var, hur)\na;Hej;Mor;",
    "id;text;context;\"vem, när, var, hur\"\na;Hej;Mor;",
    "\"Skriven\nav\";id;text;context\nÅsa;a;Hej;Mor",
    "id,text,context,\"a\tb\"\na,Hej,Mor,",
    "\u{feff}\nid;text;context\na;Hej;Mor",
  )
  expect parse(sheet) == [Line { id: "a", wording: Wording("Hej", "Mor") }]
}

test "how a letter or a line break is stored isn't part of the wording" {
  expect Wording("Ga\u{30a}\r\nnu", "o\u{308}") == Wording { text: "Gå\nnu", context: "ö" }
  expect Wording("Gå", "") != Wording("gå", "")
  expect Wording("Gå", "") != Wording("Gå ", "")
}

test "each line needs an id of its own" {
  expect parse("id,text,context\n ,Hej,\n") fails BadId.blank(2)
  expect parse("id,text,context\na,Hej,\na ,Hej då,\n") fails BadId.repeated(3, "a")
}

test "a file that's empty or lacks a column is refused" {
  expect parse("") fails sheets.MissingColumn { name: "id" }
  expect parse("id,text\na,Hej\n") fails sheets.MissingColumn { name: "context" }
}
