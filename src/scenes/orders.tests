// Reading lines.csv, placing orders, waiting for a minimum and canceling.
import server/scenarios { CommandResult, read_file, remove_file, run_command, write_file }
import ../main {
  contents_of, first_sheet, in_studio, output_of, report_of, rewrite, settings, three_vendors,
  two_lines,
}

with scenarios

test "a mistake in lines.csv is reported with its place" {
  in_studio(() => {
    write_file("lines.csv", "{two_lines}\ngate,Stopp!,Vakt")
    expect run_command("status")
      == CommandResult { exit_code: 2, stderr: "batches: lines.csv: row 4 repeats the id gate\n" }
  })
}

test "a lines.csv that was cut short inside a row cancels nothing" {
  in_studio(() => {
    _ = output_of("order")
    before = contents_of("ledger.json")
    write_file("lines.csv", two_lines.cut_text(each("inbrott", "hem,")).0)
    expect run_command("order").exit_code == 2
    expect contents_of("ledger.json") == before
  })
}

test "an order is written once, even if its files are then moved away" {
  in_studio(() => {
    expect output_of("order") == [
      "Order 1 to nordord: 11 words, 16.50 SEK",
      "Wrote outbox/nordord/order-0001-de.csv",
      "Wrote outbox/nordord/order-0001-estimate.txt",
    ]
    remove_file(first_sheet)
    expect output_of("order") == ["No new orders or notices"]
    expect read_file(first_sheet) is none
  })
}

test "a line isn't ordered again when an editor stores its letters or line breaks another way" {
  in_studio(() => {
    write_file("lines.csv", "{two_lines}\nverse,\"Gå hem\nnu\",Jägare")
    _ = output_of("order")
    write_file("lines.csv", "{two_lines}\r\nverse,\"Ga\u{30a} hem\r\nnu\",Ja\u{308}gare")
    expect output_of("order --top-up") == ["No new orders or notices"]

    // The same goes for a vendor's editor.
    row = "3,Ja\u{308}gare,\"Ga\u{30a} hem\r\nnu\",\" Zuru\u{308}ck\r\njetzt \""
    write_file("back.csv", "item,context,text,translation\n{row}")
    expect output_of("receive back.csv") == ["back.csv: 1 accepted"]
    expect run_command("export de").stdout == "id,text\nverse,\" Zurück\njetzt \"\n"
  })
}

test "a dry run changes nothing" {
  in_studio(() => {
    before = contents_of("ledger.json")
    expect output_of("order --dry-run")
      == ["Order 1 to nordord: 11 words, 16.50 SEK", "Dry run: nothing was saved"]
    expect contents_of("ledger.json") == before and read_file(first_sheet) is none
  })
}

test "each vendor waits for its own minimum, and is told to cancel just its own items" {
  in_studio(() => {
    write_file("settings.json", three_vendors)
    expect report_of("order") == [
      "Order 1 to nordord: 11 words, 16.50 SEK",
      "Waiting for kotoba's minimum: 11 words, 280.00 JPY short",
      "Waiting for sana's minimum: 11 words, 2.80 EUR short",
    ]
    expect report_of("order --top-up") == [
      "Order 2 to kotoba: 11 words, 500.00 JPY, of which 280.00 is a top-up",
      "Order 3 to sana: 11 words, 5.00 EUR, of which 2.80 is a top-up",
    ]
    write_file("lines.csv", two_lines.lines()[..2].join("\n"))
    expect report_of("order") == [
      "Notice 1 to nordord: cancel 1 item",
      "Notice 2 to kotoba: cancel 1 item",
      "Notice 3 to sana: cancel 1 item",
    ]
    expect contents_of("outbox/kotoba/notice-0002-cancel.csv").lines()[1..]
      == [`cancel,4,2,ja,hello,Mor,"Välkommen hem, {name}!",2,new`]
  })
}

test "a cancellation goes at once, and a small batch only with a top-up" {
  in_studio(() => {
    _ = output_of("order")
    rewrite("staden", "byn")
    expect output_of("order") == [
      "Notice 1 to nordord: cancel 1 item",
      "Order 2 to nordord: 9 words, 13.50 SEK",
      "Wrote outbox/nordord/notice-0001-cancel.csv",
      "Wrote outbox/nordord/order-0002-de.csv",
      "Wrote outbox/nordord/order-0002-estimate.txt",
    ]
    write_file("lines.csv", contents_of("lines.csv").replace("hem", "hit"))
    expect output_of("order") == [
      "Notice 2 to nordord: cancel 1 item",
      "Waiting for nordord's minimum: 2 words, 7.00 SEK short",
      "Wrote outbox/nordord/notice-0002-cancel.csv",
    ]
    expect output_of("order --top-up")[0]
      == "Order 3 to nordord: 2 words, 10.00 SEK, of which 7.00 is a top-up"
  })
}

test "an outdated translation makes the new wording cheaper" {
  in_studio(() => {
    _ = output_of("order")
    rewrite("staden", "byn")
    expect output_of("receive back.csv") == ["back.csv: 1 outdated, 1 accepted"]
    expect output_of("order")
      == ["No new orders or notices", "Waiting for nordord's minimum: 9 words, 3.25 SEK short"]
  })
}

test "a vendor's or a language's name of any length works, or is refused before it's saved" {
  size = each(100, 200, 201, 240, 241, 255, 256)
  in_studio(() => {
    name = "\"{"a".repeat(size)}\""
    write_file("settings.json", settings.replace(each(`"nordord"`, `"de"`), name))
    outcome = run_command("order")
    write_file("settings.json", settings)
    _ = output_of("order")
    expect outcome.exit_code == 0
      or (size > 200 and outcome.stderr.starts_with("batches: settings.json: "))
  })
}
