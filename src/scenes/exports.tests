// Which lines are finished, and what `export` prints, with or without `--draft`.
import server/scenarios { remove_file, run_command, write_file }
import ../main {
  contents_of, in_studio, old_copy_refusal, output_of, refusal, report_of, rewrite, two_lines,
  with_a_held_line,
}

with scenarios

const seven_lines = """
  id,text,context
  a,Porten är stängd.,
  b,"Välkommen hem, \{name}!",
  c,Vem går där?,
  d,Visst.,Vakt
  e,Visst.,Vakt
  f,Följ mig.,
  g,Tack.,
  """

const returned_out_of_order = """
  item,context,text,translation
  13,,Porten är låst.,Das Tor ist verriegelt.
  1,,Porten är stängd.,Das Tor ist zu.
  2,,"Välkommen hem, \{name}!","Willkommen zu Hause, \{name}!"
  4,Vakt,Visst.,Klar.
  5,,Följ mig.,Folge mir.
  6,,Tack.,Danke.
  9,,Vem går där?,Qui va là ?
  """

const rewritten_lines = """
  id,text,context
  h,"- Stanna, främling!",
  a,Porten är låst i natt.,
  b,"Välkommen tillbaka, \{name}!",
  c,Vem går där?,
  d,Javisst.,Vakt
  e,Absolut.,Vakt
  f,Följ efter mig.,
  g,Tack.,
  i,...,
  """

// Lines a and f have been ordered twice, and their first items came back after being canceled.
// Line e shared d's item. Most of the lines have been rewritten since.
fn with_translated_lines_rewritten(scene: fn()) {
  in_studio(() => {
    write_file(
      "settings.json",
      `{"vendors": [{"name": "v", "currency": "SEK", "minimum": 0, "rates": {"de": 1, "fr": 1}}]}`,
    )
    write_file("lines.csv", seven_lines)
    expect report_of("order") == ["Order 1 to v: 24 words, 24.00 SEK"]
    write_file("lines.csv", seven_lines.replace("stängd", "låst").replace("Följ", "Följ efter"))
    expect report_of("order")
      == ["Notice 1 to v: cancel 4 items", "Order 2 to v: 12 words, 12.00 SEK"]
    write_file("back.csv", returned_out_of_order)
    expect output_of("receive back.csv") == ["back.csv: 5 accepted, 2 outdated"]
    write_file("lines.csv", rewritten_lines)
    scene()
  })
}

test "a line is finished and exported only while it has the wording that was translated" {
  in_studio(() => {
    expect output_of("status de") == ["gate   waiting", "hello  waiting"]
    _ = output_of("order")
    rewrite("staden", "byn")
    expect output_of("status de") == ["gate   waiting", "hello  away in order 1, as item 2"]

    _ = output_of("receive back.csv")
    expect output_of("status")
      == ["language  finished  away  held  waiting", "de               1     0     0        1"]
    expect output_of("export de") == ["id,text", `hello,"Willkommen daheim, {name}!"`]

    write_file("lines.csv", two_lines)
    expect output_of("status de").is_empty()
    expect output_of("export de")[1] == "gate,Nachts darf niemand in die Stadt."
  })
}

test "a line with no words is exported as it is, but only for a known language" {
  in_studio(() => {
    write_file("lines.csv", "{two_lines}\npause,...,")
    expect output_of("export de") == ["id,text", "pause,..."]
    expect run_command("export fi") == refusal("no vendor in settings.json has a rate for fi")
  })
}

test "a line with empty text keeps its row in an export and in a draft" {
  in_studio(() => {
    write_file("lines.csv", "id,text,context\nn,,\no,Ny värja,")
    expect output_of("export de") == ["id,text", "n,"]
    expect output_of("export de --draft") == ["id,text", "n,", "o,Ny värja"]
  })
}

test "a draft has every line, with its own translation, an earlier one or its Swedish text" {
  with_translated_lines_rewritten(() => {
    expect output_of("export de --draft") == [
      "id,text",
      `h,"- Stanna, främling!"`,
      "a,Das Tor ist verriegelt.",
      `b,"Willkommen zu Hause, {name}!"`,
      "c,Vem går där?",
      "d,Klar.",
      "e,Absolut.",
      "f,Folge mir.",
      "g,Danke.",
      "i,...",
    ]
    expect output_of("export de") == ["id,text", "g,Danke.", "i,..."]
    expect output_of("export fr --draft") == [
      "id,text",
      `h,"- Stanna, främling!"`,
      "a,Porten är låst i natt.",
      `b,"Välkommen tillbaka, {name}!"`,
      "c,Qui va là ?",
      "d,Javisst.",
      "e,Absolut.",
      "f,Följ efter mig.",
      "g,Tack.",
      "i,...",
    ]
  })
}

test "a line with a new context borrows, but one that's finished or renamed doesn't" {
  game = """
    id,text,context
    a,Porten är stängd.,
    b2,"Välkommen tillbaka, \{name}!",
    f,...,
    g,Tack.,Kung
    """
  with_translated_lines_rewritten(() => {
    write_file("lines.csv", game)
    expect output_of("export de --draft")
      == ["id,text", "a,Das Tor ist zu.", `b2,"Välkommen tillbaka, {name}!"`, "f,...", "g,Danke."]
  })
}

test "a held line borrows, even from an old copy of the ledger, and nothing is saved" {
  with_a_held_line(() => {
    _ = output_of("receive back.csv")
    backup = contents_of("ledger.json")
    _ = output_of("order --no-hold --top-up")
    issued_before = contents_of("issued.json")
    write_file("ledger.json", backup)
    expect output_of("status de") == ["gate  held"]
    expect output_of("export de --draft")
      == ["id,text", "gate,Nachts darf niemand in die Stadt.", `hello,"Willkommen daheim, {name}!"`]
    expect contents_of("ledger.json") == backup and contents_of("issued.json") == issued_before
    expect run_command("order") == old_copy_refusal("order 3")
  })
}

test "a draft fails where export does" {
  in_studio(() => {
    expect run_command("export pl --draft")
      == refusal("no vendor in settings.json has a rate for pl")

    path = each("settings.json", "ledger.json", "lines.csv")
    if each(true, false) { remove_file(path) } else { write_file(path, "damaged") }
    outcome = run_command("export de --draft")
    expect outcome.exit_code == 2 and outcome == run_command("export de")
  })
}
