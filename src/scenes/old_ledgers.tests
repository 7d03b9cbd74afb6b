// A ledger.json that isn't the one that this release last saved.
import csv
import server/scenarios { read_file, remove_file, run_command, write_file }
import ../main {
  collect_post, contents_of, first_sheet, german, in_studio, keep_unchecked, lost_invoice_refusal,
  old_copy_refusal, order_texts, output_of, receive_rows, refusal, report_of, rewrite, settings,
  two_lines, with_a_rewrite_pending, with_an_order_delivered,
}
import ../studio { Policy }

with scenarios

// --- Old copies ---

test "an old copy of the ledger orders nothing, even once the sent files have been moved away" {
  in_studio(() => {
    backup = contents_of("ledger.json")
    _ = collect_post(Policy {})
    write_file("ledger.json", backup)
    write_file("settings.json", settings.replace("nordord", each("nordord", "sana")))
    for command in ["order", "order --dry-run", "order"] {
      expect run_command(command) == old_copy_refusal("order 1")
    }

    expect contents_of("ledger.json") == backup and read_file(first_sheet) is none
  })
}

test "a ledger that lacks only a notice is an old copy too, and receives nothing" {
  in_studio(() => {
    _ = output_of("order")
    backup = contents_of("ledger.json")
    write_file("lines.csv", two_lines.lines()[..2].join("\n"))
    _ = collect_post(Policy {})
    write_file("ledger.json", backup)
    expect run_command("receive back.csv") == old_copy_refusal("notice 1")
    expect contents_of("ledger.json") == backup
    expect output_of("status de") == ["gate  away in order 1, as item 1"]
    expect run_command("order") == old_copy_refusal("notice 1")
  })
}

test "a ledger that lacks an order has no account, and takes no invoice" {
  with_an_order_delivered(() => {
    backup = contents_of("ledger.json")
    rewrite("staden", "byn")
    _ = output_of("order --top-up")
    write_file("ledger.json", backup)
    expect run_command(each("account", "account 1", "invoice 1 A 1")) == old_copy_refusal("order 2")
  })
}

test "a ledger that lacks an invoice, or a change to one, is an old copy" {
  (reference, amount) = each(("B", "6.50"), ("A", "9.00"), ("A", "0.00"))
  with_an_order_delivered(() => {
    _ = output_of("invoice 1 A 10")
    backup = contents_of("ledger.json")
    _ = output_of("invoice 1 {reference} {amount}")
    write_file("ledger.json", backup)
    for command in [
      "invoice 1 C 1", "account", "account 1", "receive back.csv", "order --dry-run", "order",
    ] {
      expect run_command(command) == lost_invoice_refusal("{reference} of {amount}")
    }

    expect contents_of("ledger.json") == backup
    remove_file("issued.json")
    expect output_of("account 1")[3..] == ["Invoice A: 10.00 SEK"]
    expect read_file("issued.json") is none
  })
}

test "a ledger with as many invoices, but other ones, is an old copy" {
  with_an_order_delivered(() => {
    (before, issued_before) = (contents_of("ledger.json"), contents_of("issued.json"))
    _ = output_of("invoice 1 A 10")
    other = contents_of("ledger.json")
    write_file("ledger.json", before)
    write_file("issued.json", issued_before)
    _ = output_of("invoice 1 B 10")
    write_file("ledger.json", other)
    expect run_command("account") == lost_invoice_refusal("B of 10.00")
  })
}

test "no file in the outbox is written over, whichever of a run's files has its name" {
  name = each("notice-0001-cancel.csv", "order-0002-de.csv", "order-0002-estimate.txt")
  path = "{each("outbox", "ledger.pending")}/nordord/{name}"
  with_a_rewrite_pending(() => {
    before = contents_of("ledger.json")
    write_file(path, "sent earlier")
    expect run_command("order")
      == refusal("\"{path}\" isn't in the ledger. Is ledger.json an old copy?")
    expect contents_of(path) == "sent earlier" and contents_of("ledger.json") == before
  })
}

type Word = ja | nej | kanske

// The game has a line for each word. `restored` picks the ledger that an earlier turn began with.
data Turn { game: Set<Word>, restored: u8?, receives_first: Bool }
type Turns = List<Turn> where 3 <= it.size <= 6

test "whichever ledger is put back, nothing is sent twice, and only one that's behind is refused" (
  turns: Turns,
) {
  in_studio(() => {
    write_file("empty.csv", german.lines()[0])

    // Each ledger is kept with the number of files that had been sent by then.
    var backups = List<(Text, Int)>(), known = 0, names = Set<Text>(), ordered = Set<Text>()
    for turn in turns {
      backups.push((contents_of("ledger.json"), known))
      if turn.restored is some(choice) {
        backup = backups[Int(choice) % backups.size]
        write_file("ledger.json", backup.0)
        known = backup.1
      }

      rows = turn.game.map(word => "{word.name},{word.name},\n")
      write_file("lines.csv", "id,text,context\n" + rows.join(""))
      if known < names.size {
        before = contents_of("ledger.json")
        outcome = run_command("order --top-up")
        expect outcome.exit_code == 2 and outcome.stderr.ends_with("Is ledger.json an old copy?\n")
        expect run_command("receive empty.csv") == outcome
        expect run_command("order --dry-run") == outcome and contents_of("ledger.json") == before
        continue
      }

      if turn.receives_first {
        expect output_of("receive empty.csv") == ["empty.csv: no rows"]
      }

      for file in collect_post(Policy { may_top_up: true }) {
        expect names.add(file.name)
        if not file.name.ends_with("-de.csv") { continue }
        for row in csv.rows(file.contents, ',')[1..] { expect ordered.add(row[3]) }
      }

      known = names.size
    }
  })
}

// --- Lost and damaged ledgers ---

test "a ledger that's lost, damaged or out of date doesn't lead to a second order" {
  in_studio(() => {
    empty = contents_of("ledger.json")
    _ = output_of("order")
    expect run_command("init") == refusal(`"ledger.json": it already exists`)

    write_file("ledger.json", contents_of("ledger.json").first_bytes(100))
    expect run_command("order").stderr.starts_with("batches: ledger.json: ")
    remove_file("ledger.json")
    expect run_command("order")
      == refusal("there's no ledger.json here. Restore it, or run `batches init` for a new game")
    write_file("ledger.json", empty)
    expect run_command("order") == old_copy_refusal("order 1")
    remove_file("issued.json")
    expect run_command("order")
      == refusal("\"{first_sheet}\" isn't in the ledger. Is ledger.json an old copy?")
    expect contents_of("ledger.json") == empty
  })
}

test "once the ledger is lost, only removing issued.json lets the text be ordered again" {
  in_studio(() => {
    _ = collect_post(Policy {})
    remove_file("ledger.json")
    _ = output_of("init")
    expect run_command("order") == old_copy_refusal("order 1")
    write_file("issued.json", each("", `{}`))
    expect run_command("order").stderr.starts_with("batches: issued.json: ")
    remove_file("issued.json")
    expect report_of("order") == ["Order 1 to nordord: 11 words, 16.50 SEK"]
  })
}

test "a ledger that was edited to break a rule stops every command, and is left as it is" {
  command = each("export de", "status", "order", "receive back.csv")
  in_studio(() => {
    _ = output_of("order")
    _ = output_of("receive back.csv")
    sound = contents_of("ledger.json")

    gate = `"Ingen får gå in i staden efter mörkrets inbrott.","context":"Vakt"`
    doubled = sound.replace(`"Välkommen hem, {name}!","context":"Mor"`, gate)
    write_file("ledger.json", doubled)
    expect run_command(command) == refusal(
      `ledger.json: "Ingen får gå in i staden efter mörkrets inbrott." is ordered twice for de`
    )
    expect contents_of("ledger.json") == doubled
  })
}

// --- Ledgers from earlier releases ---

test "a folder from an earlier release is protected by its next order, even an empty one" {
  in_studio(() => {
    backup = contents_of("ledger.json")
    _ = collect_post(Policy {})
    remove_file("issued.json")
    _ = output_of("order --dry-run")
    expect read_file("issued.json") is none
    expect output_of("order") == ["No new orders or notices"]
    write_file("ledger.json", backup)
    expect run_command("order") == old_copy_refusal("order 1")
  })
}

test "a broken translation that was kept stops nothing, and isn't used until it's corrected" {
  game = """
    id,text,context
    a,Styrka %+d,
    b,Ingen får gå in i staden efter mörkrets inbrott.,
    c,Ja,
    d,Nej,
    """
  in_studio(() => {
    write_file("lines.csv", game)
    _ = output_of("order")
    keep_unchecked([(0, "Stärke"), (1, "#NAMN?"), (2, "\u{200b}"), (3, "Nein")])
    expect output_of("status")[1] == "de               1     3     0        0"
    expect output_of("status de") == [
      "a  away in order 1, as item 1: the translation is missing %+d",
      "b  away in order 1, as item 2: the translation is a spreadsheet error",
      "c  away in order 1, as item 3: the translation is blank",
    ]

    // The old wording isn't canceled, and earns the new one no discount.
    write_file("lines.csv", game.replace("staden", "byn"))
    expect report_of("order") == ["Order 2 to nordord: 9 words, 13.50 SEK"]
    expect output_of("export de") == ["id,text", "d,Nein"]
    expect contents_of("ledger.json").contains(`"Stärke"`)

    write_file("back.csv", "item,context,text,translation\n1,,Styrka %+d,Stärke")
    expect run_command("receive back.csv").stdout.starts_with("back.csv: 1 refused\n")
    write_file("back.csv", "item,context,text,translation\n1,,Styrka %+d,Stärke %+d")
    expect output_of("receive back.csv") == ["back.csv: 1 corrected"]
    expect output_of("export de") == ["id,text", "a,Stärke %+d", "d,Nein"]
  })
}

// Its release checked less, dropped an apostrophe, and counted "99%...snart" as two words.
const lenient_ledger = `{"items": [`
  + `{"job": {"language": "de", "wording":`
  + `{"text": "Tryck <sprite=%d> för att prata med %s.", "context": ""}},`
  + `"line_id": "1", "vendor": "v", "order": 1, "work": {"words": 5, "band": "new"},`
  + `"progress": {"returned": "To talk to %s, press <sprite=%d>."}},`
  + `{"job": {"language": "de", "wording": {"text": "Laddar 99%...snart klart!", "context": ""}},`
  + `"line_id": "2", "vendor": "v", "order": 1, "work": {"words": 4, "band": "new"},`
  + `"progress": "away"},`
  + `{"job": {"language": "de", "wording":`
  + `{"text": "<överskrift>Kapitel ett</överskrift>", "context": ""}},`
  + `"line_id": "3", "vendor": "v", "order": 1, "work": {"words": 2, "band": "new"},`
  + `"progress": {"returned": "Chapter one"}},`
  + `{"job": {"language": "de", "wording": {"text": "80-talsmusik", "context": ""}},`
  + `"line_id": "4", "vendor": "v", "order": 1, "work": {"words": 1, "band": "new"},`
  + `"progress": {"returned": "80s music"}}],`
  + `"history": {"by_id": {}}, "notices_sent": 0, "unwritten": [],`
  + `"terms": [{"order": 1, "vendor": "v", "currency": "SEK", "minimum": 0, "cancel_fee": 0,`
  + `"charges": [{"language": "de", "work": {"words": 12, "band": "new"},`
  + `"rate": 1, "discount": 0, "amount": 12}]}]}`

test "an earlier release's translations are judged anew, but its order keeps its words and prices" {
  texts: List<Text> = [
    "Tryck <sprite=%d> för att prata med %s.",
    "Laddar 99%...snart klart!",
    "<överskrift>Kapitel ett</överskrift>",
    "80-talsmusik",
  ]
  in_studio(() => {
    write_file("ledger.json", lenient_ledger)
    expect order_texts(texts) == ["No new orders or notices"]
    expect output_of("export de") == ["id,text", "4,80s music"]
    expect receive_rows([(2, texts[1], "Loading 99%... almost done!"), (4, texts[3], "'80s music")])
      == ["back.csv: 1 accepted, 1 corrected"]
    expect output_of("status de") == [
      "1  away in order 1, as item 1: the translation has unnumbered placeholders in another order",
      "3  away in order 1, as item 3: the translation is missing <överskrift>",
    ]
    expect output_of("export de --draft")[1..]
      == ["1,{texts[0]}", "2,Loading 99%... almost done!", "3,{texts[2]}", "4,'80s music"]
    expect output_of("account 1") == [
      "language  band  state      words    SEK",
      "de        new   delivered      5   5.00",
      "de        new   away           7   7.00",
      "total                         12  12.00",
    ]
  })
}
