// These tests run the real main on a simulated machine.
import csv
import file_details
import json
import server/scenarios { CommandResult, read_file, remove_file, run_command, write_file }
import ./documents { Document }
import ./fixtures { squeezed }
import ./model { Model, Step }

with scenarios

// --- The sample game ---

pub const two_lines = """
  id,text,context
  gate,Ingen får gå in i staden efter mörkrets inbrott.,Vakt
  hello,"Välkommen hem, \{name}!",Mor
  """

pub const settings = `{"vendors": [{"name": "nordord", "currency": "SEK", "minimum": 10,`
  + `"rates": {"de": 1.5}, "discounts": {"close": 50}}]}`

// Each vendor has its own currency. Only the second one's batch reaches its minimum.
pub const three_vendors = `{"vendors": [`
  + `{"name": "kotoba", "currency": "JPY", "minimum": 500, "rates": {"ja": 20}},`
  + `{"name": "nordord", "currency": "SEK", "minimum": 10, "rates": {"de": 1.5}},`
  + `{"name": "sana", "currency": "EUR", "minimum": 5, "rates": {"fi": 0.2}}]}`

pub const german = """
  item,context,text,translation
  1,Vakt,Ingen får gå in i staden efter mörkrets inbrott.,Nachts darf niemand in die Stadt.
  2,Mor,"Välkommen hem, \{name}!","Willkommen daheim, \{name}!"
  """

pub const first_sheet = "outbox/nordord/order-0001-de.csv"

// --- Its files ---

pub fn contents_of(path: Str) -> Text { read_file(path) else panic("the file should exist") }

pub fn rewrite(before: Str, after: Str) {
  write_file("lines.csv", two_lines.replace(before, after))
}

// Puts translations in ledger.json by position, as a release that checked less would have.
pub fn keep_unchecked(translations: [(Int, Text)]) {
  var file = json.decode<folder.Saved>(contents_of("ledger.json"))
  for (at, translation) in translations { file.items[at].progress = :returned(translation) }
  write_file("ledger.json", json.encode(file))
}

// --- Running commands ---

// Runs a command that has to succeed, and returns what it prints.
pub fn stdout_of(arguments: Str) -> Text {
  outcome = run_command(arguments)
  expect (outcome.exit_code, outcome.stderr) == (0, "")
  outcome.stdout
}

pub fn output_of(arguments: Str) -> List<Text> {
  stdout_of(arguments).lines().map(line => copy line)
}

pub fn report_of(arguments: Str) -> List<Text> {
  output_of(arguments).filter(line => not line.starts_with("Wrote "))
}

// Orders these texts, under the ids 1, 2 and so on, and returns the report.
pub fn order_texts(texts: [Text]) -> List<Text> {
  var game = "id,text,context\n"
  for at, text in texts { game += "{at + 1},\"{text}\",\n" }
  write_file("lines.csv", game)
  report_of("order")
}

// Receives rows of an item, its text and a translation, and returns the report.
pub fn receive_rows(rows: [(Int, Text, Text)]) -> List<Text> {
  var sheet = "item,text,translation,context\n"
  for (item, text, translation) in rows { sheet += "{item},\"{text}\",\"{translation}\",\n" }
  write_file("back.csv", sheet)
  outcome = run_command("receive back.csv")
  expect outcome.exit_code == if outcome.stdout.contains("refused") { 1 } else { 0 }
  outcome.stdout.lines().map(line => copy line)
}

// Runs `order`, after a dry run that has to say the same, and takes its files out of the outbox.
pub fn collect_post(policy: Policy) -> List<Document> {
  var command = "order"
  if policy.may_top_up { command += " --top-up" }
  if not policy.holds_back { command += " --no-hold" }
  before = contents_of("ledger.json")
  promised = output_of("{command} --dry-run")
  expect contents_of("ledger.json") == before

  report = output_of(command)
  expect report.filter(line => not line.starts_with("Wrote ")) == promised[..promised.size - 1]

  var post = List<Document>()
  for line in report {
    path = line.strip_prefix("Wrote ") else continue
    [_, vendor, name] = path.split('/').list() else panic("it should be in a vendor's folder")
    post.push(Document { vendor, name, contents: contents_of(path) })
    remove_file(path)
  }

  post
}

pub fn refusal(message: Str) -> CommandResult {
  CommandResult { exit_code: 2, stderr: "batches: {message}\n" }
}

pub fn old_copy_refusal(unknown: Str) -> CommandResult {
  refusal("{unknown} was issued here, but isn't in the ledger. Is ledger.json an old copy?")
}

// --- Where a scene can start ---

pub fn in_studio(scene: fn()) {
  files: List<(Str, [u8])> = [
    ("lines.csv", two_lines),
    ("settings.json", settings),
    ("back.csv", german),
  ]
  scenarios.run(main, autostart: false, files: files, () => {
    expect run_command("init") == CommandResult {}
    scene()
  })
}

// Leaves one order away, and a rewrite that calls for a cancellation and another order.
pub fn with_a_rewrite_pending(scene: fn()) {
  in_studio(() => {
    _ = output_of("order")
    rewrite("staden", "byn")
    scene()
  })
}

// Leaves the line `gate` on its third wording, which is held back.
pub fn with_a_held_line(scene: fn()) {
  in_studio(() => {
    for place in ["staden", "byn", "borgen"] {
      rewrite("staden", place)
      _ = output_of("order")
    }

    scene()
  })
}

// Leaves one order delivered, with 16.50 SEK due.
pub fn with_an_order_delivered(scene: fn()) {
  in_studio(() => {
    _ = output_of("order")
    _ = output_of("receive back.csv")
    scene()
  })
}

test "a ledger that's lost, damaged or out of date doesn't lead to a second order" {
  in_studio(() => {
    empty = contents_of("ledger.json")
    _ = output_of("order")
    expect run_command("init") == refusal(`"ledger.json": it already exists`)

    write_file("ledger.json", contents_of("ledger.json").first_bytes(100))
    expect run_command("order").stderr.starts_with("batches: ledger.json: ")
    remove_file("ledger.json")
    expect run_command("order")
      == refusal("there's no ledger.json here. Restore it, or run `batches init` for a new game")
    write_file("ledger.json", empty)
    expect run_command("order") == old_copy_refusal("order 1")
    remove_file("issued.json")
    expect run_command("order")
      == refusal("\"{first_sheet}\" isn't in the ledger. Is ledger.json an old copy?")
    expect contents_of("ledger.json") == empty
  })
}

test "an old copy of the ledger orders nothing, even once the sent files have been moved away" {
  in_studio(() => {
    backup = contents_of("ledger.json")
    _ = collect_post(Policy {})
    write_file("ledger.json", backup)
    write_file("settings.json", settings.replace("nordord", each("nordord", "sana")))
    for command in ["order", "order --dry-run", "order"] {
      expect run_command(command) == old_copy_refusal("order 1")
    }

    expect contents_of("ledger.json") == backup and read_file(first_sheet) is none
  })
}

test "a ledger that lacks only a notice is an old copy too, and receives nothing" {
  in_studio(() => {
    _ = output_of("order")
    backup = contents_of("ledger.json")
    write_file("lines.csv", two_lines.lines()[..2].join("\n"))
    _ = collect_post(Policy {})
    write_file("ledger.json", backup)
    expect run_command("receive back.csv") == old_copy_refusal("notice 1")
    expect contents_of("ledger.json") == backup
    expect output_of("status de") == ["gate  away in order 1, as item 1"]
    expect run_command("order") == old_copy_refusal("notice 1")
  })
}

test "a folder from an earlier release is protected by its next order, even an empty one" {
  in_studio(() => {
    backup = contents_of("ledger.json")
    _ = collect_post(Policy {})
    remove_file("issued.json")
    _ = output_of("order --dry-run")
    expect read_file("issued.json") is none
    expect output_of("order") == ["No new orders or notices"]
    write_file("ledger.json", backup)
    expect run_command("order") == old_copy_refusal("order 1")
  })
}

test "once the ledger is lost, only removing issued.json lets the text be ordered again" {
  in_studio(() => {
    _ = collect_post(Policy {})
    remove_file("ledger.json")
    _ = output_of("init")
    expect run_command("order") == old_copy_refusal("order 1")
    write_file("issued.json", each("", `{}`))
    expect run_command("order").stderr.starts_with("batches: issued.json: ")
    remove_file("issued.json")
    expect report_of("order") == ["Order 1 to nordord: 11 words, 16.50 SEK"]
  })
}

test "no file in the outbox is written over, whichever of a run's files has its name" {
  name = each("notice-0001-cancel.csv", "order-0002-de.csv", "order-0002-estimate.txt")
  path = "{each("outbox", "ledger.pending")}/nordord/{name}"
  with_a_rewrite_pending(() => {
    before = contents_of("ledger.json")
    write_file(path, "sent earlier")
    expect run_command("order")
      == refusal("\"{path}\" isn't in the ledger. Is ledger.json an old copy?")
    expect contents_of(path) == "sent earlier" and contents_of("ledger.json") == before
  })
}

test "a ledger that was edited to break a rule stops every command, and is left as it is" {
  command = each("export de", "status", "order", "receive back.csv")
  in_studio(() => {
    _ = output_of("order")
    _ = output_of("receive back.csv")
    sound = contents_of("ledger.json")

    gate = `"Ingen får gå in i staden efter mörkrets inbrott.","context":"Vakt"`
    doubled = sound.replace(`"Välkommen hem, {name}!","context":"Mor"`, gate)
    write_file("ledger.json", doubled)
    expect run_command(command) == refusal(
      `ledger.json: "Ingen får gå in i staden efter mörkrets inbrott." is ordered twice for de`
    )
    expect contents_of("ledger.json") == doubled
  })
}

test "a broken translation that was kept stops nothing, and isn't used until it's corrected" {
  game = """
    id,text,context
    a,Styrka %+d,
    b,Ingen får gå in i staden efter mörkrets inbrott.,
    c,Ja,
    d,Nej,
    """
  in_studio(() => {
    write_file("lines.csv", game)
    _ = output_of("order")
    keep_unchecked([(0, "Stärke"), (1, "#NAMN?"), (2, "\u{200b}"), (3, "Nein")])
    expect output_of("status")[1] == "de               1     3     0        0"
    expect output_of("status de") == [
      "a  away in order 1, as item 1: the translation is missing %+d",
      "b  away in order 1, as item 2: the translation is a spreadsheet error",
      "c  away in order 1, as item 3: the translation is blank",
    ]

    // The old wording isn't canceled, and earns the new one no discount.
    write_file("lines.csv", game.replace("staden", "byn"))
    expect report_of("order") == ["Order 2 to nordord: 9 words, 13.50 SEK"]
    expect output_of("export de") == ["id,text", "d,Nein"]
    expect contents_of("ledger.json").contains(`"Stärke"`)

    write_file("back.csv", "item,context,text,translation\n1,,Styrka %+d,Stärke")
    expect run_command("receive back.csv").stdout.starts_with("back.csv: 1 refused\n")
    write_file("back.csv", "item,context,text,translation\n1,,Styrka %+d,Stärke %+d")
    expect output_of("receive back.csv") == ["back.csv: 1 corrected"]
    expect output_of("export de") == ["id,text", "a,Stärke %+d", "d,Nein"]
  })
}

// Its release checked less, dropped an apostrophe, and counted "99%...snart" as two words.
const lenient_ledger = `{"items": [`
  + `{"job": {"language": "de", "wording":`
  + `{"text": "Tryck <sprite=%d> för att prata med %s.", "context": ""}},`
  + `"line_id": "1", "vendor": "v", "order": 1, "work": {"words": 5, "band": "new"},`
  + `"progress": {"returned": "To talk to %s, press <sprite=%d>."}},`
  + `{"job": {"language": "de", "wording": {"text": "Laddar 99%...snart klart!", "context": ""}},`
  + `"line_id": "2", "vendor": "v", "order": 1, "work": {"words": 4, "band": "new"},`
  + `"progress": "away"},`
  + `{"job": {"language": "de", "wording":`
  + `{"text": "<överskrift>Kapitel ett</överskrift>", "context": ""}},`
  + `"line_id": "3", "vendor": "v", "order": 1, "work": {"words": 2, "band": "new"},`
  + `"progress": {"returned": "Chapter one"}},`
  + `{"job": {"language": "de", "wording": {"text": "80-talsmusik", "context": ""}},`
  + `"line_id": "4", "vendor": "v", "order": 1, "work": {"words": 1, "band": "new"},`
  + `"progress": {"returned": "80s music"}}],`
  + `"history": {"by_id": {}}, "notices_sent": 0, "unwritten": [],`
  + `"terms": [{"order": 1, "vendor": "v", "currency": "SEK", "minimum": 0, "cancel_fee": 0,`
  + `"charges": [{"language": "de", "work": {"words": 12, "band": "new"},`
  + `"rate": 1, "discount": 0, "amount": 12}]}]}`

test "an earlier release's translations are judged anew, but its order keeps its words and prices" {
  texts: List<Text> = [
    "Tryck <sprite=%d> för att prata med %s.",
    "Laddar 99%...snart klart!",
    "<överskrift>Kapitel ett</överskrift>",
    "80-talsmusik",
  ]
  in_studio(() => {
    write_file("ledger.json", lenient_ledger)
    expect order_texts(texts) == ["No new orders or notices"]
    expect output_of("export de") == ["id,text", "4,80s music"]
    expect receive_rows([(2, texts[1], "Loading 99%... almost done!"), (4, texts[3], "'80s music")])
      == ["back.csv: 1 accepted, 1 corrected"]
    expect output_of("status de") == [
      "1  away in order 1, as item 1: the translation has unnumbered placeholders in another order",
      "3  away in order 1, as item 3: the translation is missing <överskrift>",
    ]
    expect output_of("export de --draft")[1..]
      == ["1,{texts[0]}", "2,Loading 99%... almost done!", "3,{texts[2]}", "4,'80s music"]
    expect output_of("account 1") == [
      "language  band  state      words    SEK",
      "de        new   delivered      5   5.00",
      "de        new   away           7   7.00",
      "total                         12  12.00",
    ]
  })
}

fn lost_invoice_refusal(invoice: Str) -> CommandResult {
  refusal(
    "invoice {invoice} for order 1 was recorded here, but isn't in the ledger. "
      + "Is ledger.json an old copy?"
  )
}

test "a ledger that lacks an invoice, or a change to one, is an old copy" {
  (reference, amount) = each(("B", "6.50"), ("A", "9.00"), ("A", "0.00"))
  with_an_order_delivered(() => {
    _ = output_of("invoice 1 A 10")
    backup = contents_of("ledger.json")
    _ = output_of("invoice 1 {reference} {amount}")
    write_file("ledger.json", backup)
    for command in [
      "invoice 1 C 1", "account", "account 1", "receive back.csv", "order --dry-run", "order",
    ] {
      expect run_command(command) == lost_invoice_refusal("{reference} of {amount}")
    }

    expect contents_of("ledger.json") == backup
    remove_file("issued.json")
    expect output_of("account 1")[3..] == ["Invoice A: 10.00 SEK"]
    expect read_file("issued.json") is none
  })
}

test "a ledger that lacks an order has no account, and takes no invoice" {
  with_an_order_delivered(() => {
    backup = contents_of("ledger.json")
    rewrite("staden", "byn")
    _ = output_of("order --top-up")
    write_file("ledger.json", backup)
    expect run_command(each("account", "account 1", "invoice 1 A 1")) == old_copy_refusal("order 2")
  })
}

test "a ledger with as many invoices, but other ones, is an old copy" {
  with_an_order_delivered(() => {
    (before, issued_before) = (contents_of("ledger.json"), contents_of("issued.json"))
    _ = output_of("invoice 1 A 10")
    other = contents_of("ledger.json")
    write_file("ledger.json", before)
    write_file("issued.json", issued_before)
    _ = output_of("invoice 1 B 10")
    write_file("ledger.json", other)
    expect run_command("account") == lost_invoice_refusal("B of 10.00")
  })
}

test "whatever fails, an invoice is recorded once or not at all" {
  with_an_order_delivered(() => {
    scenarios.check_all_or_nothing("invoice 1 A 10", reads: ["account 1"])
  })
}

test "whatever fails, an invoice that any command has shown isn't lost to an old copy" {
  next = each("status", "account 1", "invoice 1 A 10")
  with_an_order_delivered(() => {
    backup = contents_of("ledger.json")
    first = simulate(() => run_command("invoice 1 A 10"))
    shown = (first.stdout + output_of(next).join("\n")).lower_ascii()
    write_file("ledger.json", backup)
    if shown.contains("invoice a") {
      expect run_command("account") == lost_invoice_refusal("A of 10.00")
    }
  })
}

test "of two invoices at once, neither is lost, and only what's due is accepted" {
  second = each("invoice 1 B 6.50", "invoice 1 B 6.51", "invoice 1 A 5", "receive back.csv")
  with_an_order_delivered(() => scenarios.check_concurrent("invoice 1 A 10", second))
}

test "an account that's read while an invoice is recorded is from before or after it" {
  (first, second) = each(("account", "invoice 1 A 10"), ("invoice 1 A 10", "account"))
  with_an_order_delivered(() => scenarios.check_concurrent(first, second))
}

fn link_ledger_to(target: Path) {
  remove_file("ledger.json")
  scenarios.main_host().edit_disk(disk => {
    with Fs, Disk, FileInfo, FileControl = edit disk {
      file_details.make_symlink(target, "ledger.json") catch _ { panic("the name is free") }
    }
  })
}

fn all_files() -> Map<Text, List<u8>> { scenarios.main_host().edit_disk(disk => copy disk.files) }

test "wherever a linked ledger.json leads, nothing is ordered, received or billed through it" {
  target: Path = each("shared.json", "/tmp/ledger.json", "missing.json", "ledger.json")
  with_an_order_delivered(() => {
    rewrite("staden", "byn")
    for path in ["shared.json", "/tmp/ledger.json"] { write_file(path, contents_of("ledger.json")) }
    for path in ["ledger.lock", "issued.json"] { remove_file(path) }
    link_ledger_to(target)
    before = all_files()
    for command in [
      "order --top-up", "order --dry-run", "receive back.csv", "account", "account 1",
      "invoice 1 A 1",
    ] {
      expect run_command(command)
        == refusal("ledger.json is a symbolic link. Share the whole folder instead")
    }

    expect run_command("init").exit_code == 2
    expect all_files() == before
  })
}

test "status and export read a linked ledger.json" {
  commands = ["status", "status de", "export de", "export de --draft"]
  with_an_order_delivered(() => {
    rewrite("staden", "byn")
    before = commands.map(output_of)
    write_file("/tmp/ledger.json", contents_of("ledger.json"))
    link_ledger_to("/tmp/ledger.json")
    expect commands.map(output_of) == before
  })
}

table Concurrent | arguments: Str {
  order          | "order --top-up"
  receive        | "receive back.csv"
  status         | "status de"
}

test "two commands at once act as if one ran after the other" (
  first: Concurrent,
  second: Concurrent,
) {
  with_a_rewrite_pending(() => scenarios.check_concurrent(first.arguments, second.arguments))
}

test "an order that's placed during a dry run doesn't make the ledger look old" {
  with_a_rewrite_pending(() => scenarios.check_concurrent("order --dry-run", "order"))
}

test "whatever fails, an order is made once, and the next run writes its files" {
  with_a_rewrite_pending(() => scenarios.check_all_or_nothing("order", reads: ["status de"]))
}

test "whatever fails, a folder's first order doesn't make its ledger look old" {
  in_studio(() => scenarios.check_all_or_nothing("order", reads: ["status de"]))
}

test "whatever fails, a sheet is received whole or not at all" {
  with_a_rewrite_pending(() => scenarios.check_all_or_nothing("receive back.csv"))
}

test "an order that couldn't be written is written later, and not placed again" {
  obstacle = each("outbox/nordord", "ledger.pending/nordord")
  in_studio(() => {
    write_file(obstacle, "a file where the folder should be")
    expect run_command("order").exit_code == 2
    remove_file(obstacle)
    expect output_of("order") == [
      "No new orders or notices",
      "Wrote outbox/nordord/order-0001-de.csv",
      "Wrote outbox/nordord/order-0001-estimate.txt",
    ]
  })
}

test "a dry run names the files that an earlier run left unwritten" {
  in_studio(() => {
    write_file("outbox/nordord", "a file where the folder should be")
    expect run_command("order").exit_code == 2
    expect output_of("order --dry-run") == [
      "No new orders or notices",
      "An earlier run didn't write outbox/nordord/order-0001-de.csv",
      "An earlier run didn't write outbox/nordord/order-0001-estimate.txt",
      "Dry run: nothing was saved",
    ]
  })
}

test "a sheet that was sent after a run stopped partway isn't put in the outbox again" {
  in_studio(() => {
    write_file("settings.json", three_vendors)
    write_file("outbox/sana", "a file where the folder should be")
    expect run_command("order --top-up").exit_code == 2
    sent = "outbox/kotoba/order-0001-ja.csv"
    expect read_file(sent) is not none
    remove_file(sent)

    remove_file("outbox/sana")
    expect output_of("order").has("Wrote outbox/sana/order-0003-fi.csv")
    expect read_file(sent) is none
  })
}

const rewrite_files: List<Text> = [
  "notice-0001-cancel.csv", "order-0002-de.csv", "order-0002-estimate.txt",
]

// Takes the rewrite's files out of the outbox, as whoever sends them does, and returns their names.
fn send_rewrite_files() -> List<Text> {
  names = rewrite_files.filter(name => read_file("outbox/nordord/{name}") is not none)
  for name in names { remove_file("outbox/nordord/{name}") }
  names
}

// Runs two more commands, and returns all that's sent before, between and after them.
fn send_while_recovering() -> List<Text> {
  write_file("empty.csv", german.lines()[0])
  var sent = send_rewrite_files()
  for command in [each("order", "receive empty.csv"), "order"] {
    _ = output_of(command)
    sent.append(send_rewrite_files())
  }

  sent.sorted()
}

test "after a kill or a failing disk, whoever empties the outbox sends each file once" {
  with_a_rewrite_pending(() => {
    _ = simulate(except: [:power_loss], () => run_command("order"))
    expect send_while_recovering() == rewrite_files
  })
}

// A disk with no journal can keep both names of a file that's being moved. Once the one in the
// outbox has been sent, nothing tells that from a move that never began.
test "after a power cut, a file is sent again only if the disk left it in both folders" {
  with_a_rewrite_pending(() => {
    _ = simulate(() => run_command("order"))
    in_both = rewrite_files.filter(name => {
      ["outbox", "ledger.pending"].all(top => read_file("{top}/nordord/{name}") is not none)
    })

    expect in_both.size <= 1
    expect send_while_recovering() == (rewrite_files + in_both).sorted()
  })
}

// Power cuts are left out, since one can come after the dry run and undo a move that it saw.
test "after a kill or a failing disk, a dry run names the files still to reach the outbox" {
  with_a_rewrite_pending(() => {
    _ = simulate(except: [:power_loss], () => run_command("order"))
    named = output_of("order --dry-run").filter(line => line.contains("outbox/"))
    write_file("empty.csv", german.lines()[0])
    expect named.map(line => line.replace("An earlier run didn't write", "Wrote"))
      == output_of("receive empty.csv")[1..]
  })
}

// Power cuts are left out, since one can leave a file in both folders, as above.
test "a ledger from just before or after a run that fails can be put back, and no file comes twice" {
  is_from_before = each(true, false)
  with_a_rewrite_pending(() => {
    before = contents_of("ledger.json")
    issued_before = contents_of("issued.json")
    _ = simulate(except: [:power_loss], () => run_command("order"))
    after = contents_of("ledger.json")
    var sent = send_rewrite_files()
    for backup in [if is_from_before { before } else { after }, after] {
      write_file("ledger.json", backup)
      is_old_copy = backup == before and contents_of("issued.json") != issued_before
      for command in ["receive back.csv", "order --top-up"] {
        if is_old_copy {
          expect run_command(command) == old_copy_refusal("order 2")
        } else {
          _ = output_of(command)
        }

        sent.append(send_rewrite_files())
      }
    }

    expect sent.count(name => name == "order-0002-de.csv") == 1
    expect Set.of(sent).size == sent.size
  })
}

test "a hidden file in ledger.pending isn't put in the outbox" {
  in_studio(() => {
    _ = output_of("order")
    write_file("ledger.pending/{each("", "nordord/")}.DS_Store", "")
    expect output_of("order") == ["No new orders or notices"]
  })
}

fn expect_progress_as_in(plain: Model) {
  var counts = List<Text>()
  for language in plain.lineup.languages() {
    var exported = List<Text>(), listed = List<Text>()
    for id, _ in plain.game {
      match plain.status(id, language) {
        :finished(text) => exported.push("{id.name},{text}")
        :away(order, item, fault) => {
          reason = fault.map(found => ": {found.message()}") else ""
          listed.push("{id.name} away in order {order}, as item {item}{reason}")
        }
        :held => listed.push("{id.name} held")
        :waiting => listed.push("{id.name} waiting")
      }
    }

    expect output_of("export {language.name}")[1..] == exported
    expect output_of("export {language.name} --draft")[1..] == plain.draft(language)
    expect squeezed(stdout_of("status {language.name}")) == listed
    unfinished =
      ["away", "held", "waiting"].map(word => "{listed.count(row => row.contains(word))}")
    counts.push("{language.name} {exported.size} {unfinished.join(" ")}")
  }

  expect squeezed(stdout_of("status"))[1..] == counts
}

// Commands are slow, so there are few runs, and each has to be long enough to get somewhere.
type Steps = List<Step> where 8 <= it.size <= 16

test "a whole history of commands does just what the model says" (steps: Steps) {
  in_studio(() => {
    var plain = Model {}
    for step in steps {
      plain.begin(step)
      scenarios.move_clock(scenarios.day * step.days_later)
      write_file("settings.json", plain.lineup.settings())
      rows = plain.game.map((id, wording) => "{id.name},{wording.text},{wording.context}\n")
      write_file("lines.csv", "id,text,context\n" + rows.join(""))
      keep_unchecked(plain.keep_unchecked(step.unchecked))
      if step.policy is some(policy) {
        expect model.read_post(collect_post(policy)).sorted() == plain.order(policy).sorted()
      }

      (sheet, is_faulty) = plain.translate(step.returned)
      write_file("back.csv", sheet)
      expect run_command("receive back.csv").exit_code == if is_faulty { 1 } else { 0 }
      expect_progress_as_in(plain)
      if step.bill is some(bill) and plain.orders > 0 {
        (order, amount, answer) = plain.invoice(bill)
        expect run_command("invoice {order} {bill.reference.name} {amount}") == CommandResult {
          exit_code: if answer.starts_with("Refused") { 1 } else { 0 },
          stdout: answer,
        }
      }

      expect squeezed(stdout_of("account"))[1..] == plain.overview()
    }
  })
}

type Word = ja | nej | kanske

// The game has a line for each word. `restored` picks the ledger that an earlier turn began with.
data Turn { game: Set<Word>, restored: u8?, receives_first: Bool }
type Turns = List<Turn> where 3 <= it.size <= 6

test "whichever ledger is put back, nothing is sent twice, and only one that's behind is refused" (
  turns: Turns,
) {
  in_studio(() => {
    write_file("empty.csv", german.lines()[0])

    // Each ledger is kept with the number of files that had been sent by then.
    var backups = List<(Text, Int)>(), known = 0, names = Set<Text>(), ordered = Set<Text>()
    for turn in turns {
      backups.push((contents_of("ledger.json"), known))
      if turn.restored is some(choice) {
        backup = backups[Int(choice) % backups.size]
        write_file("ledger.json", backup.0)
        known = backup.1
      }

      rows = turn.game.map(word => "{word.name},{word.name},\n")
      write_file("lines.csv", "id,text,context\n" + rows.join(""))
      if known < names.size {
        before = contents_of("ledger.json")
        outcome = run_command("order --top-up")
        expect outcome.exit_code == 2 and outcome.stderr.ends_with("Is ledger.json an old copy?\n")
        expect run_command("receive empty.csv") == outcome
        expect run_command("order --dry-run") == outcome and contents_of("ledger.json") == before
        continue
      }

      if turn.receives_first {
        expect output_of("receive empty.csv") == ["empty.csv: no rows"]
      }

      for file in collect_post(Policy { may_top_up: true }) {
        expect names.add(file.name)
        if not file.name.ends_with("-de.csv") { continue }
        for row in csv.rows(file.contents, ',')[1..] { expect ordered.add(row[3]) }
      }

      known = names.size
    }
  })
}
