// The helpers that the tests in scenes/ share. Those run the real main on a simulated machine, and
// have a file for each subject.
import json
import server/scenarios { CommandResult, read_file, remove_file, run_command, write_file }
import ./documents { Document }

// --- The sample game ---

pub const two_lines = """
  id,text,context
  gate,Ingen får gå in i staden efter mörkrets inbrott.,Vakt
  hello,"Välkommen hem, \{name}!",Mor
  """

pub const settings = `{"vendors": [{"name": "nordord", "currency": "SEK", "minimum": 10,`
  + `"rates": {"de": 1.5}, "discounts": {"close": 50}}]}`

// Each vendor has its own currency. Only the second one's batch reaches its minimum.
pub const three_vendors = `{"vendors": [`
  + `{"name": "kotoba", "currency": "JPY", "minimum": 500, "rates": {"ja": 20}},`
  + `{"name": "nordord", "currency": "SEK", "minimum": 10, "rates": {"de": 1.5}},`
  + `{"name": "sana", "currency": "EUR", "minimum": 5, "rates": {"fi": 0.2}}]}`

pub const german = """
  item,context,text,translation
  1,Vakt,Ingen får gå in i staden efter mörkrets inbrott.,Nachts darf niemand in die Stadt.
  2,Mor,"Välkommen hem, \{name}!","Willkommen daheim, \{name}!"
  """

pub const first_sheet = "outbox/nordord/order-0001-de.csv"

// --- Its files ---

pub fn contents_of(path: Str) -> Text { read_file(path) else panic("the file should exist") }

pub fn rewrite(before: Str, after: Str) {
  write_file("lines.csv", two_lines.replace(before, after))
}

// Puts translations in ledger.json by position, as a release that checked less would have.
pub fn keep_unchecked(translations: [(Int, Text)]) {
  var file = json.decode<folder.Saved>(contents_of("ledger.json"))
  for (at, translation) in translations { file.items[at].progress = :returned(translation) }
  write_file("ledger.json", json.encode(file))
}

// --- Running commands ---

// Runs a command that has to succeed, and returns what it prints.
pub fn stdout_of(arguments: Str) -> Text {
  outcome = run_command(arguments)
  expect (outcome.exit_code, outcome.stderr) == (0, "")
  outcome.stdout
}

pub fn output_of(arguments: Str) -> List<Text> {
  stdout_of(arguments).lines().map(line => copy line)
}

pub fn report_of(arguments: Str) -> List<Text> {
  output_of(arguments).filter(line => not line.starts_with("Wrote "))
}

// Orders these texts, under the ids 1, 2 and so on, and returns the report.
pub fn order_texts(texts: [Text]) -> List<Text> {
  var game = "id,text,context\n"
  for at, text in texts { game += "{at + 1},\"{text}\",\n" }
  write_file("lines.csv", game)
  report_of("order")
}

// Receives rows of an item, its text and a translation, and returns the report.
pub fn receive_rows(rows: [(Int, Text, Text)]) -> List<Text> {
  var sheet = "item,text,translation,context\n"
  for (item, text, translation) in rows { sheet += "{item},\"{text}\",\"{translation}\",\n" }
  write_file("back.csv", sheet)
  outcome = run_command("receive back.csv")
  expect outcome.exit_code == if outcome.stdout.contains("refused") { 1 } else { 0 }
  outcome.stdout.lines().map(line => copy line)
}

// Runs `order`, after a dry run that has to say the same, and takes its files out of the outbox.
pub fn collect_post(policy: Policy) -> List<Document> {
  var command = "order"
  if policy.may_top_up { command += " --top-up" }
  if not policy.holds_back { command += " --no-hold" }
  before = contents_of("ledger.json")
  promised = output_of("{command} --dry-run")
  expect contents_of("ledger.json") == before

  report = output_of(command)
  expect report.filter(line => not line.starts_with("Wrote ")) == promised[..promised.size - 1]

  var post = List<Document>()
  for line in report {
    path = line.strip_prefix("Wrote ") else continue
    [_, vendor, name] = path.split('/').list() else panic("it should be in a vendor's folder")
    post.push(Document { vendor, name, contents: contents_of(path) })
    remove_file(path)
  }

  post
}

pub fn refusal(message: Str) -> CommandResult {
  CommandResult { exit_code: 2, stderr: "batches: {message}\n" }
}

pub fn old_copy_refusal(unknown: Str) -> CommandResult {
  refusal("{unknown} was issued here, but isn't in the ledger. Is ledger.json an old copy?")
}

pub fn lost_invoice_refusal(invoice: Str) -> CommandResult {
  refusal(
    "invoice {invoice} for order 1 was recorded here, but isn't in the ledger. "
      + "Is ledger.json an old copy?"
  )
}

// --- Where a scene can start ---

pub fn in_studio(scene: fn()) {
  files: List<(Str, [u8])> = [
    ("lines.csv", two_lines),
    ("settings.json", settings),
    ("back.csv", german),
  ]
  scenarios.run(main, autostart: false, files: files, () => {
    expect run_command("init") == CommandResult {}
    scene()
  })
}

// Leaves one order away, and a rewrite that calls for a cancellation and another order.
pub fn with_a_rewrite_pending(scene: fn()) {
  in_studio(() => {
    _ = output_of("order")
    rewrite("staden", "byn")
    scene()
  })
}

// Leaves the line `gate` on its third wording, which is held back.
pub fn with_a_held_line(scene: fn()) {
  in_studio(() => {
    for place in ["staden", "byn", "borgen"] {
      rewrite("staden", place)
      _ = output_of("order")
    }

    scene()
  })
}

// Leaves one order delivered, with 16.50 SEK due.
pub fn with_an_order_delivered(scene: fn()) {
  in_studio(() => {
    _ = output_of("order")
    _ = output_of("receive back.csv")
    scene()
  })
}
