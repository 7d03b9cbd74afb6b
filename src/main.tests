// These tests run the real main on a simulated machine.
import json
import server/scenarios { CommandResult, read_file, remove_file, run_command, write_file }
import ./documents { Document }
import ./fixtures { squeezed }
import ./model { Model, Step }

with scenarios

// --- The sample game ---

pub const two_lines = """
  id,text,context
  gate,Ingen får gå in i staden efter mörkrets inbrott.,Vakt
  hello,"Välkommen hem, \{name}!",Mor
  """

pub const settings = `{"vendors": [{"name": "nordord", "currency": "SEK", "minimum": 10,`
  + `"rates": {"de": 1.5}, "discounts": {"close": 50}}]}`

// Each vendor has its own currency. Only the second one's batch reaches its minimum.
pub const three_vendors = `{"vendors": [`
  + `{"name": "kotoba", "currency": "JPY", "minimum": 500, "rates": {"ja": 20}},`
  + `{"name": "nordord", "currency": "SEK", "minimum": 10, "rates": {"de": 1.5}},`
  + `{"name": "sana", "currency": "EUR", "minimum": 5, "rates": {"fi": 0.2}}]}`

pub const german = """
  item,context,text,translation
  1,Vakt,Ingen får gå in i staden efter mörkrets inbrott.,Nachts darf niemand in die Stadt.
  2,Mor,"Välkommen hem, \{name}!","Willkommen daheim, \{name}!"
  """

pub const first_sheet = "outbox/nordord/order-0001-de.csv"

// --- Its files ---

pub fn contents_of(path: Str) -> Text { read_file(path) else panic("the file should exist") }

pub fn rewrite(before: Str, after: Str) {
  write_file("lines.csv", two_lines.replace(before, after))
}

// Puts translations in ledger.json by position, as a release that checked less would have.
pub fn keep_unchecked(translations: [(Int, Text)]) {
  var file = json.decode<folder.Saved>(contents_of("ledger.json"))
  for (at, translation) in translations { file.items[at].progress = :returned(translation) }
  write_file("ledger.json", json.encode(file))
}

// --- Running commands ---

// Runs a command that has to succeed, and returns what it prints.
pub fn stdout_of(arguments: Str) -> Text {
  outcome = run_command(arguments)
  expect (outcome.exit_code, outcome.stderr) == (0, "")
  outcome.stdout
}

pub fn output_of(arguments: Str) -> List<Text> {
  stdout_of(arguments).lines().map(line => copy line)
}

pub fn report_of(arguments: Str) -> List<Text> {
  output_of(arguments).filter(line => not line.starts_with("Wrote "))
}

// Orders these texts, under the ids 1, 2 and so on, and returns the report.
pub fn order_texts(texts: [Text]) -> List<Text> {
  var game = "id,text,context\n"
  for at, text in texts { game += "{at + 1},\"{text}\",\n" }
  write_file("lines.csv", game)
  report_of("order")
}

// Receives rows of an item, its text and a translation, and returns the report.
pub fn receive_rows(rows: [(Int, Text, Text)]) -> List<Text> {
  var sheet = "item,text,translation,context\n"
  for (item, text, translation) in rows { sheet += "{item},\"{text}\",\"{translation}\",\n" }
  write_file("back.csv", sheet)
  outcome = run_command("receive back.csv")
  expect outcome.exit_code == if outcome.stdout.contains("refused") { 1 } else { 0 }
  outcome.stdout.lines().map(line => copy line)
}

// Runs `order`, after a dry run that has to say the same, and takes its files out of the outbox.
pub fn collect_post(policy: Policy) -> List<Document> {
  var command = "order"
  if policy.may_top_up { command += " --top-up" }
  if not policy.holds_back { command += " --no-hold" }
  before = contents_of("ledger.json")
  promised = output_of("{command} --dry-run")
  expect contents_of("ledger.json") == before

  report = output_of(command)
  expect report.filter(line => not line.starts_with("Wrote ")) == promised[..promised.size - 1]

  var post = List<Document>()
  for line in report {
    path = line.strip_prefix("Wrote ") else continue
    [_, vendor, name] = path.split('/').list() else panic("it should be in a vendor's folder")
    post.push(Document { vendor, name, contents: contents_of(path) })
    remove_file(path)
  }

  post
}

pub fn refusal(message: Str) -> CommandResult {
  CommandResult { exit_code: 2, stderr: "batches: {message}\n" }
}

pub fn old_copy_refusal(unknown: Str) -> CommandResult {
  refusal("{unknown} was issued here, but isn't in the ledger. Is ledger.json an old copy?")
}

pub fn lost_invoice_refusal(invoice: Str) -> CommandResult {
  refusal(
    "invoice {invoice} for order 1 was recorded here, but isn't in the ledger. "
      + "Is ledger.json an old copy?"
  )
}

// --- Where a scene can start ---

pub fn in_studio(scene: fn()) {
  files: List<(Str, [u8])> = [
    ("lines.csv", two_lines),
    ("settings.json", settings),
    ("back.csv", german),
  ]
  scenarios.run(main, autostart: false, files: files, () => {
    expect run_command("init") == CommandResult {}
    scene()
  })
}

// Leaves one order away, and a rewrite that calls for a cancellation and another order.
pub fn with_a_rewrite_pending(scene: fn()) {
  in_studio(() => {
    _ = output_of("order")
    rewrite("staden", "byn")
    scene()
  })
}

// Leaves the line `gate` on its third wording, which is held back.
pub fn with_a_held_line(scene: fn()) {
  in_studio(() => {
    for place in ["staden", "byn", "borgen"] {
      rewrite("staden", place)
      _ = output_of("order")
    }

    scene()
  })
}

// Leaves one order delivered, with 16.50 SEK due.
pub fn with_an_order_delivered(scene: fn()) {
  in_studio(() => {
    _ = output_of("order")
    _ = output_of("receive back.csv")
    scene()
  })
}

test "whatever fails, an invoice is recorded once or not at all" {
  with_an_order_delivered(() => {
    scenarios.check_all_or_nothing("invoice 1 A 10", reads: ["account 1"])
  })
}

test "whatever fails, an invoice that any command has shown isn't lost to an old copy" {
  next = each("status", "account 1", "invoice 1 A 10")
  with_an_order_delivered(() => {
    backup = contents_of("ledger.json")
    first = simulate(() => run_command("invoice 1 A 10"))
    shown = (first.stdout + output_of(next).join("\n")).lower_ascii()
    write_file("ledger.json", backup)
    if shown.contains("invoice a") {
      expect run_command("account") == lost_invoice_refusal("A of 10.00")
    }
  })
}

test "of two invoices at once, neither is lost, and only what's due is accepted" {
  second = each("invoice 1 B 6.50", "invoice 1 B 6.51", "invoice 1 A 5", "receive back.csv")
  with_an_order_delivered(() => scenarios.check_concurrent("invoice 1 A 10", second))
}

test "an account that's read while an invoice is recorded is from before or after it" {
  (first, second) = each(("account", "invoice 1 A 10"), ("invoice 1 A 10", "account"))
  with_an_order_delivered(() => scenarios.check_concurrent(first, second))
}

table Concurrent | arguments: Str {
  order          | "order --top-up"
  receive        | "receive back.csv"
  status         | "status de"
}

test "two commands at once act as if one ran after the other" (
  first: Concurrent,
  second: Concurrent,
) {
  with_a_rewrite_pending(() => scenarios.check_concurrent(first.arguments, second.arguments))
}

test "an order that's placed during a dry run doesn't make the ledger look old" {
  with_a_rewrite_pending(() => scenarios.check_concurrent("order --dry-run", "order"))
}

test "whatever fails, an order is made once, and the next run writes its files" {
  with_a_rewrite_pending(() => scenarios.check_all_or_nothing("order", reads: ["status de"]))
}

test "whatever fails, a folder's first order doesn't make its ledger look old" {
  in_studio(() => scenarios.check_all_or_nothing("order", reads: ["status de"]))
}

test "whatever fails, a sheet is received whole or not at all" {
  with_a_rewrite_pending(() => scenarios.check_all_or_nothing("receive back.csv"))
}

test "an order that couldn't be written is written later, and not placed again" {
  obstacle = each("outbox/nordord", "ledger.pending/nordord")
  in_studio(() => {
    write_file(obstacle, "a file where the folder should be")
    expect run_command("order").exit_code == 2
    remove_file(obstacle)
    expect output_of("order") == [
      "No new orders or notices",
      "Wrote outbox/nordord/order-0001-de.csv",
      "Wrote outbox/nordord/order-0001-estimate.txt",
    ]
  })
}

test "a dry run names the files that an earlier run left unwritten" {
  in_studio(() => {
    write_file("outbox/nordord", "a file where the folder should be")
    expect run_command("order").exit_code == 2
    expect output_of("order --dry-run") == [
      "No new orders or notices",
      "An earlier run didn't write outbox/nordord/order-0001-de.csv",
      "An earlier run didn't write outbox/nordord/order-0001-estimate.txt",
      "Dry run: nothing was saved",
    ]
  })
}

test "a sheet that was sent after a run stopped partway isn't put in the outbox again" {
  in_studio(() => {
    write_file("settings.json", three_vendors)
    write_file("outbox/sana", "a file where the folder should be")
    expect run_command("order --top-up").exit_code == 2
    sent = "outbox/kotoba/order-0001-ja.csv"
    expect read_file(sent) is not none
    remove_file(sent)

    remove_file("outbox/sana")
    expect output_of("order").has("Wrote outbox/sana/order-0003-fi.csv")
    expect read_file(sent) is none
  })
}

const rewrite_files: List<Text> = [
  "notice-0001-cancel.csv", "order-0002-de.csv", "order-0002-estimate.txt",
]

// Takes the rewrite's files out of the outbox, as whoever sends them does, and returns their names.
fn send_rewrite_files() -> List<Text> {
  names = rewrite_files.filter(name => read_file("outbox/nordord/{name}") is not none)
  for name in names { remove_file("outbox/nordord/{name}") }
  names
}

// Runs two more commands, and returns all that's sent before, between and after them.
fn send_while_recovering() -> List<Text> {
  write_file("empty.csv", german.lines()[0])
  var sent = send_rewrite_files()
  for command in [each("order", "receive empty.csv"), "order"] {
    _ = output_of(command)
    sent.append(send_rewrite_files())
  }

  sent.sorted()
}

test "after a kill or a failing disk, whoever empties the outbox sends each file once" {
  with_a_rewrite_pending(() => {
    _ = simulate(except: [:power_loss], () => run_command("order"))
    expect send_while_recovering() == rewrite_files
  })
}

// A disk with no journal can keep both names of a file that's being moved. Once the one in the
// outbox has been sent, nothing tells that from a move that never began.
test "after a power cut, a file is sent again only if the disk left it in both folders" {
  with_a_rewrite_pending(() => {
    _ = simulate(() => run_command("order"))
    in_both = rewrite_files.filter(name => {
      ["outbox", "ledger.pending"].all(top => read_file("{top}/nordord/{name}") is not none)
    })

    expect in_both.size <= 1
    expect send_while_recovering() == (rewrite_files + in_both).sorted()
  })
}

// Power cuts are left out, since one can come after the dry run and undo a move that it saw.
test "after a kill or a failing disk, a dry run names the files still to reach the outbox" {
  with_a_rewrite_pending(() => {
    _ = simulate(except: [:power_loss], () => run_command("order"))
    named = output_of("order --dry-run").filter(line => line.contains("outbox/"))
    write_file("empty.csv", german.lines()[0])
    expect named.map(line => line.replace("An earlier run didn't write", "Wrote"))
      == output_of("receive empty.csv")[1..]
  })
}

// Power cuts are left out, since one can leave a file in both folders, as above.
test "a ledger from just before or after a run that fails can be put back, and no file comes twice" {
  is_from_before = each(true, false)
  with_a_rewrite_pending(() => {
    before = contents_of("ledger.json")
    issued_before = contents_of("issued.json")
    _ = simulate(except: [:power_loss], () => run_command("order"))
    after = contents_of("ledger.json")
    var sent = send_rewrite_files()
    for backup in [if is_from_before { before } else { after }, after] {
      write_file("ledger.json", backup)
      is_old_copy = backup == before and contents_of("issued.json") != issued_before
      for command in ["receive back.csv", "order --top-up"] {
        if is_old_copy {
          expect run_command(command) == old_copy_refusal("order 2")
        } else {
          _ = output_of(command)
        }

        sent.append(send_rewrite_files())
      }
    }

    expect sent.count(name => name == "order-0002-de.csv") == 1
    expect Set.of(sent).size == sent.size
  })
}

test "a hidden file in ledger.pending isn't put in the outbox" {
  in_studio(() => {
    _ = output_of("order")
    write_file("ledger.pending/{each("", "nordord/")}.DS_Store", "")
    expect output_of("order") == ["No new orders or notices"]
  })
}

fn expect_progress_as_in(plain: Model) {
  var counts = List<Text>()
  for language in plain.lineup.languages() {
    var exported = List<Text>(), listed = List<Text>()
    for id, _ in plain.game {
      match plain.status(id, language) {
        :finished(text) => exported.push("{id.name},{text}")
        :away(order, item, fault) => {
          reason = fault.map(found => ": {found.message()}") else ""
          listed.push("{id.name} away in order {order}, as item {item}{reason}")
        }
        :held => listed.push("{id.name} held")
        :waiting => listed.push("{id.name} waiting")
      }
    }

    expect output_of("export {language.name}")[1..] == exported
    expect output_of("export {language.name} --draft")[1..] == plain.draft(language)
    expect squeezed(stdout_of("status {language.name}")) == listed
    unfinished =
      ["away", "held", "waiting"].map(word => "{listed.count(row => row.contains(word))}")
    counts.push("{language.name} {exported.size} {unfinished.join(" ")}")
  }

  expect squeezed(stdout_of("status"))[1..] == counts
}

// Commands are slow, so there are few runs, and each has to be long enough to get somewhere.
type Steps = List<Step> where 8 <= it.size <= 16

test "a whole history of commands does just what the model says" (steps: Steps) {
  in_studio(() => {
    var plain = Model {}
    for step in steps {
      plain.begin(step)
      scenarios.move_clock(scenarios.day * step.days_later)
      write_file("settings.json", plain.lineup.settings())
      rows = plain.game.map((id, wording) => "{id.name},{wording.text},{wording.context}\n")
      write_file("lines.csv", "id,text,context\n" + rows.join(""))
      keep_unchecked(plain.keep_unchecked(step.unchecked))
      if step.policy is some(policy) {
        expect model.read_post(collect_post(policy)).sorted() == plain.order(policy).sorted()
      }

      (sheet, is_faulty) = plain.translate(step.returned)
      write_file("back.csv", sheet)
      expect run_command("receive back.csv").exit_code == if is_faulty { 1 } else { 0 }
      expect_progress_as_in(plain)
      if step.bill is some(bill) and plain.orders > 0 {
        (order, amount, answer) = plain.invoice(bill)
        expect run_command("invoice {order} {bill.reference.name} {amount}") == CommandResult {
          exit_code: if answer.starts_with("Refused") { 1 } else { 0 },
          stdout: answer,
        }
      }

      expect squeezed(stdout_of("account"))[1..] == plain.overview()
    }
  })
}
