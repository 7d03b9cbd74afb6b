// The command line. Each command reads the working folder, asks the rules, and prints a report.
import cli
import error
import io
import time
import ./accounts
import ./config { Config }
import ./drafts
import ./folder
import ./invoices
import ./reports
import ./returns
import ./status
import ./studio { Policy }

// Nothing is written except by `init`, or by a change that's saved before its documents go out.
claim never uses files except [files.read, folder.start_ledger, folder.change]

// Orders translations of the game text in lines.csv, from the vendors in settings.json.
type Command =
  | init                     // start an empty ledger in this folder
  | order(OrderOptions)      // write orders, estimates and notices to outbox/
  | receive(files: Files)    // check filled-in order sheets, and keep their translations
  | status(language: Text?)  // count the lines in each state, or list a language's unfinished ones
  // print a language's finished lines as CSV
  | export(language: Text, ExportOptions)
  | account(order: Int?)  // show what each order costs and what's due, or one in detail
  // record what a vendor has billed for an order, if that much is due
  | invoice(order: Int, reference: cli.AnyText, amount: Text)

type Files = List<cli.File> where it.size > 0

data OrderOptions {
  dry_run: Bool,  // say what would be sent, and change nothing
  top_up: Bool,   // send batches that are too small, and pay the vendor's minimum
  no_hold: Bool,  // send lines even if they're still changing often
}

data ExportOptions {
  draft: Bool,  // print unfinished lines too, with an earlier translation or in Swedish
}

Command is cli.Cli

fn order(options: OrderOptions) -> Text {
  claim if options.dry_run { folder.change never called }

  // Nothing is ordered from an old copy of the ledger, even in a dry run.
  claim before run_round(_, _) { last folder.load_latest returned _ }

  policy = Policy { may_top_up: options.top_up, holds_back: not options.no_hold }
  if options.dry_run {
    var state = folder.load_latest().state
    left_over = folder.left_over(state)
    return reports.of_round(run_round(edit state, policy)) + reports.of_dry_run(left_over)
  }

  (round, written) = folder.change((edit state) => run_round(edit state, policy))
  reports.of_round(round) + reports.of_written(written)
}

// The lines are read here, after any wait for another run, so that stale text can't undo that run.
fn run_round(edit state: studio.Studio, policy: Policy) -> studio.Round {
  state.run_round(folder.read_lines(), folder.read_config(), policy, today())
}

// Returns 1 if any row was refused. If a file can't be read, nothing is kept from any of them.
fn receive(files: [cli.File]) -> u8 {
  var report = "", exit_code: u8 = 0
  (_, written) = folder.change((edit state) => {
    in_game = Set.of(folder.read_lines().map(line => line.wording))
    for file in files {
      sheet = folder.read_returned(file.path())
      rows = returns.receive(edit state.ledger, sheet, in_game) catch e {
        fail error.other("{file}: {e}")
      }

      report += reports.of_returned(file.text(), rows)
      if rows.any(row => row.verdict is :refused(_)) { exit_code = 1 }
    }
  })

  print(report + reports.of_written(written))
  exit_code
}

// Returns 1 if the invoice was refused.
fn invoice(entry: invoices.Entry) -> u8 {
  (receipt, written) = folder.change(
    (edit state) => accounts.record(edit state, entry)
  ) catch accounts.Overbilled(over) {
    print(reports.of_refused(over.refused))
    return 1
  }

  print(reports.of_recorded(receipt) + reports.of_written(written))
  0
}

fn overview() -> Text {
  state = folder.load().state
  current = folder.read_lines()
  settings = folder.read_config()
  reports.of_counts(settings.languages().map(language => {
    status.count(language, status.of_all(state, current, language, settings.hold, today()))
  }))
}

fn settings_with(language: Str) -> Config {
  settings = folder.read_config()
  if not settings.languages().any(code => code == language) {
    fail error.other("no vendor in settings.json has a rate for {language}")
  }

  settings
}

fn statuses_in(language: Str) -> List<status.LineStatus> {
  settings = settings_with(language)
  status.of_all(folder.load().state, folder.read_lines(), language, settings.hold, today())
}

fn export(language: Str, options: ExportOptions) -> Text {
  // Making a draft changes nothing about what we order or owe.
  claim never uses files except [files.read]

  if not options.draft { return reports.of_finished(statuses_in(language)) }

  settings = settings_with(language)
  state = folder.load().state
  reports.of_draft(drafts.of(state, folder.read_lines(), language, settings.hold, today()))
}

fn account(order_number: Int?) -> Text {
  (text, written) = folder.view_confirmed(state => statement(state, order_number))
  text + reports.of_written(written)
}

fn statement(state: studio.Studio, order_number: Int?) -> Text {
  match order_number {
    some(number) => reports.of_account(accounts.of_order(state, number))
    none => reports.of_overview(accounts.of_all(state))
  }
}

fn today() -> time.Date { time.date(Clock.now()) }

fn run(command: Command) -> u8 {
  match command {
    :init => folder.start_ledger()
    :order(options) => print(order(options))
    :receive(files) => return receive(files)
    :status(none) => print(overview())
    :status(some(language)) => print(reports.of_unfinished(statuses_in(language)))
    :export(language, options) => print(export(language, options))
    :account(number) => print(account(number))
    :invoice(number, reference, amount) =>
      return invoice(invoices.parse(number, reference.text(), amount))
  }

  0
}

fn print(text: Str) { io.with_stdout(add => add(text)) }

fn main() -> u8 {
  command = cli.read<Command>("batches") catch e { return cli.report(e) }
  run(command) catch e { io.report(2, "batches: {e}") }
}
