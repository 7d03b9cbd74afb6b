// Whole histories of edits, orders, returns and invoices.
import server/scenarios { CommandResult, run_command, write_file }
import ../fixtures { squeezed }
import ../main { collect_post, in_studio, keep_unchecked, output_of, stdout_of }
import ../model { Model, Step }

with scenarios

const two_vendors = `{"vendors": [`
  + `{"name": "v", "currency": "SEK", "minimum": 0, "rates": {"de": 2},`
  + `"discounts": {"similar": 25, "close": 50, "exact": 80}},`
  + `{"name": "w", "currency": "EUR", "minimum": 10, "rates": {"fr": 0.5}}]}`

const four_lines = """
  id;text;context
  a;Ingen får gå in i staden efter mörkrets inbrott.;
  b;Öppna den stora porten.;
  c;Visst.;Smed, ivrig
  d;Vem går där?;
  """

const three_returned = """
  item\tcontext\ttext\ttranslation
  1\t\tIngen får gå in i staden efter mörkrets inbrott.\tNachts darf niemand in die Stadt.
  2\t\tÖppna den stora porten.\tÖffne das große Tor.
  3\tSmed, ivrig\tVisst.\tKlar.
  4\t\tVem går där?\t
  3\tSmed, ivrig\tVisst.\tKlar.
  """

const all_rewritten = """
  id;text;context
  a;Ingen får gå in i byn efter mörkrets inbrott.;
  b;Stäng den stora porten.;
  c;Visst.;Vakt
  d;Vem där?;
  """

test "a game is ordered, returned, rewritten at a discount, and has a line reinstated" {
  in_studio(() => {
    write_file("settings.json", two_vendors)
    write_file("lines.csv", four_lines)
    expect output_of("order --dry-run") == [
      "Order 1 to v: 17 words, 34.00 SEK",
      "Waiting for w's minimum: 17 words, 1.50 EUR short",
      "Dry run: nothing was saved",
    ]
    expect output_of("order --top-up") == [
      "Order 1 to v: 17 words, 34.00 SEK",
      "Order 2 to w: 17 words, 10.00 EUR, of which 1.50 is a top-up",
      "Wrote outbox/v/order-0001-de.csv",
      "Wrote outbox/v/order-0001-estimate.txt",
      "Wrote outbox/w/order-0002-estimate.txt",
      "Wrote outbox/w/order-0002-fr.csv",
    ]
    write_file("back.csv", three_returned)
    expect output_of("receive back.csv") == ["back.csv: 3 accepted, 1 blank, 1 unchanged"]

    write_file("lines.csv", all_rewritten)
    expect output_of("order") == [
      "Notice 1 to v: cancel 1 item",
      "Notice 2 to w: cancel 4 items",
      "Order 3 to v: 16 words, 19.40 SEK",
      "Waiting for w's minimum: 16 words, 2.00 EUR short",
      "Wrote outbox/v/notice-0001-cancel.csv",
      "Wrote outbox/v/order-0003-de.csv",
      "Wrote outbox/v/order-0003-estimate.txt",
      "Wrote outbox/w/notice-0002-cancel.csv",
    ]
    expect output_of("account 3") == [
      "language  band     state  words    SEK",
      "de        new      away       2   4.00",
      "de        similar  away       4   6.00",
      "de        close    away       9   9.00",
      "de        exact    away       1   0.40",
      "total                        16  19.40",
    ]

    write_file("lines.csv", all_rewritten.replace("Vem där?", "Vem går där?"))
    expect output_of("status") == [
      "language  finished  away  held  waiting",
      "de               0     3     1        0",
      "fr               0     0     1        3",
    ]
    expect output_of("order --no-hold") == [
      "Notice 3 to v: cancel 1 item",
      "Notice 4 to v: reinstate 1 item",
      "Notice 5 to w: reinstate 1 item",
      "Waiting for w's minimum: 14 words, 3.00 EUR short",
      "Wrote outbox/v/notice-0003-cancel.csv",
      "Wrote outbox/v/notice-0004-reinstate.csv",
      "Wrote outbox/w/notice-0005-reinstate.csv",
    ]
  })
}

fn expect_progress_as_in(plain: Model) {
  var counts = List<Text>()
  for language in plain.lineup.languages() {
    var exported = List<Text>(), listed = List<Text>()
    for id, _ in plain.game {
      match plain.status(id, language) {
        :finished(text) => exported.push("{id.name},{text}")
        :away(order, item, fault) => {
          reason = fault.map(found => ": {found.message()}") else ""
          listed.push("{id.name} away in order {order}, as item {item}{reason}")
        }
        :held => listed.push("{id.name} held")
        :waiting => listed.push("{id.name} waiting")
      }
    }

    expect output_of("export {language.name}")[1..] == exported
    expect output_of("export {language.name} --draft")[1..] == plain.draft(language)
    expect squeezed(stdout_of("status {language.name}")) == listed
    unfinished =
      ["away", "held", "waiting"].map(word => "{listed.count(row => row.contains(word))}")
    counts.push("{language.name} {exported.size} {unfinished.join(" ")}")
  }

  expect squeezed(stdout_of("status"))[1..] == counts
}

// Commands are slow, so there are few runs, and each has to be long enough to get somewhere.
type Steps = List<Step> where 8 <= it.size <= 16

test "a whole history of commands does just what the model says" (steps: Steps) {
  in_studio(() => {
    var plain = Model {}
    for step in steps {
      plain.begin(step)
      scenarios.move_clock(scenarios.day * step.days_later)
      write_file("settings.json", plain.lineup.settings())
      rows = plain.game.map((id, wording) => "{id.name},{wording.text},{wording.context}\n")
      write_file("lines.csv", "id,text,context\n" + rows.join(""))
      keep_unchecked(plain.keep_unchecked(step.unchecked))
      if step.policy is some(policy) {
        expect model.read_post(collect_post(policy)).sorted() == plain.order(policy).sorted()
      }

      (sheet, is_faulty) = plain.translate(step.returned)
      write_file("back.csv", sheet)
      expect run_command("receive back.csv").exit_code == if is_faulty { 1 } else { 0 }
      expect_progress_as_in(plain)
      if step.bill is some(bill) and plain.orders > 0 {
        (order, amount, answer) = plain.invoice(bill)
        expect run_command("invoice {order} {bill.reference.name} {amount}") == CommandResult {
          exit_code: if answer.starts_with("Refused") { 1 } else { 0 },
          stdout: answer,
        }
      }

      expect squeezed(stdout_of("account"))[1..] == plain.overview()
    }
  })
}
