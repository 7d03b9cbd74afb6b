// Whole histories of edits, orders, returns and invoices.
import server/scenarios { CommandResult, run_command, write_file }
import ../fixtures { squeezed }
import ../main { collect_post, in_studio, keep_unchecked, output_of, stdout_of }
import ../model { Model, Step }

with scenarios

fn expect_progress_as_in(plain: Model) {
  var counts = List<Text>()
  for language in plain.lineup.languages() {
    var exported = List<Text>(), listed = List<Text>()
    for id, _ in plain.game {
      match plain.status(id, language) {
        :finished(text) => exported.push("{id.name},{text}")
        :away(order, item, fault) => {
          reason = fault.map(found => ": {found.message()}") else ""
          listed.push("{id.name} away in order {order}, as item {item}{reason}")
        }
        :held => listed.push("{id.name} held")
        :waiting => listed.push("{id.name} waiting")
      }
    }

    expect output_of("export {language.name}")[1..] == exported
    expect output_of("export {language.name} --draft")[1..] == plain.draft(language)
    expect squeezed(stdout_of("status {language.name}")) == listed
    unfinished =
      ["away", "held", "waiting"].map(word => "{listed.count(row => row.contains(word))}")
    counts.push("{language.name} {exported.size} {unfinished.join(" ")}")
  }

  expect squeezed(stdout_of("status"))[1..] == counts
}

// Commands are slow, so there are few runs, and each has to be long enough to get somewhere.
type Steps = List<Step> where 8 <= it.size <= 16

test "a whole history of commands does just what the model says" (steps: Steps) {
  in_studio(() => {
    var plain = Model {}
    for step in steps {
      plain.begin(step)
      scenarios.move_clock(scenarios.day * step.days_later)
      write_file("settings.json", plain.lineup.settings())
      rows = plain.game.map((id, wording) => "{id.name},{wording.text},{wording.context}\n")
      write_file("lines.csv", "id,text,context\n" + rows.join(""))
      keep_unchecked(plain.keep_unchecked(step.unchecked))
      if step.policy is some(policy) {
        expect model.read_post(collect_post(policy)).sorted() == plain.order(policy).sorted()
      }

      (sheet, is_faulty) = plain.translate(step.returned)
      write_file("back.csv", sheet)
      expect run_command("receive back.csv").exit_code == if is_faulty { 1 } else { 0 }
      expect_progress_as_in(plain)
      if step.bill is some(bill) and plain.orders > 0 {
        (order, amount, answer) = plain.invoice(bill)
        expect run_command("invoice {order} {bill.reference.name} {amount}") == CommandResult {
          exit_code: if answer.starts_with("Refused") { 1 } else { 0 },
          stdout: answer,
        }
      }

      expect squeezed(stdout_of("account"))[1..] == plain.overview()
    }
  })
}
