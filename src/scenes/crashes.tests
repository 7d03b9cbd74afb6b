// Runs that stop partway, from a kill, a power cut or a failing disk.
import server/scenarios { read_file, remove_file, run_command, write_file }
import ../main {
  contents_of, german, in_studio, lost_invoice_refusal, old_copy_refusal, output_of, three_vendors,
  with_a_rewrite_pending, with_an_order_delivered,
}

with scenarios

const rewrite_files: List<Text> = [
  "notice-0001-cancel.csv", "order-0002-de.csv", "order-0002-estimate.txt",
]

// Takes the rewrite's files out of the outbox, as whoever sends them does, and returns their names.
fn send_rewrite_files() -> List<Text> {
  names = rewrite_files.filter(name => read_file("outbox/nordord/{name}") is not none)
  for name in names { remove_file("outbox/nordord/{name}") }
  names
}

// Runs two more commands, and returns all that's sent before, between and after them.
fn send_while_recovering() -> List<Text> {
  write_file("empty.csv", german.lines()[0])
  var sent = send_rewrite_files()
  for command in [each("order", "receive empty.csv"), "order"] {
    _ = output_of(command)
    sent.append(send_rewrite_files())
  }

  sent.sorted()
}

// --- All or nothing ---

test "whatever fails, an order is made once, and the next run writes its files" {
  with_a_rewrite_pending(() => scenarios.check_all_or_nothing("order", reads: ["status de"]))
}

test "whatever fails, a folder's first order doesn't make its ledger look old" {
  in_studio(() => scenarios.check_all_or_nothing("order", reads: ["status de"]))
}

test "whatever fails, a sheet is received whole or not at all" {
  with_a_rewrite_pending(() => scenarios.check_all_or_nothing("receive back.csv"))
}

test "whatever fails, an invoice is recorded once or not at all" {
  with_an_order_delivered(() => {
    scenarios.check_all_or_nothing("invoice 1 A 10", reads: ["account 1"])
  })
}

// --- Files that didn't reach the outbox ---

test "an order that couldn't be written is written later, and not placed again" {
  obstacle = each("outbox/nordord", "ledger.pending/nordord")
  in_studio(() => {
    write_file(obstacle, "a file where the folder should be")
    expect run_command("order").exit_code == 2
    remove_file(obstacle)
    expect output_of("order") == [
      "No new orders or notices",
      "Wrote outbox/nordord/order-0001-de.csv",
      "Wrote outbox/nordord/order-0001-estimate.txt",
    ]
  })
}

test "a dry run names the files that an earlier run left unwritten" {
  in_studio(() => {
    write_file("outbox/nordord", "a file where the folder should be")
    expect run_command("order").exit_code == 2
    expect output_of("order --dry-run") == [
      "No new orders or notices",
      "An earlier run didn't write outbox/nordord/order-0001-de.csv",
      "An earlier run didn't write outbox/nordord/order-0001-estimate.txt",
      "Dry run: nothing was saved",
    ]
  })
}

test "a sheet that was sent after a run stopped partway isn't put in the outbox again" {
  in_studio(() => {
    write_file("settings.json", three_vendors)
    write_file("outbox/sana", "a file where the folder should be")
    expect run_command("order --top-up").exit_code == 2
    sent = "outbox/kotoba/order-0001-ja.csv"
    expect read_file(sent) is not none
    remove_file(sent)

    remove_file("outbox/sana")
    expect output_of("order").has("Wrote outbox/sana/order-0003-fi.csv")
    expect read_file(sent) is none
  })
}

test "a hidden file in ledger.pending isn't put in the outbox" {
  in_studio(() => {
    _ = output_of("order")
    write_file("ledger.pending/{each("", "nordord/")}.DS_Store", "")
    expect output_of("order") == ["No new orders or notices"]
  })
}

test "after a kill or a failing disk, whoever empties the outbox sends each file once" {
  with_a_rewrite_pending(() => {
    _ = simulate(except: [:power_loss], () => run_command("order"))
    expect send_while_recovering() == rewrite_files
  })
}

// A disk with no journal can keep both names of a file that's being moved. Once the one in the
// outbox has been sent, nothing tells that from a move that never began.
test "after a power cut, a file is sent again only if the disk left it in both folders" {
  with_a_rewrite_pending(() => {
    _ = simulate(() => run_command("order"))
    in_both = rewrite_files.filter(name => {
      ["outbox", "ledger.pending"].all(top => read_file("{top}/nordord/{name}") is not none)
    })

    expect in_both.size <= 1
    expect send_while_recovering() == (rewrite_files + in_both).sorted()
  })
}

// Power cuts are left out, since one can come after the dry run and undo a move that it saw.
test "after a kill or a failing disk, a dry run names the files still to reach the outbox" {
  with_a_rewrite_pending(() => {
    _ = simulate(except: [:power_loss], () => run_command("order"))
    named = output_of("order --dry-run").filter(line => line.contains("outbox/"))
    write_file("empty.csv", german.lines()[0])
    expect named.map(line => line.replace("An earlier run didn't write", "Wrote"))
      == output_of("receive empty.csv")[1..]
  })
}

// --- A ledger that's put back after a failure ---

// Power cuts are left out, since one can leave a file in both folders, as above.
test "a ledger from just before or after a run that fails can be put back, and no file comes twice" {
  is_from_before = each(true, false)
  with_a_rewrite_pending(() => {
    before = contents_of("ledger.json")
    issued_before = contents_of("issued.json")
    _ = simulate(except: [:power_loss], () => run_command("order"))
    after = contents_of("ledger.json")
    var sent = send_rewrite_files()
    for backup in [if is_from_before { before } else { after }, after] {
      write_file("ledger.json", backup)
      is_old_copy = backup == before and contents_of("issued.json") != issued_before
      for command in ["receive back.csv", "order --top-up"] {
        if is_old_copy {
          expect run_command(command) == old_copy_refusal("order 2")
        } else {
          _ = output_of(command)
        }

        sent.append(send_rewrite_files())
      }
    }

    expect sent.count(name => name == "order-0002-de.csv") == 1
    expect Set.of(sent).size == sent.size
  })
}

test "whatever fails, an invoice that any command has shown isn't lost to an old copy" {
  next = each("status", "account 1", "invoice 1 A 10")
  with_an_order_delivered(() => {
    backup = contents_of("ledger.json")
    first = simulate(() => run_command("invoice 1 A 10"))
    shown = (first.stdout + output_of(next).join("\n")).lower_ascii()
    write_file("ledger.json", backup)
    if shown.contains("invoice a") {
      expect run_command("account") == lost_invoice_refusal("A of 10.00")
    }
  })
}
