// A ledger.json that's a symbolic link.
import file_details
import server/scenarios { remove_file, run_command, write_file }
import ../main { contents_of, output_of, refusal, rewrite, with_an_order_delivered }

with scenarios

fn link_ledger_to(target: Path) {
  remove_file("ledger.json")
  scenarios.main_host().edit_disk(disk => {
    with Fs, Disk, FileInfo, FileControl = edit disk {
      file_details.make_symlink(target, "ledger.json") catch _ { panic("the name is free") }
    }
  })
}

fn all_files() -> Map<Text, List<u8>> { scenarios.main_host().edit_disk(disk => copy disk.files) }

test "wherever a linked ledger.json leads, nothing is ordered, received or billed through it" {
  target: Path = each("shared.json", "/tmp/ledger.json", "missing.json", "ledger.json")
  with_an_order_delivered(() => {
    rewrite("staden", "byn")
    for path in ["shared.json", "/tmp/ledger.json"] { write_file(path, contents_of("ledger.json")) }
    for path in ["ledger.lock", "issued.json"] { remove_file(path) }
    link_ledger_to(target)
    before = all_files()
    for command in [
      "order --top-up", "order --dry-run", "receive back.csv", "account", "account 1",
      "invoice 1 A 1",
    ] {
      expect run_command(command)
        == refusal("ledger.json is a symbolic link. Share the whole folder instead")
    }

    expect run_command("init").exit_code == 2
    expect all_files() == before
  })
}

test "status and export read a linked ledger.json" {
  commands = ["status", "status de", "export de", "export de --draft"]
  with_an_order_delivered(() => {
    rewrite("staden", "byn")
    before = commands.map(output_of)
    write_file("/tmp/ledger.json", contents_of("ledger.json"))
    link_ledger_to("/tmp/ledger.json")
    expect commands.map(output_of) == before
  })
}
