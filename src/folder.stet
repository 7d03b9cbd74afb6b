// The files in the working folder. No other module touches the disk.
import error
import io
import json
import ./config { Config }
import ./documents { Document }
import ./history { History }
import ./ledger { Item, Ledger }
import ./lines { Line }
import ./studio { Studio }

pub fn read_lines() -> List<Line> {
  sheet = io.read_text("lines.csv")
  lines.parse(sheet) catch e { fail error.other("lines.csv: {e}") }
}

pub fn read_config() -> Config {
  text = io.read_text("settings.json")
  config.parse(text) catch e { fail error.other("settings.json: {e}") }
}

pub fn read_returned(path: Path) -> Text { io.read_text(path) }

data Saved { items: List<Item>, history: History, notices_sent: Int, unwritten: List<Document> }
Saved is json.Json { is_saved = true }

fn encode(state: Studio) -> Text {
  Studio { ledger, history, notices_sent, unwritten } = state
  json.encode(Saved { items: ledger.items, history, notices_sent, unwritten })
}

fn decode(contents: [u8]) -> Studio {
  Saved { items, history, notices_sent, unwritten } = json.decode_saved<Saved>(contents)
  var ledger = Ledger()
  for item in take items { _ = ledger.add(item) }
  Studio { ledger, history, notices_sent, unwritten }
}

pub fn start_ledger() { io.save_new("ledger.json", encode(Studio {})) }

// A missing ledger isn't taken for an empty one, since the whole game would be ordered again.
pub fn load() -> Studio {
  contents = io.read("ledger.json") catch io.Error { reason: :missing, .. } {
    fail error.other(
      "there's no ledger.json here. Restore it, or run `batches init` for a new game"
    )
  }

  decode(contents) catch e { fail error.other("ledger.json: {e}") }
}

fn save(state: Studio) {
  claim if succeeds { io.save returned _ }

  io.save("ledger.json", encode(state))
}

// Every command that changes the ledger goes through here. Returns the action's result, and the
// documents that were put in the outbox.
//
// Documents are saved along with the change that made them, and only then written out. So a vendor
// can't be sent what the ledger doesn't know, and the next run writes what a crash left unwritten.
pub fn change<T, E>(action: fn(edit Studio) -> T fails E) -> (T, List<Document>) {
  claim before load() { io.lock returned _ }
  claim before write_out(document) {
    last save(saved) returned _ and saved.unwritten.has(document)
  }

  // What's reported as written was written.
  claim if succeeds {
    every document in result.1 { write_out(document) returned _ }
  }

  _lock = io.lock("ledger.lock")
  var state = load()
  left_over = state.unwritten.size
  outcome = action(edit state)
  for document in state.unwritten[left_over..] { refuse_if_taken(document) }
  save(state)

  written = replace(edit state.unwritten, [])
  for document in written { write_out(document) }
  if not written.is_empty() { save(state) }
  (outcome, written)
}

fn outbox_path(document: Document) -> Path { "outbox/{document.vendor}/{document.name}" }

fn refuse_if_taken(document: Document) {
  path = outbox_path(document)
  if io.exists(path) {
    fail error.other("{path} isn't in the ledger. Is ledger.json an old copy?")
  }
}

fn write_out(document: Document) {
  claim if succeeds { io.save returned _ }

  io.make_folders("outbox/{document.vendor}")
  io.save(outbox_path(document), document.contents)
}
