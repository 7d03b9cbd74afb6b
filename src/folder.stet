// The files in the working folder. No other module touches the disk.
import error
import file_details
import io
import json
import ./batching { Terms }
import ./config { Config }
import ./documents { Address, Document, outbox_folder }
import ./history { History }
import ./invoices { Entry }
import ./issued { Issued }
import ./ledger { Item, Ledger }
import ./lines { Line }
import ./studio { Studio }

pub fn read_lines() -> List<Line> {
  sheet = io.read_text("lines.csv")
  lines.parse(sheet) catch e { fail error.other("lines.csv: {e}") }
}

pub fn read_config() -> Config {
  text = io.read_text("settings.json")
  config.parse(text) catch e { fail error.other("settings.json: {e}") }
}

pub fn read_returned(path: Path) -> Text { io.read_text(path) }

// The layout of ledger.json.
pub data Saved {
  items: List<Item>,
  history: History,
  notices_sent: Int,
  unwritten: List<Document>,
  terms: List<Terms> = [],
  invoices: List<Entry> = [],
  has_unconfirmed_invoice: Bool = false,
}

pub Saved is json.Json { is_saved = true }

// An invoice is unconfirmed until a run has safely saved it in issued.json too, and until then an
// old copy of the ledger could lose it unnoticed. It isn't enough to find it in issued.json, since
// a power cut can still undo a save that was interrupted.
pub type Loaded { pub state: Studio, has_unconfirmed_invoice: Bool }

fn encode(state: Studio, has_unconfirmed_invoice: Bool) -> Text {
  Studio { ledger, history, notices_sent, unwritten, terms, invoices } = state
  json.encode(Saved {
    items: ledger.items,
    history,
    notices_sent,
    unwritten,
    terms,
    invoices,
    has_unconfirmed_invoice,
  })
}

fn decode(contents: [u8]) -> Loaded {
  Saved { items, history, notices_sent, unwritten, terms, invoices, has_unconfirmed_invoice } =
    json.decode_saved<Saved>(contents)
  var ledger = Ledger()
  for item in take items { _ = ledger.add(item) }
  state = Studio { ledger, history, notices_sent, unwritten, terms, invoices }
  Loaded { state, has_unconfirmed_invoice }
}

pub fn start_ledger() {
  io.save_new("ledger.json", encode(Studio {}, has_unconfirmed_invoice: false))
}

// A missing ledger isn't taken for an empty one, since the whole game would be ordered again.
pub fn load() -> Loaded {
  contents = io.read("ledger.json") catch io.Error { reason: :missing, .. } {
    fail error.other(
      "there's no ledger.json here. Restore it, or run `batches init` for a new game"
    )
  }

  decode(contents) catch e { fail error.other("ledger.json: {e}") }
}

fn save(state: Studio, has_unconfirmed_invoice: Bool) {
  claim if succeeds { io.save returned _ }

  io.save("ledger.json", encode(state, has_unconfirmed_invoice))
}

fn read_issued() -> Issued {
  contents = io.read("issued.json") catch io.Error { reason: :missing, .. } {
    return issued.unrecorded
  }

  json.decode_saved<Issued>(contents) catch e { fail error.other("issued.json: {e}") }
}

fn save_issued(record: Issued) {
  claim if succeeds { io.save returned _ }

  io.save("issued.json", json.encode(record))
}

// The ledger comes first, since a crash that left issued.json ahead would make it look old.
fn save_ledger_and_issued(state: Studio, has_unconfirmed_invoice: Bool) {
  save(state, has_unconfirmed_invoice)
  save_issued(issued.of(state))
}

spec fn has_issued_caught_up() -> Bool {
  last save(saved, _) returned _
    and last save_issued(record) returned _
    and record == issued.of(saved)
}

// Either this run has saved them in issued.json, or an earlier one had confirmed them all.
spec fn are_confirmed(invoices: [Entry]) -> Bool {
  (last save_issued(record) returned _ and record.invoices == invoices)
    or (last load_latest returned loaded
      and loaded.state.invoices == invoices
      and not loaded.has_unconfirmed_invoice)
}

// Two folders that shared a ledger would each have their own lock, and could both order at once.
fn refuse_if_linked() {
  if file_details.metadata("ledger.json", follow: false)?.kind == :link {
    fail error.other("ledger.json is a symbolic link. Share the whole folder instead")
  }
}

spec fn is_known_not_to_be_linked() -> Bool {
  last file_details.metadata(follow: false) returned found and found?.kind != :link
}

// Refuses an old copy of the ledger, or a link in its place.
pub fn load_latest() -> Loaded {
  // A reader has no lock. In this order, another run can't make the ledger look old to it.
  claim before load() { read_issued returned _ }

  // It's never another folder's ledger, reached through a link.
  claim before load() { is_known_not_to_be_linked() }

  // It has every order and notice that was issued, and every invoice and change to one.
  claim if succeeds {
    last read_issued returned record
      and record.last_order <= result.state.ledger.last_order()
      and record.last_notice <= result.state.notices_sent
      and record.invoices.is_prefix_of(result.state.invoices)
  }

  refuse_if_linked()
  so_far = read_issued()
  var loaded = load()
  if so_far.check(loaded.state) is some(old_copy) { fail old_copy }

  // A copy that was made after an interrupted run still owes files that may since have been sent.
  loaded.state.unwritten.retain(document => not so_far.has_written(document))
  loaded
}

// Every command that changes the ledger goes through here. Returns the action's result, and the
// files that were put in the outbox.
//
// A document is saved along with the change that made it, then written to ledger.pending/, and only
// moved to the outbox once the ledger no longer owes it. So a vendor can't be sent what the ledger
// doesn't know, and the run after a crash adds just the files that never reached the outbox.
pub fn change<T, E>(action: fn(edit Studio) -> T fails E) -> (T, List<Address>) {
  // The ledger is read only under the lock, and not even a lock is made for one that's a link.
  claim before io.lock { is_known_not_to_be_linked() }
  claim before load() { io.lock returned _ }
  claim before read_issued() { io.lock returned _ }

  // An old copy is never changed, and no command drops an invoice's entry or an order's terms.
  claim before save(saved, _) {
    last load_latest returned loaded
      and loaded.state.invoices.is_prefix_of(saved.invoices)
      and loaded.state.terms.is_prefix_of(saved.terms)
  }

  // The ledger always says truthfully whether it has an unconfirmed invoice.
  claim before save(saved, has_unconfirmed_invoice) {
    has_unconfirmed_invoice != are_confirmed(saved.invoices)
  }

  // issued.json only ever follows a saved ledger, and an old copy never sets it back.
  claim before save_issued(record) {
    last load_latest returned _ and last save(saved, _) returned _ and record == issued.of(saved)
  }

  // A file is written only while the saved ledger owes it, and sent only once that owes none.
  claim before write_pending(document) {
    has_issued_caught_up() and last save(saved, _) returned _ and saved.unwritten.has(document)
  }

  claim before move_to_outbox(_) {
    has_issued_caught_up() and last save(saved, _) returned _ and saved.unwritten.is_empty()
  }

  // No change is reported until it's in both files, even one that makes no documents.
  claim if succeeds { has_issued_caught_up() }

  // What's reported as written was written.
  claim if succeeds {
    every address in result.1 { move_to_outbox(address) returned _ }
  }

  refuse_if_linked()
  _lock = io.lock("ledger.lock")
  var loaded = load_latest()
  edit state = loaded.state
  (documents_before, invoices_before) = (state.unwritten.size, state.invoices.size)
  outcome = action(edit state)
  for document in state.unwritten[documents_before..] { refuse_if_taken(document.address()) }
  has_unconfirmed_invoice = loaded.has_unconfirmed_invoice or state.invoices.size > invoices_before
  save_ledger_and_issued(state, has_unconfirmed_invoice)

  // That ledger tells the next run what's left to do if this one stops. Its invoices are now safe
  // in issued.json, so once its documents are written, it's saved again with nothing left.
  if has_unconfirmed_invoice or not state.unwritten.is_empty() {
    for document in state.unwritten { write_pending(document) }
    state.unwritten = []
    save_ledger_and_issued(state, has_unconfirmed_invoice: false)
  }

  (outcome, move_all_to_outbox())
}

// Shows `view` a ledger whose invoices can't be lost unnoticed, since whoever sees one won't record
// it again. It writes only if a run stopped before confirming one, and then returns as `change`
// does.
pub fn view_confirmed<T: Owned, E>(view: fn(Studio) -> T fails E) -> (T, List<Address>) {
  loaded = load_latest()
  if loaded.has_unconfirmed_invoice { return change((edit latest) => view(latest)) }
  (view(loaded.state), [])
}

// Returns the files that an interrupted run didn't get into the outbox.
pub fn left_over(state: Studio) -> List<Address> {
  var addresses = list_pending()
  for document in state.unwritten { _ = addresses.push_unique(document.address()) }
  addresses
}

const pending: Path = "ledger.pending"

fn pending_folder(vendor: Str) -> Path { "{pending}/{vendor}" }
fn pending_path(address: Address) -> Path { "{pending_folder(address.vendor)}/{address.name}" }

fn refuse_if_taken(address: Address) {
  for path in [address.outbox_path(), pending_path(address)] {
    if io.exists(path) {
      fail error.other("{path} isn't in the ledger. Is ledger.json an old copy?")
    }
  }
}

fn write_pending(document: Document) {
  claim if succeeds { io.save returned _ }

  io.make_folders(pending_folder(document.vendor))
  io.save(pending_path(document.address()), document.contents)
}

fn list_pending() -> List<Address> {
  pending_vendors().flat_map(vendor => {
    visible_names(pending_folder(vendor)).map(name => Address { vendor, name })
  })
}

fn pending_vendors() -> List<Text> {
  if io.exists(pending) { visible_names(pending) } else { [] }
}

// A hidden file is what's left of a save that was cut short, or belongs to a file manager.
fn visible_names(path: Path) -> List<Text> {
  io.list_names(path).filter(name => not name.starts_with("."))
}

// Empties ledger.pending/, whichever run filled it, and returns the files that were moved.
fn move_all_to_outbox() -> List<Address> {
  sync_earlier_moves()
  addresses = list_pending()
  for address in addresses { move_to_outbox(address) }
  addresses
}

// It isn't a plain rename, since the outbox may be a link to another disk.
fn move_to_outbox(address: Address) {
  claim if succeeds { file_details.move returned _ }

  io.make_folders(outbox_folder(address.vendor))
  file_details.move(pending_path(address), address.outbox_path())
}

// If a run stopped just after a move, a power cut could still put the file back to be sent again.
// The outbox comes first, so that a cut in between can't leave the file in neither folder.
fn sync_earlier_moves() {
  for vendor in pending_vendors() {
    if io.exists(outbox_folder(vendor)) { io.sync(outbox_folder(vendor)) }
    io.sync(pending_folder(vendor))
  }
}
