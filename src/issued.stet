// How far a folder's orders, notices and invoices have got. It's kept apart from the ledger, so
// that an old copy of the ledger can be told from the latest one.
import json
import ./documents { Document }
import ./invoices { Entry }
import ./studio { Studio }

// `are_written` is true once all of their files have been written. Invoices are listed and not just
// counted, since a copy that was made after a crash can have as many entries, but other ones.
pub data Issued { last_order: Int, last_notice: Int, are_written: Bool, invoices: List<Entry> = [] }
pub Issued is json.Json { is_saved = true }

pub const unrecorded = Issued { last_order: 0, last_notice: 0, are_written: false }

pub fn of(state: Studio) -> Issued {
  Issued {
    last_order: state.ledger.last_order(),
    last_notice: state.notices_sent,
    are_written: state.unwritten.is_empty(),
    invoices: state.invoices,
  }
}

pub type OldCopy = lacks_order(Int) | lacks_notice(Int) | lacks_invoice(Entry)

pub OldCopy is Shown {
  fn text(self) -> LogLine {
    lacking: LogLine = match self {
      :lacks_order(number) => "order {number} was issued"
      :lacks_notice(number) => "notice {number} was issued"
      :lacks_invoice(Entry { order, reference, amount }) =>
        "invoice {reference} of {amount} for order {order} was recorded"
    }

    "{lacking} here, but isn't in the ledger. Is ledger.json an old copy?"
  }
}

// A ledger may know more than this does, as it will after a crash.
pub fn Issued.check(self, state: Studio) -> OldCopy? {
  if @last_order > state.ledger.last_order() { return :lacks_order(@last_order) }
  if @last_notice > state.notices_sent { return :lacks_notice(@last_notice) }
  for at, entry in @invoices {
    if state.invoices.get(at) != entry { return :lacks_invoice(entry) }
  }

  none
}

pub fn Issued.has_written(self, document: Document) -> Bool {
  @are_written and match document.serial() {
    some(:order(number)) => number <= @last_order
    some(:notice(number)) => number <= @last_notice
    none => false
  }
}
