// How far a folder's orders and notices have got. It's kept apart from the ledger, so that an old
// copy of the ledger can be told from the latest one.
import json
import ./documents { Document }
import ./studio { Studio }

// `are_written` is true once all of their files have been written.
pub data Issued { last_order: Int, last_notice: Int, are_written: Bool }
pub Issued is json.Json { is_saved = true }

pub const unrecorded = Issued { last_order: 0, last_notice: 0, are_written: false }

pub fn of(state: Studio) -> Issued {
  Issued {
    last_order: state.ledger.last_order(),
    last_notice: state.notices_sent,
    are_written: state.unwritten.is_empty(),
  }
}

pub type OldCopy = lacks_order(Int) | lacks_notice(Int)

pub OldCopy is Shown {
  fn text(self) -> LogLine {
    lacking: LogLine = match self {
      :lacks_order(number) => "order {number}"
      :lacks_notice(number) => "notice {number}"
    }

    "{lacking} was issued here, but isn't in the ledger. Is ledger.json an old copy?"
  }
}

// A ledger may know more than this does, as it will after a crash.
pub fn Issued.check(self, state: Studio) -> OldCopy? {
  if @last_order > state.ledger.last_order() { return :lacks_order(@last_order) }
  if @last_notice > state.notices_sent { return :lacks_notice(@last_notice) }
  none
}

pub fn Issued.has_written(self, document: Document) -> Bool {
  @are_written and match document.serial() {
    some(:order(number)) => number <= @last_order
    some(:notice(number)) => number <= @last_notice
    none => false
  }
}
