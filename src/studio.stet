// All that's remembered between runs, and what one run of `order` does to it.
import time { Date }
import ./batching { Batch, Order }
import ./config { Config }
import ./documents { Action, Document, Notice }
import ./history { History }
import ./ledger { Job, Ledger }
import ./lines { Line }
import ./words

// `unwritten` has the documents that may not have reached the outbox yet.
pub data Studio {
  ledger: Ledger = Ledger(),
  history: History = History {},
  notices_sent: Int = 0,
  unwritten: List<Document> = [],
}

pub data Policy { may_top_up: Bool = false, holds_back: Bool = true }

pub data Round {
  notices: List<Notice> = [],
  orders: List<Order> = [],
  too_small: List<Batch> = [],
  held_lines: Int = 0,
}

pub fn Studio.run_round(
  edit self,
  current: [Line],
  settings: Config,
  policy: Policy,
  today: Date,
) -> Round {
  @history.observe(current, today)
  var round = Round {}, ready = List<Line>(), held = List<Line>()
  for line in current {
    if not has_words(line) { continue }
    if policy.holds_back and @history.is_changing_often(line.id, settings.hold, today) {
      held.push(line)
    } else {
      ready.push(line)
    }
  }

  canceled = @ledger.cancel_unneeded(current)
  round.notices.append(@notify(:cancel, canceled))
  reinstated = @reinstate_needed(ready, settings)
  round.notices.append(@notify(:reinstate, reinstated))

  for vendor in settings.vendors {
    match batching.order_from(edit @ledger, ready, vendor, policy.may_top_up) {
      :no_work => {}
      :too_small(batch) => round.too_small.push(batch)
      :placed(order) => {
        @unwritten.append(documents.for_order(order))
        round.orders.push(order)
      }
    }
  }

  // This comes last, since a held line's wording may just have been sent for another line.
  languages = settings.languages()
  round.held_lines = held.count(line => languages.any(language => @is_unsent(line, language)))
  round
}

// A line such as "..." has nothing to translate.
pub fn has_words(line: Line) -> Bool { not words.of(line.wording.text).is_empty() }

fn Studio.is_unsent(self, line: Line, language: Str) -> Bool {
  position = @ledger.find(Job { language, wording: line.wording }) else return true
  @ledger.items[position].progress is :canceled
}

// Reinstates the canceled items whose wording is back in the game, and returns their positions.
fn Studio.reinstate_needed(edit self, ready: [Line], settings: Config) -> List<Size> {
  needed = Set.of(ready.map(line => line.wording))
  languages = settings.languages()
  var positions = List<Size>()
  for position, item in @ledger.items {
    if item.progress is :canceled
        and needed.has(item.job.wording)
        and languages.any(language => language == item.job.language) {
      positions.push(position)
    }
  }

  for position in positions { @ledger.reinstate(position) }
  positions
}

// A notice goes to the vendor who was sent the item, even if its language has moved to another.
fn Studio.notify(edit self, action: Action, positions: [Size]) -> List<Notice> {
  var notices = List<Notice>()
  by_vendor: Map<Text, List<Size>> =
    positions.group_by(position => copy @ledger.items[position].vendor)
  for vendor, theirs in by_vendor {
    @notices_sent += 1
    notice = Notice { number: @notices_sent, vendor, action, positions: theirs }
    @unwritten.push(documents.for_notice(notice, @ledger))
    notices.push(notice)
  }

  notices
}
