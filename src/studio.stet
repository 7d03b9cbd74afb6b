// All that's remembered between runs, and what one run of `order` does to it.
import time { Date }
import ./batching { Batch, Order }
import ./config { Config }
import ./documents { Action, Document, Notice }
import ./history { History }
import ./ledger { Item, Job, Ledger, Progress, is_unneeded }
import ./lines { Line }
import ./words

// `unwritten` has the documents that may not have reached the outbox yet.
pub data Studio {
  ledger: Ledger = Ledger(),
  history: History = History {},
  notices_sent: Int = 0,
  unwritten: List<Document> = [],
}

pub data Policy { may_top_up: Bool = false, holds_back: Bool = true }

pub data Round {
  notices: List<Notice> = [],
  orders: List<Order> = [],
  too_small: List<Batch> = [],
  held_lines: Int = 0,
}

pub fn Studio.run_round(
  edit self,
  current: [Line],
  settings: Config,
  policy: Policy,
  today: Date,
) -> Round {
  // Work that the game still needs is never canceled, even if its line is held back.
  claim every at in 0..@ledger.items.size {
    if @ledger.items[at].progress is :canceled
        and (any line in current { line.wording == @ledger.items[at].job.wording }) {
      at < old @ledger.items.size and (old @ledger.items)[at].progress is :canceled
    }
  }

  // No vendor is left working on a wording that has left the game.
  claim every item in @ledger.items { not is_unneeded(item, current) }

  // Each vendor is told of just its own items that were canceled or reinstated.
  claim if succeeds {
    tells_all_changes(result.notices, old @ledger.items, @ledger.items)
  }

  @history.observe(current, today)
  var round = Round {}, ready = List<Line>(), held = List<Line>()
  for line in current {
    if not has_words(line) { continue }
    if policy.holds_back and @history.is_changing_often(line.id, settings.hold, today) {
      held.push(line)
    } else {
      ready.push(line)
    }
  }

  prove every line in ready { current.has(line) }
  canceled = @ledger.cancel_unneeded(current)
  round.notices.append(@notify(:cancel, canceled))
  reinstated = @reinstate_needed(ready, settings)
  prove every at in canceled {
    is_change(:cancel, (old @ledger.items)[at].progress, @ledger.items[at].progress)
  }

  prove every at in reinstated {
    is_change(:reinstate, (old @ledger.items)[at].progress, @ledger.items[at].progress)
  }

  round.notices.append(@notify(:reinstate, reinstated))

  spec notified = @ledger.items
  spec notices = round.notices
  prove tells_all_changes(notices, old @ledger.items, notified)
  for vendor in settings.vendors {
    invariant notified.is_prefix_of(@ledger.items) and round.notices == notices

    match batching.order_from(edit @ledger, ready, vendor, policy.may_top_up) {
      :no_work => {}
      :too_small(batch) => round.too_small.push(batch)
      :placed(order) => {
        @unwritten.append(documents.for_order(order))
        round.orders.push(order)
      }
    }
  }

  // This comes last, since a held line's wording may just have been sent for another line.
  languages = settings.languages()
  round.held_lines = held.count(line => languages.any(language => @is_unsent(line, language)))
  round
}

spec fn tells_all_changes(notices: [Notice], before: [Item], after: [Item]) -> Bool {
  before.size <= after.size
    and (every notice in notices {
      every at in notice.positions {
        at < before.size
          and before[at].vendor == notice.vendor
          and is_change(notice.action, before[at].progress, after[at].progress)
      }
    })
    and every at in 0..before.size {
      after[at].progress == before[at].progress
        or any notice in notices { notice.positions.has(at) }
    }
}

spec fn is_change(action: Action, before: Progress, after: Progress) -> Bool {
  match action {
    :cancel => before is :away and after is :canceled
    :reinstate => before is :canceled and after is :away
  }
}

// A line such as "..." has nothing to translate.
pub fn has_words(line: Line) -> Bool { not words.of(line.wording.text).is_empty() }

fn Studio.is_unsent(self, line: Line, language: Str) -> Bool {
  position = @ledger.find(Job { language, wording: line.wording }) else return true
  @ledger.items[position].progress is :canceled
}

// Reinstates the canceled items whose wording is back in the game, and returns their positions.
fn Studio.reinstate_needed(edit self, ready: [Line], settings: Config) -> List<Size> {
  claim identical(self, Studio { ..old self, ledger: @ledger })
  claim @ledger.items.size == old @ledger.items.size
  claim every at in result { at < @ledger.items.size }
  claim every at in 0..@ledger.items.size {
    result.has(at) == is_wanted_again((old @ledger.items)[at], ready, settings)
      and @ledger.items[at]
        == if result.has(at) {
          Item { ..(old @ledger.items)[at], progress: :away }
        } else {
          (old @ledger.items)[at]
        }
  }

  needed = Set.of(ready.map(line => line.wording))
  languages = settings.languages()
  var positions = List<Size>()
  for position, item in @ledger.items {
    invariant every at in positions { at < position }

    invariant every at in 0..position {
      positions.has(at) == is_wanted_again(@ledger.items[at], ready, settings)
    }

    if item.progress is :canceled
        and needed.has(item.job.wording)
        and languages.any(language => language == item.job.language) {
      positions.push(position)
    }
  }

  for done, position in positions {
    invariant every at in 0..@ledger.items.size {
      @ledger.items[at]
        == if positions[..done].has(at) {
          Item { ..(old @ledger.items)[at], progress: :away }
        } else {
          (old @ledger.items)[at]
        }
    }

    @ledger.reinstate(position)
  }

  positions
}

spec fn is_wanted_again(item: Item, ready: [Line], settings: Config) -> Bool {
  item.progress is :canceled
    and (any line in ready { line.wording == item.job.wording })
    and any language in settings.languages() { language == item.job.language }
}

// A notice goes to the vendor who was sent the item, even if its language has moved to another.
fn Studio.notify(edit self, action: Action, positions: [Size]) -> List<Notice> {
  require every at in positions { at < @ledger.items.size }
  claim identical(@ledger, old @ledger) and identical(@history, old @history)
  claim every notice in result {
    notice.action == action and every at in notice.positions {
      positions.has(at) and @ledger.items[at].vendor == notice.vendor
    }
  }

  claim every at in positions {
    any notice in result { notice.positions.has(at) }
  }

  var notices = List<Notice>()
  by_vendor: Map<Text, List<Size>> =
    positions.group_by(position => copy @ledger.items[position].vendor)
  for vendor, theirs in by_vendor {
    invariant every at in positions {
      _rest.has(@ledger.items[at].vendor) or any notice in notices { notice.positions.has(at) }
    }

    @notices_sent += 1
    notice = Notice { number: @notices_sent, vendor, action, positions: theirs }
    @unwritten.push(documents.for_notice(notice, @ledger))
    notices.push(notice)
  }

  notices
}
