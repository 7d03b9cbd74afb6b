// All that's remembered between runs, and what one run of `order` does to it.
import time { Date }
import ./batching { Batch, Order, Terms }
import ./config { Config, Hold, Vendor }
import ./documents { Action, Document, Notice }
import ./history { History }
import ./invoices { Entry }
import ./ledger { Item, Job, Ledger, Progress, is_unneeded }
import ./lines { Line }
import ./words

// `unwritten` has the documents that may not have been written as files yet. Orders from earlier
// releases have no `terms`.
pub data Studio {
  ledger: Ledger = Ledger(),
  history: History = History {},
  notices_sent: Int = 0,
  unwritten: List<Document> = [],
  terms: List<Terms> = [],
  invoices: List<Entry> = [],
}

pub data Policy { may_top_up: Bool = false, holds_back: Bool = true }

pub data Round {
  notices: List<Notice> = [],
  orders: List<Order> = [],
  too_small: List<Batch> = [],
  held_lines: Int = 0,
}

pub fn Studio.run_round(
  edit self,
  current: [Line],
  settings: Config,
  policy: Policy,
  today: Date,
) -> Round {
  // Work that the game still needs is never canceled, even if its line is held back.
  claim every at in 0..@ledger.items.size {
    if @ledger.items[at].progress is :canceled
        and (any line in current { line.wording == @ledger.items[at].job.wording }) {
      at < old @ledger.items.size and (old @ledger.items)[at].progress is :canceled
    }
  }

  // No vendor is left working on a wording that has left the game.
  claim every item in @ledger.items { not is_unneeded(item, current) }

  // Each vendor is told of just its own items that were canceled or reinstated.
  claim if succeeds {
    tells_all_changes(result.notices, old @ledger.items, @ledger.items)
  }

  // Every line that's ready is translated or away in every language, unless it waits in a batch.
  claim if succeeds {
    every vendor in settings.vendors {
      every language, _ in vendor.rates {
        every line in current {
          if is_ready(line, @history, settings.hold, policy, today) {
            is_sent_or_waiting(
              Job { language, wording: line.wording },
              @ledger.items,
              result.too_small,
            )
          }
        }
      }
    }
  }

  // No other line is ordered.
  claim every at in old @ledger.items.size..@ledger.items.size {
    any line in current {
      line.wording == @ledger.items[at].job.wording
        and is_ready(line, @history, settings.hold, policy, today)
    }
  }

  // The orders hold just the ledger's new items, so nothing is sent twice or only thought to be.
  claim if succeeds {
    are_sent_as(result.orders, old @ledger.items.size, @ledger.items)
  }

  claim if succeeds {
    follow_prices_and_minimums(result.orders, result.too_small, settings.vendors, policy.may_top_up)
  }

  // Each order's terms are kept, and no earlier order's are changed, whatever the settings are now.
  claim if succeeds { records_terms_of(result.orders, old @terms, @terms) }

  claim @invoices == old @invoices

  // No item is forgotten or reworded, and no translation is lost.
  claim ledger.remembers(old @ledger.items, @ledger.items)

  // Nothing counts as away without its order's files being owed to the vendor.
  claim if succeeds { are_owed(result.orders, @unwritten) }

  // Files that a crash left unwritten are still owed.
  claim (old @unwritten).is_prefix_of(@unwritten)

  @history.observe(current, today)
  (ready, held) = ready_and_held(current, @history, settings.hold, policy, today)

  var round = Round {}
  canceled = @ledger.cancel_unneeded(current)
  round.notices.append(@notify(:cancel, canceled))
  reinstated = @reinstate_needed(ready, settings)
  prove every at in canceled {
    is_change(:cancel, (old @ledger.items)[at].progress, @ledger.items[at].progress)
  }

  prove every at in reinstated {
    is_change(:reinstate, (old @ledger.items)[at].progress, @ledger.items[at].progress)
  }

  round.notices.append(@notify(:reinstate, reinstated))

  prove tells_all_changes(round.notices, old @ledger.items, @ledger.items)
  (round.orders, round.too_small) = @place_orders(ready, settings.vendors, policy.may_top_up)

  // Whatever is in the ledger for a ready line isn't canceled, or it would have been reinstated.
  prove every item in @ledger.items { not is_wanted_again(item, ready, settings) }
  prove every vendor in settings.vendors {
    is_every_job_sent_or_waiting(vendor, ready, @ledger.items, round.too_small)
  }

  // This comes last, since a held line's wording may just have been sent for another line.
  languages = settings.languages()
  round.held_lines = held.count(line => languages.any(language => @is_unsent(line, language)))
  round
}

spec fn is_ready(line: Line, history: History, hold: Hold, policy: Policy, today: Date) -> Bool {
  has_words(line) and not (policy.holds_back and history.is_changing_often(line, hold, today))
}

// The job is away or translated, or it's in a batch that waits.
spec fn is_sent_or_waiting(job: Job, items: [Item], waiting: [Batch]) -> Bool {
  (any item in items { item.job == job and item.progress is not :canceled })
    or any batch in waiting {
      any quote in batch.quotes { quote.job == job }
    }
}

// The orders' quotes, one after another, are the items from `first` on.
spec fn are_sent_as(orders: [Order], first: Int, items: [Item]) -> Bool {
  0 <= first <= items.size
    and orders.flat_map(order => order.batch.quotes.map(quote => quote.job))
      == items[first..].map(item => item.job)
}

spec fn records_terms_of(orders: [Order], before: [Terms], after: [Terms]) -> Bool {
  before.is_prefix_of(after)
    and after.size == before.size + orders.size
    and every at in 0..orders.size {
      kept = after[before.size + at]
      vendor = orders[at].batch.vendor
      kept.order == orders[at].number
        and kept.charges == orders[at].batch.estimate.charges
        and kept.vendor == vendor.name
        and kept.currency == vendor.currency
        and kept.minimum == vendor.minimum
        and kept.cancel_fee == vendor.cancel_fee
    }
}

spec fn are_owed(orders: [Order], unwritten: [Document]) -> Bool {
  every order in orders {
    every document in documents.for_order(order) { unwritten.has(document) }
  }
}

// No order goes out below its vendor's minimum or with a top-up that wasn't asked for, and no batch
// waits that could have gone.
spec fn follow_prices_and_minimums(
  orders: [Order],
  waiting: [Batch],
  vendors: [Vendor],
  may_top_up: Bool,
) -> Bool {
  (every order in orders {
    is_priced_for(vendors, order.batch)
      and order.batch.estimate.total >= order.batch.vendor.minimum
      and (may_top_up or order.batch.estimate.top_up == 0)
  })
    and every batch in waiting {
      is_priced_for(vendors, batch)
        and not may_top_up
        and batch.estimate.charges.sum(charge => charge.amount) < batch.vendor.minimum
    }
}

spec fn is_priced_for(vendors: [Vendor], batch: Batch) -> Bool {
  batching.is_priced_fairly(batch) and any vendor in vendors { identical(vendor, batch.vendor) }
}

// A notice lists only its own vendor's items, and truthfully. Every item that changed is in one.
spec fn tells_all_changes(notices: [Notice], before: [Item], after: [Item]) -> Bool {
  before.size <= after.size
    and (every notice in notices {
      every at in notice.positions {
        at < before.size
          and before[at].vendor == notice.vendor
          and is_change(notice.action, before[at].progress, after[at].progress)
      }
    })
    and every at in 0..before.size {
      after[at].progress == before[at].progress
        or any notice in notices { notice.positions.has(at) }
    }
}

spec fn is_change(action: Action, before: Progress, after: Progress) -> Bool {
  match action {
    :cancel => before is :away and after is :canceled
    :reinstate => before is :canceled and after is :away
  }
}

// A line with no words is in neither list.
fn ready_and_held(
  current: [Line],
  history: History,
  hold: Hold,
  policy: Policy,
  today: Date,
) -> (List<Line>, List<Line>) {
  claim every line in result.0 {
    current.has(line) and is_ready(line, history, hold, policy, today)
  }

  claim every line in current {
    if is_ready(line, history, hold, policy, today) { result.0.has(line) }
  }

  var ready = List<Line>(), held = List<Line>()
  for line in current {
    if not has_words(line) { continue }
    if policy.holds_back and history.is_changing_often(line, hold, today) {
      held.push(line)
    } else {
      ready.push(line)
    }
  }

  (ready, held)
}

// A line such as "..." has nothing to translate.
pub fn has_words(line: Line) -> Bool { not words.of(line.wording.text).is_empty() }

fn Studio.is_unsent(self, line: Line, language: Str) -> Bool {
  position = @ledger.find(Job { language, wording: line.wording }) else return true
  @ledger.items[position].progress is :canceled
}

// Reinstates the canceled items whose wording is back in the game, and returns their positions.
fn Studio.reinstate_needed(edit self, ready: [Line], settings: Config) -> List<Size> {
  claim identical(self, Studio { ..old self, ledger: @ledger })
  claim @ledger.items.size == old @ledger.items.size
  claim every at in result { at < @ledger.items.size }
  claim every at in 0..@ledger.items.size {
    result.has(at) == is_wanted_again((old @ledger.items)[at], ready, settings)
      and @ledger.items[at] == away_if(result.has(at), (old @ledger.items)[at])
  }

  needed = Set.of(ready.map(line => line.wording))
  languages = settings.languages()
  var positions = List<Size>()
  for position, item in @ledger.items {
    invariant every at in positions { at < position }
    invariant every at in 0..position {
      positions.has(at) == is_wanted_again(@ledger.items[at], ready, settings)
    }

    if item.progress is :canceled
        and needed.has(item.job.wording)
        and languages.any(language => language == item.job.language) {
      positions.push(position)
    }
  }

  for done, position in positions {
    invariant every at in 0..@ledger.items.size {
      @ledger.items[at] == away_if(positions[..done].has(at), (old @ledger.items)[at])
    }

    @ledger.reinstate(position)
  }

  positions
}

spec fn is_wanted_again(item: Item, ready: [Line], settings: Config) -> Bool {
  item.progress is :canceled
    and any vendor in settings.vendors { batching.is_asked_of(vendor, ready, item.job) }
}

spec fn away_if(is_reinstated: Bool, item: Item) -> Item {
  if is_reinstated { Item { ..item, progress: :away } } else { item }
}

// A notice goes to the vendor who was sent the item, even if its language has moved to another.
fn Studio.notify(edit self, action: Action, positions: [Size]) -> List<Notice> {
  proved require every at in positions { at < @ledger.items.size }
  claim identical(@ledger, old @ledger) and identical(@history, old @history)
  claim (old @unwritten).is_prefix_of(@unwritten)
  claim every notice in result { @unwritten.has(documents.for_notice(notice, @ledger)) }
  claim every notice in result {
    notice.action == action and every at in notice.positions {
      positions.has(at) and @ledger.items[at].vendor == notice.vendor
    }
  }

  claim every at in positions {
    any notice in result { notice.positions.has(at) }
  }

  var notices = List<Notice>()
  by_vendor: Map<Text, List<Size>> =
    positions.group_by(position => copy @ledger.items[position].vendor)
  for vendor, theirs in by_vendor {
    invariant every at in positions {
      _rest.has(@ledger.items[at].vendor) or any notice in notices { notice.positions.has(at) }
    }

    @notices_sent += 1
    notice = Notice { number: @notices_sent, vendor, action, positions: theirs }
    @unwritten.push(documents.for_notice(notice, @ledger))
    notices.push(notice)
  }

  notices
}

// Returns the orders that were placed, and the batches that wait for their vendor's minimum.
fn Studio.place_orders(
  edit self,
  ready: [Line],
  vendors: [Vendor],
  may_top_up: Bool,
) -> (List<Order>, List<Batch>) {
  claim identical(@history, old @history)
  claim (old @ledger.items).is_prefix_of(@ledger.items)
    and (old @unwritten).is_prefix_of(@unwritten)
  claim every at in old @ledger.items.size..@ledger.items.size {
    @ledger.items[at].progress is :away
      and any line in ready { line.wording == @ledger.items[at].job.wording }
  }

  claim if succeeds { are_sent_as(result.0, old @ledger.items.size, @ledger.items) }
  claim if succeeds { are_owed(result.0, @unwritten) }
  claim if succeeds { records_terms_of(result.0, old @terms, @terms) }
  claim if succeeds {
    follow_prices_and_minimums(result.0, result.1, vendors, may_top_up)
  }

  claim if succeeds {
    every vendor in vendors {
      is_all_in_ledger_or_one_batch(vendor, ready, @ledger.items, result.1)
    }
  }

  var orders = List<Order>(), too_small = List<Batch>()
  for done, vendor in vendors {
    invariant are_sent_as(orders, old @ledger.items.size, @ledger.items)
    invariant every earlier in vendors[..done] {
      is_all_in_ledger_or_one_batch(earlier, ready, @ledger.items, too_small)
    }

    match batching.order_from(edit @ledger, ready, vendor, may_top_up) {
      :no_work => {}
      :too_small(batch) => too_small.push(batch)
      :placed(order) => {
        @unwritten.append(documents.for_order(order))
        @terms.push(order.terms())
        orders.push(order)
      }
    }
  }

  (orders, too_small)
}

// All of the vendor's work is in the ledger, apart from what's in one waiting batch.
spec fn is_all_in_ledger_or_one_batch(
  vendor: Vendor,
  ready: [Line],
  items: [Item],
  waiting: [Batch],
) -> Bool {
  batching.leaves_nothing_out([], items, ready, vendor) or any batch in waiting {
    batching.leaves_nothing_out(batch.quotes, items, ready, vendor)
  }
}

spec fn is_every_job_sent_or_waiting(
  vendor: Vendor,
  ready: [Line],
  items: [Item],
  waiting: [Batch],
) -> Bool {
  every language, _ in vendor.rates {
    every line in ready {
      is_sent_or_waiting(Job { language, wording: line.wording }, items, waiting)
    }
  }
}
