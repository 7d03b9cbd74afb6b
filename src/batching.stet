// Gathers and prices the work that a vendor hasn't been sent, and orders it if there's enough.
import ./config { Vendor }
import ./ledger { Item, Job, Ledger }
import ./lines { Line, Wording }
import ./memory { Match, Memory, Pair }
import ./pricing { Charge, Estimate, Work }
import ./words

// `reuse` is the earlier translation that earns the line its discount.
pub data Quote { job: Job, line_id: Text, work: Work, reuse: Match? }

pub data Batch { vendor: Vendor, quotes: List<Quote>, estimate: Estimate }

// The quotes are in the ledger, one after another, from `first_position`.
pub data Order { number: Int, first_position: Size, batch: Batch }

pub fn Batch.words(self) -> Int { @quotes.sum(quote => quote.work.words) }

// Returns the first line of each wording that has never been ordered in this language.
fn unordered(ordered: Ledger, ready: [Line], language: Str) -> List<Line> {
  claim every line in result {
    ready.has(line) and ordered.find(Job { language, wording: line.wording }) is none
  }

  claim every a in 0..result.size {
    every b in 0..a { result[a].wording != result[b].wording }
  }

  var chosen = List<Line>(), seen = Set<Wording>()
  for line in ready {
    if ordered.find(Job { language, wording: line.wording }) is none and seen.add(line.wording) {
      chosen.push(line)
    }
  }

  chosen
}

// Translations of outdated wording are included, since they're the likeliest to be of use.
fn memory_for(ordered: Ledger, language: Str) -> Memory {
  var pairs = List<Pair>()
  for item in ordered.items {
    if item.job.language == language and item.progress is :returned(translation) {
      pairs.push(Pair { text: item.job.wording.text, translation })
    }
  }

  Memory(pairs)
}

fn quote_lines(ordered: Ledger, wanted: [Line], language: Str) -> List<Quote> {
  if wanted.is_empty() { return [] }

  earlier = memory_for(ordered, language)
  var quotes = List<Quote>(), texts = Set<Text>()
  for line in wanted {
    text = line.wording.text
    var reuse = earlier.best_match(text)
    var band = pricing.band_for(reuse?.likeness else 0)
    is_first = texts.add(text)
    if not is_first and band is not :exact {
      band = :repeat
      reuse = none
    }

    work = Work { words: words.of(text).size, band }
    quotes.push(Quote {
      job: Job { language, wording: line.wording },
      line_id: line.id,
      work,
      reuse,
    })
  }

  quotes
}

// One batch has all of a vendor's languages, since together they reach the minimum sooner.
fn gather(ordered: Ledger, ready: [Line], vendor: Vendor) -> Batch {
  claim if succeeds {
    is_priced_fairly(result) and result.vendor.minimum == vendor.minimum
  }

  var quotes = List<Quote>(), charges = List<Charge>()
  for language, rate in vendor.rates {
    quoted = quote_lines(ordered, unordered(ordered, ready, language), language)
    work = quoted.map(quote => quote.work)
    charges.append(pricing.charges(language, work, rate, vendor.discounts))
    quotes.append(quoted)
  }

  Batch { vendor, quotes, estimate: pricing.estimate(charges, vendor.minimum) }
}

// The estimate's bands have as many words as are sent, and its total is their price, or else the
// vendor's minimum.
spec fn is_priced_fairly(batch: Batch) -> Bool {
  cost = batch.estimate.charges.sum(charge => charge.amount)
  batch.estimate.charges.sum(charge => charge.work.words)
      == batch.quotes.sum(quote => quote.work.words)
    and batch.estimate.total == max(cost, batch.vendor.minimum)
    and batch.estimate.total == cost + batch.estimate.top_up
}

pub type Decision = no_work | too_small(Batch) | placed(Order)

pub fn order_from(
  edit ordered: Ledger,
  ready: [Line],
  vendor: Vendor,
  may_top_up: Bool,
) -> Decision {
  claim if succeeds and result is :placed(order) { is_priced_fairly(order.batch) }

  // An order has only work that was never ordered before, and the ledger remembers all of it.
  claim if succeeds and result is :placed(order) {
    order.first_position == old ordered.items.size
      and ordered.items.size == order.first_position + order.batch.quotes.size
      and every at in 0..order.batch.quotes.size {
        ordered.items[order.first_position + at].job == order.batch.quotes[at].job
          and every earlier in old ordered.items { earlier.job != order.batch.quotes[at].job }
      }
  }

  // No order goes out below the minimum, and no top-up is paid unless it was asked for.
  claim if succeeds and result is :placed(order) {
    order.batch.estimate.total >= vendor.minimum
      and (may_top_up or order.batch.estimate.top_up == 0)
  }

  // A batch waits only if it's below the minimum, and then none of it counts as ordered.
  claim if succeeds and result is :too_small(batch) {
    not may_top_up
      and batch.estimate.charges.sum(charge => charge.amount) < vendor.minimum
      and ordered.items == old ordered.items
  }

  batch = gather(ordered, ready, vendor)
  if batch.quotes.is_empty() { return :no_work }
  if batch.estimate.top_up > 0 and not may_top_up { return :too_small(batch) }

  number = (ordered.items.last()?.order else 0) + 1
  first_position = ordered.items.size
  for Quote { job, line_id, work, .. } in batch.quotes {
    item = Item { job, line_id, vendor: vendor.name, order: number, work, progress: :away }
    _ = ordered.add(item)
  }

  :placed(Order { number, first_position, batch })
}
