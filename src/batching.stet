// Gathers and prices the work that a vendor hasn't been sent, and orders it if there's enough.
import ./config { Minimum, Vendor }
import ./faults
import ./ledger { Item, Job, Ledger }
import ./lines { Line, Wording }
import ./memory { Match, Memory, Pair }
import ./pricing { Band, Charge, Estimate, Percent, Work, words_in }
import ./words

// `reuse` is the earlier translation that earns the line its discount.
pub data Quote { job: Job, line_id: Text, work: Work, reuse: Match? }

pub data Batch { vendor: Vendor, quotes: List<Quote>, estimate: Estimate }

// The quotes are in the ledger, one after another, from `first_position`.
pub data Order { number: Int, first_position: Size, batch: Batch }

// What an order was placed on. It's kept, since the settings can change and the vendor can go.
pub data Terms {
  order: Int,
  vendor: Text,
  currency: Text,
  minimum: Minimum,
  cancel_fee: Percent,
  charges: List<Charge>,
}

pub fn Order.terms(self) -> Terms {
  Vendor { name, currency, minimum, cancel_fee, .. } = @batch.vendor
  charges = @batch.estimate.charges
  Terms { order: @number, vendor: name, currency, minimum, cancel_fee, charges }
}

pub fn Batch.words(self) -> Int { @quotes.sum(quote => quote.work.words) }

// Returns the first line of each wording that has never been ordered in this language.
fn unordered(ordered: Ledger, ready: [Line], language: Str) -> List<Line> {
  claim every line in result {
    ready.has(line) and ordered.find(Job { language, wording: line.wording }) is none
  }

  claim every line in ready {
    ordered.find(Job { language, wording: line.wording }) is not none
      or any first in result { first.wording == line.wording }
  }

  claim every a in 0..result.size {
    every b in 0..a { result[a].wording != result[b].wording }
  }

  var chosen = List<Line>(), seen = Set<Wording>()
  for line in ready {
    if ordered.find(Job { language, wording: line.wording }) is none and seen.add(line.wording) {
      chosen.push(line)
    }
  }

  chosen
}

// Translations of outdated wording are included, since they're the likeliest to be of use.
fn memory_for(ordered: Ledger, language: Str) -> Memory {
  // A translation that `receive` would refuse is never a match.
  claim before Memory.new(offered) {
    every pair in offered { faults.find(pair.text, pair.translation) is none }
  }

  var pairs = List<Pair>()
  for item in ordered.items {
    if item.job.language == language and item.sound_translation() is some(translation) {
      pairs.push(Pair { text: item.job.wording.text, translation })
    }
  }

  Memory(pairs)
}

fn quote_lines(ordered: Ledger, wanted: [Line], language: Str) -> List<Quote> {
  claim result.size == wanted.size
  claim every at in 0..result.size {
    result[at].job == Job { language, wording: wanted[at].wording }
      and result[at].work.words == words.of(wanted[at].wording.text).size
  }

  if wanted.is_empty() { return [] }

  earlier = memory_for(ordered, language)
  var quotes = List<Quote>(), texts = Set<Text>()
  for line in wanted {
    text = line.wording.text
    var reuse = earlier.best_match(text)
    var band = pricing.band_for(reuse?.likeness else 0)
    is_first = texts.add(text)
    if not is_first and band is not :exact {
      band = :repeat
      reuse = none
    }

    work = Work { words: words.of(text).size, band }
    quotes.push(Quote {
      job: Job { language, wording: line.wording },
      line_id: line.id,
      work,
      reuse,
    })
  }

  quotes
}

// One batch has all of a vendor's languages, since together they reach the minimum sooner.
fn gather(ordered: Ledger, ready: [Line], vendor: Vendor) -> Batch {
  claim if succeeds {
    is_priced_fairly(result) and identical(result.vendor, vendor)
  }

  claim if succeeds {
    every quote in result.quotes { is_asked_of(vendor, ready, quote.job) }
  }

  claim if succeeds {
    leaves_nothing_out(result.quotes, ordered.items, ready, vendor)
  }

  claim if succeeds { are_all_new(result.quotes, ordered.items) }

  var quotes = List<Quote>(), charges = List<Charge>()
  for language, rate in vendor.rates {
    invariant has_same_words(charges, quotes) and is_at_own_rates(charges, vendor)
    invariant every charge in charges { not _rest.has(charge.language) }
    invariant are_all_new(quotes, ordered.items)
    invariant every quote in quotes { not _rest.has(quote.job.language) }
    invariant every code, _ in vendor.rates {
      _rest.has(code) or every line in ready {
        is_covered(Job { language: code, wording: line.wording }, quotes, ordered.items)
      }
    }

    quoted = quote_lines(ordered, unordered(ordered, ready, language), language)
    work = quoted.map(quote => quote.work)
    rows = pricing.charges(language, work, rate, vendor.discounts)
    proof same_words_in_one_language(rows, quoted, language)
    proof same_words_join(charges, quotes, rows, quoted)
    charges.append(rows)
    quotes.append(quoted)
  }

  Batch { vendor, quotes, estimate: pricing.estimate(charges, vendor.minimum) }
}

// The estimate charges for just the words that are sent, on the vendor's terms.
pub spec fn is_priced_fairly(batch: Batch) -> Bool {
  cost = batch.estimate.charges.sum(charge => charge.amount)
  has_same_words(batch.estimate.charges, batch.quotes)
    and is_at_own_rates(batch.estimate.charges, batch.vendor)
    and batch.estimate.total == max(cost, batch.vendor.minimum)
    and batch.estimate.total == cost + batch.estimate.top_up
}

// Each line counts all of its words, and each language and band has as many in both.
spec fn has_same_words(charges: [Charge], quotes: [Quote]) -> Bool {
  (every quote in quotes { quote.work.words == words.of(quote.job.wording.text).size })
    and charges.sum(charge => charge.work.words) == quotes.sum(quote => quote.work.words)
    and every language: Text, band: Band {
      charged_words(charges, language, band) == quoted_words(quotes, language, band)
    }
}

spec fn charged_words(charges: [Charge], language: Str, band: Band) -> Int {
  charges.sum(charge => if charge.language == language { words_in(band, charge.work) } else { 0 })
}

spec fn quoted_words(quotes: [Quote], language: Str, band: Band) -> Int {
  quotes.sum(quote => if quote.job.language == language { words_in(band, quote.work) } else { 0 })
}

// A language and band has one row, so it's rounded once, and that row has the language's own rate.
spec fn is_at_own_rates(charges: [Charge], vendor: Vendor) -> Bool {
  every a in 0..charges.size {
    vendor.rates.get(charges[a].language) is some(rate)
      and pricing.follows_terms(charges[a], rate, vendor.discounts)
      and every b in 0..a {
        charges[a].language != charges[b].language or charges[a].work.band != charges[b].work.band
      }
  }
}

proof fn same_words_in_one_language(charges: [Charge], quotes: [Quote], language: Str) {
  require every charge in charges { charge.language == language }
  require every quote in quotes { quote.job.language == language }
  require every band: Band {
    charges.sum(charge => words_in(band, charge.work))
      == quotes.map(quote => quote.work).sum(work => words_in(band, work))
  }

  claim every code: Text, band: Band {
    charged_words(charges, code, band) == quoted_words(quotes, code, band)
  }
}

proof fn same_words_join(charges: [Charge], quotes: [Quote], rows: [Charge], quoted: [Quote]) {
  require has_same_words(charges, quotes), has_same_words(rows, quoted)
  claim has_same_words(charges + rows, quotes + quoted)
}

spec fn are_all_new(quotes: [Quote], items: [Item]) -> Bool {
  every a in 0..quotes.size {
    (every item in items { item.job != quotes[a].job })
      and every b in 0..a { quotes[a].job != quotes[b].job }
  }
}

pub spec fn is_asked_of(vendor: Vendor, ready: [Line], job: Job) -> Bool {
  (any language, _ in vendor.rates { language == job.language })
    and any line in ready { line.wording == job.wording }
}

// Every ready line, in each of the vendor's languages, is among the quotes or has been ordered.
pub spec fn leaves_nothing_out(
  quotes: [Quote],
  items: [Item],
  ready: [Line],
  vendor: Vendor,
) -> Bool {
  every language, _ in vendor.rates {
    every line in ready {
      is_covered(Job { language, wording: line.wording }, quotes, items)
    }
  }
}

spec fn is_covered(job: Job, quotes: [Quote], items: [Item]) -> Bool {
  (any quote in quotes { quote.job == job }) or any item in items { item.job == job }
}

pub type Decision = no_work | too_small(Batch) | placed(Order)

pub fn order_from(
  edit ordered: Ledger,
  ready: [Line],
  vendor: Vendor,
  may_top_up: Bool,
) -> Decision {
  claim if succeeds and result is :placed(order) {
    is_priced_fairly(order.batch) and identical(order.batch.vendor, vendor)
  }

  // The ledger never has to refuse an item, which would stop every order. So this fails only if a
  // price is too large to work out, and then nothing has changed.
  claim if fails {
    (fails pricing.TooLarge) and ordered.items == old ordered.items
  }

  // Earlier items are left alone, and each new one is away with this vendor, for a ready line.
  claim (old ordered.items).is_prefix_of(ordered.items)
  claim every at in old ordered.items.size..ordered.items.size {
    ordered.items[at].progress is :away
      and ordered.items[at].vendor == vendor.name
      and is_asked_of(vendor, ready, ordered.items[at].job)
  }

  // An order has only work that was never ordered before, and the ledger remembers all of it.
  claim if succeeds and result is :placed(order) {
    order.first_position == old ordered.items.size
      and ordered.items.size == order.first_position + order.batch.quotes.size
      and every at in 0..order.batch.quotes.size {
        ordered.items[order.first_position + at].job == order.batch.quotes[at].job
          and ordered.items[order.first_position + at].work == order.batch.quotes[at].work
          and ordered.items[order.first_position + at].order == order.number
          and every earlier in old ordered.items { earlier.job != order.batch.quotes[at].job }
      }
  }

  // No order goes out below the minimum, and no top-up is paid unless it was asked for.
  claim if succeeds and result is :placed(order) {
    order.batch.estimate.total >= vendor.minimum
      and (may_top_up or order.batch.estimate.top_up == 0)
  }

  // A batch waits only if it's below the minimum, and then none of it counts as ordered.
  claim if succeeds and result is :too_small(batch) {
    not may_top_up
      and is_priced_fairly(batch)
      and identical(batch.vendor, vendor)
      and batch.estimate.charges.sum(charge => charge.amount) < vendor.minimum
      and ordered.items == old ordered.items
  }

  // All of the vendor's work is then in the ledger, unless it's in the batch that waits.
  claim if succeeds {
    match result {
      :too_small(batch) => leaves_nothing_out(batch.quotes, ordered.items, ready, vendor)
      :no_work | :placed(_) => leaves_nothing_out([], ordered.items, ready, vendor)
    }
  }

  claim if succeeds and result is :no_work { ordered.items == old ordered.items }

  batch = gather(ordered, ready, vendor)
  if batch.quotes.is_empty() { return :no_work }
  if batch.estimate.top_up > 0 and not may_top_up { return :too_small(batch) }

  number = ordered.last_order() + 1
  first_position = ordered.items.size
  for Quote { job, line_id, work, .. } in batch.quotes {
    item = Item { job, line_id, vendor: vendor.name, order: number, work, progress: :away }
    _ = ordered.add(item)
  }

  :placed(Order { number, first_position, batch })
}
