// Price bands, and what an order costs.
import json { Json }

pub type Money = Decimal(2)
pub type Rate = Decimal(4) where it >= 0  // The price of one new word.
pub type Percent = Int where 0 <= it <= 100

pub type Band =
  | new      // nothing like it has been translated
  | similar  // an earlier translation needs a good deal of editing
  | close    // an earlier translation needs a little
  | exact    // the same text has been translated for another context
  | repeat   // the same text, in another context, comes earlier in the same order

// A line that's less like an earlier one than this, in percent, is translated afresh.
pub const lowest_match = 75

pub table band_for(likeness: Percent) -> Band {
  100               => :exact
  85..=99           => :close
  lowest_match..=84 => :similar
  else              => :new
}

// The percentage that a vendor takes off its rate in each band.
pub data Discounts is Json {
  similar: Percent = 0,
  close: Percent = 0,
  exact: Percent = 0,
  repeat: Percent = 0,
}

pub fn Discounts.in_band(self, band: Band) -> Percent {
  match band {
    :new => 0
    :similar => @similar
    :close => @close
    :exact => @exact
    :repeat => @repeat
  }
}

// The words of one ordered line.
pub data Work { words: Size, band: Band }

// Adds up the words in each band.
pub fn tally(work: [Work]) -> List<Work> {
  // Every band is listed once, with its own words and no others.
  claim result.size == Band.all.size
  claim every at in 0..result.size { result[at].band == Band.all[at] }
  claim every total in result { total.words == work.sum(line => words_in(total.band, line)) }

  // No word is left out, or counted twice.
  claim result.sum(total => total.words) == work.sum(line => line.words)

  var totals = Band.all.map(band => Work { words: 0, band })
  for line in work { totals[Int(line.band)].words += line.words }
  totals
}

// One row of an estimate.
pub data Charge { language: Text, work: Work, rate: Rate, discount: Percent, amount: Money }

pub data TooLarge {}

pub TooLarge is Shown {
  fn text(self) -> LogLine {
    "an order's price is too large to work out, so check the rates"
  }
}

// Rounds half a cent up.
fn price(words: Size, rate: Rate, discount: Percent) -> Money {
  // A rate's unit is a hundredth of a cent, and the share that's paid is in hundredths too.
  claim if succeeds {
    result.units == (rate.units * words * (100 - discount) + 5000) / 10_000
  }

  cents = rate.units.mul_div(words * (100 - discount), 10_000, :half_up) else fail TooLarge {}
  Money.units(cents)
}

// The price of some of a row's words, rounded as the row's own is.
pub fn Charge.price_of(self, words: Size) -> Money { price(words, @rate, @discount) }

// Prices one language's work, with a row for each band that has any. Rounding whole bands, as a
// vendor's invoice does, keeps thousands of short lines from adding up to an error.
pub fn charges(language: Str, work: [Work], rate: Rate, discounts: Discounts) -> List<Charge> {
  claim if succeeds {
    result.sum(charge => charge.work.words) == work.sum(line => line.words)
  }

  // Each band is charged for its own words, in one row.
  claim if succeeds {
    every band: Band {
      result.sum(charge => words_in(band, charge.work)) == work.sum(line => words_in(band, line))
    }
  }

  claim if succeeds {
    every a in 0..result.size {
      every b in 0..a { result[a].work.band != result[b].work.band }
    }
  }

  claim if succeeds {
    every charge in result {
      charge.language == language and follows_terms(charge, rate, discounts)
    }
  }

  var rows = List<Charge>()
  totals = tally(work)
  prove every band: Band {
    totals.sum(each => words_in(band, each)) == totals[Int(band)].words
  }

  for at, total in totals {
    invariant every row in rows { Int(row.work.band) < at }

    invariant every band: Band {
      rows.sum(row => words_in(band, row.work)) == totals[..at].sum(done => words_in(band, done))
    }

    if total.words == 0 { continue }
    discount = discounts.in_band(total.band)
    amount = price(total.words, rate, discount)
    rows.push(Charge { language, work: total, rate, discount, amount })
  }

  rows
}

pub spec fn words_in(band: Band, work: Work) -> Int {
  if work.band == band { work.words } else { 0 }
}

// The row shows this rate and its band's discount, and its amount is worked out from them.
pub spec fn follows_terms(charge: Charge, rate: Rate, discounts: Discounts) -> Bool {
  discount = match charge.work.band {
    :new => 0
    :similar => discounts.similar
    :close => discounts.close
    :exact => discounts.exact
    :repeat => discounts.repeat
  }

  charge.rate == rate
    and charge.discount == discount
    and charge.amount.units == (rate.units * charge.work.words * (100 - discount) + 5000) / 10_000
}

// `top_up` is what the vendor adds to a small order to bring it up to their minimum.
pub data Estimate { charges: List<Charge>, top_up: Money, total: Money }

pub fn estimate(take rows: List<Charge>, minimum: Money) -> Estimate {
  claim if succeeds {
    result.charges == old rows
      and result.total == max(result.charges.sum(charge => charge.amount), minimum)
      and result.total == result.charges.sum(charge => charge.amount) + result.top_up
  }

  var cost: Money = 0
  for row in rows { cost = cost.checked_add(row.amount) else fail TooLarge {} }
  total = max(cost, minimum)
  Estimate { charges: rows, top_up: total - cost, total }
}
