const discounts = Discounts { similar: 30, close: 50, exact: 80, repeat: 70 }

test "the edges of each band" {
  likenesses: List<Percent> = [0, 74, 75, 84, 85, 99, 100]
  expect likenesses.map(likeness => band_for(likeness))
    == [:new, :new, :similar, :similar, :close, :close, :exact]
}

test "each band is priced at its own discount" {
  work = Band.all.map(band => Work { words: 100, band })
  expect charges("de", work, 0.12, discounts)
      .map(charge => "{charge.work.band.name} {charge.amount}")
    == ["new 12.00", "similar 8.40", "close 6.00", "exact 2.40", "repeat 3.60"]
}

test "a band is rounded once, and not line by line" {
  work = List.filled(3, Work { words: 1, band: :new })
  expect charges("de", work, 0.125, discounts).map(charge => "{charge.amount}") == ["0.38"]
}

test "only an order below the minimum is topped up" {
  rows = charges("de", [Work { words: 100, band: :new }], 0.5, discounts)
  expect estimate(rows, 50) == Estimate { charges: rows, top_up: 0, total: 50 }
  expect estimate(rows, 50.01) == Estimate { charges: rows, top_up: 0.01, total: 50.01 }
}

test "a price that doesn't fit is refused" {
  expect price(1_000_000, 900_000_000_000_000, 0) fails TooLarge {}
}
