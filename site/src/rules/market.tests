test "what's left of a sale is taken in hay, which costs more when the signs are bad" {
  trade = Trade { sell: Stock { horses: 1, sheep: 6, goats: 4 }, buy: Stock { goats: 1 }, pens: 1 }
  expect (trade.income(), trade.spending()) == (270, 140)
  expect Sign.all.map(sign => trade.hay(sign) else -1) == [65, 43, 32]
}

test "there's no credit at the fair" {
  expect Trade { sell: Stock { sheep: 5 }, pens: 1 }.hay(:good) is none
  expect Trade { sell: Stock { sheep: 6 }, pens: 1 }.hay(:good) == 0
}

test "buying an animal back costs more than it sold for" (kind: Kind) {
  expect buying_price(kind) > selling_price(kind)
}
