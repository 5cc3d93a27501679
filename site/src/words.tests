expect described(Stock { horses: 2, sheep: 13, goats: 1 }) == "2 horses, 13 sheep and 1 goat"
expect described(Stock { horses: 1, goats: 2 }) == "1 horse and 2 goats"
expect described(Stock { sheep: 1 }) == "1 sheep" and described(Stock {}) == "nothing"
expect (year_name(1), year_name(17)) == ("Year of the Dragon", "Year of the Monkey")
expect (head_in(6), head_in(7), head_in(18)) == ("Naran", "Batu", "Altan")

expect [0, 8, 9].map(goodwill => setting_out_cost(Plea { asked: 20, unmet: 12 }, goodwill)) == [
  "9 goodwill, though you have none to lose",
  "9 goodwill, though you have only 8 to lose",
  "9 goodwill",
]

test "the note names each keeper in turn, with their animals, or their worth if there are many" {
  var top_ups = Map<Neighbor, Stock>()
  top_ups[:oyuna] = Stock { horses: 2, sheep: 18, goats: 12 }
  expect top_ups_text(top_ups) == "Oyuna would get 2 horses, 18 sheep and 12 goats."

  top_ups[:temur] = Stock { sheep: 4, goats: 1 }
  expect top_ups_text(top_ups)
    == "Oyuna would get 2 horses, 18 sheep and 12 goats, and Temur 4 sheep and 1 goat."

  top_ups[:dorj] = Stock { sheep: 3 }
  expect top_ups_text(top_ups) == "Oyuna would get 40 sheep's worth, Temur 5, and Dorj 3."
}

test distance_to_change {
  -60 => "A rise of 41 makes it fair."
  -20 => "A rise of 1 makes it fair."
  -19 => "A rise of 39 makes it open-handed, and a fall of 1 tight-fisted."
  19  => "A rise of 1 makes it open-handed, and a fall of 39 tight-fisted."
  20  => "A fall of 1 makes it fair."
  60  => "A fall of 41 makes it fair."
}
