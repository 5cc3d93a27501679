expect described(Stock { horses: 2, sheep: 13, goats: 1 }) == "2 horses, 13 sheep and 1 goat"
expect described(Stock { horses: 1, goats: 2 }) == "1 horse and 2 goats"
expect described(Stock { sheep: 1 }) == "1 sheep" and described(Stock {}) == "nothing"
expect (year_name(1), year_name(17)) == ("Year of the Dragon", "Year of the Monkey")
expect (head_in(6), head_in(7), head_in(18)) == ("Naran", "Batu", "Altan")
