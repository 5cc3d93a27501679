import ./market { hay_price }
import ./seasons { set_out }

test "the smallest sale that feeds the flock is suggested" {
  var game = Game(1)
  set_out(edit game, :cliffs)
  price = hay_price(sign_at_fair(game))
  trade = with_enough_hay(game, Trade {})
  sold = trade.sell.small()

  // The family has 72 sheep and goats, and one fewer sold would be one more to feed.
  fewer = Trade { sell: Stock { sheep: 45, goats: 27 }.portion(sold - 1) }
  expect trade.income() / price >= 72 - sold and fewer.income() / price < 73 - sold
  expect with_enough_hay(Game { ..game, hay: 72 }, trade) == Trade {}
}
