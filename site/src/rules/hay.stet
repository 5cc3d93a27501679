// What the fair's "Sell enough for hay" button does to a trade.
import ./game { Game }
import ./market { Trade }
import ./register { home }
import ./seasons { sign_at_fair }
import ./stock { Stock }

// The same trade, selling the fewest sheep and goats that pay for it and for hay for the whole
// flock. If no sale would, the trade is left as it is.
pub fn with_enough_hay(game: Game, trade: Trade) -> Trade {
  // A plan is only ever changed into one that feeds the whole flock.
  spec mouths = game.register.kept_by(:family).small() + trade.buy.small()
  claim result == trade
    or (result.hay(sign_at_fair(game)) is some(bought)
      and game.hay + bought >= mouths - result.sell.small())

  small = Stock { ..game.register.stock(home), horses: 0 }
  flock = game.register.kept_by(:family).plus(trade.buy)

  for count in 0..=small.head() {
    sell = Stock { ..small.portion(count), horses: trade.sell.horses }
    hay = Trade { ..trade, sell }.hay(sign_at_fair(game)) else continue
    if game.hay + hay >= flock.small() - count { return Trade { ..trade, sell } }
  }

  trade
}
