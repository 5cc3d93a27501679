// What the player has picked, typed or opened, and hasn't yet made into a move. None of it is
// saved.
import ./rules/land { Neighbor, Valley }
import ./rules/market { Trade }
import ./rules/order { Field, Order, order_for }

// The valley that's been picked for the coming summer or winter.
pub var destination: Valley? = none

pub var order = Order {}

pub var visiting: Neighbor? = none

// The year whose winter is on the map, in place of the present.
pub var recalled: Int? = none

pub fn choose(valley: Valley) {
  @destination = valley
  @recalled = none
}

pub fn enter(field: Field, entry: Str) { @order.entries[field] = entry }

pub fn fill_in(trade: Trade) { @order = order_for(trade) }

pub fn visit(neighbor: Neighbor) { @visiting = neighbor }

pub fn leave() { @visiting = none }

pub fn recall(year: Int?) {
  retell.stop()
  @recalled = year
}

// Shows each of that many past winters in turn.
pub action retell(winters: Int) {
  restart if running

  Window.scroll_into_view("map")
  for year in 1..=winters {
    @recalled = year
    await sleep(1.8s)
  }

  @recalled = none
}

// Choices only make sense in the season and the game that they were made in.
pub fn forget() {
  recall(none)
  @visiting = none
  @destination = none
  @order = Order {}
}
