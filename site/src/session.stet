// The game that's being played, and the choices that haven't yet become a move.
import json { Json }
import storage
import widgets/dialog
import widgets/toasts
import ./rules/game { Game }
import ./rules/land { Neighbor, Valley }
import ./rules/market { Trade }
import ./rules/order { Field, Order, order_for }
import ./rules/register { home }
import ./rules/saga { Move, Saga }
import ./rules/weather { Seed }

data Save is Json { saga: Saga? = none }

live save = storage.slot("wealth-on-the-hoof", Save {}, on.outside_change: forget_plans())

pub live has_begun = @save.value.saga is not none

// Until a game begins, the map shows how every game starts.
pub live game = @save.value.saga?.game() else Game(1)
pub live at_home = @game.register.stock(home)

// The valley that's been picked for the coming summer or winter.
pub var destination: Valley? = none

pub var order = Order {}

// It's none while any of the fair's fields holds a slip.
pub live trade = @order.trade(@at_home)

pub var visiting: Neighbor? = none

// The year whose winter is on the map, in place of the present.
pub var recalled: Int? = none

pub live can_undo = @save.value.saga?.can_undo() else false
pub live is_choosing_camp = @has_begun and @game.season is :spring | :autumn

pub fn choose(valley: Valley) {
  @destination = valley
  @recalled = none
}

pub fn enter(field: Field, entry: Str) { @order.entries[field] = entry }

pub fn plan(planned: Trade) { @order = order_for(planned) }

pub fn visit(neighbor: Neighbor) { @visiting = neighbor }

pub fn leave() { @visiting = none }

pub fn recall(year: Int?) {
  retell.stop()
  @recalled = year
}

// Shows each of the past winters in turn.
pub action retell() {
  restart if running

  Window.scroll_into_view("map")
  for year in 1..=@game.past.size {
    @recalled = year
    await sleep(1.8s)
  }

  @recalled = none
}

fn forget_plans() {
  recall(none)
  @visiting = none
  @destination = none
  @order = Order {}
}

// If another tab has just begun a game, this one joins it.
pub fn begin(seed: Seed) {
  @save.change(it => if it.saga is none { it.saga = Saga { seed } })
  forget_plans()
}

// Without a seed, the player is left to choose one.
pub fn start_over(seed: Seed? = none) {
  detail = "This family's story will be lost."
  if await dialog.confirm("Start a new game?", detail, accept: "Start over", is_destructive: true) {
    abandon()
    if seed is some(same) { begin(same) }
  }
}

pub fn abandon() {
  @save.set(Save {})
  forget_plans()
}

// The page only offers moves that are allowed, but another tab may have just moved on.
pub fn play(move: Move) {
  @save.change(it => if edit it.saga is some(saga) { saga.add(move) }) catch refusal {
    toasts.show(refusal.reason, kind: :error)
    return
  }
}

pub fn undo() {
  @save.change(it => if edit it.saga is some(saga) { saga.undo() })
}

// Plays a move that ends a visit.
pub fn conclude(move: Move) {
  play(move)
  leave()
}

// Plays a move that ends the season, and starts the reader at the top of the next one.
pub fn end_season(move: Move) {
  play(move)
  forget_plans()
  Window.focus("season-title")
}
