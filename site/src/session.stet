// The game that's being played, and the choices that haven't yet become a move.
import json { Json }
import storage
import widgets/dialog
import widgets/toasts
import ./rules/game { Game }
import ./rules/land { Neighbor, Valley }
import ./rules/market { Trade }
import ./rules/order { Field, Order, order_for }
import ./rules/register { home }
import ./rules/saga { Move, Saga }
import ./rules/weather { Seed }

data Save is Json { saga: Saga? = none }

const key = "wealth-on-the-hoof"

// Only this area outlasts a crash.
live save = storage.slot(key, Save {}, area: :unsent, on.outside_change: forget_plans())

// Earlier releases saved here. It's never written, and only counts until `save` holds anything,
// even a Save with no game. It isn't copied over as the page opens, since `save` may then be about
// to get back what a crash took.
live old_save = storage.slot(key, Save {}, on.outside_change: forget_plans())
live uses_old_save = @save.found is none and not @save.is_unreadable

live saved = if @uses_old_save { @old_save.value } else { @save.value }

pub live has_begun = @saved.saga is not none

// Until a game begins, the map shows how every game starts.
pub live game = @saved.saga?.game() else Game(1)
pub live at_home = @game.register.stock(home)

// The valley that's been picked for the coming summer or winter.
pub var destination: Valley? = none

pub var order = Order {}

// It's none while any of the fair's fields holds a slip.
pub live trade = @order.trade(@at_home)

pub var visiting: Neighbor? = none

// The year whose winter is on the map, in place of the present.
pub var recalled: Int? = none

pub live can_undo = @saved.saga?.can_undo() else false
pub live is_choosing_camp = @has_begun and @game.season is :spring | :autumn

pub fn choose(valley: Valley) {
  @destination = valley
  @recalled = none
}

pub fn enter(field: Field, entry: Str) { @order.entries[field] = entry }

pub fn plan(planned: Trade) { @order = order_for(planned) }

pub fn visit(neighbor: Neighbor) { @visiting = neighbor }

pub fn leave() { @visiting = none }

pub fn recall(year: Int?) {
  retell.stop()
  @recalled = year
}

// Shows each of the past winters in turn.
pub action retell() {
  restart if running

  Window.scroll_into_view("map")
  for year in 1..=@game.past.size {
    @recalled = year
    await sleep(1.8s)
  }

  @recalled = none
}

fn forget_plans() {
  recall(none)
  @visiting = none
  @destination = none
  @order = Order {}
}

// Changes the newest save, even if this tab hasn't heard of it yet.
fn change_save<E>(change: pure fn(edit Save) fails E) fails E {
  @save.read_again()
  @old_save.read_again()
  carried = if @uses_old_save { @old_save.value.saga } else { none }
  @save.change(it => {
    if it.saga is none { it.saga = copy carried }
    change(edit it)
  })
}

// If another tab has just begun a game, this one joins it.
pub fn begin(seed: Seed) {
  change_save(it => if it.saga is none { it.saga = Saga { seed } })
  forget_plans()
}

// Without a seed, the player is left to choose one.
pub fn start_over(seed: Seed? = none) {
  detail = "This family's story will be lost."
  if await dialog.confirm("Start a new game?", detail, accept: "Start over", is_destructive: true) {
    abandon()
    if seed is some(same) { begin(same) }
  }
}

pub fn abandon() {
  @save.set(Save {})
  forget_plans()
}

// The page only offers moves that are allowed, but another tab may have just moved on.
pub fn play(move: Move) {
  change_save(it => if edit it.saga is some(saga) { saga.add(move) }) catch refusal {
    toasts.show(refusal.reason, kind: :error)
    return
  }
}

pub fn undo() {
  change_save(it => if edit it.saga is some(saga) { saga.undo() })
}

// Plays a move that ends a visit.
pub fn conclude(move: Move) {
  play(move)
  leave()
}

// Plays a move that ends the season, and starts the reader at the top of the next one.
pub fn end_season(move: Move) {
  play(move)
  forget_plans()
  Window.focus("season-title")
}
