// The game that's being played, and the choices that haven't yet become a move.
import json { Json }
import storage
import widgets/dialog
import widgets/toasts
import ./rules/game { Game }
import ./rules/land { Neighbor, Valley }
import ./rules/market { Trade }
import ./rules/order { Field, Order, order_for }
import ./rules/register { home }
import ./rules/saga { Move, Saga }
import ./rules/weather { Seed }

data Save is Json { saga: Saga? = none }

// Text that has no game, but has something else, may be a later release's game in another shape.
fn read_save(text: Str) -> Save? {
  found = try json.try_decode<Save>(text)
  if found.saga is none and text != json.encode(found) { none } else { found }
}

const key = "wealth-on-the-hoof"

// Only this area outlasts a crash.
live save =
  storage.slot(key, Save {}, from_text: read_save, area: :unsent, on.outside_change: forget_plans())

// Earlier releases saved here. It's never written, and only counts until `save` holds anything,
// even a Save with no game. It isn't copied over as the page opens, since `save` may then be about
// to get back what a crash took.
live old_save = storage.slot(key, Save {}, from_text: read_save, on.outside_change: forget_plans())
live uses_old_save = @save.found is none and not @save.is_unreadable

pub live is_unreadable = if @uses_old_save { @old_save.is_unreadable } else { @save.is_unreadable }

// A slot whose text has become unreadable still has its last value, which mustn't be played on.
live saved = if @is_unreadable {
  Save {}
} else if @uses_old_save {
  @old_save.value
} else {
  @save.value
}

pub live has_begun = @saved.saga is not none

// Until a game begins, the map shows how every game starts.
pub live game = @saved.saga?.game() else Game(1)
pub live at_home = @game.register.stock(home)

// The valley that's been picked for the coming summer or winter.
pub var destination: Valley? = none

pub var order = Order {}

// It's none while any of the fair's fields holds a slip.
pub live trade = @order.trade(@at_home)

pub var visiting: Neighbor? = none

// The year whose winter is on the map, in place of the present.
pub var recalled: Int? = none

pub live can_undo = @saved.saga?.can_undo() else false
pub live is_choosing_camp = @has_begun and @game.season is :spring | :autumn

pub fn choose(valley: Valley) {
  @destination = valley
  @recalled = none
}

pub fn enter(field: Field, entry: Str) { @order.entries[field] = entry }

pub fn plan(planned: Trade) { @order = order_for(planned) }

pub fn visit(neighbor: Neighbor) { @visiting = neighbor }

pub fn leave() { @visiting = none }

pub fn recall(year: Int?) {
  retell.stop()
  @recalled = year
}

// Shows each of the past winters in turn.
pub action retell() {
  restart if running

  Window.scroll_into_view("map")
  for year in 1..=@game.past.size {
    @recalled = year
    await sleep(1.8s)
  }

  @recalled = none
}

fn forget_plans() {
  recall(none)
  @visiting = none
  @destination = none
  @order = Order {}
}

// A slot doesn't count text that it can't read as an outside change.
task stop_when_unreadable {
  run while @is_unreadable

  forget_plans()
}

// A tab that was frozen may not have heard of another's save.
fn read_saves_again() {
  @save.read_again()
  @old_save.read_again()
}

// Changes the newest save, unless it can't be read.
pub fn change_save<E>(change: pure fn(edit Save) fails E) fails E {
  read_saves_again()
  if @is_unreadable { return }

  carried = if @uses_old_save { @old_save.value.saga } else { none }
  @save.change(it => {
    if it.saga is none { it.saga = copy carried }
    change(edit it)
  })
}

fn agrees_to_start_over(loss: Str) -> Bool {
  await dialog.confirm("Start a new game?", loss, accept: "Start over", is_destructive: true)
}

// If another tab has just begun a game, even while this one was asking, this one joins it.
pub fn begin(seed: Seed) {
  read_saves_again()
  if @is_unreadable {
    loss = "The saved game that this version can't read will be lost."
    if not await agrees_to_start_over(loss) { return }
    read_saves_again()
    if @is_unreadable { return abandon(seed) }
  }

  change_save(it => if it.saga is none { it.saga = Saga { seed } })
  forget_plans()
}

// Without a seed, the player is left to choose one.
pub fn start_over(seed: Seed? = none) {
  if await agrees_to_start_over("This family's story will be lost.") { abandon(seed) }
}

// With a seed, a new game takes the old one's place.
pub fn abandon(seed: Seed?) {
  // This takes two steps, since a slot skips a write that repeats the last value that it could
  // read.
  @save.set(Save {})
  if seed is some(chosen) { @save.set(Save { saga: Saga { seed: chosen } }) }
  forget_plans()
}

// The page only offers moves that are allowed, but another tab may have just moved on.
pub fn play(move: Move) {
  change_save(it => if edit it.saga is some(saga) { saga.add(move) }) catch refusal {
    toasts.show(refusal.reason, kind: :error)
    return
  }
}

pub fn undo() {
  change_save(it => if edit it.saga is some(saga) { saga.undo() })
}

// Plays a move that ends a visit.
pub fn conclude(move: Move) {
  play(move)
  leave()
}

// Plays a move that ends the season, and starts the reader at the top of the next one.
pub fn end_season(move: Move) {
  play(move)
  forget_plans()
  Window.focus("season-title")
}

// The silver and the forecast were for the game as this tab knew it.
pub fn start_winter(camp: Valley, shown: Trade) {
  known = copy @saved
  read_saves_again()
  if @saved == known {
    end_season(:face_winter(camp, shown))
  } else {
    toasts.show("The game has moved on in another tab.", kind: :error)
  }
}
