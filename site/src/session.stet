// The game that's being played, how it's stored, and the moves that the page makes in it.
import json { Json }
import storage
import widgets/dialog
import widgets/toasts
import ./choices
import ./rules/game { Game }
import ./rules/land { Valley }
import ./rules/market { Trade }
import ./rules/register { home }
import ./rules/saga { Move, Saga }
import ./rules/weather { Seed }

data Save is Json { saga: Saga? = none }

// Text that has no game, but has something else, may be a later release's game in another shape.
fn read_save(text: Str) -> Save? {
  found = try json.try_decode<Save>(text)
  if found.saga is none and text != json.encode(found) { none } else { found }
}

const key = "wealth-on-the-hoof"

// Only this area outlasts a crash.
live save = storage.slot(
  key,
  Save {},
  from_text: read_save,
  area: :unsent,
  on.outside_change: choices.forget(),
)

// Earlier releases saved here. It's never written, and only counts until `save` holds anything,
// even a Save with no game. It isn't copied over as the page opens, since `save` may then be about
// to get back what a crash took.
live old_save =
  storage.slot(key, Save {}, from_text: read_save, on.outside_change: choices.forget())

live uses_old_save = @save.found is none and not @save.is_unreadable

pub live is_unreadable = if @uses_old_save { @old_save.is_unreadable } else { @save.is_unreadable }

// A slot whose text has become unreadable still has its last value, which mustn't be played on.
live saved = if @is_unreadable {
  Save {}
} else if @uses_old_save {
  @old_save.value
} else {
  @save.value
}

pub live has_begun = @saved.saga is not none

// Until a game begins, the map shows how every game starts.
pub live game = @saved.saga?.game() else Game(1)
pub live at_home = @game.register.stock(home)

// It's none while any of the fair's fields holds a slip.
pub live trade = choices.order.trade(@at_home)

pub live can_undo = @saved.saga?.can_undo() else false
pub live is_choosing_camp = @has_begun and @game.season is :spring | :autumn

// A slot doesn't count text that it can't read as an outside change.
task stop_when_unreadable {
  run while @is_unreadable

  choices.forget()
}

// A tab that was frozen may not have heard of another's save.
fn read_saves_again() {
  @save.read_again()
  @old_save.read_again()
}

// Changes the newest save, unless it can't be read.
pub fn change_save<E>(change: pure fn(edit Save) fails E) fails E {
  read_saves_again()
  if @is_unreadable { return }

  carried = if @uses_old_save { @old_save.value.saga } else { none }
  @save.change(it => {
    if it.saga is none { it.saga = copy carried }
    change(edit it)
  })
}

fn agrees_to_start_over(loss: Str) -> Bool {
  await dialog.confirm("Start a new game?", loss, accept: "Start over", is_destructive: true)
}

// If another tab has just begun a game, even while this one was asking, this one joins it.
pub fn begin(seed: Seed) {
  read_saves_again()
  if @is_unreadable {
    loss = "The saved game that this version can't read will be lost."
    if not await agrees_to_start_over(loss) { return }
    read_saves_again()
    if @is_unreadable { return abandon(seed) }
  }

  change_save(it => if it.saga is none { it.saga = Saga { seed } })
  choices.forget()
}

// Without a seed, the player is left to choose one.
pub fn start_over(seed: Seed? = none) {
  if await agrees_to_start_over("This family's story will be lost.") { abandon(seed) }
}

// With a seed, a new game takes the old one's place.
pub fn abandon(seed: Seed?) {
  // This takes two steps, since a slot skips a write that repeats the last value that it could
  // read.
  @save.set(Save {})
  if seed is some(chosen) { @save.set(Save { saga: Saga { seed: chosen } }) }
  choices.forget()
}

// The page only offers moves that are allowed, but another tab may have just moved on.
pub fn play(move: Move) {
  change_save(it => if edit it.saga is some(saga) { saga.add(move) }) catch refusal {
    toasts.show(refusal.reason, kind: :error)
    return
  }
}

pub fn undo() {
  change_save(it => if edit it.saga is some(saga) { saga.undo() })
}

// Plays a move that ends a visit.
pub fn conclude(move: Move) {
  play(move)
  choices.leave()
}

// Plays a move that ends the season, and starts the reader at the top of the next one.
pub fn end_season(move: Move) {
  play(move)
  choices.forget()
  Window.focus("season-title")
}

// The silver and the forecast were for the game as this tab knew it.
pub fn start_winter(camp: Valley, shown: Trade) {
  known = copy @saved
  read_saves_again()
  if @saved == known {
    end_season(:face_winter(camp, shown))
  } else {
    toasts.show("The game has moved on in another tab.", kind: :error)
  }
}
