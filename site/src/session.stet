// The game that's being played, and the moves that the page makes in it.
import widgets/dialog
import widgets/toasts
import ./choices
import ./rules/game { Game }
import ./rules/land { Valley }
import ./rules/market { Trade }
import ./rules/register { home }
import ./rules/saga { Move, Saga }
import ./rules/weather { Seed }
import ./saving

pub live has_begun = saving.current is not none

// Until a game begins, the map shows how every game starts.
pub live game = saving.current?.game() else Game(1)
pub live at_home = @game.register.stock(home)

// It's none while any of the fair's fields holds a slip.
pub live trade = choices.order.trade(@at_home)

pub live can_undo = saving.current?.can_undo() else false
pub live is_choosing_camp = @has_begun and @game.season is :spring | :autumn

// If another tab has just begun a game, even while this one was asking, this one joins it.
pub fn begin(seed: Seed) {
  saving.catch_up()
  if saving.is_unreadable {
    loss = "The saved game that this version can't read will be lost."
    if not await agrees_to_start_over(loss) { return }
    saving.catch_up()
    if saving.is_unreadable {
      saving.replace(Saga { seed })
      choices.forget()
      return
    }
  }

  saving.change(saved => if saved is none { saved = Saga { seed } })
  choices.forget()
}

// Without a seed, the player is left to choose one.
pub fn start_over(seed: Seed? = none) {
  if not await agrees_to_start_over("This family's story will be lost.") { return }
  if seed is some(chosen) { saving.replace(Saga { seed: chosen }) } else { saving.erase() }
  choices.forget()
}

fn agrees_to_start_over(loss: Str) -> Bool {
  await dialog.confirm("Start a new game?", loss, accept: "Start over", is_destructive: true)
}

// The page only offers moves that are allowed, but another tab may have just moved on.
pub fn play(move: Move) {
  saving.change(saved => if edit saved is some(saga) { saga.add(move) }) catch refusal {
    toasts.show(refusal.reason, kind: :error)
    return
  }
}

pub fn undo() {
  saving.change(saved => if edit saved is some(saga) { saga.undo() })
}

// Plays a move that ends a visit.
pub fn conclude(move: Move) {
  play(move)
  choices.leave()
}

// Plays a move that ends the season, and starts the reader at the top of the next one.
pub fn end_season(move: Move) {
  play(move)
  choices.forget()
  Window.focus("season-title")
}

// The rules would take this trade in a later autumn too, but its silver and its forecast were for
// the game that this tab showed.
pub fn start_winter(camp: Valley, shown: Trade) {
  if saving.was_behind() {
    toasts.show("The game has moved on in another tab.", kind: :error)
  } else {
    end_season(:face_winter(camp, shown))
  }
}
