// Keeps the game in the browser, where it outlasts a crash and every tab sees it. There are two
// slots, since earlier releases saved in another place, and `found` decides which of them counts.
// Only `change`, `erase` and `replace` write, and the claims in app.stet say when they may.
import json { Json }
import storage
import ./choices
import ./rules/saga { Saga }

data Save is Json { saga: Saga? = none }

// Text that has no game, but has something else, may be a later release's game in another shape.
fn read_save(text: Str) -> Save? {
  save = try json.try_decode<Save>(text)
  if save.saga is none and text != json.encode(save) { none } else { save }
}

const key = "wealth-on-the-hoof"

// Only this area outlasts a crash.
live slot = storage.slot(
  key,
  Save {},
  from_text: read_save,
  area: :unsent,
  on.outside_change: choices.forget(),
)

// Earlier releases saved here. It's never written, and only counts until `slot` holds anything,
// even a Save with no game. It isn't copied over as the page opens, since `slot` may then be about
// to get back what a crash took.
live old_slot =
  storage.slot(key, Save {}, from_text: read_save, on.outside_change: choices.forget())

// A slot whose text has become unreadable still has its last value, which mustn't be played on.
type Found = in_slot(Saga?) | in_old_slot(Saga?) | unreadable

live found: Found = if @slot.is_unreadable {
  :unreadable
} else if @slot.found is not none {
  :in_slot(@slot.value.saga)
} else if @old_slot.is_unreadable {
  :unreadable
} else {
  :in_old_slot(@old_slot.value.saga)
}

// It's none until a game begins, and while the save can't be read.
pub live current = if @found is :in_slot(it) | :in_old_slot(it) { it } else { none }
pub live is_unreadable = @found is :unreadable

// A slot doesn't count text that it can't read as an outside change.
task forget_choices_when_unreadable {
  run while @is_unreadable

  choices.forget()
}

// A tab that was frozen may not have heard of another's save.
pub fn catch_up() {
  @slot.read_again()
  @old_slot.read_again()
}

// Catches up, and says whether that brought a different game from the one that this tab showed.
pub fn was_behind() -> Bool {
  shown = copy @current
  catch_up()
  @current != shown
}

// Changes the newest save, unless it can't be read. A game from the old slot is carried over.
pub fn change<E>(make_change: pure fn(edit Saga?) fails E) fails E {
  catch_up()
  carried: Saga? = match @found {
    :in_slot(_) => none
    :in_old_slot(it) => it
    :unreadable => return
  }

  @slot.change(save => {
    if save.saga is none { save.saga = copy carried }
    make_change(edit save.saga)
  })
}

pub fn erase() { @slot.set(Save {}) }

// Puts a game in place of whatever is saved, even if that can't be read. A slot skips a write that
// repeats the last value that it could read, so this makes two that differ.
pub fn replace(saga: Saga) {
  erase()
  @slot.set(Save { saga })
}
