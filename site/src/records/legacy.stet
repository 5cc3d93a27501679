// What a finished game comes to.
import ../rules/game { Game, first_herd }
import ../rules/goodwill { Deed }
import ../rules/land { Neighbor }
import ../rules/repute { Repute }
import ./annals { annals_of }

// The amounts are worths in sheep.
pub data Legacy {
  fortune: Int,
  cousin: Int,
  lowest: Int,
  given: Int,
  young_shared: Int,
  received: Int,
}

pub fn legacy_of(game: Game) -> Legacy {
  annals = annals_of(game)
  var legacy = Legacy {
    fortune: game.fortune(),
    cousin: annals.last()?.cousin else first_herd.worth(),
    lowest: annals.map(it => it.fortune).min() else game.fortune(),
    given: 0,
    young_shared: 0,
    received: 0,
  }

  for neighbor in Neighbor.all {
    for dealing in game.tie(neighbor).dealings { legacy.count(dealing.deed) }
  }

  legacy
}

fn Legacy.count(edit self, deed: Deed) {
  match deed {
    :gift(animals) | :relief(animals, _) => @given += animals.worth()
    :young_shared(animals) => @young_shared += animals.worth()
    :help_taken(animals) => @received += animals.worth()
    else => {}
  }
}

pub table Renown | title: Str                 | story: Str {
  poor           | "Smoke from one small ger" | "The herd is thinner than the one Naran began with, but the family is still here."
  respected      | "A family that endured"    | "Three great dzuds have come and gone, and the grandchildren still ride their own horses."
  rich           | "A name in every valley"   | "Wherever a traveler stops for tea, somebody has a good word for the family."
  sung           | "The stuff of songs"       | "They say that no storm was ever wide enough to cover all of this family's herds."
  rich_and_alone | "Rich, and alone"          | "The herds darken the hillside, but every valley has heard who rode past the hungry, and travelers take their tea elsewhere."
}

pub const rich_fortune = 300

pub fn renown_for(fortune: Int, repute: Repute) -> Renown {
  claim (result == :rich_and_alone) == (fortune >= 300 and repute == :tight_fisted)

  if repute == :tight_fisted and fortune >= rich_fortune { return :rich_and_alone }
  if fortune >= 550 {
    :sung
  } else if fortune >= rich_fortune {
    :rich
  } else if fortune >= 120 {
    :respected
  } else {
    :poor
  }
}
