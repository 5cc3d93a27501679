// The runs of moves that several tests begin with.
import ./land { Valley }
import ./market { Trade }
import ./saga { Move }
import ./stock { Stock }

// That many years with no trade or dealing, each with a summer at Larch Vale and a winter at
// `camp`.
pub fn idle_years(count: Size, camp: Valley) -> List<Move> {
  var moves = List<Move>()
  for _ in 0..count {
    moves.extend([:set_out(:larch), :face_winter(camp, Trade {}), :thaw])
  }

  moves
}

// On this steppe the first summer is rainy at Larch Vale, dry at Red Cliffs and ordinary elsewhere.
// The first winter is an iron dzud at Red Cliffs, and is mild at Eagle Pass and Salt Wells. The
// moves below are named for what they come to there.
pub const icy_start = 14

pub const into_the_ice = idle_years(1, :cliffs)

// The ice takes Tuya's herd, and she asks for 20 in the next spring.
pub const out_of_the_ice = idle_years(1, :lake)

// If the ice follows, this leaves the family with 64, of which 24 is at home.
pub const generous_spring: List<Move> = [
  :give(:saran, Stock { goats: 20 }),
  :agree(:oyuna, Stock { horses: 2, sheep: 30 }, :half),
]

// Everything but the horses is given away or sold, and the ice takes three of the six that are
// left.
pub const folly: List<Move> = [
  :give(:tuya, Stock { horses: 2, sheep: 10 }),
  :set_out(:larch),
  :face_winter(:cliffs, Trade { sell: Stock { sheep: 35, goats: 27 } }),
  :thaw,
]
