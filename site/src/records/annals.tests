import ../rules/flocks { Toll }
import ../rules/game { Year }
import ../rules/register { boarded_for, own_herd, placed_with }
import ../rules/young { Division }

fn toll_of(herd: Herd, sheep: u16) -> Toll {
  Toll { herd, valley: :cliffs, winter: :hard, fat: 50, left: Stock {}, lost: Stock { sheep } }
}

fn birth_of(herd: Herd, to_owner: u16, to_keeper: u16) -> Birth {
  Birth {
    herd,
    young: Division { to_owner: Stock { sheep: to_owner }, to_keeper: Stock { sheep: to_keeper } },
  }
}

test "a year counts the family's own dead, and the young that it gets as owner or keeper" {
  (away, boarded, theirs) = (placed_with(:bold), boarded_for(:tuya), own_herd(:dorj))
  var game = Game(1)
  game.past.push(Year {
    number: 1,
    pasture: :lake,
    camp: :cliffs,
    pens: game.pens,
    tolls: [toll_of(home, 1), toll_of(away, 2), toll_of(boarded, 4), toll_of(theirs, 8)],
    births: [
      birth_of(home, 1, 0),
      birth_of(away, 2, 4),
      birth_of(boarded, 8, 16),
      birth_of(theirs, 32, 0),
    ],
    register: game.register,
  })

  expect annals_of(game).map(it => (it.lost, it.born)) == [(3, 19)]
}
