// The offers that a game in this state would be made, on a hundred steppes.
import ./dealings { ask }
import ./market { Trade }
import ./register { home }
import ./seasons { face_winter, set_out }
import ./setups { deeds_with }
import ./thaw { thaw }

fn offers_to(game: Game) -> List<Boarding> {
  List.filled_by(100, i => boarding_offer(Game { ..game, seed: i + 1 })).filter_map(it => it)
}

test "only a neighbor in another valley, with 30 to spare, asks the family to keep animals" {
  var game = Game { ..Game(1), year: 2, camp: :lake }
  game.register.remove(own_herd(:dorj), Stock { sheep: 25 })
  game.register.remove(own_herd(:saran), Stock { sheep: 31 })

  // Dorj is left with 100, and Saran with 99. Bold lives at the lake.
  offers = offers_to(game)
  expect Neighbor.all.filter(it => offers.any(offer => offer.neighbor == it))
    == [:dorj, :tuya, :temur, :oyuna]
  expect offers.all(offer => offer.animals.worth() == 30 and offer.until == 5)
}

test "the last offers come in year 15" {
  expect not offers_to(Game { ..Game(1), year: 15 }).is_empty()
  expect offers_to(Game { ..Game(1), year: 16 }).is_empty()
}

test "an offer lapses once its animals are no longer the neighbor's to send" {
  // These are all of Temur's goats, and his help includes one.
  animals = Stock { goats: 25 }
  var game = Game { ..Game(1), need: 5, offer: Boarding { neighbor: :temur, animals, until: 4 } }
  expect standing_offer(game) is not none
  ask(edit game, :temur)
  expect board(edit game) fails Refusal.no_offer
}

test "an offer stands for just as long as it would leave the neighbor 70" {
  // Oyuna's herd is worth 105.
  offer = Boarding { neighbor: :oyuna, animals: Stock { sheep: 15, goats: 15 }, until: 4 }
  stands = [5, 6].map(need => {
    var game = Game { ..Game(1), need, offer }
    game.record(:oyuna, :wedding)
    ask(edit game, :oyuna)
    standing_offer(game) is not none
  })

  expect stands == [true, false]
}

test "boarded animals join the family's flock, but not its fortune" {
  var game = Game {
    ..Game(1),
    offer: Boarding { neighbor: :temur, animals: Stock { sheep: 10 }, until: 4 },
  }

  board(edit game)
  expect game.fortune() == 120 and game.register.kept_by(:family).sheep == 60
  expect board(edit game) fails Refusal.no_offer
}

test "boarded animals go back to their owner after three winters" {
  var game = Game {
    ..Game(1),
    offer: Boarding { neighbor: :temur, animals: Stock { sheep: 30 }, until: 4 },
  }

  board(edit game)
  for _ in 0..3 {
    expect not game.register.stock(boarded_for(:temur)).is_empty()
    game.register.add(home, Stock { sheep: 20 })
    set_out(edit game, :cliffs)
    face_winter(edit game, :cliffs, Trade {})
    thaw(edit game)
  }

  expect game.register.stock(boarded_for(:temur)).is_empty()
  expect deeds_with(game, :temur).count(deed => deed == :boarding) == 3
}
