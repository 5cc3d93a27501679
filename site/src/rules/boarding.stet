// A neighbor may ask the family to keep some animals for a few winters. They stay the neighbor's.
import random
import ./game { Boarding, Game, Refusal, has_moved, move }
import ./goodwill { livelihood, spare_worth }
import ./land { Neighbor }
import ./register { Herd, boarded_for, own_herd }
import ./stock { Kind, Stock, worth_of }
import ./weather { last_year }
import ./young { Share }

pub const boarding_years = 3
const boarding_worth = 30

// The family's share of their young.
pub const boarding_share = Share.half

// In some springs, a neighbor with plenty wants some of it kept in another valley.
fn boarding_offer(game: Game) -> Boarding? {
  claim if result is some(it) { it.until == game.year + 3 and it.until <= 18 }

  var rng = random.stream(game.seed, 100 + game.year)
  neighbor = Neighbor.all[rng.below(Neighbor.all.size)]
  own = game.register.stock(own_herd(neighbor))
  until = game.year + boarding_years

  if rng.below(3) == 0 or neighbor.valley == game.camp { return none }
  if spare_worth(own) < boarding_worth or until > last_year { return none }
  Boarding { neighbor, animals: own.portion(boarding_worth), until }
}

// An offer lapses if the neighbor has since given so much help that they can't spare its animals.
pub fn standing_offer(game: Game) -> Boarding? {
  offer = try game.offer
  own = game.register.stock(own_herd(offer.neighbor))
  can_spare = own.covers(offer.animals) and own.worth() - offer.animals.worth() >= livelihood
  if can_spare { offer } else { none }
}

// Takes in the animals that a neighbor has asked the family to keep.
pub fn board(edit game: Game) {
  claim succeeds
    == (old game.season == :spring
      and old game.offer is some(it)
      and old game.register.stock(own_herd(it.neighbor)).covers(it.animals)
      and worth_of(old game.register.stock(own_herd(it.neighbor))) - worth_of(it.animals) >= 70)
  claim if fails { identical(game, old game) }
  claim if succeeds and old game.offer is some(it) {
    has_moved(old game, game, it.animals, own_herd(it.neighbor), boarded_for(it.neighbor))
  }

  // Whatever they've given as help this spring, they keep enough to live on.
  claim if succeeds and old game.offer is some(it) {
    worth_of(game.register.stock(own_herd(it.neighbor))) >= 70
  }

  // The offer becomes the agreement, and can't be taken a second time.
  claim if succeeds {
    identical(game, Game {
      ..old game,
      register: game.register,
      boarding: old game.offer,
      offer: none,
    })
  }

  if game.season != :spring { fail Refusal.out_of_season }
  offer = standing_offer(game) else fail Refusal.no_offer

  move(edit game, offer.animals, own_herd(offer.neighbor), boarded_for(offer.neighbor))
  game.boarding = offer
  game.offer = none
}

// As a spring opens, returns the animals whose time is up, or hears a new offer if none are kept. A
// boarding is kept in the game for the spring in which it ends, so that the page can tell of it.
pub fn settle_boarding(edit game: Game) {
  claim if old game.boarding is some(it) and it.until == game.year {
    has_returned_boarded(old game, game, it.neighbor)
  } else {
    identical(game.register, old game.register)
  }

  claim if old game.boarding is some(it) and game.year <= it.until {
    identical(game, Game { ..old game, register: game.register })
  } else {
    identical(game, Game { ..old game, boarding: none, offer: game.offer })
      and (if game.offer is some(offer) { offer.until == game.year + 3 and offer.until <= 18 })
  }

  if game.boarding is some(boarding) and game.year <= boarding.until {
    if game.year == boarding.until { return_boarded(edit game, boarding.neighbor) }
    return
  }

  game.boarding = none
  game.offer = boarding_offer(game)
}

pub spec fn has_returned_boarded(before: Game, after: Game, neighbor: Neighbor) -> Bool {
  (boarded, own) = (boarded_for(neighbor), own_herd(neighbor))
  after.register.stock(boarded) == Stock {}
    and (every kind: Kind {
      after.register.stock(own).count(kind)
        == before.register.stock(own).count(kind) + before.register.stock(boarded).count(kind)
    })
    and every herd: Herd {
      herd == boarded or herd == own or after.register.stock(herd) == before.register.stock(herd)
    }
}

// Gives a neighbor back all the animals that the family keeps for them.
pub fn return_boarded(edit game: Game, neighbor: Neighbor) {
  herd = boarded_for(neighbor)
  move(edit game, game.register.stock(herd), herd, own_herd(neighbor))
}
