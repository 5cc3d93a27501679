// What the family can do with its neighbors in the spring. Each move either happens in full, or is
// refused and changes nothing.
import ./game {
  Game, Refusal, Tie, goodwill_with, has_moved, has_recorded, move, only_changes, subsistence,
}
import ./goodwill { deed_of_giving, goodwill_from, help_from, least_share, long_drive, room_for }
import ./land { Neighbor }
import ./pleas { name_after_gift, plea_after }
import ./register { home, own_herd, placed_with }
import ./repute { share_from }
import ./stock { Count, Kind, Stock, worth_of }
import ./young { Share }

// Whether all stands as it did with every neighbor but this one.
spec fn only_concerns(before: Game, after: Game, neighbor: Neighbor) -> Bool {
  every other: Neighbor { other == neighbor or after.tie(other) == before.tie(other) }
}

// The least share that a neighbor would take if the family's name were fair.
pub fn usual_share(game: Game, neighbor: Neighbor) -> Share {
  least_share(game.standing(neighbor), game.camp.days_to(neighbor.valley) >= long_drive)
}

pub fn share_wanted(game: Game, neighbor: Neighbor) -> Share {
  // The name moves it by one step, from a sixth up to half.
  spec step = if game.name <= -20 { 1 } else if game.name >= 20 { -1 } else { 0 }
  claim Int(result) == (Int(usual_share(game, neighbor)) + step).clamp(0, 3)

  share_from(game.repute(), usual_share(game, neighbor))
}

pub spec fn room_due(game: Game, neighbor: Neighbor) -> Int {
  goodwill = goodwill_with(game, neighbor)
  usual = if goodwill >= 60 { 80 } else if goodwill >= 25 { 60 } else { 40 }
  if game.name <= -20 { usual / 2 } else if game.name >= 20 { usual + usual / 2 } else { usual }
}

// The worth of the family's animals that a neighbor has room for, whatever they're keeping now.
pub fn room_with(game: Game, neighbor: Neighbor) -> Count {
  claim result == room_due(game, neighbor)

  game.repute().room_from(room_for(game.standing(neighbor)))
}

// Fetching needs nobody's consent. More animals or new terms need a share that the neighbor will
// take, and a larger herd needs room with them, and 20 left at home.
pub spec fn can_agree(game: Game, neighbor: Neighbor, wanted: Stock, share: Share) -> Bool {
  (at_home, placed) = (game.register.stock(home), game.register.stock(placed_with(neighbor)))
  if placed.covers(wanted) and (wanted == Stock {} or share == game.tie(neighbor).share) {
    return wanted != placed
  }

  growth = worth_of(wanted) - worth_of(placed)
  (every kind: Kind {
    wanted.count(kind) <= at_home.count(kind) + placed.count(kind)
  })
    and share.twelfths >= share_wanted(game, neighbor).twelfths
    and (growth <= 0 or worth_of(wanted) <= room_due(game, neighbor))
    and (growth <= 0 or worth_of(at_home) - growth >= 20)
}

// Drives animals one way or the other, so that the neighbor keeps just `wanted` of the family's.
pub fn agree(edit game: Game, neighbor: Neighbor, wanted: Stock, share: Share) {
  spec away = placed_with(neighbor)
  claim succeeds == (old game.season == :spring and can_agree(old game, neighbor, wanted, share))
  claim if fails { identical(game, old game) }
  claim if succeeds {
    game.register.stock(away) == wanted and game.tie(neighbor).share == share
  }

  // The family owns just what it did, and nobody else's herd is touched.
  claim game.register.stock(home).plus(game.register.stock(away))
    == (old game.register.stock(home)).plus(old game.register.stock(away))
  claim only_changes(old game, game, home, away)

  // It sets the terms with this neighbor alone, and earns nothing until there are young to share.
  claim only_concerns(old game, game, neighbor)
  claim game.tie(neighbor) == Tie { ..old game.tie(neighbor), share: game.tie(neighbor).share }
  claim identical(game, Game { ..old game, register: game.register, ties: game.ties })

  herd = placed_with(neighbor)
  check_agreement(game, neighbor, wanted, share)
  move(edit game, game.register.stock(herd), herd, home)
  move(edit game, wanted, home, herd)
  game.ties.get_or_insert(neighbor, Tie {}).share = share
}

// Animals can always be fetched home, but a neighbor has a say in anything else.
fn check_agreement(game: Game, neighbor: Neighbor, wanted: Stock, share: Share) {
  if game.season != :spring { fail Refusal.out_of_season }
  placed = game.register.stock(placed_with(neighbor))
  both = game.register.stock(home).plus(placed)
  if not both.covers(wanted) { fail Refusal.too_few }

  has_new_terms = share != game.tie(neighbor).share and not wanted.is_empty()
  if not has_new_terms and wanted == placed { fail Refusal.no_change }
  if has_new_terms or not placed.covers(wanted) {
    if share.twelfths < share_wanted(game, neighbor).twelfths { fail Refusal.share_too_small }
  }

  // If their room has shrunk, the herd may stay, so long as it gets no larger.
  if wanted.worth() <= placed.worth() { return }
  if wanted.worth() > room_with(game, neighbor) { fail Refusal.no_room }
  if both.minus(wanted).worth() < subsistence { fail Refusal.too_few_at_home }
}

// Generosity never leaves the family too little to live on.
pub spec fn can_give(at_home: Stock, gift: Stock) -> Bool {
  at_home.covers(gift) and not gift.is_empty() and at_home.worth() - gift.worth() >= 20
}

pub fn give(edit game: Game, neighbor: Neighbor, animals: Stock) {
  claim succeeds
    == (old game.season == :spring and can_give(old game.register.stock(home), animals))
  claim if fails { identical(game, old game) }
  claim if succeeds { has_moved(old game, game, animals, home, own_herd(neighbor)) }

  // The neighbor who got the gift remembers it, and nobody else does. It counts double as far as
  // they were still asking for it.
  spec unmet = old game.tie(neighbor).unmet()
  claim if succeeds {
    has_recorded(
      old game,
      game,
      neighbor,
      if unmet > 0 { :relief(animals, unmet) } else { :gift(animals) },
    )
  }

  claim if succeeds {
    goodwill_with(game, neighbor) == min(
      goodwill_with(old game, neighbor) + worth_of(animals) + min(worth_of(animals), unmet),
      100,
    )
  }

  // Their plea falls by its worth, and ends when it's met or they have 70.
  claim if succeeds {
    is_poor = worth_of(game.register.stock(own_herd(neighbor))) < 70
    game.tie(neighbor).unmet() == if is_poor { max(unmet - worth_of(animals), 0) } else { 0 }
  }

  // The part that counts double raises the family's name.
  claim if succeeds {
    game.name == min(old game.name + min(worth_of(animals), unmet), 60)
  }

  claim if game.tie(neighbor).plea is some(now) {
    old game.tie(neighbor).plea is some(was) and now.asked == was.asked
  }

  claim only_concerns(old game, game, neighbor)
  claim game.tie(neighbor).share == old game.tie(neighbor).share
  claim identical(game, Game {
    ..old game,
    register: game.register,
    ties: game.ties,
    name: game.name,
    name_changes: game.name_changes,
  })

  if game.season != :spring { fail Refusal.out_of_season }
  if animals.is_empty() { fail Refusal.no_change }
  if not game.register.stock(home).covers(animals) { fail Refusal.too_few }
  if game.register.stock(home).worth() - animals.worth() < subsistence {
    fail Refusal.too_few_at_home
  }

  (deed, plea) =
    (deed_of_giving(animals, game.tie(neighbor).plea), plea_after(game, neighbor, animals))
  game.rename(:gift, name_after_gift(game, neighbor, animals))
  move(edit game, animals, home, own_herd(neighbor))
  game.record(neighbor, deed)
  game.ties.get_or_insert(neighbor, Tie {}).plea = plea
}

// What a neighbor would give, if the family asked now.
pub fn help_offered(game: Game, neighbor: Neighbor) -> Stock {
  help_from(game.register.stock(own_herd(neighbor)), game.goodwill(neighbor), game.need)
}

pub fn ask(edit game: Game, neighbor: Neighbor) {
  spec help = help_from(
    old game.register.stock(own_herd(neighbor)),
    goodwill_from(old game.tie(neighbor).dealings),
    old game.need,
  )
  claim succeeds == (old game.season == :spring and not help.is_empty())
  claim if fails { identical(game, old game) }
  claim if succeeds { has_moved(old game, game, help, own_herd(neighbor), home) }
  claim if succeeds { has_recorded(old game, game, neighbor, :help_taken(help)) }

  // Each sheep's worth that comes home uses up a point of need and one of that neighbor's goodwill,
  // so asking again can't be paid from the same points.
  claim if succeeds { game.need == old game.need - worth_of(help) }
  claim if succeeds {
    goodwill_with(game, neighbor) == goodwill_with(old game, neighbor) - worth_of(help)
  }

  claim only_concerns(old game, game, neighbor)
  claim game.tie(neighbor)
    == Tie { ..old game.tie(neighbor), dealings: game.tie(neighbor).dealings }
  claim identical(game, Game {
    ..old game,
    register: game.register,
    ties: game.ties,
    need: game.need,
  })

  if game.season != :spring { fail Refusal.out_of_season }
  animals = help_offered(game, neighbor)
  if animals.is_empty() { fail Refusal.no_help }

  move(edit game, animals, own_herd(neighbor), home)
  game.need -= animals.worth()
  game.record(neighbor, :help_taken(animals))
}
