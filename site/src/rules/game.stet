// The state of one game, and the questions that can be asked of it.
import ./care { Care, fat_from, head_a_pen }
import ./flocks { Birth, Toll }
import ./goodwill { Dealing, Deed, Plea, Standing, goodwill_from, goodwill_of, standing_at }
import ./land { Household, Neighbor, Valley, households, usual_stock }
import ./register { Herd, Register, boarded_for, home, own_herd }
import ./repute { Cause, Name, NameChange, Repute, repute_at }
import ./stock { Count, Percent, Stock, percent_of, worth_of }
import ./weather { Seed, Sky, Winter, sky_of, years_a_generation }
import ./young { Share }

// A family can't live on the steppe with less than this worth at its door.
pub const subsistence = 20

pub const first_herd = Stock { horses: 8, sheep: 50, goats: 30 }
pub const first_camp = Valley.cliffs

// The percentage of a valley's grass that grows back in the year after the family summers there.
const regrowth = 70

// The fat that's lost by wintering on grass that the herd has been eating all summer.
pub const bare_camp_cost = 35

// The largest flock that the family has the hands to herd well, by its worth.
pub const manageable_flock = 150

pub type Season = spring | autumn | winter | endured | ruined

pub table Refusal | reason: Str {
  out_of_season   | "That can't be done at this time of year."
  too_far         | "That valley is too far to move the gers."
  too_few         | "You don't have that many at home."
  too_few_at_home | "The family needs animals worth 20 at home to live on."
  share_too_small | "They want a larger share of the young."
  no_room         | "They have no room for so many."
  no_change       | "That would change nothing."
  no_help         | "They have nothing to give."
  no_offer        | "Nobody has asked you to keep any animals."
  out_of_date     | "The herds have changed since that was worked out."
  too_dear        | "The sale doesn't cover what you're buying."
  not_ruined      | "The family still has enough to go on."
}

// What stands between the family and one neighbor. `share` is their part of the young of the
// family's animals, and `plea` is what they're asking for this spring.
pub data Tie { dealings: List<Dealing> = [], share: Share = :half, plea: Plea? = none }

// The worth that they still ask for.
pub fn Tie.unmet(self) -> Count { @plea?.unmet else 0 }

// A neighbor's animals that the family keeps, or is asked to keep, until the spring of that year.
pub data Boarding { neighbor: Neighbor, animals: Stock, until: Int }

// A year that's over. `register` is as it stood once the next spring's young had been born, and
// `sent_home` has the animals that keepers then had no room for.
pub data Year {
  number: Int,
  pasture: Valley,
  camp: Valley,
  pens: Map<Valley, Count>,
  tolls: List<Toll>,
  births: List<Birth>,
  register: Register,
  sent_home: Map<Neighbor, Stock> = Map(),
}

pub fn Year.sent_home_by(self, keeper: Neighbor) -> Stock { @sent_home.get(keeper) else Stock {} }

pub data Game {
  seed: Seed,
  year: Int = 1,
  season: Season = :spring,
  register: Register,
  camp: Valley = first_camp,
  // Where the family last spent a summer.
  pasture: Valley? = none,
  // How fat each keeper's flock got in that summer.
  fat: Map<Household, Percent> = Map(),
  hay: Count = 0,
  pens: Map<Valley, Count>,
  ties: Map<Neighbor, Tie>,
  name: Name = 0,
  name_changes: List<NameChange> = [],
  // The worth that the family may ask its neighbors for this spring.
  need: Count = 0,
  offer: Boarding? = none,
  boarding: Boarding? = none,
  // What the latest winter did.
  tolls: List<Toll> = [],
  past: List<Year> = [],
}

pub fn Game.new(seed: Seed) -> Game {
  var register = Register()
  register.add(home, first_herd)
  for neighbor in Neighbor.all { register.add(own_herd(neighbor), usual_stock(neighbor)) }

  pens = Map.of([first_camp], valley => (valley, Count(1)))
  Game { seed, register, pens, ties: Map.of(Neighbor.all, neighbor => (neighbor, Tie {})) }
}

pub fn Game.sky(self) -> Sky { sky_of(@seed, @year) }

pub fn Game.is_over(self) -> Bool { @season is :endured | :ruined }

// Generations are counted from 0.
pub fn generation_in(year: Int) -> Int { (year - 1) / years_a_generation }

// The worth of all that the family owns, wherever it's kept.
pub fn Game.fortune(self) -> Count {
  claim result == worth_of(@register.owned_by(:family))

  @register.owned_by(:family).worth()
}

pub fn move(edit game: Game, animals: Stock, from: Herd, to: Herd) {
  proved require from != to and game.register.stock(from).covers(animals)

  game.register.move(animals, from, to) catch _ { panic("the animals aren't there") }
}

// Whether every herd but these two is as it was.
pub spec fn only_changes(before: Game, after: Game, a: Herd, b: Herd) -> Bool {
  every herd: Herd {
    herd == a or herd == b or after.register.stock(herd) == before.register.stock(herd)
  }
}

// Whether just these animals have gone from one herd to the other, and no others have moved.
pub spec fn has_moved(before: Game, after: Game, animals: Stock, from: Herd, to: Herd) -> Bool {
  after.register.stock(from).plus(animals) == before.register.stock(from)
    and after.register.stock(to) == before.register.stock(to).plus(animals)
    and only_changes(before, after, from, to)
}

pub fn Game.tie(self, neighbor: Neighbor) -> Tie { @ties.get(neighbor) else Tie {} }

// Whoever is asking for help has less than 70 of their own. No plea outlasts its spring.
pub spec fn pleas_are_true(game: Game) -> Bool {
  every neighbor: Neighbor {
    (plea, own) = (game.tie(neighbor).plea, game.register.stock(own_herd(neighbor)))
    plea is none or (worth_of(own) < 70 and game.season is :spring | :ruined)
  }
}

pub spec fn no_neighbor_keeps_for_another(game: Game) -> Bool {
  every herd: Herd {
    herd.owner == herd.keeper
      or herd.owner == :family
      or herd.keeper == :family
      or game.register.stock(herd) == Stock {}
  }
}

// The family only keeps a neighbor's animals under an agreement that hasn't run out. That lasts for
// three winters at most, and never past the last spring.
pub spec fn boarding_is_true(game: Game) -> Bool {
  (every neighbor: Neighbor {
    game.register.stock(boarded_for(neighbor)) == Stock {}
      or (game.boarding is some(it) and it.neighbor == neighbor and game.year < it.until)
  })
    and (if game.boarding is some(it) { it.until <= min(game.year + 3, 18) and game.offer is none })
    and (if game.offer is some(it) { it.until == game.year + 3 and it.until <= 18 })
}

// The most that a neighbor gives: up to their goodwill, keeping 70.
pub spec fn most_help(game: Game, neighbor: Neighbor) -> Int {
  own = game.register.stock(own_herd(neighbor))
  min(goodwill_with(game, neighbor), max(worth_of(own) - 70, 0))
}

// Whether the family has 20 to live on, or its neighbors have the goodwill and the means to make
// that up.
pub spec fn can_go_on(game: Game) -> Bool {
  households.sum(keeper => worth_of(game.register.stock(Herd { owner: :family, keeper })))
      + Neighbor.all.sum(it => most_help(game, it))
    >= 20
}

// What holds after every move. `play` keeps it, and the claims about a thaw rest on it.
pub spec fn is_sound(game: Game) -> Bool {
  1 <= game.year <= 18
    and (game.season != :endured or (game.year == 18 and can_go_on(game)))
    and (game.season != :ruined or game.boarding is none)
    and no_neighbor_keeps_for_another(game)
    and boarding_is_true(game)
    and (game.season != :winter or tolls_are_true(game))
}

pub spec fn goodwill_with(game: Game, neighbor: Neighbor) -> Int {
  goodwill_of(game.tie(neighbor).dealings)
}

pub fn Game.goodwill(self, neighbor: Neighbor) -> Percent {
  claim result == goodwill_with(self, neighbor)

  goodwill_from(@tie(neighbor).dealings)
}

pub fn Game.standing(self, neighbor: Neighbor) -> Standing { standing_at(@goodwill(neighbor)) }

pub fn Game.record(edit self, neighbor: Neighbor, deed: Deed) {
  @ties.get_or_insert(neighbor, Tie {}).dealings.push(Dealing { year: @year, deed })
}

// Whether a neighbor remembers all that they did before, and just this deed besides.
pub spec fn has_recorded(before: Game, after: Game, neighbor: Neighbor, deed: Deed) -> Bool {
  after.tie(neighbor).dealings
    == before.tie(neighbor).dealings + [Dealing { year: after.year, deed }]
}

// Whether all is as it was, apart from what the neighbors remember.
pub spec fn only_adds_dealings(before: Game, after: Game) -> Bool {
  identical(after, Game { ..before, ties: after.ties }) and every it: Neighbor {
    after.tie(it).plea == before.tie(it).plea and after.tie(it).share == before.tie(it).share
  }
}

pub fn Game.repute(self) -> Repute { repute_at(@name) }

pub fn Game.rename(edit self, cause: Cause, name: Name) {
  if name == @name { return }
  @name_changes.push(NameChange { year: @year, cause, from: @name, to: name })
  @name = name
}

pub fn Game.pens_in(self, valley: Valley) -> Count { @pens.get(valley) else 0 }

// How many sheep a valley will feed in the coming summer.
pub fn Game.grass_in(self, valley: Valley) -> Count {
  grown = valley.grass * @sky().over(valley).summer.grass / 100
  if @pasture == valley { grown * regrowth / 100 } else { grown }
}

// How fat a keeper's flock will get, if the family spends the summer in `pasture`.
pub fn Game.fat_to_come(self, keeper: Household, pasture: Valley) -> Percent {
  valley = keeper.valley(pasture)
  herds = @register.herds().filter(herd => herd.keeper.valley(pasture) == valley)
  fat = fat_from(@grass_in(valley), herds.sum(herd => @register.stock(herd).worth()))
  if keeper == :family { max(fat - @neglect(), 0) } else { fat }
}

// Flocks in one valley share its summer too. Only the family's can be thinner, by being too large.
pub proof fn a_valley_fattens_alike(game: Game, neighbor: Neighbor) {
  spec valley = neighbor.valley
  claim if game.fat_to_come(:family, valley) returns ours {
    if game.fat_to_come(:neighbor(neighbor), valley) returns theirs {
      ours == max(theirs - game.neglect(), 0)
    }
  }
}

// The fat that the family's flock loses by being too large to herd well.
pub fn Game.neglect(self) -> Percent {
  ((@register.kept_by(:family).worth() - manageable_flock) * 2 / 3).clamp(0, 100)
}

// A flock has the fat of its own summer, unless it winters on grass that it has already eaten.
pub spec fn winter_fat(game: Game, keeper: Household) -> Percent {
  fat = game.fat.get(keeper) else 0
  if keeper == :family and game.pasture == game.camp { max(fat - 35, 0) } else { fat }
}

// The winter that a keeper's whole flock meets this year.
pub spec fn winter_of(game: Game, keeper: Household) -> Winter {
  valley = if keeper is :neighbor(it) { it.valley } else { game.camp }
  sky_of(game.seed, game.year).over(valley).winter
}

// There's one toll for each herd that has animals, and it says how many those are.
pub spec fn tolls_match_register(game: Game) -> Bool {
  (every later in 0..game.tolls.size {
    every earlier in 0..later { game.tolls[earlier].herd != game.tolls[later].herd }
  })
    and (every herd: Herd {
      game.register.stock(herd) == Stock {} or any toll in game.tolls { toll.herd == herd }
    })
    and every toll in game.tolls { toll.left == game.register.stock(toll.herd) }
}

// The thaw goes by the tolls, so all winter they have to say how each herd stands.
pub spec fn tolls_are_true(game: Game) -> Bool {
  tolls_match_register(game) and every toll in game.tolls {
    toll.winter == winter_of(game, toll.herd.keeper)
      and toll.fat == winter_fat(game, toll.herd.keeper)
  }
}

// How a keeper's flock would go into the winter, as things stand in the autumn.
pub fn Game.care_by(self, keeper: Household) -> Care {
  // The flock is all that they keep, so placed horses break the crust for their keeper's sheep too.
  claim result.flock == @register.kept_by(keeper)
  claim result.fat == winter_fat(self, keeper)
  claim match keeper {
    :family => result.hay == @hay and result.pen_room == 40 * @pens_in(@camp)
    :neighbor(it) => result.hay == percent_of(result.flock.small(), it.hay)
      and result.pen_room == percent_of(result.flock.small(), it.pens)
  }

  flock = @register.kept_by(keeper)
  fat = @fat.get(keeper) else 0
  match keeper {
    :neighbor(it) => Care {
      flock,
      hay: percent_of(flock.small(), it.hay),
      pen_room: percent_of(flock.small(), it.pens),
      fat,
    }
    :family => {
      left = fat - (if @pasture == @camp { bare_camp_cost } else { 0 })
      Care { flock, hay: @hay, pen_room: @pens_in(@camp) * head_a_pen, fat: max(left, 0) }
    }
  }
}
