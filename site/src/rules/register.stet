// The register says who owns and who keeps every animal on the steppe. Animals exist nowhere else,
// and only the three functions here can change it.
import ./land { Household, Neighbor, households }
import ./stock { Kind, Stock, total }

// A herd is all the animals that have this one owner and this one keeper.
pub data Herd { owner: Household, keeper: Household }

pub const home = Herd { owner: :family, keeper: :family }

// The family's animals that a neighbor keeps.
pub fn placed_with(neighbor: Neighbor) -> Herd {
  Herd { owner: :family, keeper: :neighbor(neighbor) }
}

// A neighbor's animals that the family keeps.
pub fn boarded_for(neighbor: Neighbor) -> Herd {
  Herd { owner: :neighbor(neighbor), keeper: :family }
}

pub fn own_herd(neighbor: Neighbor) -> Herd {
  Herd { owner: :neighbor(neighbor), keeper: :neighbor(neighbor) }
}

pub data TooFew {}

// `arrived` counts the animals that were ever born or bought, and `departed` those that died or
// were sold or eaten.
pub type Register {
  stocks: Map<Herd, Stock> = Map(),
  arrived: Stock = Stock {},
  departed: Stock = Stock {},
}
  // Every living animal is in exactly one herd. None is counted twice, goes missing or changes
  // kind.
  claim @stocks.values().sum(it => it.horses) == @arrived.horses - @departed.horses
  claim @stocks.values().sum(it => it.sheep) == @arrived.sheep - @departed.sheep
  claim @stocks.values().sum(it => it.goats) == @arrived.goats - @departed.goats

pub fn Register.new() -> Register { Register {} }

pub fn Register.stock(self, herd: Herd) -> Stock { @stocks.get(herd) else Stock {} }

// The herds that have any animals.
pub fn Register.herds(self) -> List<Herd> {
  claim every herd: Herd { result.has(herd) == not @stock(herd).is_empty() }
  claim every later in 0..result.size {
    every earlier in 0..later { result[earlier] != result[later] }
  }

  @stocks.keys().filter(herd => not @stock(herd).is_empty())
}

pub fn Register.owned_by(self, owner: Household) -> Stock {
  claim every kind: Kind {
    result.count(kind) == households.sum(keeper => @stock(Herd { owner, keeper }).count(kind))
  }

  total(households.map(keeper => @stock(Herd { owner, keeper })))
}

// A household's flock, which grazes and winters as one, whoever owns the animals in it.
pub fn Register.kept_by(self, keeper: Household) -> Stock {
  claim every kind: Kind {
    result.count(kind) == households.sum(owner => @stock(Herd { owner, keeper }).count(kind))
  }

  total(households.map(owner => @stock(Herd { owner, keeper })))
}

pub fn Register.add(edit self, herd: Herd, animals: Stock) {
  claim @stock(herd) == (old @stock(herd)).plus(animals)
  claim every other: Herd { other == herd or @stock(other) == old @stock(other) }

  @stocks[herd] = @stock(herd).plus(animals)
  @arrived = @arrived.plus(animals)
}

pub fn Register.remove(edit self, herd: Herd, animals: Stock) {
  claim succeeds == old @stock(herd).covers(animals)
  claim if fails { identical(self, old self) }
  claim if succeeds { @stock(herd).plus(animals) == old @stock(herd) }
  claim every other: Herd { other == herd or @stock(other) == old @stock(other) }

  if not @stock(herd).covers(animals) { fail TooFew {} }
  @stocks[herd] = @stock(herd).minus(animals)
  @departed = @departed.plus(animals)
}

// Gives animals a new owner, a new keeper or both. It counts as no arrival and no departure.
pub fn Register.move(edit self, animals: Stock, from: Herd, to: Herd) {
  require from != to
  claim succeeds == old @stock(from).covers(animals)
  claim if fails { identical(self, old self) }
  claim if succeeds { @stock(from).plus(animals) == old @stock(from) }
  claim if succeeds { @stock(to) == (old @stock(to)).plus(animals) }
  claim every other: Herd {
    other == from or other == to or @stock(other) == old @stock(other)
  }

  claim @arrived == old @arrived and @departed == old @departed

  if not @stock(from).covers(animals) { fail TooFew {} }
  (left, joined) = (@stock(from).minus(animals), @stock(to).plus(animals))
  @stocks[from] = left
  @stocks[to] = joined
}
