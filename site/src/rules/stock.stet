// Animals are counted in whole heads, and valued in sheep, as herders do.
import json { Json }

// `worth` is in sheep, and is also how much grass the animal eats. `fertility` is how many young a
// hundred of them bear in the best of years, and `frailty` is how winter hurts them beside sheep.
pub table Kind | one: Str | many: Str | worth: Size | fertility: Size | frailty: Size {
  horse        | "horse"  | "horses"  | 5           | 26              | 45
  sheep        | "sheep"  | "sheep"   | 1           | 44              | 100
  goat         | "goat"   | "goats"   | 1           | 54              | 115
}

pub type Count = Int where it >= 0
pub type Percent = Int where 0 <= it <= 100

pub data Stock is Json { horses: Count = 0, sheep: Count = 0, goats: Count = 0 }

pub fn Stock.count(self, kind: Kind) -> Count {
  match kind {
    :horse => @horses
    :sheep => @sheep
    :goat => @goats
  }
}

pub fn Stock.with_count(self, kind: Kind, count: Count) -> Stock {
  match kind {
    :horse => Stock { ..self, horses: count }
    :sheep => Stock { ..self, sheep: count }
    :goat => Stock { ..self, goats: count }
  }
}

// Sheep and goats, which need horses, hay and pens to get through a winter.
pub fn Stock.small(self) -> Count { @sheep + @goats }

pub fn Stock.head(self) -> Count { @horses + @sheep + @goats }

// Claims use this where a herd may be of any size, since a spec function can't overflow.
pub spec fn worth_of(stock: Stock) -> Int { 5 * stock.horses + stock.sheep + stock.goats }

pub fn Stock.worth(self) -> Count {
  claim result == worth_of(self)

  @horses * Kind.horse.worth + @sheep + @goats
}

pub fn Stock.is_empty(self) -> Bool {
  claim result == (self == Stock {})

  @head() == 0
}

pub fn Stock.covers(self, part: Stock) -> Bool {
  claim result == every kind: Kind { @count(kind) >= part.count(kind) }

  @horses >= part.horses and @sheep >= part.sheep and @goats >= part.goats
}

pub fn Stock.plus(self, more: Stock) -> Stock {
  claim every kind: Kind { result.count(kind) == @count(kind) + more.count(kind) }

  Stock { horses: @horses + more.horses, sheep: @sheep + more.sheep, goats: @goats + more.goats }
}

pub fn Stock.minus(self, part: Stock) -> Stock {
  require @covers(part)
  claim every kind: Kind { result.count(kind) == @count(kind) - part.count(kind) }

  Stock { horses: @horses - part.horses, sheep: @sheep - part.sheep, goats: @goats - part.goats }
}

// As many of these animals as there are in `herd`.
pub fn Stock.within(self, herd: Stock) -> Stock {
  Stock {
    horses: min(@horses, herd.horses),
    sheep: min(@sheep, herd.sheep),
    goats: min(@goats, herd.goats),
  }
}

// There are three ways to pick animals worth no more than `limit`, in about the mix of the whole
// herd. They round differently, so giving a rule another of them would change the saved games.

// This one rounds the horses down. It's for a rule that may fall a little short, such as help, a
// top-up, "Fill with a mix" or an offer of boarding, and for a mix of just sheep and goats.
pub fn Stock.portion(self, limit: Count) -> Stock {
  claim @covers(result) and result.worth() <= limit

  // Since a horse can't be split, it may fall short by less than a horse's worth.
  claim result.worth() > min(limit, @worth()) - Kind.horse.worth

  if limit >= @worth() { return self }
  horses = min(@horses, max(limit * @horses / @worth(), (limit - @small()) / Kind.horse.worth))
  small = min(@small(), limit - horses * Kind.horse.worth)
  goats = if small == 0 { 0 } else { small * @goats / @small() }
  Stock { horses, sheep: small - goats, goats }
}

// Like `portion`, but it takes one more horse and fewer sheep and goats if that's worth more. It's
// for a rule that has to come as close to its limit as whole animals can: the gift for a plea, and
// a neighbor's summer sale.
pub fn Stock.fullest_portion(self, limit: Count) -> Stock {
  claim @covers(result) and worth_of(result) <= limit
  claim every part: Stock {
    if @covers(part) and worth_of(part) <= limit { worth_of(part) <= worth_of(result) }
  }

  part = @portion(limit)
  horses = part.horses + 1
  rest = limit - horses * Kind.horse.worth
  if part.worth() == limit or horses > @horses or rest < 0 { return part }
  Stock { ..Stock { ..self, horses: 0 }.portion(rest), horses }
}

// Worth as much as `fullest_portion`, but it rounds each kind to the nearest animal. It's for what
// a keeper keeps of a herd that has outgrown its room. That can happen year after year, and
// rounding down would strip the herd of its horses.
pub fn Stock.nearest_portion(self, limit: Count) -> Stock {
  claim @covers(result) and worth_of(result) <= limit
  claim every part: Stock {
    if @covers(part) and worth_of(part) <= limit { worth_of(part) <= worth_of(result) }
  }

  if limit >= @worth() { return self }
  worth = @fullest_portion(limit).worth()
  fewest_horses = max(worth - @small(), 0).ceil_div(Kind.horse.worth)
  most_horses = min(@horses, worth / Kind.horse.worth)
  horses = nearest_part(worth, @horses, @worth()).clamp(fewest_horses, most_horses)
  small = worth - horses * Kind.horse.worth
  goats = if small == 0 { 0 } else { nearest_part(small, @goats, @small()) }
  Stock { horses, sheep: small - goats, goats }
}

// `part` in every `whole` of that count, to the nearest whole number.
fn nearest_part(count: Count, part: Count, whole: Count) -> Count {
  (2 * count * part + whole) / (2 * whole)
}

pub fn total(stocks: [Stock]) -> Stock {
  Stock {
    horses: stocks.sum(stock => stock.horses),
    sheep: stocks.sum(stock => stock.sheep),
    goats: stocks.sum(stock => stock.goats),
  }
}

// That share of a count, to the nearest whole animal.
pub fn percent_of(count: Count, percent: Percent) -> Count {
  claim result <= count
  claim -50 < result * 100 - count * percent <= 50

  (count * percent + 50) / 100
}
