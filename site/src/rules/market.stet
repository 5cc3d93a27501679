// The autumn fair. It's barter, reckoned in silver: whatever a sale brings in beyond the family's
// other purchases is taken in hay, so wealth can't wait out a winter as coin.
import json { Json }
import ./stock { Count, Kind, Stock }
import ./weather { Sign }

pub const pen_price = 120

// A number that comes from a form or a saved game. It's far more than any herd can pay for.
pub type Pens = Int where 0 <= it <= 999

pub data Trade is Json { sell: Stock = Stock {}, buy: Stock = Stock {}, pens: Pens = 0 }

pub table selling_price(kind: Kind) -> Count {
  :horse => 90
  :sheep => 20
  :goat  => 15
}

pub fn buying_price(kind: Kind) -> Count { selling_price(kind) * 4 / 3 }

// The price of a winter's hay for one animal. The traders read the signs too.
pub table hay_price(sign: Sign) -> Int {
  :good    => 2
  :uneasy  => 3
  :ominous => 4
}

pub fn Trade.income(self) -> Count {
  Kind.all.sum(kind => @sell.count(kind) * selling_price(kind))
}

pub fn Trade.spending(self) -> Count {
  Kind.all.sum(kind => @buy.count(kind) * buying_price(kind)) + @pens * pen_price
}

// How many animals the trade buys hay for, or none if it doesn't pay for itself.
pub fn Trade.hay(self, sign: Sign) -> Count? {
  claim (result is none) == (@spending() > @income())
  claim if result is some(hay) {
    0 <= @income() - @spending() - hay * hay_price(sign) < hay_price(sign)
  }

  if @spending() > @income() { return none }
  (@income() - @spending()) / hay_price(sign)
}
