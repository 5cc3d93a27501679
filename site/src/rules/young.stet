// Spring's young, and how an owner and a keeper divide them.
import json { Json }
import ./stock { Count, Kind, Percent, Stock, percent_of }
import ./weather { Winter }

// The keeper's share of the young.
pub table Share | title: Str  | twelfths: Size {
  sixth         | "a sixth"   | 2
  quarter       | "a quarter" | 3
  third         | "a third"   | 4
  half          | "half"      | 6
}

pub Share is Json

// How many are born to that many of a kind.
pub spec fn young_of(mothers: Count, kind: Kind, winter: Winter, fat: Percent) -> Int {
  opaque

  claim 0 <= result <= mothers

  (mothers * birth_rate(kind, winter, fat) + 50) / 100
}

// The young of a herd that came through this winter, and went into it with this much fat.
pub fn born_to(herd: Stock, winter: Winter, fat: Percent) -> Stock {
  claim every kind: Kind {
    result.count(kind) == young_of(herd.count(kind), kind, winter, fat)
  }

  Stock {
    horses: percent_of(herd.horses, birth_rate(:horse, winter, fat)),
    sheep: percent_of(herd.sheep, birth_rate(:sheep, winter, fat)),
    goats: percent_of(herd.goats, birth_rate(:goat, winter, fat)),
  }
}

fn birth_rate(kind: Kind, winter: Winter, fat: Percent) -> Percent {
  kind.fertility * winter.births * (20 + fat * 4 / 5) / 10_000
}

pub data Division { to_owner: Stock, to_keeper: Stock }

// Whether `part` is the whole number nearest to that share of `whole`. A tie goes up.
pub spec fn is_share_of(part: Int, whole: Int, share: Share) -> Bool {
  -6 < part * 12 - whole * share.twelfths <= 6
}

// The keeper's part of that many young, by the name of their share.
pub spec fn part_due(young: Int, share: Share) -> Int {
  match share {
    :sixth => (young + 3) / 6
    :quarter => (young + 2) / 4
    :third => (young + 1) / 3
    :half => (young + 1) / 2
  }
}

// Each kind is divided by itself. An animal that falls exactly between the two goes to the keeper,
// who sat up with it.
pub fn divide(young: Stock, share: Share) -> Division {
  claim every kind: Kind {
    result.to_owner.count(kind) + result.to_keeper.count(kind) == young.count(kind)
  }

  claim every kind: Kind {
    is_share_of(result.to_keeper.count(kind), young.count(kind), share)
  }

  claim every kind: Kind {
    result.to_keeper.count(kind) == part_due(young.count(kind), share)
  }

  to_keeper = Stock {
    horses: keepers_part(young.horses, share),
    sheep: keepers_part(young.sheep, share),
    goats: keepers_part(young.goats, share),
  }

  Division { to_owner: young.minus(to_keeper), to_keeper }
}

fn keepers_part(young: Count, share: Share) -> Count { (young * share.twelfths + 6) / 12 }
