// What's been typed in the fair's fields. The trade is worked out from that text and is never kept
// beside it, so the two can't disagree.
import unicode
import ./market { Trade }
import ./stock { Count, Kind, Stock }

// The most of any one thing that the fair can supply.
const supply = 99

pub type Field = sell(Kind) | buy(Kind) | pens

// In the order in which the page shows them.
pub const fields: List<Field> = [
  :sell(:horse), :buy(:horse), :sell(:sheep), :buy(:sheep), :sell(:goat), :buy(:goat), :pens,
]

pub fn Field.label(self) -> Text {
  match self {
    :sell(kind) => "Sell {kind.many}"
    :buy(kind) => "Buy {kind.many}"
    :pens => "Build pens"
  }
}

// `own` is the family's herd at home.
pub fn Field.most(self, own: Stock) -> Count {
  if self is :sell(kind) { own.count(kind) } else { supply }
}

fn Field.count_in(self, trade: Trade) -> Count {
  match self {
    :sell(kind) => trade.sell.count(kind)
    :buy(kind) => trade.buy.count(kind)
    :pens => trade.pens
  }
}

// An empty field counts as 0. A keyboard may type the digits of its own script, such as ２０.
fn number_in(entry: Str) -> Int? {
  var plain = ""
  for char in unicode.trim(entry).chars {
    if unicode.digit_value(char) is some(digit) {
      plain.add("{digit}")
    } else {
      plain.push_char(char)
    }
  }

  if plain.is_empty() { 0 } else { plain.to_int() }
}

pub data Order { entries: Map<Field, Text> = Map() }

pub fn order_for(trade: Trade) -> Order {
  Order { entries: Map.of(fields, field => (field, "{field.count_in(trade)}")) }
}

pub fn Order.entry(self, field: Field) -> Text { @entries.get(field) else "0" }

// It's none unless the field holds a whole number within its limits.
pub fn Order.count(self, field: Field, own: Stock) -> Count? {
  number = try number_in(@entry(field))
  if 0 <= number <= field.most(own) { number } else { none }
}

// The fields that hold up the winter.
pub fn Order.slips(self, own: Stock) -> List<Field> {
  claim every field: Field { result.has(field) == not is_within_limits(self, field, own) }

  fields.filter(field => @count(field, own) is none)
}

spec fn is_within_limits(order: Order, field: Field, own: Stock) -> Bool {
  number_in(order.entry(field)) is some(number)
    and 0 <= number <= if field is :sell(kind) { own.count(kind) } else { 99 }
}

pub fn Order.trade(self, own: Stock) -> Trade? {
  claim (result is not none) == every field: Field { is_within_limits(self, field, own) }

  // No number is ever cut to fit, left out, or taken from another field.
  claim if result is some(trade) {
    number_in(@entry(:pens)) == trade.pens and every kind: Kind {
      number_in(@entry(:sell(kind))) == trade.sell.count(kind)
        and number_in(@entry(:buy(kind))) == trade.buy.count(kind)
    }
  }

  Trade {
    sell: Stock {
      horses: try @count(:sell(:horse), own),
      sheep: try @count(:sell(:sheep), own),
      goats: try @count(:sell(:goat), own),
    },
    buy: Stock {
      horses: try @count(:buy(:horse), own),
      sheep: try @count(:buy(:sheep), own),
      goats: try @count(:buy(:goat), own),
    },
    pens: try @count(:pens, own),
  }
}
