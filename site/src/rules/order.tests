test "a field takes a whole number, however it's spaced, in any script's digits" {
  for entry in ["20", " 20 ", "020", "+20", "２０", "٢٠"] { expect number_in(entry) == 20 }
  for entry in ["", "  "] { expect number_in(entry) == 0 }
  for entry in ["2o", "2.5", "2.0", "2,0", "2 0", "2e1", "0x14", "-", "²", "9".repeat(30)] {
    expect number_in(entry) is none
  }
}

test "a trade that's filled in reads back the same, if the fair can supply it" (trade: Trade) {
  is_supplied = trade.pens <= 99 and Kind.all.all(kind => trade.buy.count(kind) <= 99)
  expect order_for(trade).trade(trade.sell) == if is_supplied { some(trade) } else { none }
}
