import ./supplies { Batch }

fn water(amount: Amount, use_by: Day? = none, arrives: Day = 0) -> Goods {
  Goods { batch: Batch { item: :water, use_by }, amount, arrives }
}

test "a lot is usable from its arrival to its use-by day" {
  lot = Lot(water(10, use_by: 3, arrives: 2))
  expect [1, 2, 3, 4].map(day => lot.usable(day)) == [0, 10, 10, 0]
}

test "what's left spoils on the morning after the use-by day" {
  var lot = Lot(water(10, use_by: 3))
  lot.use(4, 3)
  lot.spoil_if_expired(3)
  expect (lot.used, lot.spoiled, lot.left) == (4, 0, 6)
  lot.spoil_if_expired(4)
  expect (lot.used, lot.spoiled, lot.left) == (4, 6, 0)
}

test "the first to expire is drawn first, and what keeps is drawn last" {
  var lots = in_expiry_order([water(10), water(20, use_by: 9), water(30, use_by: 2)])
  expect draw(edit lots, :water, 35, 0) == 35
  expect lots.map(lot => (lot.goods.amount, lot.used)) == [(30, 30), (20, 5), (10, 0)]
}

test "a draw gets only what's usable of that item" {
  fuel = Goods { batch: Batch { item: :fuel, use_by: none }, amount: 7 }
  var lots = in_expiry_order([fuel, water(10), water(20, use_by: -1), water(30, arrives: 1)])
  expect usable(lots, :water, 0) == 10
  expect draw(edit lots, :water, 100, 0) == 10
  expect usable(lots, :fuel, 0) == 7
}
