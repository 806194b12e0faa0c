import ./fixtures { goods }

test "a lot is usable from its arrival to its use-by day" {
  lot = Lot(goods(:water, 10, use_by: 3, arrives: 2))
  expect [1, 2, 3, 4].map(day => lot.usable(day)) == [0, 10, 10, 0]
}

test "what's left spoils on the morning after the use-by day" {
  var lot = Lot(goods(:water, 10, use_by: 3))
  lot.use(4, 3)
  lot.spoil_if_expired(3)
  expect (lot.used, lot.spoiled, lot.left) == (4, 0, 6)
  lot.spoil_if_expired(4)
  expect (lot.used, lot.spoiled, lot.left) == (4, 6, 0)
}

test "the first to expire is drawn first, and what keeps is drawn last" {
  var lots =
    in_expiry_order([goods(:water, 10), goods(:water, 20, use_by: 9), goods(:water, 30, use_by: 2)])
  expect draw(edit lots, :water, 35, 0) == 35
  expect lots.map(lot => (lot.goods.amount, lot.used)) == [(30, 30), (20, 5), (10, 0)]
}

test "a draw gets only what's usable of that item" {
  var lots = in_expiry_order([
    goods(:fuel, 7),
    goods(:water, 10),
    goods(:water, 20, use_by: -1),
    goods(:water, 30, arrives: 1),
  ])
  expect usable(lots, :water, 0) == 10
  expect draw(edit lots, :water, 100, 0) == 10
  expect usable(lots, :fuel, 0) == 7
}
