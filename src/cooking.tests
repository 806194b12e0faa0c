import ./fixtures { biscuits, goods, rice }

fn rice_then_biscuits() -> List<Lot> {
  lots.in_expiry_order([
    goods(:food(biscuits), 5000, use_by: 9),
    goods(:food(rice), 5000, use_by: 2),
  ])
}

test "the first food to expire is cooked, with its water and fuel" {
  var stock = rice_then_biscuits()
  expect eat(edit stock, 0, 2_000_000, 9000, 9000) == Meal { missing: 0, water: 2000, fuel: 100 }
  expect stock.map(lot => lot.used) == [1000, 0]
}

test "ready food makes up for what there's no water or fuel to cook" {
  (water, fuel) = each((500, 9000), (9000, 25))
  var stock = rice_then_biscuits()
  expect eat(edit stock, 0, 2_000_000, water, fuel) == Meal { missing: 0, water: 500, fuel: 25 }
  expect stock.map(lot => lot.used) == [250, 750]
}

test "expired food isn't eaten, even by the hungry" {
  var stock = rice_then_biscuits()
  expect eat(edit stock, 3, 12_000_000, 9000, 9000)
    == Meal { missing: 2_000_000, water: 0, fuel: 0 }
  expect stock.map(lot => lot.used) == [0, 5000]
}

test "portions and what cooks them are rounded up" {
  var stock = lots.in_expiry_order([goods(:food(supplies.Food { ..rice, kcal_per_kg: 3000 }), 900)])
  expect eat(edit stock, 0, 1_000_000, 9000, 9000) == Meal { missing: 0, water: 668, fuel: 34 }
  expect stock[0].used == 334
}

test "the most that can be cooked is cooked" (grams: u16, rate: MlPerKg, available: u16) {
  most = cookable(grams, rate, available)
  expect most <= grams and most * rate <= Int(available) * 1000
  expect most == grams or (most + 1) * rate > Int(available) * 1000
}
