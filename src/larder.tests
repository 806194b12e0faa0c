import ./day_model { by_expiry, follow }
import ./drawn_stock { DrawnGoods, Small, stock_of }
import ./fixtures { biscuits, goods, one_person, rice }

const plenty = 1_000_000

fn shortage_of(stock: [Goods]) -> (Day, Lack)? {
  shortage_before(100, one_person, stock).map(shortage => (shortage.day, shortage.lack))
}

test "an empty larder is short at once" { expect shortage_of([]) == (0, :drinking_water) }

test "food lasts to its use-by day, and no longer" {
  water = goods(:water, plenty)
  expect shortage_of([water, goods(:food(biscuits), plenty, use_by: 4)]) == (5, :food)
  expect shortage_of([water, goods(:food(biscuits), plenty, use_by: -1)]) == (0, :food)
}

test "eating in expiry order wastes nothing that could be eaten" {
  late = goods(:food(biscuits), 5000, use_by: 50)
  soon = goods(:food(biscuits), 3000, use_by: 2)
  expect shortage_of([goods(:water, plenty), late, soon]) == (8, :food)
}

test "cooking takes water that can't also be drunk" {
  // A day takes 3 L to drink and 2 L to cook.
  others = [goods(:food(rice), plenty), goods(:fuel, plenty)]
  expect shortage_of([goods(:water, 30_000)] + others) == (6, :drinking_water)
  expect shortage_of([goods(:water, 33_000)] + others) == (6, :cooking_water)
  expect shortage_of([goods(:water, 34_999)] + others) == (6, :cooking_water)
  expect shortage_of([goods(:water, 35_000)] + others) == (7, :drinking_water)
}

test "without fuel, only ready food counts" {
  stock = [goods(:water, plenty), goods(:fuel, 200), goods(:food(rice), plenty, use_by: 50)]
  expect shortage_of(stock) == (2, :cooking_fuel)
  expect shortage_of(stock + [goods(:food(biscuits), 3000)]) == (5, :cooking_fuel)
}

test "fuel can shorten the estimate, by cooking food that takes the drinking water" {
  stock = [
    goods(:water, 30_000),
    goods(:food(rice), plenty, use_by: 50),
    goods(:food(biscuits), plenty),
  ]
  expect shortage_of(stock) == (10, :drinking_water)
  expect shortage_of(stock + [goods(:fuel, plenty)]) == (6, :drinking_water)
}

test "if fuel wouldn't fill the day, it's food that's short" {
  expect shortage_of([goods(:water, plenty), goods(:food(rice), 999)]) == (0, :food)
  expect shortage_of([goods(:water, plenty), goods(:food(rice), 1000)]) == (0, :cooking_fuel)
}

test "a scrap of food that can't be cooked doesn't hide what's really short" {
  roasted = supplies.Item.food(supplies.Food { ..rice, cooking_water: 0 })
  soaked = supplies.Item.food(supplies.Food { ..rice, cooking_fuel: 0 })
  to_drink = goods(:water, 3000)
  expect shortage_of([to_drink, goods(roasted, 1), goods(soaked, plenty)]) == (0, :cooking_water)
  expect shortage_of([to_drink, goods(soaked, 1), goods(roasted, plenty)]) == (0, :cooking_fuel)
}

test "water that only ran out for want of fuel isn't named, nor the reverse" {
  milk = supplies.Food { ..rice, cooking_water: 7500, cooking_fuel: 0 }
  taro = supplies.Food { ..rice, cooking_water: 0, cooking_fuel: 500 }
  first = goods(:food(rice), plenty, use_by: 50)
  grams = each(500, plenty)
  expect shortage_of([goods(:water, 5000), first, goods(:food(milk), grams)]) == (0, :cooking_fuel)
  expect shortage_of([goods(:water, 3000), goods(:fuel, 100), first, goods(:food(taro), grams)])
    == (0, :cooking_water)
}

test "goods that arrive after a gap don't extend the estimate" {
  stock = [goods(:water, 6000), goods(:food(biscuits), plenty)]
  expect shortage_of(stock + [goods(:water, 6000, arrives: 2)]) == (4, :drinking_water)
  expect shortage_of(stock + [goods(:water, 6000, arrives: 3)]) == (2, :drinking_water)
}

test "after a shortage, people go on using what there is" {
  stock = [goods(:water, 4000), goods(:food(biscuits), 9000, use_by: 3)]
  larder = on_morning_of(10, one_person, stock)
  expect larder.first_shortage == Shortage { day: 1, lack: :drinking_water }
  expect larder.stock.map(lot => (lot.used, lot.spoiled, lot.left))
    == [(4000, 5000, 0), (4000, 0, 0)]
}

test "an islet where nobody lives is never short" {
  expect shortage_before(100, Needs { kcal: 0, drinking_ml: 0 }, []) is none
}

test "the estimate, its cause and the use of each lot match the model" (
  lines: List<DrawnGoods>,
  water: u8,
  fuel: u8,
  food: u8,
  kcal: Small,
  drinking_ml: Small,
) {
  stock = stock_of(lines, water, fuel, food)
  needs = Needs { kcal: kcal * 3, drinking_ml }
  (shortage, unused) = follow(14, needs, stock)
  expect shortage_before(14, needs, stock) == shortage
  expect on_morning_of(14, needs, stock).stock.map(lot => lot.spoiled + lot.left)
    == by_expiry(unused).map(i => Int(unused[i].amount))
}
