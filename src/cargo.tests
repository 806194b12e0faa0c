import ./day_model { days_until }
import ./fixtures { biscuits, goods, one_person, rice }
import ./supplies { Food, Goods }

const milk = Food { ..biscuits, name: "milk", cooking_water: 4000 }

// The boat comes on the day of the count, and the ship on day 10.
fn sent(stock: [Goods], spare: [Goods], least_days: Day = 10) -> List<Goods> {
  lines = spare.map(line => Transfer { from: "A", to: "B", goods: line })
  choose(lines, Rehearsal(one_person, stock), least_days, 10).map(line => line.goods)
}

test "fuel isn't sent if it would cost drinking water" {
  stock = [goods(:food(rice), 10_000, 20), goods(:food(biscuits), 10_000, 99)]
  expect sent(stock, [goods(:fuel, 9000), goods(:water, 31_000)]) == [goods(:water, 30_000)]
}

test "food is sent without the fuel that would cost drinking water" {
  stock = [goods(:water, 30_000), goods(:food(rice), 10_000, 20)]
  expect sent(stock, [goods(:fuel, 9000), goods(:food(biscuits), 50_000, 99)])
    == [goods(:food(biscuits), 10_000, 99)]
}

test "fuel is sent sooner than food, if either would last until the ship" {
  stock = [goods(:water, 500_000), goods(:food(rice), 10_000, 20)]
  expect sent(stock, [goods(:food(biscuits), 50_000, 99), goods(:fuel, 9000)])
    == [goods(:fuel, 1000)]
}

test "food that needs no fuel is sent sooner than all three, if either would last" {
  spare = [goods(:food(rice), 50_000, 20), goods(:fuel, 9000), goods(:food(biscuits), 50_000, 99)]
  expect sent([goods(:water, 500_000)], spare) == [goods(:food(biscuits), 10_000, 99)]
}

test "all the food is offered sooner than just the ready food, if either would last" {
  stock = [goods(:water, 500_000), goods(:fuel, 9000)]
  expect sent(stock, [goods(:food(biscuits), 50_000, 99), goods(:food(rice), 50_000, 20)])
    == [goods(:food(rice), 10_000, 20)]
}

test "ready food is sent without fuel, if it would last either way" {
  stock = [goods(:water, 32_000), goods(:food(rice), 1000, 20)]
  spare = [goods(:fuel, 9000), goods(:food(milk), 50_000, 30), goods(:food(biscuits), 50_000, 99)]
  expect sent(stock, spare) == [goods(:food(biscuits), 10_000, 99)]
}

test "water comes before fuel and food, and what keeps longest is cut first" {
  spare = [
    goods(:food(rice), 50_000, 20),
    goods(:fuel, 9000),
    goods(:water, 90_000),
    goods(:water, 20_000, 99),
    goods(:food(biscuits), 5000, 99),
  ]
  expect sent([], spare) == [
    goods(:water, 20_000, 99),
    goods(:water, 30_000),
    goods(:fuel, 1000),
    goods(:food(rice), 10_000, 20),
  ]
}

test "nothing is sent for too few days, or for part of a day" {
  stock = [goods(:food(biscuits), 10_000, 99)]
  expect sent(stock, [goods(:water, 29_000)]) == []
  expect sent(stock, [goods(:water, 29_000)], least_days: 9) == [goods(:water, 27_000)]
}

test "cutting is repeated, when one cut allows another" {
  // With water to spare, the rice is cooked and takes the fuel that the roast needs.
  roast = Food { ..biscuits, name: "roast", cooking_fuel: 100 }
  slow_rice = Food { ..rice, cooking_fuel: 2000 }
  stock = [
    goods(:water, 27_000, arrives: 1),
    goods(:food(slow_rice), 1000, 0),
    goods(:food(roast), 10_000, 99),
  ]
  expect sent(stock, [goods(:water, 9000), goods(:fuel, 9000)])
    == [goods(:water, 3000), goods(:fuel, 1000)]
}

type Units = Int where 0 <= it <= 10

// The foods that need cooking take water, fuel or both, and expire before the biscuits.
data Store { water: Units, fuel: Units, ready: Units, to_cook: [Units; 3] }

fn Store.without_cooking(self) -> List<Goods> {
  [
    goods(:water, @water * 1000),
    goods(:fuel, @fuel * 1000),
    goods(:food(biscuits), @ready * 1000, 99),
  ]
}

fn Store.everything(self) -> List<Goods> {
  roast = Food { ..biscuits, name: "roast", cooking_fuel: 1000 }
  var stock = @without_cooking()
  for at, food in [roast, milk, rice] {
    stock.push(goods(:food(food), @to_cook[at] * 1000, 20 + at))
  }

  stock
}

test "spare food that needs cooking never costs the days that the other goods would give" (
  own: Store,
  spare: Store,
) {
  stock = [goods(:water, each(15_000, 30_000))] + own.everything()
  load = sent(stock, spare.everything(), least_days: 1)
  for others in [spare, Store { ..spare, fuel: 0 }] {
    expect days_until(10, one_person, stock + load)
      >= days_until(10, one_person, stock + others.without_cooking())
  }
}
