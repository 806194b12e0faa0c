import ./fixtures { biscuits, goods, one_person, rice }

const plenty = 1_000_000

// Returns the day, and then the water, fuel and rice, to ask for when the ship is ten days off.
fn asked(stock: [Goods], sack_kg: SackKg? = none) -> (Day, Amount, Amount, Amount)? {
  request = try to_last_until(10, one_person, stock, rice, sack_kg)
  (request.day, request.water, request.fuel, request.grams)
}

test "an islet that lasts asks for nothing, even if it has rice that it can't cook" {
  stock = [
    goods(:water, 30_000),
    goods(:food(rice), 5000, use_by: 20),
    goods(:food(biscuits), 10_000),
  ]
  expect asked(stock) is none
}

test "requested food comes with the water and fuel to cook it" {
  expect asked([]) == (0, 50_000, 1000, 10_000)
}

test "food that will spoil has to be replaced" {
  stock = [goods(:water, plenty), goods(:fuel, plenty), goods(:food(biscuits), plenty, use_by: 5)]
  expect asked(stock) == (6, 0, 0, 4000)
}

test "if only fuel is short, only fuel is asked for, in whole litres" {
  expect asked([goods(:water, plenty), goods(:fuel, 300), goods(:food(rice), plenty)])
    == (3, 0, 1000, 0)
}

test "an islet that's short asks for enough to cook what expires first" {
  stock = [
    goods(:water, 29_000),
    goods(:food(rice), 5000, use_by: 20),
    goods(:food(biscuits), 10_000),
  ]
  expect asked(stock) == (9, 11_000, 1000, 0)
  expect lasts_until(10, one_person, stock + [goods(:water, 1000, arrives: 9)])
}

test "a request that's used before its day is enough" {
  stock = [
    goods(:water, 15_000),
    goods(:food(rice), 5000, use_by: 4),
    goods(:food(biscuits), 5000, use_by: 4),
  ]

  // With the fuel, people cook their own rice in the first five days, which takes 10 L more.
  expect asked(stock) == (5, 35_000, 1000, 5000)
  early = [goods(:water, 35_000), goods(:fuel, 1000), goods(:food(rice), 5000)]
  expect larder.shortage_before(10, one_person, stock[..] + early) is none
}

test "requested rice that expires before the islet's biscuits has the water to be cooked first" {
  stock = [goods(:food(biscuits), 5000, use_by: 700), goods(:water, plenty, arrives: 5)]
  some((_, water, fuel, grams)) = asked(stock) else panic("it has nothing to drink")
  delivered = [goods(:water, water), goods(:fuel, fuel), goods(:food(rice), grams, use_by: 265)]
  expect larder.shortage_before(10, one_person, stock[..] + delivered) == none
  expect (water, fuel, grams) == (25_000, 1000, 5000)
}

test "so has the rice that rounds a request up to a kilogram" {
  expect asked([goods(:food(biscuits), 5500, use_by: 700)]) == (0, 40_000, 1000, 5000)
}

test "a late transfer leaves just the gap to fill" {
  stock = [goods(:water, 6000), goods(:water, plenty, arrives: 5), goods(:food(biscuits), plenty)]
  expect asked(stock) == (2, 9000, 0, 0)
}

test "a request of over a billion litres is refused" {
  city = Needs { kcal: 1, drinking_ml: 10_000_000_000 }
  expect to_last_until(100, city, [], biscuits)?.water == max_amount
  expect to_last_until(101, city, [], biscuits) fails TooLarge {}
}

test "food is rounded up to sacks, with no water or fuel for what's left over" {
  expect asked([], sack_kg: 3) == (0, 50_000, 1000, 12_000)
  expect asked([], sack_kg: 1000) == (0, 50_000, 1000, 1_000_000)
}

test "food that's already whole sacks stays as it is" {
  expect asked([], sack_kg: each(1, 5, 10)) == asked([])
}

test "a request with no food gets no sack" {
  expect asked([goods(:food(biscuits), plenty)], sack_kg: 25) == (0, 30_000, 0, 0)
}

test "the rest of a sack has the water to be cooked ahead of the islet's biscuits" {
  stock = [goods(:food(biscuits), 5000, use_by: 700)]
  expect asked(stock) == (0, 40_000, 1000, 5000)
  expect asked(stock, sack_kg: 25) == (0, 50_000, 1000, 25_000)

  // With just the 40 L, cooking would take the last two days' drinking water.
  sack = [goods(:water, 40_000), goods(:fuel, 1000), goods(:food(rice), 25_000, use_by: 265)]
  expect larder.shortage_before(10, one_person, stock[..] + sack)?.day == 8
}

test "nothing is added for the rest of a sack if the islet lasts without cooking it" {
  stock = [goods(:water, plenty), goods(:fuel, 500), goods(:food(biscuits), 5000, use_by: 700)]
  expect asked(stock, sack_kg: 25) == (5, 0, 0, 25_000)
}

test "a request is refused if its last sack takes it over a billion kilograms" {
  city = Needs { kcal: 10_000_000_000, drinking_ml: 1 }
  expect to_last_until(200, city, [], biscuits, sack_kg: 1000)?.grams == max_amount
  expect to_last_until(200, city, [], biscuits, sack_kg: 999) fails TooLarge {}
}
