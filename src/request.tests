import ./day_model { follow, live }
import ./drawn_stock {
  DrawnGoods, Kind, Small, Tied, stock_of, tied_needs, tied_ship, with_reserves,
}
import ./fixtures { biscuits, goods, one_person, rice }
import ./request_model { dates_that_keep, delivered, deliveries, request_from }

const plenty = 1_000_000

// Returns the day, and then the water, fuel and rice, to ask for when the ship is ten days off.
fn asked_for(stock: [Goods], sack_kg: SackKg? = none) -> (Day, Amount, Amount, Amount)? {
  request = try to_last_until(10, one_person, stock, rice, sack_kg)
  (request.day, request.water, request.fuel, request.grams)
}

test "an islet that lasts asks for nothing, even if it has rice that it can't cook" {
  stock = [
    goods(:water, 30_000),
    goods(:food(rice), 5000, use_by: 20),
    goods(:food(biscuits), 10_000),
  ]
  expect asked_for(stock) is none
}

test "requested food comes with the water and fuel to cook it" {
  expect asked_for([]) == (0, 50_000, 1000, 10_000)
}

test "food that will spoil has to be replaced" {
  stock = [goods(:water, plenty), goods(:fuel, plenty), goods(:food(biscuits), plenty, use_by: 5)]
  expect asked_for(stock) == (6, 0, 0, 4000)
}

test "if only fuel is short, only fuel is asked for, in whole litres" {
  expect asked_for([goods(:water, plenty), goods(:fuel, 300), goods(:food(rice), plenty)])
    == (3, 0, 1000, 0)
}

test "an islet that's short asks for enough to cook what expires first" {
  stock = [
    goods(:water, 29_000),
    goods(:food(rice), 5000, use_by: 20),
    goods(:food(biscuits), 10_000),
  ]
  expect asked_for(stock) == (9, 11_000, 1000, 0)
  expect lasts_until(10, one_person, stock + [goods(:water, 1000, arrives: 9)])
}

test "a request that's used before its day is enough" {
  stock = [
    goods(:water, 15_000),
    goods(:food(rice), 5000, use_by: 4),
    goods(:food(biscuits), 5000, use_by: 4),
  ]

  // With the fuel, people cook their own rice in the first five days, which takes 10 L more.
  expect asked_for(stock) == (5, 35_000, 1000, 5000)
  early = [goods(:water, 35_000), goods(:fuel, 1000), goods(:food(rice), 5000)]
  expect larder.shortage_before(10, one_person, stock[..] + early) is none
}

test "requested rice that expires before the islet's biscuits has the water to be cooked first" {
  stock = [goods(:food(biscuits), 5000, use_by: 700), goods(:water, plenty, arrives: 5)]
  some((_, water, fuel, grams)) = asked_for(stock) else panic("it has nothing to drink")
  delivered = [goods(:water, water), goods(:fuel, fuel), goods(:food(rice), grams, use_by: 265)]
  expect larder.shortage_before(10, one_person, stock[..] + delivered) == none
  expect (water, fuel, grams) == (25_000, 1000, 5000)
}

test "the rice that rounds a request up to a kilogram has the water to be cooked first" {
  expect asked_for([goods(:food(biscuits), 5500, use_by: 700)]) == (0, 40_000, 1000, 5000)
}

test "a late transfer leaves just the gap to fill" {
  stock = [goods(:water, 6000), goods(:water, plenty, arrives: 5), goods(:food(biscuits), plenty)]
  expect asked_for(stock) == (2, 9000, 0, 0)
}

test "a request of over a billion litres is refused" {
  city = Needs { kcal: 1, drinking_ml: 10_000_000_000 }
  expect to_last_until(100, city, [], biscuits)?.water == max_amount
  expect to_last_until(101, city, [], biscuits) fails TooLarge {}
}

test "food is rounded up to sacks, with no water or fuel for what's left over" {
  expect asked_for([], sack_kg: 3) == (0, 50_000, 1000, 12_000)
  expect asked_for([], sack_kg: 1000) == (0, 50_000, 1000, 1_000_000)
}

test "food that's already whole sacks stays as it is" {
  expect asked_for([], sack_kg: each(1, 5, 10)) == asked_for([])
}

test "a request with no food gets no sack" {
  expect asked_for([goods(:food(biscuits), plenty)], sack_kg: 25) == (0, 30_000, 0, 0)
}

test "the rest of a sack has the water to be cooked ahead of the islet's biscuits" {
  stock = [goods(:food(biscuits), 5000, use_by: 700)]
  expect asked_for(stock) == (0, 40_000, 1000, 5000)
  expect asked_for(stock, sack_kg: 25) == (0, 50_000, 1000, 25_000)

  // With just the 40 L, cooking would take the last two days' drinking water.
  sack = [goods(:water, 40_000), goods(:fuel, 1000), goods(:food(rice), 25_000, use_by: 265)]
  expect larder.shortage_before(10, one_person, stock[..] + sack)?.day == 8
}

test "nothing is added for the rest of a sack if the islet lasts without cooking it" {
  stock = [goods(:water, plenty), goods(:fuel, 500), goods(:food(biscuits), 5000, use_by: 700)]
  expect asked_for(stock, sack_kg: 25) == (5, 0, 0, 25_000)
}

test "a request is refused if its last sack takes it over a billion kilograms" {
  city = Needs { kcal: 10_000_000_000, drinking_ml: 1 }
  expect to_last_until(200, city, [], biscuits, sack_kg: 1000)?.grams == max_amount
  expect to_last_until(200, city, [], biscuits, sack_kg: 999) fails TooLarge {}
}

// The rest judge requests by the slow models.

test "with the request, the model lasts until the ship" (
  lines: List<DrawnGoods>,
  water: u8,
  fuel: u8,
  food: u8,
  kcal: Small,
  ship: Small,
  kind: Kind,
) {
  stock = stock_of(lines, water, fuel, food)
  needs = Needs { kcal: kcal * 20, drinking_ml: 9 }
  asked = to_last_until(ship, needs, stock, kind.food())
  expect asked?.day == follow(ship, needs, stock).0?.day
  if asked is some(extra) { expect follow(ship, needs, stock + extra.goods()).0 is none }
}

test "a request is enough whatever its use-by date, if it keeps until the ship" (
  lines: List<DrawnGoods>,
  ready_grams: u8,
  kcal: Small,
  ship: Small,
  kind: Kind,
) {
  // The amounts are larger here, or rounding up to a litre would hide most shortfalls.
  tins = DrawnGoods { what: :food(:ready), amount: ready_grams, use_by: 12, arrives: none }
  stock = (lines + [tins]).map(line => Goods { ..line.goods(), amount: Int(line.amount) * 10 })
  needs = Needs { kcal: kcal * 200, drinking_ml: 900 }
  asked = to_last_until(ship, needs, stock, kind.food()) else return
  for use_by in dates_that_keep(ship) {
    expect follow(ship, needs, stock + delivered(asked, use_by)).0 is none
  }
}

test "a request is enough on whichever morning it comes, up to its date" (
  lines: List<DrawnGoods>,
  days_of_water: Small,
  kcal: Small,
  ship: Small,
  kind: Kind,
) {
  stock = with_reserves(lines, days_of_water, kcal)
  needs = Needs { kcal: kcal * 200, drinking_ml: 900 }
  asked = to_last_until(ship, needs, stock, kind.food()) else return
  for way in deliveries(asked, ship, stock) { expect follow(ship, needs, way.stock).0 is none }
}

test "a request is enough wherever its food is listed among lots that share a date" (
  tied: Tied,
  kind: Kind,
) {
  stock = tied.stock()
  sack_kg: SackKg? = each(none, 3)
  asked = to_last_until(tied_ship, tied_needs, stock, kind.food(), sack_kg) else return
  for day in 0..=asked.day {
    for use_by in 4..=7 {
      for at in 0..=tied.foods.size {
        supplied = stock[..at] + delivered(Request { ..asked, day }, use_by) + stock[at..]
        expect follow(tied_ship, tied_needs, supplied).0 == none
      }
    }
  }
}

test "a request grows for early deliveries just as the model's does" (
  lines: List<DrawnGoods>,
  days_of_water: Small,
  kcal: Small,
  ship: Small,
  kind: Kind,
) {
  stock = with_reserves(lines, days_of_water, kcal)
  needs = Needs { kcal: kcal * 200, drinking_ml: 900 }
  asked = to_last_until(ship, needs, stock, kind.food()) else return
  expect asked == request_from(asked.day, ship, needs, stock, kind.food())
}

test "a request grows among lots that share a date just as the model's does" (
  tied: Tied,
  kind: Kind,
) {
  stock = tied.stock()
  sack_kg: SackKg? = each(none, 3)
  asked = to_last_until(tied_ship, tied_needs, stock, kind.food(), sack_kg) else return
  expect asked == request_from(asked.day, tied_ship, tied_needs, stock, kind.food(), sack_kg)
}

fn check_in_sacks(ship: Size, needs: Needs, stock: [Goods], kind: Kind) {
  loose = to_last_until(ship, needs, stock, kind.food()) else return
  sack_kg: SackKg = each(3, 100)
  asked = to_last_until(ship, needs, stock, kind.food(), sack_kg)
    else panic("sacks don't change who's short")
  expect asked.grams >= loose.grams and asked.grams % (sack_kg * 1000) == 0

  // The model only stops once it lasts with every delivery.
  expect asked == request_from(asked.day, ship, needs, stock, kind.food(), sack_kg)

  // These people can't eat 100 kg before the ship, so a larger sack only adds leftovers.
  if sack_kg == 100 {
    larger = to_last_until(ship, needs, stock, kind.food(), sack_kg: 1000)
    expect larger?.water == asked.water and larger?.fuel == asked.fuel
  }
}

test "a request in sacks matches the model's, is enough, and has nothing to cook leftovers" (
  lines: List<DrawnGoods>,
  days_of_water: Small,
  kcal: Small,
  ship: Small,
  kind: Kind,
) {
  stock = with_reserves(lines, days_of_water, kcal)
  needs = Needs { kcal: kcal * 200, drinking_ml: 900 }
  check_in_sacks(ship, needs, stock, kind)
}

// Drawn stock seldom has this, which is what makes a request grow after it's rounded up.
test "a request matches the model's when the rest of a sack could replace the islet's own food" {
  own = goods(:food(each(Kind.all).food()), 3000, use_by: 10)
  stock = [own, goods(:water, each(0, 4000)), goods(:fuel, each(0, 1000))]
  check_in_sacks(8, Needs { kcal: 2000, drinking_ml: 900 }, stock, each(Kind.all))
}

// Returns the request with a litre or a kilogram less, for each thing that it asks for.
fn smaller_requests(asked: Request) -> List<Request> {
  var smaller = List<Request>()
  if asked.water > 0 { smaller.push(Request { ..asked, water: asked.water - 1000 }) }
  if asked.fuel > 0 { smaller.push(Request { ..asked, fuel: asked.fuel - 1000 }) }
  if asked.grams > 0 { smaller.push(Request { ..asked, grams: asked.grams - 1000 }) }
  smaller
}

// Returns the food that's still uneaten after each day.
fn menu(ship: Int, needs: Needs, take stock: List<Goods>) -> List<List<Goods>> {
  List.filled_by(ship, day => {
    _ = live(edit stock, needs, day)
    stock.filter(goods => goods.batch.item is :food(_))
  })
}

test "with any less than the request, people go short or can't cook in expiry order" (
  lines: List<DrawnGoods>,
  water: u8,
  fuel: u8,
  food: u8,
  kcal: Small,
  ship: Small,
  kind: Kind,
) {
  stock = stock_of(lines, water, fuel, food)
  needs = Needs { kcal: kcal * each(3, 40), drinking_ml: 9 }
  asked = to_last_until(ship, needs, stock, kind.food()) else return
  for less in smaller_requests(asked) {
    (smaller, whole) = (deliveries(less, ship, stock), deliveries(asked, ship, stock))
    expect List.filled_by(whole.size, i => i).any(i => {
      with_less = smaller[i].stock
      follow(ship, needs, with_less).0 is not none
        or (less.grams == asked.grams
          and menu(ship, needs, with_less) != menu(ship, needs, whole[i].stock))
    })
  }
}

test "with one kind of food, any less than the request leaves people short" (
  lines: List<DrawnGoods>,
  kcal: Small,
  drinking_ml: u8,
  ship: Small,
  kind: Kind,
) {
  stock = lines.map(line => {
    DrawnGoods { ..line, what: if line.what is :food(_) { :food(kind) } else { line.what } }.goods()
  })

  needs = Needs { kcal: kcal * 40, drinking_ml }
  asked = to_last_until(ship, needs, stock, kind.food()) else return
  for less in smaller_requests(asked) {
    expect dates_that_keep(ship)
      .any(use_by => follow(ship, needs, stock + delivered(less, use_by)).0 is not none)
  }
}
