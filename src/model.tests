// Compares the estimate and the request with the slow models.
import ./day_model { at_hand, by_expiry, follow, live, plenty_of }
import ./drawn_stock {
  DrawnGoods, Kind, Small, Tied, stock_of, tied_needs, tied_ship, with_reserves,
}
import ./fixtures
import ./larder
import ./rehearsal { Rehearsal }
import ./request { Request }
import ./request_model { dates_that_keep, delivered, deliveries, request_from }
import ./supplies { Goods, Item, Needs, SackKg }

test "the estimate, its cause and the use of each lot match the model" (
  lines: List<DrawnGoods>,
  water: u8,
  fuel: u8,
  rice: u8,
  kcal: Small,
  drinking_ml: Small,
) {
  stock = stock_of(lines, water, fuel, rice)
  needs = Needs { kcal: kcal * 3, drinking_ml }
  (shortage, unused) = follow(14, needs, stock)
  expect larder.shortage_before(14, needs, stock) == shortage
  expect larder.on_morning_of(14, needs, stock).stock.map(lot => lot.spoiled + lot.left)
    == by_expiry(unused).map(i => Int(unused[i].amount))
}

test "a rehearsal lasts just as long as the model, whatever is delivered on the way" (
  lines: List<DrawnGoods>,
  sent: List<DrawnGoods>,
  water: u8,
  fuel: u8,
  rice: u8,
  kcal: Small,
  drinking_ml: Small,
) {
  stock = stock_of(lines, water, fuel, rice)
  needs = Needs { kcal: kcal * each(3, 20), drinking_ml }
  days_unaided = follow(14, needs, stock).0?.day else 14
  var morning = Rehearsal(needs, stock)
  for day in 0..=days_unaided {
    expect morning.live_until(day)
    delivery = sent.map(line => Goods { ..line.goods(), arrives: day })
    days = follow(14, needs, stock + delivery).0?.day else 14
    for ship in day..=14 { expect morning.lasts_with(delivery, ship) == (ship <= days) }
    expect morning.days_with(delivery, 14) == days
  }
}

test "with the request, the model lasts until the ship" (
  lines: List<DrawnGoods>,
  water: u8,
  fuel: u8,
  rice: u8,
  kcal: Small,
  ship: Small,
  kind: Kind,
) {
  stock = stock_of(lines, water, fuel, rice)
  needs = Needs { kcal: kcal * 20, drinking_ml: 9 }
  asked = request.to_last_until(ship, needs, stock, kind.food())
  expect asked?.day == follow(ship, needs, stock).0?.day
  if asked is some(extra) { expect follow(ship, needs, stock + extra.goods()).0 is none }
}

test "a request is enough whatever its use-by date, if it keeps until the ship" (
  lines: List<DrawnGoods>,
  ready_grams: u8,
  kcal: Small,
  ship: Small,
  kind: Kind,
) {
  // The amounts are larger here, or rounding up to a litre would hide most shortfalls.
  tins = DrawnGoods { what: :food(:ready), amount: ready_grams, use_by: 12, arrives: none }
  stock = (lines + [tins]).map(line => Goods { ..line.goods(), amount: Int(line.amount) * 10 })
  needs = Needs { kcal: kcal * 200, drinking_ml: 900 }
  asked = request.to_last_until(ship, needs, stock, kind.food()) else return
  for use_by in dates_that_keep(ship) {
    expect follow(ship, needs, stock + delivered(asked, use_by)).0 is none
  }
}

test "a request is enough on whichever morning it comes, up to its date" (
  lines: List<DrawnGoods>,
  days_of_water: Small,
  kcal: Small,
  ship: Small,
  kind: Kind,
) {
  stock = with_reserves(lines, days_of_water, kcal)
  needs = Needs { kcal: kcal * 200, drinking_ml: 900 }
  asked = request.to_last_until(ship, needs, stock, kind.food()) else return
  for way in deliveries(asked, ship, stock) { expect follow(ship, needs, way.stock).0 is none }
}

test "a request is enough wherever its food is listed among lots that share a date" (
  tied: Tied,
  kind: Kind,
) {
  stock = tied.stock()
  sack_kg: SackKg? = each(none, 3)
  asked = request.to_last_until(tied_ship, tied_needs, stock, kind.food(), sack_kg) else return
  for day in 0..=asked.day {
    for use_by in 4..=7 {
      for at in 0..=tied.foods.size {
        supplied = stock[..at] + delivered(Request { ..asked, day }, use_by) + stock[at..]
        expect follow(tied_ship, tied_needs, supplied).0 == none
      }
    }
  }
}

test "a request grows for early deliveries just as the model's does" (
  lines: List<DrawnGoods>,
  days_of_water: Small,
  kcal: Small,
  ship: Small,
  kind: Kind,
) {
  stock = with_reserves(lines, days_of_water, kcal)
  needs = Needs { kcal: kcal * 200, drinking_ml: 900 }
  asked = request.to_last_until(ship, needs, stock, kind.food()) else return
  expect asked == request_from(asked.day, ship, needs, stock, kind.food())
}

test "so it does for lots that share a date" (tied: Tied, kind: Kind) {
  stock = tied.stock()
  sack_kg: SackKg? = each(none, 3)
  asked = request.to_last_until(tied_ship, tied_needs, stock, kind.food(), sack_kg) else return
  expect asked == request_from(asked.day, tied_ship, tied_needs, stock, kind.food(), sack_kg)
}

fn check_in_sacks(ship: Size, needs: Needs, stock: [Goods], kind: Kind) {
  loose = request.to_last_until(ship, needs, stock, kind.food()) else return
  sack_kg: SackKg = each(3, 100)
  asked = request.to_last_until(ship, needs, stock, kind.food(), sack_kg)
    else panic("sacks don't change who's short")
  expect asked.grams >= loose.grams and asked.grams % (sack_kg * 1000) == 0

  // The model only stops once it lasts with every delivery.
  expect asked == request_from(asked.day, ship, needs, stock, kind.food(), sack_kg)

  // These people can't eat 100 kg before the ship, so a larger sack only adds leftovers.
  if sack_kg == 100 {
    larger = request.to_last_until(ship, needs, stock, kind.food(), sack_kg: 1000)
    expect larger?.water == asked.water and larger?.fuel == asked.fuel
  }
}

test "a request in sacks matches the model's, is enough, and has nothing to cook leftovers" (
  lines: List<DrawnGoods>,
  days_of_water: Small,
  kcal: Small,
  ship: Small,
  kind: Kind,
) {
  stock = with_reserves(lines, days_of_water, kcal)
  needs = Needs { kcal: kcal * 200, drinking_ml: 900 }
  check_in_sacks(ship, needs, stock, kind)
}

// Drawn stock seldom has this, which is what makes a request grow after it's rounded up.
test "so it is when the rest of a sack could be cooked in place of the islet's own food" {
  own = fixtures.goods(:food(each(Kind.all).food()), 3000, use_by: 10)
  stock = [own, fixtures.goods(:water, each(0, 4000)), fixtures.goods(:fuel, each(0, 1000))]
  check_in_sacks(8, Needs { kcal: 2000, drinking_ml: 900 }, stock, each(Kind.all))
}

// Drawn stock is seldom short of water and fuel at once, so these are all the small kitchens.
fn small_kitchens() -> List<List<Goods>> {
  foods = Kind.all.flat_map(kind => [1, 30].map(grams => fixtures.goods(:food(kind.food()), grams)))
  var kitchens = List<List<Goods>>()
  for water in [0, 2, 6, 9, 10, 99] {
    for fuel in [0, 1, 4, 99] {
      for first in foods {
        for second in foods {
          kitchens.push([fixtures.goods(:water, water), fixtures.goods(:fuel, fuel), first, second])
        }
      }
    }
  }

  kitchens
}

const small_meal = Needs { kcal: 14, drinking_ml: 0 }

test "the cause matches the model when water and fuel both run low" {
  for stock in small_kitchens() {
    expect larder.shortage_before(1, small_meal, stock) == follow(1, small_meal, stock).0
  }
}

// This judges the cause as a coordinator would, by sending things. It doesn't use the model's
// cause.
fn is_sound_advice(needs: Needs, stock: [Goods]) -> Bool {
  shortage = larder.shortage_before(14, needs, stock) else return true
  (named, other): (Item, Item) = match shortage.lack {
    :cooking_water => (:water, :fuel)
    :cooking_fuel => (:fuel, :water)
    else => return true
  }

  end = shortage.day + 1
  asked = request.to_last_until(end, needs, stock, Kind.ready.food()) else return false
  named_helps = follow(end, needs, stock + plenty_of([named], shortage.day)).0 is none
  other_helps = follow(end, needs, stock + plenty_of([other], shortage.day)).0 is none
  (named_helps or not other_helps) and at_hand(delivered(asked, none), named, shortage.day) > 0
}

test "the cooking supply that's named is requested, and helps if the other would" {
  for stock in small_kitchens() { expect is_sound_advice(small_meal, stock) }
}

test "so it is on any day, for drawn stock" (
  lines: List<DrawnGoods>,
  water: u8,
  fuel: Small,
  rice: u8,
  kcal: Small,
  drinking_ml: Small,
) {
  needs = Needs { kcal: kcal * 3, drinking_ml }
  expect is_sound_advice(needs, stock_of(lines, water, u8(fuel), rice))
}

test "nothing else makes up for what's named as short" (
  lines: List<DrawnGoods>,
  water: u8,
  fuel: u8,
  rice: u8,
  kcal: Small,
  drinking_ml: Small,
) {
  stock = stock_of(lines, water, fuel, rice)
  needs = Needs { kcal: kcal * 20, drinking_ml }
  shortage = larder.shortage_before(14, needs, stock) else return
  (named, others): (List<Item>, List<Item>) = match shortage.lack {
    :drinking_water => ([:water], [:fuel, :food(Kind.ready.food())])
    :food => ([:food(Kind.ready.food())], [:water, :fuel])
    :cooking_water | :cooking_fuel => ([:water, :fuel], [])
  }

  expect larder.shortage_before(14, needs, stock + plenty_of(others, shortage.day)) == shortage
  expect larder.shortage_before(14, needs, stock + plenty_of(named, shortage.day)) != shortage
}

// Returns the request with a litre or a kilogram less, for each thing that it asks for.
fn smaller_requests(asked: Request) -> List<Request> {
  var smaller = List<Request>()
  if asked.water > 0 { smaller.push(Request { ..asked, water: asked.water - 1000 }) }
  if asked.fuel > 0 { smaller.push(Request { ..asked, fuel: asked.fuel - 1000 }) }
  if asked.grams > 0 { smaller.push(Request { ..asked, grams: asked.grams - 1000 }) }
  smaller
}

// Returns the food that's still uneaten after each day.
fn menu(ship: Int, needs: Needs, take stock: List<Goods>) -> List<List<Goods>> {
  List.filled_by(ship, day => {
    _ = live(edit stock, needs, day)
    stock.filter(goods => goods.batch.item is :food(_))
  })
}

test "with any less than the request, people go short or can't cook in expiry order" (
  lines: List<DrawnGoods>,
  water: u8,
  fuel: u8,
  rice: u8,
  kcal: Small,
  ship: Small,
  kind: Kind,
) {
  stock = stock_of(lines, water, fuel, rice)
  needs = Needs { kcal: kcal * each(3, 40), drinking_ml: 9 }
  asked = request.to_last_until(ship, needs, stock, kind.food()) else return
  for less in smaller_requests(asked) {
    (smaller, whole) = (deliveries(less, ship, stock), deliveries(asked, ship, stock))
    expect List.filled_by(whole.size, i => i).any(i => {
      with_less = smaller[i].stock
      follow(ship, needs, with_less).0 is not none
        or (less.grams == asked.grams
          and menu(ship, needs, with_less) != menu(ship, needs, whole[i].stock))
    })
  }
}

test "with one kind of food, any less than the request leaves people short" (
  lines: List<DrawnGoods>,
  kcal: Small,
  drinking_ml: u8,
  ship: Small,
  kind: Kind,
) {
  stock = lines.map(line => {
    DrawnGoods { ..line, what: if line.what is :food(_) { :food(kind) } else { line.what } }.goods()
  })

  needs = Needs { kcal: kcal * 40, drinking_ml }
  asked = request.to_last_until(ship, needs, stock, kind.food()) else return
  for less in smaller_requests(asked) {
    expect dates_that_keep(ship)
      .any(use_by => follow(ship, needs, stock + delivered(less, use_by)).0 is not none)
  }
}
