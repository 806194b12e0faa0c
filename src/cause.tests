import ./day_model { at_hand, follow, plenty_of }
import ./drawn_stock { DrawnGoods, Kind, Small, stock_of }
import ./fixtures
import ./larder
import ./request
import ./request_model { delivered }
import ./supplies { Goods, Item }

// Drawn stock is seldom short of water and fuel at once, so these are all the small kitchens.
fn small_kitchens() -> List<List<Goods>> {
  foods = Kind.all.flat_map(kind => [1, 30].map(grams => fixtures.goods(:food(kind.food()), grams)))
  var kitchens = List<List<Goods>>()
  for water in [0, 2, 6, 9, 10, 99] {
    for fuel in [0, 1, 4, 99] {
      for first in foods {
        for second in foods {
          kitchens.push([fixtures.goods(:water, water), fixtures.goods(:fuel, fuel), first, second])
        }
      }
    }
  }

  kitchens
}

const small_meal = Needs { kcal: 14, drinking_ml: 0 }

test "the cause matches the model when water and fuel both run low" {
  for stock in small_kitchens() {
    expect larder.shortage_before(1, small_meal, stock) == follow(1, small_meal, stock).0
  }
}

// This judges the cause as a coordinator would, by sending things. It doesn't use the model's
// cause.
fn is_sound_advice(needs: Needs, stock: [Goods]) -> Bool {
  shortage = larder.shortage_before(14, needs, stock) else return true
  (named, other): (Item, Item) = match shortage.lack {
    :cooking_water => (:water, :fuel)
    :cooking_fuel => (:fuel, :water)
    else => return true
  }

  end = shortage.day + 1
  asked = request.to_last_until(end, needs, stock, Kind.ready.food()) else return false
  named_helps = follow(end, needs, stock + plenty_of([named], shortage.day)).0 is none
  other_helps = follow(end, needs, stock + plenty_of([other], shortage.day)).0 is none
  (named_helps or not other_helps) and at_hand(delivered(asked, none), named, shortage.day) > 0
}

test "in a small kitchen, the cooking supply that's named is requested, and helps if either would" {
  for stock in small_kitchens() { expect is_sound_advice(small_meal, stock) }
}

test "on any day, the cooking supply that's named is requested, and helps if either would" (
  lines: List<DrawnGoods>,
  water: u8,
  fuel: Small,
  food: u8,
  kcal: Small,
  drinking_ml: Small,
) {
  needs = Needs { kcal: kcal * 3, drinking_ml }
  expect is_sound_advice(needs, stock_of(lines, water, u8(fuel), food))
}

test "nothing else makes up for what's named as short" (
  lines: List<DrawnGoods>,
  water: u8,
  fuel: u8,
  food: u8,
  kcal: Small,
  drinking_ml: Small,
) {
  stock = stock_of(lines, water, fuel, food)
  needs = Needs { kcal: kcal * 20, drinking_ml }
  shortage = larder.shortage_before(14, needs, stock) else return
  (named, others): (List<Item>, List<Item>) = match shortage.lack {
    :drinking_water => ([:water], [:fuel, :food(Kind.ready.food())])
    :food => ([:food(Kind.ready.food())], [:water, :fuel])
    :cooking_water | :cooking_fuel => ([:water, :fuel], [])
  }

  expect larder.shortage_before(14, needs, stock + plenty_of(others, shortage.day)) == shortage
  expect larder.shortage_before(14, needs, stock + plenty_of(named, shortage.day)) != shortage
}
