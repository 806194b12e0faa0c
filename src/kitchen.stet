// Finds out why a day's food couldn't be cooked, by trying its meal again.
import ./cooking { Energy, Meal }
import ./lots { Lot }
import ./supplies { Amount, Day, Goods }

// What there was before the meal, in expiry order. The leftovers would mislead, since a want of
// fuel can turn people to a food that takes all the water, or the reverse.
pub data Kitchen { stock: List<Goods>, day: Day, need: Energy, water: Amount, fuel: Amount }

fn Kitchen.cook(self) -> (Meal, List<Lot>) {
  var trial = @stock.map(goods => Lot(goods))
  meal = cooking.eat(edit trial, @day, @need, @water, @fuel)
  (meal, trial)
}

fn Kitchen.fills_the_day(self) -> Bool { @cook().0.missing == 0 }

// Says whether water is to blame, and not fuel, when people go hungry beside enough food.
pub fn Kitchen.lacks_water(self) -> Bool {
  water_helps = Kitchen { ..self, water: Int.max_value() }.fills_the_day()
  fuel_helps = Kitchen { ..self, fuel: Int.max_value() }.fills_the_day()
  if water_helps != fuel_helps { return water_helps }

  // Otherwise it's whether there was water for another gram of the first food that was left.
  (_, leftovers) = @cook()
  for at, lot in leftovers {
    if lot.goods.batch.item is :food(food) and lot.usable(@day) > 0 {
      (earlier, _) = Kitchen { ..self, stock: @stock[..at] }.cook()
      return (lot.used + 1) * food.cooking_water > (@water - earlier.water) * 1000
    }
  }

  panic("some food was left uncooked")
}
