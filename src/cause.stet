// Names what people lacked on a day that was short.
import ./cooking { Energy, Meal }
import ./lots { Lot }
import ./supplies { Amount, Day, Needs }

pub table Lack   | text: Str {
  drinking_water | "drinking water"
  food           | "food"
  cooking_water  | "cooking water"
  cooking_fuel   | "cooking fuel"
}

// `morning` has the islet's lots as they were when that day began, in expiry order.
pub fn of_shortage(morning: [Lot], needs: Needs, day: Day) -> Lack {
  claim if lots.at_hand(morning, :water, day) < needs.drinking_ml {
    result is :drinking_water
  } else if lots.energy_at_hand(morning, day) < needs.kcal * 1000 {
    result is :food
  } else {
    result is :cooking_water | :cooking_fuel
  }

  after_drinking = lots.usable(morning, :water, day) - needs.drinking_ml
  if after_drinking < 0 { return :drinking_water }

  need = needs.kcal * 1000
  energy = morning.sum(lot => if lot.goods.batch.item is :food(food) {
    lot.usable(day) * food.kcal_per_kg
  } else {
    0
  })

  if energy < need { return :food }

  fuel = lots.usable(morning, :fuel, day)
  kitchen = Kitchen { stock: morning, day, need, water: after_drinking, fuel }
  if kitchen.lacks_water() { :cooking_water } else { :cooking_fuel }
}

// What there was for the meal, so that it can be tried again. The leftovers would mislead, since a
// want of fuel can turn people to a food that takes all the water, or the reverse.
data Kitchen { stock: [Lot], day: Day, need: Energy, water: Amount, fuel: Amount }

fn Kitchen.cook(self) -> (Meal, List<Lot>) {
  var trial = copy @stock
  meal = cooking.eat(edit trial, @day, @need, @water, @fuel)
  (meal, trial)
}

fn Kitchen.fills_the_day(self) -> Bool { @cook().0.missing == 0 }

// Says whether water is to blame, and not fuel, when people go hungry beside enough food.
fn Kitchen.lacks_water(self) -> Bool {
  water_helps = Kitchen { ..self, water: Int.max_value() }.fills_the_day()
  fuel_helps = Kitchen { ..self, fuel: Int.max_value() }.fills_the_day()
  if water_helps != fuel_helps { return water_helps }

  // Otherwise it's whether there was water for another gram of the first food that was left.
  (_, leftovers) = @cook()
  for at, lot in leftovers {
    if lot.goods.batch.item is :food(food) and lot.usable(@day) > 0 {
      (earlier, _) = Kitchen { ..self, stock: @stock[..at] }.cook()
      return (lot.used + 1) * food.cooking_water > (@water - earlier.water) * 1000
    }
  }

  panic("some food was left uncooked")
}
