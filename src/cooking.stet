// Works out one day's eating, and the water and fuel that it takes.
import ./lots { Lot, energy_eaten, fuel_to_cook, used_of, used_only_in_date, water_to_cook }
import ./supplies { Amount, Day, Item, MlPerKg }

// Grams times kcal per kg gives thousandths of a kcal, so energy is counted in those.
pub type Energy = Int where 0 <= it <= 10_000_000_000_000

// No gram of food has more energy than this.
pub const richest_gram = 10_000

pub data Meal { missing: Energy, water: Amount, fuel: Amount }

// Rounds up, so that small portions are never cooked for free.
fn ml_to_cook(grams: Energy, rate: MlPerKg) -> Amount { (grams * rate).ceil_div(1000) }

// Returns as many of the grams as the available water or fuel can cook.
fn cookable(grams: Energy, rate: MlPerKg, available: Amount) -> Amount {
  claim result <= grams and ml_to_cook(result, rate) <= available
  claim result == grams or (available - ml_to_cook(result, rate)) * 1000 < rate

  if ml_to_cook(grams, rate) <= available { grams } else { available * 1000 / rate }
}

// The lot still has a gram of food that's good today, and there's the water and fuel to cook it.
pub spec fn has_more_to_eat(before: Lot, after: Lot, day: Int, water: Int, fuel: Int) -> Bool {
  before.goods.batch.item is :food(food)
    and before.goods.is_good_on(day)
    and after.used - before.used < before.left
    and food.cooking_water <= water * 1000
    and food.cooking_fuel <= fuel * 1000
}

// No food was eaten ahead of one that expires sooner and that the remaining water and fuel can
// cook.
pub spec fn eaten_in_expiry_order(
  before: [Lot],
  after: [Lot],
  day: Int,
  water: Int,
  fuel: Int,
) -> Bool {
  after.size == before.size and every i in 0..before.size {
    every j in 0..before.size {
      if has_more_to_eat(before[i], after[i], day, water, fuel)
          and before[j].goods.batch.item is :food(_)
          and before[j].goods.last_day() > before[i].goods.last_day() {
        after[j].used == before[j].used
      }
    }
  }
}

// It's no more than the exact amount, which is in thousandths, with each portion rounded up.
pub spec fn is_only_rounded_up(ml: Int, exact: Int, portions: Int) -> Bool {
  ml * 1000 <= exact + if exact > 0 { portions * 1000 } else { 0 }
}

// Eats from the lots in order until the need is met. What can't be cooked with the given water and
// fuel is passed over for the next lot. The caller has to draw the meal's water and fuel.
pub fn eat(edit stock: [Lot], day: Day, need: Energy, water: Amount, fuel: Amount) -> Meal {
  claim result.missing == max(need - (energy_eaten(stock) - energy_eaten(old stock)), 0)
  claim water_to_cook(stock) - water_to_cook(old stock) <= result.water * 1000
    and result.water <= water
  claim fuel_to_cook(stock) - fuel_to_cook(old stock) <= result.fuel * 1000 and result.fuel <= fuel
  claim used_only_in_date(old stock, stock, day) and lots.nothing_spoiled(old stock, stock)
  claim every item: Item {
    if item is not :food(_) {
      used_of(stock, item) == used_of(old stock, item)
        and lots.at_hand(stock, item, day) == lots.at_hand(old stock, item, day)
    }
  }

  claim if lots.is_in_expiry_order(old stock) {
    eaten_in_expiry_order(old stock, stock, day, water - result.water, fuel - result.fuel)
  }

  // Nobody goes hungry beside food that could be eaten.
  claim if result.missing > 0 {
    every i in 0..stock.size {
      not has_more_to_eat((old stock)[i], stock[i], day, water - result.water, fuel - result.fuel)
    }
  }

  // Nothing is wasted, but for rounding.
  claim energy_eaten(stock) - energy_eaten(old stock) <= need + richest_gram
  claim is_only_rounded_up(
    result.water,
    water_to_cook(stock) - water_to_cook(old stock),
    stock.size,
  )
  claim is_only_rounded_up(result.fuel, fuel_to_cook(stock) - fuel_to_cook(old stock), stock.size)
  claim lots.energy_at_hand(stock, day) + energy_eaten(stock)
    == lots.energy_at_hand(old stock, day) + energy_eaten(old stock)

  var meal = Meal { missing: need, water: 0, fuel: 0 }
  for at, edit lot in stock {
    invariant meal.water <= water and meal.fuel <= fuel
    invariant is_only_rounded_up(meal.water, water_to_cook(stock) - water_to_cook(old stock), at)
    invariant is_only_rounded_up(meal.fuel, fuel_to_cook(stock) - fuel_to_cook(old stock), at)
    invariant every i in 0..at {
      if has_more_to_eat((old stock)[i], stock[i], day, water - meal.water, fuel - meal.fuel) {
        meal.missing == 0 and every j in i + 1..at { stock[j].used == (old stock)[j].used }
      }
    }

    if meal.missing == 0 { break }
    if lot.usable(day) == 0 { continue }
    :food(food) = lot.goods.batch.item else continue
    wanted = min(meal.missing.ceil_div(food.kcal_per_kg), lot.usable(day))
    grams = min(
      cookable(wanted, food.cooking_water, water - meal.water),
      cookable(wanted, food.cooking_fuel, fuel - meal.fuel),
    )

    // The last gram may give a little more energy than is needed.
    meal.missing = max(meal.missing - grams * food.kcal_per_kg, 0)
    meal.water += ml_to_cook(grams, food.cooking_water)
    meal.fuel += ml_to_cook(grams, food.cooking_fuel)
    lot.use(grams, day)
  }

  meal
}
