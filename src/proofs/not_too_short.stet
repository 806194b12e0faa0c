// Shows that an islet whose stock meets a budget lasts for the budget's days.
//
// There's always the water and fuel to cook, so food is eaten strictly in expiry order. If some was
// left to spoil, nothing that keeps longer had been touched by then. So on a hungry day, all the
// food that outlasted the latest waste was eaten since then, which is more than those days'
// rations.
part of larder

spec fn eaten_of_what_keeps(stock: [Lot], until: Int) -> Int {
  stock.sum(lot => if lot.goods.expires_before(until) { 0 } else { lot.goods.energy_in(lot.used) })
}

spec fn is_unfinished_own_food(lot: Lot) -> Bool {
  lot.goods.batch.item is :food(_) and lot.goods.arrives <= 0 and lot.used < lot.goods.amount
}

spec fn Larder.keeps_to(self, budget: Budget) -> Bool {
  @first_shortage is none
    and used_of(@stock, :water) <= @day * (@needs.drinking_ml + budget.water)
    and used_of(@stock, :fuel) <= @day * budget.fuel
    and @keeps_to_rations()
}

// While a food is unfinished, what keeps longer is only eaten on the days after its use-by day.
spec fn Larder.saves_what_outlasts(self, lot: Lot) -> Bool {
  last = lot.goods.batch.use_by else return true
  last < 0
    or not is_unfinished_own_food(lot)
    or eaten_of_what_keeps(@stock, last + 1) <= max(@day - last - 1, 0) * ration(@needs)
    or last == Int.max_value()
}

spec fn Larder.keeps_to_rations(self) -> Bool {
  energy_eaten(@stock) <= @day * ration(@needs)
    and every lot in @stock { @saves_what_outlasts(lot) }
}

spec fn Larder.keeps_to_each_budget(self, stock: [Goods]) -> Bool {
  every budget: Budget {
    if @day <= budget.days and budget.is_met(@needs, stock) { @keeps_to(budget) }
  }
}

// These are the claims of `live_a_day` that this proof needs.
spec fn is_next_day(morning: Larder, next: Larder) -> Bool {
  next.day == morning.day + 1
    and next.needs == morning.needs
    and used_only_in_date(morning.stock, next.stock, morning.day)
    and cooking.eaten_in_expiry_order(
      morning.stock,
      next.stock,
      morning.day,
      left_at_night(:water, morning, next),
      left_at_night(:fuel, morning, next),
    )
    and takes_what_it_can(morning, next)
    and wastes_nothing(morning, next)
    and (next.first_shortage is none
      or next.drinking_water - morning.drinking_water < next.needs.drinking_ml
      or energy_eaten(next.stock) - energy_eaten(morning.stock) < next.needs.kcal * 1000)
}

spec fn could_cook_more(morning: Larder, next: Larder) -> Bool {
  every lot in morning.stock {
    if lot.goods.batch.item is :food(food) {
      food.cooking_water <= left_at_night(:water, morning, next) * 1000
        and food.cooking_fuel <= left_at_night(:fuel, morning, next) * 1000
    }
  }
}

// If `water` and `fuel` would cook this much energy of any one food, they would of any mix.
proof fn cooking_is_in_proportion(
  before: [Lot],
  after: [Lot],
  day: Day,
  energy: Int,
  water: Int,
  fuel: Int,
) {
  require used_only_in_date(before, after, day)
  require every lot in before {
    if lot.goods.batch.item is :food(food) {
      energy * food.cooking_water <= water * food.kcal_per_kg
        and energy * food.cooking_fuel <= fuel * food.kcal_per_kg
    }
  }

  claim energy * (water_to_cook(after) - water_to_cook(before))
    <= water * (energy_eaten(after) - energy_eaten(before))
  claim energy * (fuel_to_cook(after) - fuel_to_cook(before))
    <= fuel * (energy_eaten(after) - energy_eaten(before))

  last = before.size - 1
  if last >= 0 {
    cooking_is_in_proportion(before[..last], after[..last], day, energy, water, fuel)
    grams = after[last].used - before[last].used
    (kcal, water_rate, fuel_rate): (Int, Int, Int) = match before[last].goods.batch.item {
      :food(food) => (food.kcal_per_kg, food.cooking_water, food.cooking_fuel)
      else => (0, 0, 0)
    }

    prove energy_eaten(after) - energy_eaten(before)
      == energy_eaten(after[..last]) - energy_eaten(before[..last]) + grams * kcal
    prove water_to_cook(after) - water_to_cook(before)
      == water_to_cook(after[..last]) - water_to_cook(before[..last]) + grams * water_rate
    prove fuel_to_cook(after) - fuel_to_cook(before)
      == fuel_to_cook(after[..last]) - fuel_to_cook(before[..last]) + grams * fuel_rate
    prove energy * water_rate * grams <= water * kcal * grams
    prove energy * fuel_rate * grams <= fuel * kcal * grams
  }
}

proof fn a_day_cooks_within(budget: Budget, morning: Larder, next: Larder) {
  require used_only_in_date(morning.stock, next.stock, morning.day)
    and wastes_nothing(morning, next)
  require budget.water >= 0 and budget.fuel >= 0
  require every lot in morning.stock { budget.cooks(lot.goods, morning.needs, morning.stock.size) }
  claim next.cooking_water - morning.cooking_water <= budget.water
  claim used_of(next.stock, :fuel) - used_of(morning.stock, :fuel) <= budget.fuel

  water = max(budget.water - morning.stock.size, 0) * 1000
  fuel = max(budget.fuel - morning.stock.size, 0) * 1000
  cooking_is_in_proportion(
    morning.stock,
    next.stock,
    morning.day,
    ration(morning.needs),
    water,
    fuel,
  )

  // No more than one ration was eaten.
  prove water_to_cook(next.stock) - water_to_cook(morning.stock) <= water
  prove fuel_to_cook(next.stock) - fuel_to_cook(morning.stock) <= fuel
}

proof fn what_is_unused_is_at_hand(larder: Larder, stock: [Goods], item: Item) {
  require larder.holds(stock)
  claim lots.at_hand(larder.stock, item, larder.day) + used_of(larder.stock, item)
    >= total_during(stock, item, larder.day, larder.day + 1)

  held = larder.stock.map(lot => lot.goods)
  prove lots.at_hand(larder.stock, item, larder.day) + used_of(larder.stock, item)
    >= total_during(held, item, larder.day, larder.day + 1)
}

proof fn part_of_a_meal(before: [Lot], after: [Lot], day: Day, until: Int) {
  require used_only_in_date(before, after, day)
  claim eaten_of_what_keeps(after, until) - eaten_of_what_keeps(before, until)
    <= energy_eaten(after) - energy_eaten(before)
  claim if every j in 0..before.size {
    if before[j].goods.batch.item is :food(_) and not before[j].goods.expires_before(until) {
      after[j].used == before[j].used
    }
  } {
    eaten_of_what_keeps(after, until) == eaten_of_what_keeps(before, until)
  }

  last = before.size - 1
  if last >= 0 { part_of_a_meal(before[..last], after[..last], day, until) }
}

proof fn a_day_keeps_to_rations(morning: Larder, next: Larder) {
  require morning.keeps_to_rations()
    and is_next_day(morning, next)
    and could_cook_more(morning, next)
  claim next.keeps_to_rations()

  prove every i in 0..next.stock.size { next.saves_what_outlasts(next.stock[i]) } by {
    prove morning.saves_what_outlasts(morning.stock[i])
    if next.stock[i].goods.batch.use_by is some(last) and is_unfinished_own_food(next.stock[i]) {
      part_of_a_meal(morning.stock, next.stock, morning.day, last + 1)
    }
  }
}

proof fn what_is_finished_was_eaten(larder: Larder, stock: [Goods], first: Int, last: Int) {
  require larder.holds(stock) and first <= last and larder.has_finished(first, last)
  claim dependable_energy(stock, first, last) <= eaten_of_what_keeps(larder.stock, first)

  held = larder.stock.map(lot => lot.goods)
  prove dependable_energy(held, first, last) <= eaten_of_what_keeps(larder.stock, first)
}

spec fn Larder.has_finished(self, first: Int, last: Int) -> Bool {
  every lot in @stock {
    if lot.goods.batch.item is :food(_) and bounds.is_dependable(lot.goods, first, last) {
      lot.used == lot.goods.amount
    }
  }
}

// Looks back from the day `first`, to the latest day on which food was left to spoil.
proof fn some_run_had_too_little(larder: Larder, stock: [Goods], budget: Budget, first: Int) {
  require larder.holds(stock) and larder.keeps_to_rations()
  require 0 <= first < larder.day and larder.has_finished(first, larder.day - 1)
  claim not budget.is_met_on(larder.day - 1, larder.needs, stock)
  decreases first

  what_is_finished_was_eaten(larder, stock, first, larder.day - 1)
  wasted = larder.stock.first_where(
    lot => is_unfinished_own_food(lot) and lot.goods.last_day() == first - 1
  )
  if first == 0 {
    // Nothing was left to spoil, so the run is all the days so far.
    prove eaten_of_what_keeps(larder.stock, first) <= energy_eaten(larder.stock)
  } else if wasted is some(lot) {
    // What outlasts the wasted food was untouched until the day `first`.
    prove larder.saves_what_outlasts(lot)
    prove eaten_of_what_keeps(larder.stock, first) <= (larder.day - first) * ration(larder.needs)
  } else {
    some_run_had_too_little(larder, stock, budget, first - 1)
  }
}

proof fn a_day_has_water_and_fuel(budget: Budget, morning: Larder, next: Larder, stock: [Goods]) {
  require morning.holds(stock) and is_next_day(morning, next)
  require morning.keeps_to(budget)
    and morning.day < budget.days
    and budget.is_met(morning.needs, stock)
  claim next.drinking_water - morning.drinking_water == next.needs.drinking_ml
  claim used_of(next.stock, :water) <= next.day * (next.needs.drinking_ml + budget.water)
  claim used_of(next.stock, :fuel) <= next.day * budget.fuel
  claim could_cook_more(morning, next)

  a_day_cooks_within(budget, morning, next)
  what_is_unused_is_at_hand(morning, stock, :water)
  what_is_unused_is_at_hand(morning, stock, :fuel)  // Fuel lasts for the same reason as water.
}

proof fn a_day_keeps_to(budget: Budget, morning: Larder, next: Larder, stock: [Goods]) {
  require morning.holds(stock) and next.holds(stock) and is_next_day(morning, next)
  require morning.keeps_to(budget)
    and morning.day < budget.days
    and budget.is_met(morning.needs, stock)
  claim next.keeps_to(budget)

  a_day_has_water_and_fuel(budget, morning, next, stock)
  a_day_keeps_to_rations(morning, next)
  if energy_eaten(next.stock) - energy_eaten(morning.stock) < next.needs.kcal * 1000 {
    some_run_had_too_little(next, stock, budget, morning.day)
  }
}

proof fn a_day_keeps_to_each_budget(morning: Larder, next: Larder, stock: [Goods]) {
  require morning.holds(stock) and next.holds(stock) and is_next_day(morning, next)
  require morning.keeps_to_each_budget(stock)
  claim next.keeps_to_each_budget(stock)

  prove every budget: Budget {
    if next.day <= budget.days and budget.is_met(next.needs, stock) { next.keeps_to(budget) }
  } by {
    a_day_keeps_to(budget, morning, next, stock)
  }
}
