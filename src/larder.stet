// Follows one islet's supplies from day to day.
part proofs/not_too_long, proofs/not_too_short

import ./bounds { Budget, dependable_energy, is_covered, ration }
import ./cause { Lack }
import ./cooking
import ./lots { Lot, energy_eaten, fuel_to_cook, used_of, used_only_in_date, water_to_cook }
import ./supplies { Amount, Day, Goods, Item, Needs, energy_during, total_during }

// The first day that isn't fully supplied. Days count from 0, so it's also the days of supply.
pub data Shortage { day: Day, lack: Lack }

pub type Larder {
  pub readonly needs: Needs,
  pub readonly stock: List<Lot>,
  pub readonly day: Size = 0,  // It's the morning of this day.
  pub readonly drinking_water: Amount = 0,
  pub readonly cooking_water: Amount = 0,
  pub readonly first_shortage: Shortage? = none,
}
  // The same water is never counted for both drinking and cooking.
  claim used_of(@stock, :water) == @drinking_water + @cooking_water
  // Whatever was eaten had the water and fuel to cook it.
  claim @cooking_water * 1000 >= water_to_cook(@stock)
  claim used_of(@stock, :fuel) * 1000 >= fuel_to_cook(@stock)
  // Everyone had enough on all the days before the first shortage.
  claim 0 <= (@first_shortage?.day else @day) <= @day
  claim (@first_shortage?.day else @day) * @needs.drinking_ml <= @drinking_water
  claim (@first_shortage?.day else @day) * @needs.kcal * 1000 <= energy_eaten(@stock)
  // What had expired before the count is never used.
  claim every lot in @stock {
    if lot.goods.batch.use_by is some(last) and last < 0 { lot.used == 0 }
  }
  claim lots.is_in_expiry_order(@stock)
  // Nothing that has expired is left over, and nothing else has spoiled.
  claim every lot in @stock {
    if lot.goods.expires_before(@day) { lot.left == 0 } else { lot.spoiled == 0 }
  }

pub spec fn Larder.holds(self, stock: [Goods]) -> Bool {
  is_permutation(@stock.map(lot => lot.goods), stock)
}

pub fn Larder.new(needs: Needs, stock: [Goods]) -> Larder {
  claim result.holds(stock)

  var sorted = lots.in_expiry_order(stock)
  lots.spoil_expired(edit sorted, 0)
  Larder { needs, stock: sorted }
}

// Returns how much of what was at hand in the morning wasn't used that day.
spec fn left_at_night(item: Item, morning: Larder, next: Larder) -> Int {
  lots.at_hand(morning.stock, item, morning.day)
    - (used_of(next.stock, item) - used_of(morning.stock, item))
}

// People drink what they need if it's there, and don't go hungry beside food that they could eat.
spec fn takes_what_it_can(morning: Larder, next: Larder) -> Bool {
  next.drinking_water - morning.drinking_water
      == min(morning.needs.drinking_ml, lots.at_hand(morning.stock, :water, morning.day))
    and next.stock.size == morning.stock.size
    and (energy_eaten(next.stock) - energy_eaten(morning.stock) >= morning.needs.kcal * 1000
      or every i in 0..next.stock.size {
        not cooking.has_more_to_eat(
          morning.stock[i],
          next.stock[i],
          morning.day,
          left_at_night(:water, morning, next),
          left_at_night(:fuel, morning, next),
        )
      })
}

// They use no more food, cooking water or fuel than the day takes, but for rounding.
spec fn wastes_nothing(morning: Larder, next: Larder) -> Bool {
  before = morning.stock
  after = next.stock
  water = next.cooking_water - morning.cooking_water
  fuel = used_of(after, :fuel) - used_of(before, :fuel)
  energy_eaten(after) - energy_eaten(before) <= morning.needs.kcal * 1000 + cooking.richest_gram
    and cooking.is_only_rounded_up(water, water_to_cook(after) - water_to_cook(before), before.size)
    and cooking.is_only_rounded_up(fuel, fuel_to_cook(after) - fuel_to_cook(before), before.size)
}

// New lots, made of what's left of the old ones, have just as much at hand.
proof fn same_is_at_hand(stock: [Lot], remade: [Lot], day: Day) {
  require remade.size == stock.size and every i in 0..stock.size {
    remade[i].left == stock[i].left
      and remade[i].goods.batch == stock[i].goods.batch
      and remade[i].goods.arrives == stock[i].goods.arrives
  }

  claim lots.at_hand(remade, :water, day) == lots.at_hand(stock, :water, day)
  claim lots.energy_at_hand(remade, day) == lots.energy_at_hand(stock, day)
}

// People drink, and then cook with the water that remains. On a short day they use what there is.
fn Larder.live_a_day(edit self) {
  claim @day == old @day + 1 and @needs == old @needs

  claim @stock.map(lot => lot.goods) == (old @stock).map(lot => lot.goods)

  // Expired food, and goods that haven't arrived, are never used.
  claim used_only_in_date(old @stock, @stock, old @day)

  // The food that expires first is eaten first, as far as it can be cooked.
  claim cooking.eaten_in_expiry_order(
    old @stock,
    @stock,
    old @day,
    left_at_night(:water, old self, self),
    left_at_night(:fuel, old self, self),
  )

  claim takes_what_it_can(old self, self)
  claim wastes_nothing(old self, self)

  // The day is the first shortage exactly when people first have too little to drink or eat.
  claim if old @first_shortage is none {
    (@first_shortage is none)
        == (@drinking_water - old @drinking_water >= @needs.drinking_ml
          and energy_eaten(@stock) - energy_eaten(old @stock) >= @needs.kcal * 1000)
      and (@first_shortage?.day else old @day) == old @day
  } else {
    @first_shortage == old @first_shortage
  }

  // Drinking water, or else food, is named exactly when there's too little of it at hand.
  claim if old @first_shortage is none and @first_shortage is some(shortage) {
    if lots.at_hand(old @stock, :water, old @day) < @needs.drinking_ml {
      shortage.lack is :drinking_water
    } else if lots.energy_at_hand(old @stock, old @day) < @needs.kcal * 1000 {
      shortage.lack is :food
    } else {
      shortage.lack is :cooking_water | :cooking_fuel
    }
  }

  at_dawn = @stock.map(lot => lot.left)  // Copying whole lots each day would be slow.
  drunk = lots.draw(edit @stock, :water, @needs.drinking_ml, @day)
  water = lots.usable(@stock, :water, @day)
  fuel = lots.usable(@stock, :fuel, @day)
  meal = cooking.eat(edit @stock, @day, @needs.kcal * 1000, water, fuel)
  @drinking_water += drunk
  @cooking_water += lots.draw(edit @stock, :water, meal.water, @day)
  _ = lots.draw(edit @stock, :fuel, meal.fuel, @day)
  prove meal.missing
    == max(@needs.kcal * 1000 - (energy_eaten(@stock) - energy_eaten(old @stock)), 0)

  if @first_shortage is none and (drunk < @needs.drinking_ml or meal.missing > 0) {
    morning = List.filled_by(@stock.size, i => Lot(Goods { ..@stock[i].goods, amount: at_dawn[i] }))
    proof same_is_at_hand(old @stock, morning, @day)
    @first_shortage = Shortage { day: @day, lack: cause.of_shortage(morning, @needs, @day) }
  }

  @day += 1
  lots.spoil_expired(edit @stock, @day)
}

// This is for claims, which can't call a method that edits.
fn Larder.next_morning(self) -> Larder {
  var next = copy self
  next.live_a_day()
  next
}

// The larder after each of these days has been lived, once.
pub spec fn after(days: Int, needs: Needs, stock: [Goods]) -> Larder {
  if days <= 0 { Larder(needs, stock) } else { after(days - 1, needs, stock).next_morning() }
}

pub spec fn lasts(days: Int, needs: Needs, stock: [Goods]) -> Bool {
  (needs.kcal == 0 and needs.drinking_ml == 0)
    or every day in 0..=days { after(day, needs, stock).first_shortage is none }
}

// Returns the larder on the morning of the day `end`, whatever ran short before then.
pub fn on_morning_of(end: Size, needs: Needs, stock: [Goods]) -> Larder {
  // No lot is lost or made up.
  claim result.day == end and result.holds(stock)
  claim result == after(end, needs, stock)

  var larder = Larder(needs, stock)
  while larder.day < end {
    invariant larder == after(larder.day, needs, stock)

    larder.live_a_day()
  }

  larder
}

// Returns the first shortage that comes before the day `end`.
pub fn shortage_before(end: Size, needs: Needs, stock: [Goods]) -> Shortage? {
  // Nobody is promised more days than there's water and food for, and nothing is counted for a day
  // after it expires, or before it arrives.
  claim is_covered(result?.day else end, needs, stock)

  // An islet that plainly has enough for some number of days is never told that it has fewer.
  claim every budget: Budget {
    if result is some(shortage) and budget.is_met(needs, stock) { shortage.day >= budget.days }
  }

  // It's the very first day that's short.
  claim lasts(result?.day else end, needs, stock)
  claim if result is some(shortage) {
    0 <= shortage.day < end
      and not lasts(shortage.day + 1, needs, stock)
      and after(shortage.day + 1, needs, stock).first_shortage == shortage
  }

  if needs.is_nothing() { return none }
  var larder = Larder(needs, stock)
  while larder.day < end and larder.first_shortage is none {
    invariant larder.day <= end and larder.needs == needs and larder.holds(stock)
    invariant larder.has_supplied_each_run() and larder.keeps_to_each_budget(stock)
    invariant larder == after(larder.day, needs, stock) and lasts(larder.day - 1, needs, stock)
    invariant if larder.first_shortage is some(shortage) { shortage.day == larder.day - 1 }

    spec morning = larder
    larder.live_a_day()
    proof a_day_extends_each_run(morning, larder)
    proof a_day_keeps_to_each_budget(morning, larder, stock)
  }

  proof each_run_is_covered(larder, stock)
  larder.first_shortage
}
