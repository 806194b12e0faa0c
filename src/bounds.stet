// Says how long an estimate may be, and how long it has to be, from the list of goods alone. These
// terms are only for claims, and know nothing of how the estimate is made.
import ./cooking { richest_gram }
import ./supplies { Batch, Food, Goods, Item, Needs, energy_during, total_during }

// Each run of these days has enough water and food in just the goods that are good during that run.
pub spec fn is_covered(days: Int, needs: Needs, stock: [Goods]) -> Bool {
  every to in 0..=days {
    every from in 0..to {
      (to - from) * needs.drinking_ml <= total_during(stock, :water, from, to)
        and (to - from) * needs.kcal * 1000 <= energy_during(stock, from, to)
    }
  }
}

// A number of days, and the water and fuel that are allowed for each day's cooking.
pub spec data Budget { days: Int, water: Int, fuel: Int }

// A day's energy, with a gram to spare for rounding.
pub spec fn ration(needs: Needs) -> Int { needs.kcal * 1000 + richest_gram }

// The budget would cook a whole ration of this food, with a millilitre to spare for each portion.
pub spec fn Budget.cooks(self, goods: Goods, needs: Needs, portions: Int) -> Bool {
  :food(food) = goods.batch.item else return true
  ration(needs) * food.cooking_water <= max(@water - portions, 0) * 1000 * food.kcal_per_kg
    and ration(needs) * food.cooking_fuel <= max(@fuel - portions, 0) * 1000 * food.kcal_per_kg
}

// A gram can take 100 mL to cook, so less than that may be of no use.
pub spec fn dregs(daily: Int) -> Int {
  if daily > 0 { 100 } else { 0 }
}

// The goods are good on the day `last`, or else are there from the start and keep until `first`.
pub spec fn is_dependable(goods: Goods, first: Int, last: Int) -> Bool {
  goods.is_good_on(last) or (goods.arrives <= 0 and not goods.expires_before(first))
}

pub spec fn dependable_energy(stock: [Goods], first: Int, last: Int) -> Int {
  stock.sum(goods => if is_dependable(goods, first, last) {
    goods.energy_in(goods.amount)
  } else {
    0
  })
}

// The water and fuel that are good on this day cover every day so far, and there are more than
// enough rations for each run of days that ends with it.
pub spec fn Budget.is_met_on(self, day: Int, needs: Needs, stock: [Goods]) -> Bool {
  days = day + 1
  total_during(stock, :water, day, days) >= days * (needs.drinking_ml + @water) + dregs(@water)
    and total_during(stock, :fuel, day, days) >= days * @fuel + dregs(@fuel)
    and every first in 0..days {
      dependable_energy(stock, first, day) > (days - first) * ration(needs)
    }
}

// The budget would cook any of the food, and the stock meets it on each of its days.
pub spec fn Budget.is_met(self, needs: Needs, stock: [Goods]) -> Bool {
  @water >= 0
    and @fuel >= 0
    and (every goods in stock { @cooks(goods, needs, stock.size) })
    and every day in 0..@days { @is_met_on(day, needs, stock) }
}

// The bounds are tight. For Motu Iti in examples/atoll.json, they allow 17 days and nothing else.
pub proof fn the_bounds_meet_on_motu_iti() {
  claim Budget { days: 17, water: 24_000, fuel: 2200 }.is_met(motu_iti_needs, motu_iti_stock())
  claim not is_covered(18, motu_iti_needs, motu_iti_stock())

  // After the breadfruit expires, the rice alone would have to cover 13 days.
  prove energy_during(motu_iti_stock(), 5, 18) == 540_000_000
}

const motu_iti_needs = Needs { kcal: 42_000, drinking_ml: 51_900 }

spec fn motu_iti_stock() -> [Goods] {
  breadfruit = Food { name: "breadfruit", kcal_per_kg: 1000, cooking_water: 500, cooking_fuel: 50 }
  rice = Food { name: "rice", kcal_per_kg: 3600, cooking_water: 2000, cooking_fuel: 100 }
  [
    Goods { batch: Batch { item: :water, use_by: none }, amount: 2_600_000 },
    Goods { batch: Batch { item: :fuel, use_by: none }, amount: 40_000 },
    Goods { batch: Batch { item: :food(breadfruit), use_by: 4 }, amount: 900_000 },
    Goods { batch: Batch { item: :food(rice), use_by: 265 }, amount: 150_000 },
  ]
}
