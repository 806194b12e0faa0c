// Goods for the tests, with round numbers: a kilogram of either food is 2,000 kcal.
import ./supplies { Amount, Batch, Day, Food, Goods, Item, Needs }

pub const rice = Food { name: "rice", kcal_per_kg: 2000, cooking_water: 2000, cooking_fuel: 100 }
pub const biscuits = Food { name: "biscuits", kcal_per_kg: 2000, cooking_water: 0, cooking_fuel: 0 }

// One kilogram of food and three litres of water a day.
pub const one_person = Needs { kcal: 2000, drinking_ml: 3000 }

pub fn goods(take item: Item, amount: Amount, use_by: Day? = none, arrives: Day = 0) -> Goods {
  Goods { batch: Batch { item, use_by }, amount, arrives }
}
