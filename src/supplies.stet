// The things that an islet stocks and needs.

// Grams of food, or millilitres of water or fuel. Whole numbers keep the accounts exact.
pub type Amount = Int where it >= 0

// The upper bounds are far beyond any real food or islet. They keep a day's arithmetic in range.
pub type KcalPerKg = Int where 1 <= it <= 10_000
pub type MlPerKg = Int where 0 <= it <= 100_000
pub type DailyUse = Int where 0 <= it <= 10_000_000_000

pub data Food { name: Text, kcal_per_kg: KcalPerKg, cooking_water: MlPerKg, cooking_fuel: MlPerKg }

// What everyone on an islet eats and drinks in a day.
pub data Needs { kcal: DailyUse, drinking_ml: DailyUse }

pub fn Needs.is_nothing(self) -> Bool { @kcal == 0 and @drinking_ml == 0 }
