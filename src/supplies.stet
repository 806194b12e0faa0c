// The things that an islet stocks and needs.

// Grams of food, or millilitres of water or fuel. Whole numbers keep the accounts exact.
pub type Amount = Int where it >= 0

// A kilogram or a litre.
pub const whole_unit = 1000

// A billion kilograms and litres. All of an atoll's stock together has to fit in this.
pub const max_amount = 1_000_000_000_000

// The upper bounds are far beyond any real food or islet. They keep a day's arithmetic in range.
pub type KcalPerKg = Int where 1 <= it <= 10_000
pub type MlPerKg = Int where 0 <= it <= 100_000
pub type DailyUse = Int where 0 <= it <= 10_000_000_000

pub data Food { name: Text, kcal_per_kg: KcalPerKg, cooking_water: MlPerKg, cooking_fuel: MlPerKg }

// The kilograms in a sack, for a food that's only sold by the sack.
pub type SackKg = Int where 1 <= it <= 1000

// What everyone on an islet eats and drinks in a day.
pub data Needs { kcal: DailyUse, drinking_ml: DailyUse }

pub fn Needs.is_nothing(self) -> Bool { @kcal == 0 and @drinking_ml == 0 }

pub type Item = water | fuel | food(Food)

pub fn Item.label(self) -> Str {
  match self {
    :water => "water"
    :fuel => "fuel"
    :food(food) => food.name
  }
}

// Days are counted from the day of the stock count, which is day 0.
pub type Day = Int

// Goods that are interchangeable. They can be used up to and including their use-by day.
pub data Batch { item: Item, use_by: Day? }

// Sorting by this gives the expiry order, in which goods with no date come last.
pub fn expiry(use_by: Day?) -> Day { use_by else Int.max_value() }
pub fn Batch.expiry(self) -> Day { expiry(@use_by) }

// Goods that an islet can use from the morning of the day `arrives`.
pub data Goods { batch: Batch, amount: Amount, arrives: Day = 0 }

pub fn Goods.amount_of(self, item: Item) -> Amount {
  if @batch.item == item { @amount } else { 0 }
}

// The rest are terms for claims. The code doesn't use them, so it can't share a slip with them.
pub spec fn Goods.expires_before(self, day: Int) -> Bool {
  @batch.use_by is some(last) and last < day
}

pub spec fn Goods.is_good_on(self, day: Int) -> Bool {
  @arrives <= day and not @expires_before(day)
}

// They've arrived and are in date on at least one of the days in `from..to`.
pub spec fn Goods.is_good_during(self, from: Int, to: Int) -> Bool {
  max(from, @arrives) < to and not @expires_before(max(from, @arrives))
}

// Goods that keep forever expire after all the others.
pub spec fn Goods.last_day(self) -> Int { @batch.use_by else Int.max_value() }

pub spec fn total_of(stock: [Goods], item: Item) -> Int {
  stock.sum(goods => if goods.batch.item == item { goods.amount } else { 0 })
}

pub spec fn total_during(stock: [Goods], item: Item, from: Int, to: Int) -> Int {
  stock.sum(goods => if goods.batch.item == item and goods.is_good_during(from, to) {
    goods.amount
  } else {
    0
  })
}

// In thousandths of a kcal.
pub spec fn Goods.energy_in(self, grams: Int) -> Int {
  if @batch.item is :food(food) { grams * food.kcal_per_kg } else { 0 }
}

pub spec fn energy_during(stock: [Goods], from: Int, to: Int) -> Int {
  stock.sum(goods => if goods.is_good_during(from, to) { goods.energy_in(goods.amount) } else { 0 })
}
