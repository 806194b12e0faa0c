// One islet's stock for tests to draw. The numbers are small, so that goods often run out, expire
// and tie. counts.tests draws whole files.
import ./fixtures
import ./supplies { Batch, Food, Goods, Item, Needs }

pub table Kind | kcal_per_kg: supplies.KcalPerKg | water: supplies.MlPerKg
    | fuel: supplies.MlPerKg {
  ready   | 2000 | 0    | 0
  boiled  | 3600 | 1500 | 300
  soaked  | 700  | 2500 | 0
  roasted | 1000 | 0    | 1100
}

pub fn Kind.food(self) -> Food {
  Food { name: @name, kcal_per_kg: @kcal_per_kg, cooking_water: @water, cooking_fuel: @fuel }
}

pub type Small = Int where 0 <= it <= 12
pub type DrawnItem = water | fuel | food(Kind)
pub data DrawnGoods { what: DrawnItem, amount: u8, use_by: Small?, arrives: Small? }

pub fn DrawnGoods.goods(self) -> Goods {
  item: Item = match @what {
    :water => :water
    :fuel => :fuel
    :food(kind) => :food(kind.food())
  }

  Goods {
    batch: Batch { item, use_by: @use_by.map(day => day - 2) },
    amount: @amount,
    arrives: @arrives else 0,
  }
}

// Some of each is always there, or most cases would be short on the first day.
pub fn stock_of(lines: [DrawnGoods], water: u8, fuel: u8, food: u8) -> List<Goods> {
  basics = [(DrawnItem.water, water), (DrawnItem.fuel, fuel), (DrawnItem.food(:boiled), food)].map(
    ((what, amount)) => DrawnGoods { what, amount, use_by: none, arrives: none }
  )
  (basics + lines).map(line => line.goods())
}

// Water and tins put off the shortage, so that there are mornings before it.
pub fn with_reserves(lines: [DrawnGoods], days_of_water: Small, kcal: Small) -> List<Goods> {
  lines.map(line => Goods { ..line.goods(), amount: Int(line.amount) * 10 }) + [
    fixtures.goods(:water, days_of_water * 900),
    fixtures.goods(:food(Kind.ready.food()), kcal * 800, use_by: 10),
  ]
}

// Three foods keep until the ship, on day 5. They have just two dates to share, and one is its eve.
pub data Tied { foods: [Keeping; 3], water: Small, is_water_dated: Bool, fuel: Small }
pub data Keeping { kind: Kind, units: Small, expires_on_eve: Bool }

pub const tied_ship = 5
pub const tied_needs = Needs { kcal: 2000, drinking_ml: 900 }

pub fn Tied.stock(self) -> List<Goods> {
  @foods.map(lot => {
    fixtures.goods(:food(lot.kind.food()), lot.units * 300, if lot.expires_on_eve { 4 } else { 6 })
  })
    + [
      fixtures.goods(:water, @water * 900, if @is_water_dated { 2 } else { none }),
      fixtures.goods(:fuel, @fuel * 300),
    ]
}
