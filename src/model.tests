// Compares the estimate and the request with a slow model, which eats one gram at a time and shares
// no code with them. The numbers are small, so that goods often run out, expire and tie.
import ./larder
import ./request
import ./supplies { Batch, Food, Goods, Item, Needs }

table Kind | kcal_per_kg: supplies.KcalPerKg | water: supplies.MlPerKg | fuel: supplies.MlPerKg {
  ready    | 2000                            | 0                       | 0
  boiled   | 3600                            | 1500                    | 300
  soaked   | 700                             | 2500                    | 0
  roasted  | 1000                            | 0                       | 1100
}

fn Kind.food(self) -> Food {
  Food { name: @name, kcal_per_kg: @kcal_per_kg, cooking_water: @water, cooking_fuel: @fuel }
}

type Small = Int where 0 <= it <= 12
type Stocked = water | fuel | food(Kind)
data Line { what: Stocked, amount: u8, use_by: Small?, arrives: Small? }

fn Line.goods(self) -> Goods {
  item: Item = match @what {
    :water => :water
    :fuel => :fuel
    :food(kind) => :food(kind.food())
  }

  Goods {
    batch: Batch { item, use_by: @use_by.map(day => day - 2) },
    amount: @amount,
    arrives: @arrives else 0,
  }
}

fn is_at_hand(goods: Goods, day: Int) -> Bool {
  goods.amount > 0 and goods.arrives <= day <= (goods.batch.use_by else day)
}

fn at_hand(stock: [Goods], item: Item, day: Int) -> Int {
  stock
    .filter(goods => goods.batch.item == item and is_at_hand(goods, day))
    .sum(goods => goods.amount)
}

fn by_expiry(stock: [Goods]) -> List<Int> {
  List.filled_by(stock.size, i => i).sorted_by(i => (stock[i].batch.use_by else 1000, i))
}

// Pours a millilitre at a time, and returns whether there was enough.
fn pour(edit stock: [Goods], item: Item, ml: Int, day: Int) -> Bool {
  var poured = 0
  for i in by_expiry(stock) {
    while poured < ml and stock[i].batch.item == item and is_at_hand(stock[i], day) {
      stock[i].amount -= 1
      poured += 1
    }
  }

  poured == ml
}

// Returns whether everyone had enough.
fn live(edit stock: [Goods], needs: Needs, day: Int) -> Bool {
  has_drunk = pour(edit stock, :water, needs.drinking_ml, day)
  var energy = 0
  for i in by_expiry(stock) {
    :food(food) = copy stock[i].batch.item else continue
    water = at_hand(stock, :water, day)
    fuel = at_hand(stock, :fuel, day)
    var grams = 0
    while energy < needs.kcal * 1000
        and is_at_hand(stock[i], day)
        and (grams + 1) * food.cooking_water <= water * 1000
        and (grams + 1) * food.cooking_fuel <= fuel * 1000 {
      stock[i].amount -= 1
      grams += 1
      energy += food.kcal_per_kg
    }

    _ = pour(edit stock, :water, (grams * food.cooking_water + 999) / 1000, day)
    _ = pour(edit stock, :fuel, (grams * food.cooking_fuel + 999) / 1000, day)
  }

  has_drunk and energy >= needs.kcal * 1000
}

// Returns the first day that's short, and how much of each of the goods is never used.
fn model(end: Int, needs: Needs, take stock: List<Goods>) -> (Int?, List<Int>) {
  var first_short: Int? = none
  for day in 0..end {
    if not live(edit stock, needs, day) and first_short is none { first_short = day }
  }

  (first_short, by_expiry(stock).map(i => Int(stock[i].amount)))
}

// Some of each is always there, or most cases would be short on the first day.
fn stock_of(lines: [Line], water: u8, fuel: u8, rice: u8) -> List<Goods> {
  basics = [(Stocked.water, water), (Stocked.fuel, fuel), (Stocked.food(:boiled), rice)].map(
    ((what, amount)) => Line { what, amount, use_by: none, arrives: none }
  )
  (basics + lines).map(line => line.goods())
}

test "the estimate and the use of each lot match the model" (
  lines: List<Line>,
  water: u8,
  fuel: u8,
  rice: u8,
  kcal: Small,
  drinking_ml: Small,
) {
  stock = stock_of(lines, water, fuel, rice)
  needs = Needs { kcal: kcal * 3, drinking_ml }
  (first_short, unused) = model(14, needs, stock)
  expect larder.shortage_before(14, needs, stock)?.day == first_short
  expect larder.on_morning_of(14, needs, stock).stock.map(lot => lot.spoiled + lot.left) == unused
}

test "with the request, the model lasts until the ship" (
  lines: List<Line>,
  water: u8,
  fuel: u8,
  rice: u8,
  kcal: Small,
  ship: Small,
  kind: Kind,
) {
  stock = stock_of(lines, water, fuel, rice)
  needs = Needs { kcal: kcal * 20, drinking_ml: 9 }
  asked = request.to_last_until(ship, needs, stock, kind.food())
  expect asked?.day == model(ship, needs, stock).0
  if asked is some(extra) { expect model(ship, needs, stock + extra.goods()).0 is none }
}
