// A slow model of an islet's days, which eats one gram at a time and shares no code with the
// program.
import ./cause { Lack }
import ./fixtures
import ./larder { Shortage }
import ./supplies { Goods, Item, Needs }

fn is_at_hand(goods: Goods, day: Int) -> Bool {
  goods.amount > 0 and goods.arrives <= day <= (goods.batch.use_by else day)
}

pub fn at_hand(stock: [Goods], item: Item, day: Int) -> Int {
  stock
    .filter(goods => goods.batch.item == item and is_at_hand(goods, day))
    .sum(goods => goods.amount)
}

pub fn by_expiry(stock: [Goods]) -> List<Int> {
  List.filled_by(stock.size, i => i).sorted_by(i => (stock[i].batch.use_by else 1000, i))
}

// Pours a millilitre at a time, and returns whether there was enough.
fn pour(edit stock: [Goods], item: Item, ml: Int, day: Int) -> Bool {
  if ml == 0 { return true }

  var poured = 0
  for i in by_expiry(stock) {
    while poured < ml and stock[i].batch.item == item and is_at_hand(stock[i], day) {
      stock[i].amount -= 1
      poured += 1
    }
  }

  poured == ml
}

// Eats a gram at a time. Returns whether people were fed, and what first stopped a gram's cooking.
fn eat(edit stock: [Goods], wanted: Int, day: Int) -> (Bool, Lack?) {
  var energy = 0
  var first_lack: Lack? = none
  for i in by_expiry(stock) {
    if energy >= wanted or not is_at_hand(stock[i], day) { continue }
    :food(food) = copy stock[i].batch.item else continue
    water = at_hand(stock, :water, day)
    fuel = at_hand(stock, :fuel, day)
    var grams = 0
    while energy < wanted and is_at_hand(stock[i], day) {
      has_water = (grams + 1) * food.cooking_water <= water * 1000
      has_fuel = (grams + 1) * food.cooking_fuel <= fuel * 1000
      if not has_water or not has_fuel {
        if first_lack is none {
          first_lack = if has_water { Lack.cooking_fuel } else { Lack.cooking_water }
        }

        break
      }

      stock[i].amount -= 1
      grams += 1
      energy += food.kcal_per_kg
    }

    _ = pour(edit stock, :water, (grams * food.cooking_water + 999) / 1000, day)
    _ = pour(edit stock, :fuel, (grams * food.cooking_fuel + 999) / 1000, day)
  }

  (energy >= wanted, first_lack)
}

pub fn plenty_of(items: [Item], day: Int) -> List<Goods> {
  items.map(item => fixtures.goods(item, 1_000_000_000, arrives: day))
}

fn is_fed_with(gift: [Item], stock: [Goods], wanted: Int, day: Int) -> Bool {
  var with_gift = stock + plenty_of(gift, day)
  eat(edit with_gift, wanted, day).0
}

// Returns what people lacked, if they didn't all have enough. If they're hungry, it finds out why
// by starting their meal again with more water, more fuel or both.
pub fn live(edit stock: [Goods], needs: Needs, day: Int) -> Lack? {
  has_drunk = pour(edit stock, :water, needs.drinking_ml, day)
  before_meal = copy stock
  wanted = needs.kcal * 1000
  (is_fed, first_lack) = eat(edit stock, wanted, day)
  if not has_drunk { return :drinking_water }
  if is_fed { return none }
  if not is_fed_with([:water, :fuel], before_meal, wanted, day) { return :food }

  water_helps = is_fed_with([:water], before_meal, wanted, day)
  fuel_helps = is_fed_with([:fuel], before_meal, wanted, day)
  if water_helps and not fuel_helps { return :cooking_water }
  if fuel_helps and not water_helps { return :cooking_fuel }
  first_lack else panic("some food was left uncooked")
}

// Returns the first shortage, and what's never used of each of the goods.
pub fn follow(end: Int, needs: Needs, take stock: List<Goods>) -> (Shortage?, List<Goods>) {
  var first: Shortage? = none
  for day in 0..end {
    if live(edit stock, needs, day) is some(lack) and first is none {
      first = Shortage { day, lack }
    }
  }

  (first, stock)
}

// Returns the days of supply, counting no further than `end`.
pub fn days_until(end: Int, needs: Needs, stock: [Goods]) -> Int {
  follow(end, needs, stock).0?.day else end
}
