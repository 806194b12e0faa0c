// Compares the estimate and the request with a slow model, which eats one gram at a time and shares
// no code with them. The numbers are small, so that goods often run out, expire and tie.
import ./fixtures
import ./larder { Lack, Shortage }
import ./rehearsal { Rehearsal }
import ./request { Request }
import ./supplies { Batch, Food, Goods, Item, Needs, SackKg }

table Kind | kcal_per_kg: supplies.KcalPerKg | water: supplies.MlPerKg | fuel: supplies.MlPerKg {
  ready    | 2000                            | 0                       | 0
  boiled   | 3600                            | 1500                    | 300
  soaked   | 700                             | 2500                    | 0
  roasted  | 1000                            | 0                       | 1100
}

fn Kind.food(self) -> Food {
  Food { name: @name, kcal_per_kg: @kcal_per_kg, cooking_water: @water, cooking_fuel: @fuel }
}

type Small = Int where 0 <= it <= 12
type Stocked = water | fuel | food(Kind)
data Line { what: Stocked, amount: u8, use_by: Small?, arrives: Small? }

fn Line.goods(self) -> Goods {
  item: Item = match @what {
    :water => :water
    :fuel => :fuel
    :food(kind) => :food(kind.food())
  }

  Goods {
    batch: Batch { item, use_by: @use_by.map(day => day - 2) },
    amount: @amount,
    arrives: @arrives else 0,
  }
}

fn is_at_hand(goods: Goods, day: Int) -> Bool {
  goods.amount > 0 and goods.arrives <= day <= (goods.batch.use_by else day)
}

fn at_hand(stock: [Goods], item: Item, day: Int) -> Int {
  stock
    .filter(goods => goods.batch.item == item and is_at_hand(goods, day))
    .sum(goods => goods.amount)
}

fn by_expiry(stock: [Goods]) -> List<Int> {
  List.filled_by(stock.size, i => i).sorted_by(i => (stock[i].batch.use_by else 1000, i))
}

// Pours a millilitre at a time, and returns whether there was enough.
fn pour(edit stock: [Goods], item: Item, ml: Int, day: Int) -> Bool {
  if ml == 0 { return true }

  var poured = 0
  for i in by_expiry(stock) {
    while poured < ml and stock[i].batch.item == item and is_at_hand(stock[i], day) {
      stock[i].amount -= 1
      poured += 1
    }
  }

  poured == ml
}

// Eats a gram at a time. Returns whether people were fed, and what first stopped a gram's cooking.
fn eat(edit stock: [Goods], wanted: Int, day: Int) -> (Bool, Lack?) {
  var energy = 0
  var first_lack: Lack? = none
  for i in by_expiry(stock) {
    if energy >= wanted or not is_at_hand(stock[i], day) { continue }
    :food(food) = copy stock[i].batch.item else continue
    water = at_hand(stock, :water, day)
    fuel = at_hand(stock, :fuel, day)
    var grams = 0
    while energy < wanted and is_at_hand(stock[i], day) {
      has_water = (grams + 1) * food.cooking_water <= water * 1000
      has_fuel = (grams + 1) * food.cooking_fuel <= fuel * 1000
      if not has_water or not has_fuel {
        if first_lack is none {
          first_lack = if has_water { Lack.cooking_fuel } else { Lack.cooking_water }
        }

        break
      }

      stock[i].amount -= 1
      grams += 1
      energy += food.kcal_per_kg
    }

    _ = pour(edit stock, :water, (grams * food.cooking_water + 999) / 1000, day)
    _ = pour(edit stock, :fuel, (grams * food.cooking_fuel + 999) / 1000, day)
  }

  (energy >= wanted, first_lack)
}

fn plenty_of(items: [Item], day: Int) -> List<Goods> {
  items.map(item => fixtures.goods(item, 1_000_000_000, arrives: day))
}

fn is_fed_with(gift: [Item], stock: [Goods], wanted: Int, day: Int) -> Bool {
  var with_gift = stock + plenty_of(gift, day)
  eat(edit with_gift, wanted, day).0
}

// Returns what people lacked, if they didn't all have enough. If they're hungry, it finds out why
// by starting their meal again with more water, more fuel or both.
pub fn live(edit stock: [Goods], needs: Needs, day: Int) -> Lack? {
  has_drunk = pour(edit stock, :water, needs.drinking_ml, day)
  before_meal = copy stock
  wanted = needs.kcal * 1000
  (is_fed, first_lack) = eat(edit stock, wanted, day)
  if not has_drunk { return :drinking_water }
  if is_fed { return none }
  if not is_fed_with([:water, :fuel], before_meal, wanted, day) { return :food }

  water_helps = is_fed_with([:water], before_meal, wanted, day)
  fuel_helps = is_fed_with([:fuel], before_meal, wanted, day)
  if water_helps and not fuel_helps { return :cooking_water }
  if fuel_helps and not water_helps { return :cooking_fuel }
  first_lack else panic("some food was left uncooked")
}

// Returns the first shortage, and what's never used of each of the goods.
pub fn follow(end: Int, needs: Needs, take stock: List<Goods>) -> (Shortage?, List<Goods>) {
  var first: Shortage? = none
  for day in 0..end {
    if live(edit stock, needs, day) is some(lack) and first is none {
      first = Shortage { day, lack }
    }
  }

  (first, stock)
}

// Some of each is always there, or most cases would be short on the first day.
fn stock_of(lines: [Line], water: u8, fuel: u8, rice: u8) -> List<Goods> {
  basics = [(Stocked.water, water), (Stocked.fuel, fuel), (Stocked.food(:boiled), rice)].map(
    ((what, amount)) => Line { what, amount, use_by: none, arrives: none }
  )
  (basics + lines).map(line => line.goods())
}

test "the estimate, its cause and the use of each lot match the model" (
  lines: List<Line>,
  water: u8,
  fuel: u8,
  rice: u8,
  kcal: Small,
  drinking_ml: Small,
) {
  stock = stock_of(lines, water, fuel, rice)
  needs = Needs { kcal: kcal * 3, drinking_ml }
  (shortage, unused) = follow(14, needs, stock)
  expect larder.shortage_before(14, needs, stock) == shortage
  expect larder.on_morning_of(14, needs, stock).stock.map(lot => lot.spoiled + lot.left)
    == by_expiry(unused).map(i => Int(unused[i].amount))
}

test "a rehearsal lasts just as long as the model, whatever is delivered on the way" (
  lines: List<Line>,
  sent: List<Line>,
  water: u8,
  fuel: u8,
  rice: u8,
  kcal: Small,
  drinking_ml: Small,
) {
  stock = stock_of(lines, water, fuel, rice)
  needs = Needs { kcal: kcal * each(3, 20), drinking_ml }
  days_unaided = follow(14, needs, stock).0?.day else 14
  var morning = Rehearsal(needs, stock)
  for day in 0..=days_unaided {
    expect morning.live_until(day)
    delivery = sent.map(line => Goods { ..line.goods(), arrives: day })
    days = follow(14, needs, stock + delivery).0?.day else 14
    for ship in day..=14 { expect morning.lasts_with(delivery, ship) == (ship <= days) }
    expect morning.days_with(delivery, 14) == days
  }
}

test "with the request, the model lasts until the ship" (
  lines: List<Line>,
  water: u8,
  fuel: u8,
  rice: u8,
  kcal: Small,
  ship: Small,
  kind: Kind,
) {
  stock = stock_of(lines, water, fuel, rice)
  needs = Needs { kcal: kcal * 20, drinking_ml: 9 }
  asked = request.to_last_until(ship, needs, stock, kind.food())
  expect asked?.day == follow(ship, needs, stock).0?.day
  if asked is some(extra) { expect follow(ship, needs, stock + extra.goods()).0 is none }
}

// Returns the request as it might really come, with a date on everything.
fn delivered(asked: Request, use_by: Int?) -> List<Goods> {
  [(Item.water, asked.water), (Item.fuel, asked.fuel), (Item.food(asked.food), asked.grams)].map(
    ((item, amount)) => fixtures.goods(item, amount, use_by, asked.day)
  )
}

// These run from the eve of the ship to beyond any drawn date.
fn dates_that_keep(ship: Int) -> List<Int?> {
  var dates: List<Int?> = [none]
  for day in ship - 1..=12 { dates.push(day) }

  dates
}

test "a request is enough whatever its use-by date, if it keeps until the ship" (
  lines: List<Line>,
  ready_grams: u8,
  kcal: Small,
  ship: Small,
  kind: Kind,
) {
  // The amounts are larger here, or rounding up to a litre would hide most shortfalls.
  tins = Line { what: :food(:ready), amount: ready_grams, use_by: 12, arrives: none }
  stock = (lines + [tins]).map(line => Goods { ..line.goods(), amount: Int(line.amount) * 10 })
  needs = Needs { kcal: kcal * 200, drinking_ml: 900 }
  asked = request.to_last_until(ship, needs, stock, kind.food()) else return
  for use_by in dates_that_keep(ship) {
    expect follow(ship, needs, stock + delivered(asked, use_by)).0 is none
  }
}

// The islet's stock with a request that came on this day, and whether that's listed last.
data Delivery { day: Int, is_last: Bool, stock: List<Goods> }

// Returns each way that the request could come: by morning, then by use-by date, and then by its
// place among the foods of that date.
fn deliveries(asked: Request, ship: Int, stock: [Goods]) -> List<Delivery> {
  var all = List<Delivery>()
  for day in 0..=asked.day {
    for use_by in dates_that_keep(ship) {
      goods = delivered(Request { ..asked, day }, use_by)
      for at, own in stock {
        if own.batch.item is :food(_) and own.batch.use_by == use_by {
          all.push(Delivery { day, is_last: false, stock: stock[..at] + goods + stock[at..] })
        }
      }

      all.push(Delivery { day, is_last: true, stock: stock + goods })
    }
  }

  all
}

// Water and tins put off the shortage, so that there are mornings before it.
fn with_reserves(lines: [Line], days_of_water: Small, kcal: Small) -> List<Goods> {
  lines.map(line => Goods { ..line.goods(), amount: Int(line.amount) * 10 }) + [
    fixtures.goods(:water, days_of_water * 900),
    fixtures.goods(:food(Kind.ready.food()), kcal * 800, use_by: 10),
  ]
}

test "a request is enough on whichever morning it comes, up to its date" (
  lines: List<Line>,
  days_of_water: Small,
  kcal: Small,
  ship: Small,
  kind: Kind,
) {
  stock = with_reserves(lines, days_of_water, kcal)
  needs = Needs { kcal: kcal * 200, drinking_ml: 900 }
  asked = request.to_last_until(ship, needs, stock, kind.food()) else return
  for way in deliveries(asked, ship, stock) { expect follow(ship, needs, way.stock).0 is none }
}

// Three foods keep until the ship, on day 5. They have just two dates to share, and one is its eve.
data Tied { foods: [Keeping; 3], water: Small, is_water_dated: Bool, fuel: Small }
data Keeping { kind: Kind, units: Small, expires_on_eve: Bool }

const tied_ship = 5
const tied_needs = Needs { kcal: 2000, drinking_ml: 900 }

fn Tied.stock(self) -> List<Goods> {
  @foods.map(lot => {
    fixtures.goods(:food(lot.kind.food()), lot.units * 300, if lot.expires_on_eve { 4 } else { 6 })
  })
    + [
      fixtures.goods(:water, @water * 900, if @is_water_dated { 2 } else { none }),
      fixtures.goods(:fuel, @fuel * 300),
    ]
}

test "a request is enough wherever its food is listed among lots that share a date" (
  tied: Tied,
  kind: Kind,
) {
  stock = tied.stock()
  sack_kg: SackKg? = each(none, 3)
  asked = request.to_last_until(tied_ship, tied_needs, stock, kind.food(), sack_kg) else return
  for day in 0..=asked.day {
    for use_by in 4..=7 {
      for at in 0..=tied.foods.size {
        supplied = stock[..at] + delivered(Request { ..asked, day }, use_by) + stock[at..]
        expect follow(tied_ship, tied_needs, supplied).0 == none
      }
    }
  }
}

// While one of the chosen deliveries falls short, takes the earliest, and adds what people would
// use of an unlimited offer that came with it.
fn grow_for(
  edit asked: Request,
  ship: Int,
  needs: Needs,
  stock: [Goods],
  is_chosen: fn(Delivery) -> Bool,
) {
  loop {
    ways = deliveries(asked, ship, stock).filter(is_chosen)
    short = ways.first_where(way => follow(ship, needs, way.stock).0 is not none) else return
    offer = plenty_of([:water, :fuel, :food(asked.food)], short.day)
    (_, unused) = follow(ship, needs, short.stock + offer)
    more =
      [0, 1, 2].map(i => (offer[i].amount - unused.last_items(3)[i].amount + 999) / 1000 * 1000)
    asked.water += more[0]
    asked.fuel += more[1]
    asked.grams += more[2]
    fill_last_sack(edit asked)
  }
}

fn fill_last_sack(edit asked: Request) {
  while asked.grams / 1000 % (asked.sack_kg else 1) != 0 { asked.grams += 1000 }
}

// Grows the request for its own morning, and then for all of them.
fn grown(take asked: Request, ship: Int, needs: Needs, stock: [Goods], anywhere: Bool) -> Request {
  for first in [asked.day, 0] {
    grow_for(edit asked, ship, needs, stock, way => way.day >= first and (anywhere or way.is_last))
  }

  asked
}

// Returns the request of an islet that's short from `day`. It's made enough for each date, and so
// again in any sacks. Then it grows if a place among the lots of one date falls short.
pub fn request_from(
  day: Int,
  ship: Int,
  needs: Needs,
  stock: [Goods],
  food: Food,
  sack_kg: SackKg? = none,
) -> Request {
  nothing = Request { day, water: 0, fuel: 0, food, grams: 0 }
  var asked = grown(nothing, ship, needs, stock, anywhere: false)
  loose = grown(asked, ship, needs, stock, anywhere: true)
  if sack_kg is none { return loose }

  asked.sack_kg = sack_kg
  fill_last_sack(edit asked)
  asked = grown(asked, ship, needs, stock, anywhere: false)

  // Sacks never lower anything.
  while asked.water < loose.water { asked.water += 1000 }
  while asked.fuel < loose.fuel { asked.fuel += 1000 }
  while asked.grams < loose.grams { asked.grams += 1000 }
  fill_last_sack(edit asked)
  grown(asked, ship, needs, stock, anywhere: true)
}

test "a request grows for early deliveries just as the model's does" (
  lines: List<Line>,
  days_of_water: Small,
  kcal: Small,
  ship: Small,
  kind: Kind,
) {
  stock = with_reserves(lines, days_of_water, kcal)
  needs = Needs { kcal: kcal * 200, drinking_ml: 900 }
  asked = request.to_last_until(ship, needs, stock, kind.food()) else return
  expect asked == request_from(asked.day, ship, needs, stock, kind.food())
}

test "so it does for lots that share a date" (tied: Tied, kind: Kind) {
  stock = tied.stock()
  sack_kg: SackKg? = each(none, 3)
  asked = request.to_last_until(tied_ship, tied_needs, stock, kind.food(), sack_kg) else return
  expect asked == request_from(asked.day, tied_ship, tied_needs, stock, kind.food(), sack_kg)
}

fn check_in_sacks(ship: Size, needs: Needs, stock: [Goods], kind: Kind) {
  loose = request.to_last_until(ship, needs, stock, kind.food()) else return
  sack_kg: SackKg = each(3, 100)
  asked = request.to_last_until(ship, needs, stock, kind.food(), sack_kg)
    else panic("sacks don't change who's short")
  expect asked.grams >= loose.grams and asked.grams % (sack_kg * 1000) == 0

  // The model only stops once it lasts with every delivery.
  expect asked == request_from(asked.day, ship, needs, stock, kind.food(), sack_kg)

  // These people can't eat 100 kg before the ship, so a larger sack only adds leftovers.
  if sack_kg == 100 {
    larger = request.to_last_until(ship, needs, stock, kind.food(), sack_kg: 1000)
    expect larger?.water == asked.water and larger?.fuel == asked.fuel
  }
}

test "a request in sacks matches the model's, is enough, and has nothing to cook leftovers" (
  lines: List<Line>,
  days_of_water: Small,
  kcal: Small,
  ship: Small,
  kind: Kind,
) {
  stock = with_reserves(lines, days_of_water, kcal)
  needs = Needs { kcal: kcal * 200, drinking_ml: 900 }
  check_in_sacks(ship, needs, stock, kind)
}

// Drawn stock seldom has this, which is what makes a request grow after it's rounded up.
test "so it is when the rest of a sack could be cooked in place of the islet's own food" {
  own = fixtures.goods(:food(each(Kind.all).food()), 3000, use_by: 10)
  stock = [own, fixtures.goods(:water, each(0, 4000)), fixtures.goods(:fuel, each(0, 1000))]
  check_in_sacks(8, Needs { kcal: 2000, drinking_ml: 900 }, stock, each(Kind.all))
}

// Drawn stock is seldom short of water and fuel at once, so these are all the small kitchens.
fn small_kitchens() -> List<List<Goods>> {
  foods = Kind.all.flat_map(kind => [1, 30].map(grams => fixtures.goods(:food(kind.food()), grams)))
  var kitchens = List<List<Goods>>()
  for water in [0, 2, 6, 9, 10, 99] {
    for fuel in [0, 1, 4, 99] {
      for first in foods {
        for second in foods {
          kitchens.push([fixtures.goods(:water, water), fixtures.goods(:fuel, fuel), first, second])
        }
      }
    }
  }

  kitchens
}

const small_meal = Needs { kcal: 14, drinking_ml: 0 }

test "the cause matches the model when water and fuel both run low" {
  for stock in small_kitchens() {
    expect larder.shortage_before(1, small_meal, stock) == follow(1, small_meal, stock).0
  }
}

// This judges the cause as a coordinator would, by sending things. It doesn't use the model's
// cause.
fn is_sound_advice(needs: Needs, stock: [Goods]) -> Bool {
  shortage = larder.shortage_before(14, needs, stock) else return true
  (named, other): (Item, Item) = match shortage.lack {
    :cooking_water => (:water, :fuel)
    :cooking_fuel => (:fuel, :water)
    else => return true
  }

  end = shortage.day + 1
  asked = request.to_last_until(end, needs, stock, Kind.ready.food()) else return false
  named_helps = follow(end, needs, stock + plenty_of([named], shortage.day)).0 is none
  other_helps = follow(end, needs, stock + plenty_of([other], shortage.day)).0 is none
  (named_helps or not other_helps) and at_hand(delivered(asked, none), named, shortage.day) > 0
}

test "the cooking supply that's named is requested, and helps if the other would" {
  for stock in small_kitchens() { expect is_sound_advice(small_meal, stock) }
}

test "so it is on any day, for drawn stock" (
  lines: List<Line>,
  water: u8,
  fuel: Small,
  rice: u8,
  kcal: Small,
  drinking_ml: Small,
) {
  needs = Needs { kcal: kcal * 3, drinking_ml }
  expect is_sound_advice(needs, stock_of(lines, water, u8(fuel), rice))
}

test "nothing else makes up for what's named as short" (
  lines: List<Line>,
  water: u8,
  fuel: u8,
  rice: u8,
  kcal: Small,
  drinking_ml: Small,
) {
  stock = stock_of(lines, water, fuel, rice)
  needs = Needs { kcal: kcal * 20, drinking_ml }
  shortage = larder.shortage_before(14, needs, stock) else return
  (named, others): (List<Item>, List<Item>) = match shortage.lack {
    :drinking_water => ([:water], [:fuel, :food(Kind.ready.food())])
    :food => ([:food(Kind.ready.food())], [:water, :fuel])
    :cooking_water | :cooking_fuel => ([:water, :fuel], [])
  }

  expect larder.shortage_before(14, needs, stock + plenty_of(others, shortage.day)) == shortage
  expect larder.shortage_before(14, needs, stock + plenty_of(named, shortage.day)) != shortage
}

// Returns the request with a litre or a kilogram less, for each thing that it asks for.
fn smaller_requests(asked: Request) -> List<Request> {
  var smaller = List<Request>()
  if asked.water > 0 { smaller.push(Request { ..asked, water: asked.water - 1000 }) }
  if asked.fuel > 0 { smaller.push(Request { ..asked, fuel: asked.fuel - 1000 }) }
  if asked.grams > 0 { smaller.push(Request { ..asked, grams: asked.grams - 1000 }) }
  smaller
}

// Returns the food that's still uneaten after each day.
fn menu(ship: Int, needs: Needs, take stock: List<Goods>) -> List<List<Goods>> {
  List.filled_by(ship, day => {
    _ = live(edit stock, needs, day)
    stock.filter(goods => goods.batch.item is :food(_))
  })
}

test "with any less than the request, people go short or can't cook in expiry order" (
  lines: List<Line>,
  water: u8,
  fuel: u8,
  rice: u8,
  kcal: Small,
  ship: Small,
  kind: Kind,
) {
  stock = stock_of(lines, water, fuel, rice)
  needs = Needs { kcal: kcal * each(3, 40), drinking_ml: 9 }
  asked = request.to_last_until(ship, needs, stock, kind.food()) else return
  for less in smaller_requests(asked) {
    (smaller, whole) = (deliveries(less, ship, stock), deliveries(asked, ship, stock))
    expect List.filled_by(whole.size, i => i).any(i => {
      with_less = smaller[i].stock
      follow(ship, needs, with_less).0 is not none
        or (less.grams == asked.grams
          and menu(ship, needs, with_less) != menu(ship, needs, whole[i].stock))
    })
  }
}

test "with one kind of food, any less than the request leaves people short" (
  lines: List<Line>,
  kcal: Small,
  drinking_ml: u8,
  ship: Small,
  kind: Kind,
) {
  stock = lines.map(line => {
    Line { ..line, what: if line.what is :food(_) { :food(kind) } else { line.what } }.goods()
  })

  needs = Needs { kcal: kcal * 40, drinking_ml }
  asked = request.to_last_until(ship, needs, stock, kind.food()) else return
  for less in smaller_requests(asked) {
    expect dates_that_keep(ship)
      .any(use_by => follow(ship, needs, stock + delivered(less, use_by)).0 is not none)
  }
}
