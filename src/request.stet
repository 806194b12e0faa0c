// Works out what an islet should ask for, to last until the ship.
import ./larder
import ./rehearsal { Rehearsal }
import ./supplies { Amount, Batch, Day, Food, Goods, Item, Needs, SackKg, max_amount, whole_unit }

// Goods to arrive together by the morning of `day`, which keep at least until the ship.
pub data Request {
  day: Day,
  water: Amount,
  fuel: Amount,
  food: Food,
  grams: Amount,
  sack_kg: SackKg? = none,  // It's none if the food is sold loose.
}

// The morning on which a request really comes, and the date that's on it.
data Delivery { day: Day, use_by: Day? = none }

// It would take more than `max_amount` of something.
pub data TooLarge {}

fn Request.delivered(self, delivery: Delivery) -> List<Goods> {
  claim every goods in result {
    goods.arrives == delivery.day and goods.batch.use_by == delivery.use_by
  }

  Delivery { day, use_by } = delivery
  [(Item.water, @water), (Item.fuel, @fuel), (Item.food(@food), @grams)].map(
    ((item, amount)) => Goods { batch: Batch { item, use_by }, amount, arrives: day }
  )
}

pub fn Request.goods(self) -> List<Goods> { @delivered(Delivery { day: @day }) }

pub spec fn Request.has_no_part_sack(self) -> Bool {
  if @sack_kg is some(size) { @grams % (size * 1000) == 0 } else { true }
}

pub fn Request.sacks(self) -> Int? {
  claim (result is none) == (@sack_kg is none)

  // The weight is the count of sacks times their size.
  claim if @has_no_part_sack() and @sack_kg is some(size) and result is some(count) {
    @grams == count * size * 1000
  }

  @sack_kg.map(size => @grams / (size * whole_unit))
}

pub fn lasts_until(ship: Size, needs: Needs, stock: [Goods]) -> Bool {
  larder.shortage_before(ship, needs, stock) is none
}

fn Request.is_enough(self, ship: Size, needs: Needs, stock: [Goods], delivery: Delivery) -> Bool {
  lasts_until(ship, needs, stock + @delivered(delivery))
}

// Rounds the food up to whole sacks, if it's sold in them.
fn Request.rounded_up(self) -> Request {
  sack_kg = @sack_kg else return self
  grams = @grams.round_up(sack_kg * whole_unit)
  if grams > max_amount { fail TooLarge {} }
  Request { ..self, grams }
}

// Offers the islet all it could want beyond the request, and adds what it uses of that. Its other
// goods are used first, since the offered ones don't expire and are listed last.
fn Request.topped_up(
  self,
  ship: Size,
  needs: Needs,
  stock: [Goods],
  delivery: Delivery,
) -> Request {
  plenty = Request {
    ..self,
    day: delivery.day,
    water: max_amount,
    fuel: max_amount,
    grams: max_amount,
  }

  at_ship = larder.on_morning_of(ship, needs, stock + @delivered(delivery) + plenty.goods())
  [water, fuel, grams] = at_ship.stock.last_items(3).map(lot => lot.used.round_up(1000))
    else panic("the three offered lots are the last")
  if water + fuel + grams == 0 { panic("an islet that's short uses some of an offer") }

  more = Request { ..self, water: @water + water, fuel: @fuel + fuel, grams: @grams + grams }
  if [more.water, more.fuel, more.grams].any(amount => amount > max_amount) { fail TooLarge {} }
  more.rounded_up()
}

// The date on the requested food decides when it's cooked, and so what water and fuel it takes.
// This returns a date for each place that it could have in the expiry order.
pub fn dates_to_try(ship: Size, stock: [Goods]) -> List<Day?> {
  claim result.has(none) and result.has(ship - 1)

  var dates: List<Day?> = [none, ship - 1]
  for goods in stock {
    if goods.batch.item is :food(_) and goods.batch.use_by is some(last) and last >= ship {
      dates.push_unique(last)
    }
  }

  // They're sorted so that the request doesn't depend on the order of the file's lines.
  dates.sorted_by(date => date else Int.min_value())
}

// The islet lasts whichever morning the request comes on, and wherever its food falls in the expiry
// order.
pub spec fn Request.is_always_enough(self, ship: Size, needs: Needs, stock: [Goods]) -> Bool {
  every day in 0..=@day {
    every use_by in dates_to_try(ship, stock) {
      @is_enough(ship, needs, stock, Delivery { day, use_by })
    }
  }
}

// Makes the estimate again with each delivery, so that no request rests on a rehearsal alone.
fn Request.check(self, ship: Size, needs: Needs, stock: [Goods]) {
  claim @is_always_enough(ship, needs, stock)

  dates = dates_to_try(ship, stock)
  for day in 0..@day + 1 {
    if not dates.all(use_by => @is_enough(ship, needs, stock, Delivery { day, use_by })) {
      panic("an islet that lasts in rehearsal really does")
    }
  }
}

// Returns the earliest delivery, from the morning `first` on, with which the islet wouldn't last.
fn Request.first_to_fall_short(
  self,
  first: Day,
  ship: Size,
  needs: Needs,
  stock: [Goods],
) -> Delivery? {
  dates = dates_to_try(ship, stock)
  var morning = Rehearsal(needs, stock)
  for day in first..=@day {
    if not morning.live_until(day) { panic("no day is short before the request's") }
    short = dates.find_where(
      use_by => not morning.lasts_with(@delivered(Delivery { day, use_by }), ship)
    ) else continue
    return Delivery { day, use_by: dates[short] }
  }

  none
}

// Tops up the request until no delivery falls short. Each round starts again from `first`, since
// more fuel can cost water on a morning that had enough, and more water can cost fuel.
fn Request.made_enough_from(self, first: Day, ship: Size, needs: Needs, stock: [Goods]) -> Request {
  claim if succeeds { result.day == @day and result.food == @food }
  claim if succeeds { result.sack_kg == @sack_kg and result.grams >= @grams }
  claim if succeeds and @has_no_part_sack() { result.has_no_part_sack() }

  var request = copy self
  while request.first_to_fall_short(first, ship, needs, stock) is some(delivery) {
    request = request.topped_up(ship, needs, stock, delivery)
  }

  request
}

// Makes the request enough on its own day, and then on every earlier morning too.
fn Request.made_enough(self, ship: Size, needs: Needs, stock: [Goods]) -> Request {
  @made_enough_from(@day, ship, needs, stock).made_enough_from(0, ship, needs, stock)
}

// The rest of a sack may be cooked ahead of food that takes less water or fuel, so a request that
// was enough has to be made enough again.
fn Request.in_sacks(self, sack_kg: SackKg, ship: Size, needs: Needs, stock: [Goods]) -> Request {
  rounded = Request { ..self, sack_kg }.rounded_up()
  if rounded.grams == @grams { rounded } else { rounded.made_enough(ship, needs, stock) }
}

// Returns the whole litres, and kilograms or sacks of `food`, that the islet needs from its first
// shortage.
pub fn to_last_until(
  ship: Size,
  needs: Needs,
  stock: [Goods],
  food: Food,
  sack_kg: SackKg? = none,
) -> Request? {
  // An islet is told to ask for something exactly when it wouldn't last, and that's then enough.
  claim if succeeds { (result is none) == lasts_until(ship, needs, stock) }
  claim if succeeds and result is some(asked) { asked.is_always_enough(ship, needs, stock) }

  // It's for the given food, and is needed from the first day that would be short.
  claim if succeeds and result is some(asked) { asked.food == food }
  claim if succeeds { larder.lasts(result?.day else ship, needs, stock) }
  claim if succeeds and result is some(asked) {
    0 <= asked.day < ship and not larder.lasts(asked.day + 1, needs, stock)
  }

  // Food that has a sack size always comes to whole sacks.
  claim if succeeds and result is some(asked) {
    asked.sack_kg == sack_kg and asked.has_no_part_sack()
  }

  shortage = try larder.shortage_before(ship, needs, stock)
  nothing = Request { day: shortage.day, water: 0, fuel: 0, food, grams: 0 }
  loose = nothing.made_enough(ship, needs, stock)
  request = if sack_kg is some(size) { loose.in_sacks(size, ship, needs, stock) } else { loose }
  request.check(ship, needs, stock)
  request
}

pub proof fn sacks_never_mean_less_food(
  ship: Size,
  needs: Needs,
  stock: [Goods],
  food: Food,
  sack_kg: SackKg,
) {
  claim if to_last_until(ship, needs, stock, food, sack_kg) succeeds
      and to_last_until(ship, needs, stock, food) succeeds {
    (to_last_until(ship, needs, stock, food, sack_kg)?.grams else 0)
      >= (to_last_until(ship, needs, stock, food)?.grams else 0)
  }
}
