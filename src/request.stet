// Works out what an islet should ask for, to last until the ship.
import ./larder
import ./supplies { Amount, Batch, Day, Food, Goods, Item, Needs, max_amount }

// Goods to be at hand from the morning of `day`, which keep at least until the ship.
pub data Request { day: Day, water: Amount, fuel: Amount, food: Food, grams: Amount }

// It would take more than `max_amount` of something.
pub data TooLarge {}

pub fn Request.goods(self, use_by: Day? = none) -> List<Goods> {
  [(Item.water, @water), (Item.fuel, @fuel), (Item.food(@food), @grams)].map(
    ((item, amount)) => Goods { batch: Batch { item, use_by }, amount, arrives: @day }
  )
}

pub fn lasts_until(ship: Size, needs: Needs, stock: [Goods]) -> Bool {
  larder.shortage_before(ship, needs, stock) is none
}

pub fn Request.is_enough(self, ship: Size, needs: Needs, stock: [Goods], use_by: Day?) -> Bool {
  lasts_until(ship, needs, stock + @goods(use_by))
}

// Offers the islet all it could want beyond the request, and adds what it uses of that. Its other
// goods are used first, since the offered ones don't expire and are listed last.
fn Request.topped_up(self, ship: Size, needs: Needs, stock: [Goods], use_by: Day?) -> Request {
  plenty = Request { ..self, water: max_amount, fuel: max_amount, grams: max_amount }
  at_ship = larder.on_morning_of(ship, needs, stock + @goods(use_by) + plenty.goods())
  [water, fuel, grams] = at_ship.stock.last_items(3).map(lot => lot.used.round_up(1000))
    else panic("the three offered lots are the last")
  if water + fuel + grams == 0 { panic("an islet that's short uses some of an offer") }

  more = Request { ..self, water: @water + water, fuel: @fuel + fuel, grams: @grams + grams }
  if [more.water, more.fuel, more.grams].any(amount => amount > max_amount) { fail TooLarge {} }
  more
}

// The date on the requested food decides when it's cooked, and so what water and fuel it takes.
// This returns a date for each place that it could have in the expiry order.
pub fn dates_to_try(ship: Size, stock: [Goods]) -> List<Day?> {
  var dates: List<Day?> = [none, ship - 1]
  for goods in stock {
    if goods.batch.item is :food(_) and goods.batch.use_by is some(last) and last >= ship {
      dates.push_unique(last)
    }
  }

  // They're sorted so that the request doesn't depend on the order of the file's lines.
  dates.sorted_by(date => date else Int.min_value())
}

// The islet lasts whichever morning the request comes on, and wherever its food falls in the expiry
// order.
pub spec fn Request.is_always_enough(self, ship: Size, needs: Needs, stock: [Goods]) -> Bool {
  every day in 0..=@day {
    every date in dates_to_try(ship, stock) {
      Request { ..self, day }.is_enough(ship, needs, stock, date)
    }
  }
}

// Returns the whole litres, and kilograms of `food`, that the islet needs from its first shortage.
pub fn to_last_until(ship: Size, needs: Needs, stock: [Goods], food: Food) -> Request? {
  // An islet is told to ask for something exactly when it wouldn't last, and that's then enough.
  claim if succeeds { (result is none) == lasts_until(ship, needs, stock) }
  claim if succeeds and result is some(asked) { lasts_until(ship, needs, stock + asked.goods()) }
  claim if succeeds and result is some(asked) { asked.is_always_enough(ship, needs, stock) }

  // It's for the given food, and is needed from the first day that would be short.
  claim if succeeds and result is some(asked) { asked.food == food }
  claim if succeeds { larder.lasts(result?.day else ship, needs, stock) }
  claim if succeeds and result is some(asked) {
    asked.day < ship and not larder.lasts(asked.day + 1, needs, stock)
  }

  shortage = try larder.shortage_before(ship, needs, stock)
  dates = dates_to_try(ship, stock)
  var request = Request { day: shortage.day, water: 0, fuel: 0, food, grams: 0 }
  loop {
    short =
      dates.find_where(date => not request.is_enough(ship, needs, stock, date)) else return request
    request = request.topped_up(ship, needs, stock, dates[short])
  }
}
