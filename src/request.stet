// Works out what an islet should ask for, to last until the ship.
import ./larder
import ./supplies { Amount, Batch, Day, Food, Goods, Item, Needs, max_amount }

// Goods to be at hand from the morning of `day`, which keep at least until the ship.
pub data Request { day: Day, water: Amount, fuel: Amount, food: Food, grams: Amount }

// It would take more than `max_amount` of something.
pub data TooLarge {}

pub fn Request.goods(self) -> List<Goods> {
  [(Item.water, @water), (Item.fuel, @fuel), (Item.food(@food), @grams)].map(
    ((item, amount)) => Goods { batch: Batch { item, use_by: none }, amount, arrives: @day }
  )
}

pub fn lasts_until(ship: Size, needs: Needs, stock: [Goods]) -> Bool {
  larder.shortage_before(ship, needs, stock) is none
}

// Offers the islet all it could want from this day on, and sees how much of that it uses. Its own
// goods are used first, since the offered ones don't expire and are listed last.
fn used_of_plenty(ship: Size, needs: Needs, stock: [Goods], day: Day, food: Food) -> Request {
  plenty = Request { day, water: max_amount, fuel: max_amount, food, grams: max_amount }
  at_ship = larder.on_morning_of(ship, needs, stock + plenty.goods())
  [water, fuel, grams] = at_ship.stock.last_items(3).map(lot => lot.used.round_up(1000))
    else panic("the three offered lots are the last")
  Request { day, water, fuel, food, grams }
}

// Returns the whole litres, and kilograms of `food`, that the islet needs from its first shortage.
pub fn to_last_until(ship: Size, needs: Needs, stock: [Goods], food: Food) -> Request? {
  // An islet is told to ask for something exactly when it wouldn't last, and that's then enough.
  claim if succeeds { (result is none) == lasts_until(ship, needs, stock) }
  claim if succeeds and result is some(asked) { lasts_until(ship, needs, stock + asked.goods()) }

  // It's needed from the first day that would be short.
  claim if succeeds { larder.lasts(result?.day else ship, needs, stock) }
  claim if succeeds and result is some(asked) {
    asked.day < ship and not larder.lasts(asked.day + 1, needs, stock)
  }

  shortage = try larder.shortage_before(ship, needs, stock)
  request = used_of_plenty(ship, needs, stock, shortage.day, food)
  if not lasts_until(ship, needs, stock + request.goods()) {
    // Anything that's left of an offer is too little to cook a gram with, so it rounds away.
    if [request.water, request.fuel, request.grams].has(max_amount) { fail TooLarge {} }
    panic("what was used of an ample offer is enough")
  }

  request
}
