// Says quickly whether an islet would last with a delivery, since finding one request can take
// 100,000 tries. Its days are a Larder's, but it keeps no accounts, and tries share the days before
// their delivery. That the two agree is only tested, so a Larder checks the request that's found.
import ./cooking
import ./lots { Lot }
import ./places { Place }
import ./supplies { Day, Goods, Needs }

// What's left of `stock` on the morning of `day`. Each list of lots is in expiry order.
pub type Rehearsal {
  needs: Needs,
  stock: [Goods],
  day: Day = 0,
  water: List<Lot> = [],
  fuel: List<Lot> = [],
  foods: List<Lot> = [],
}

pub fn Rehearsal.new(needs: Needs, stock: [Goods]) -> Rehearsal {
  var rehearsal = Rehearsal { needs, stock }
  for goods in stock { rehearsal.add_last(goods) }
  rehearsal
}

// Puts the goods after the lots that have the same date.
fn Rehearsal.add_last(edit self, goods: Goods) {
  edit shelf = match goods.batch.item {
    :water => @water
    :fuel => @fuel
    :food(_) => @foods
  }

  expiry = goods.batch.expiry()
  shelf.insert(shelf.partition_point(lot => lot.goods.batch.expiry() <= expiry), Lot(goods))
}

// Goes on to the morning of `end`, or returns false at the first day that's short.
pub fn Rehearsal.live_until(edit self, end: Day) -> Bool {
  var gone = 0  // This many of the first foods are eaten or expired.
  while @day < end {
    while @foods.get(gone) is some(lot) and (lot.left == 0 or lot.goods.batch.expiry() < @day) {
      gone += 1
    }

    drunk = lots.draw(edit @water, :water, @needs.drinking_ml, @day)
    water = lots.usable(@water, :water, @day)
    fuel = lots.usable(@fuel, :fuel, @day)
    meal = cooking.eat(edit @foods[gone..], @day, @needs.kcal * 1000, water, fuel)
    if drunk < @needs.drinking_ml or meal.missing > 0 { return false }

    _ = lots.draw(edit @water, :water, meal.water, @day)
    _ = lots.draw(edit @fuel, :fuel, meal.fuel, @day)
    @day += 1
  }

  true
}

// Returns the days that the islet would have with the delivery listed after its stock, as transfers
// are. It counts no further than the ship.
pub fn Rehearsal.days_with(self, delivery: [Goods], ship: Day) -> Day {
  var supplied = copy self
  for goods in delivery { supplied.add_last(goods) }
  if supplied.live_until(ship) { ship } else { supplied.day }
}

pub fn Rehearsal.lasts_with(self, delivery: [Goods], ship: Day) -> Bool {
  @days_with(delivery, ship) == ship
}

// Says whether the islet would last with a request's goods, whose one lot of food has this place.
pub fn Rehearsal.lasts_with_request(self, requested: [Goods], place: Place, ship: Day) -> Bool {
  var supplied = copy self
  for goods in requested {
    if goods.batch.item is :food(_) {
      supplied.foods.insert(place.foods_ahead(@stock), Lot(goods))
    } else {
      supplied.add_last(goods)
    }
  }

  supplied.live_until(ship)
}
