// Says quickly whether an islet would last with a delivery, since finding one request can take
// 100,000 tries. Its days are a Larder's, but it keeps no accounts, and tries share the days before
// their delivery. That the two agree is only tested, so a Larder checks the request that's found.
import ./cooking
import ./lots { Lot }
import ./supplies { Day, Goods, Needs }

// What's left on the morning of `day`. Each list is in expiry order.
pub type Rehearsal {
  needs: Needs,
  day: Day = 0,
  water: List<Lot> = [],
  fuel: List<Lot> = [],
  foods: List<Lot> = [],
}

pub fn Rehearsal.new(needs: Needs, stock: [Goods]) -> Rehearsal {
  var rehearsal = Rehearsal { needs }
  rehearsal.add(stock)
  rehearsal
}

fn are_foods_of_one_date(a: Goods, b: Goods) -> Bool {
  a.batch.item is :food(_) and b.batch.item is :food(_) and a.batch.expiry() == b.batch.expiry()
}

// `ahead_of` is the end of the islet's stock. New food is eaten before any of that with its date.
fn Rehearsal.add(edit self, stock: [Goods], ahead_of: [Goods] = []) {
  for goods in stock {
    edit shelf = match goods.batch.item {
      :water => @water
      :fuel => @fuel
      :food(_) => @foods
    }

    last = shelf.partition_point(lot => lot.goods.batch.expiry() <= goods.batch.expiry())
    shelf.insert(last - ahead_of.count(other => are_foods_of_one_date(goods, other)), Lot(goods))
  }
}

// Goes on to the morning of `end`, or returns false at the first day that's short.
pub fn Rehearsal.live_until(edit self, end: Day) -> Bool {
  var gone = 0  // This many of the first foods are eaten or expired.
  while @day < end {
    while @foods.get(gone) is some(lot) and (lot.left == 0 or lot.goods.batch.expiry() < @day) {
      gone += 1
    }

    drunk = lots.draw(edit @water, :water, @needs.drinking_ml, @day)
    water = lots.usable(@water, :water, @day)
    fuel = lots.usable(@fuel, :fuel, @day)
    meal = cooking.eat(edit @foods[gone..], @day, @needs.kcal * 1000, water, fuel)
    if drunk < @needs.drinking_ml or meal.missing > 0 { return false }

    _ = lots.draw(edit @water, :water, meal.water, @day)
    _ = lots.draw(edit @fuel, :fuel, meal.fuel, @day)
    @day += 1
  }

  true
}

// Returns the days that the islet would have with the delivery, counting no further than the ship.
pub fn Rehearsal.days_with(self, delivery: [Goods], ship: Day, ahead_of: [Goods] = []) -> Day {
  var supplied = copy self
  supplied.add(delivery, ahead_of)
  if supplied.live_until(ship) { ship } else { supplied.day }
}

pub fn Rehearsal.lasts_with(self, delivery: [Goods], ship: Day, ahead_of: [Goods] = []) -> Bool {
  @days_with(delivery, ship, ahead_of) == ship
}
