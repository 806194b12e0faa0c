// Lists where a requested food could fall in an islet's expiry order. That decides when it's
// cooked, and so what water and fuel it takes, but a count can't tell which place it will have.
import ./supplies { Day, Goods, expiry }

// The food has this date, and is listed after the first `at` of the islet's goods. Where it's
// listed only matters among lots of the same date.
pub data Place { use_by: Day?, at: Size }

// Returns how many of the islet's lots of food are eaten before food in this place.
pub fn Place.foods_ahead(self, stock: [Goods]) -> Size {
  date = expiry(@use_by)
  stock[..@at].count(goods => goods.batch.item is :food(_) and goods.batch.expiry() <= date)
    + stock[@at..].count(goods => goods.batch.item is :food(_) and goods.batch.expiry() < date)
}

// Returns the place ahead of each lot of food that keeps until the ship, and the one after them
// all.
pub fn all(ship: Size, stock: [Goods]) -> List<Place> {
  claim result.has(Place { use_by: none, at: stock.size })
  claim every at, goods in stock {
    if goods.batch.item is :food(_) and not goods.expires_before(ship - 1) {
      result.has(Place { use_by: goods.batch.use_by, at })
    }
  }

  var places = List<Place>()
  for at, goods in stock {
    if goods.batch.item is :food(_) and goods.batch.expiry() >= ship - 1 {
      places.push(Place { use_by: goods.batch.use_by, at })
    }
  }

  places.push(Place { use_by: none, at: stock.size })
  in_order_to_try(places)
}

// Returns one place for each date in `all`, and for the eve of the ship. Each is after the islet's
// lots of that date.
pub fn last_of_each_date(ship: Size, stock: [Goods]) -> List<Place> {
  var dates: List<Day?> = [ship - 1]
  for place in all(ship, stock) { dates.push_unique(place.use_by) }
  in_order_to_try(dates.map(use_by => Place { use_by, at: stock.size }))
}

// This isn't the expiry order, since "no date" comes first. Undated food is eaten after all the
// islet's own, so a request first covers what the islet lacks, and only then what it costs to eat
// the food sooner. A request grows for the first place that falls short, so the order affects its
// size.
fn in_order_to_try(places: [Place]) -> List<Place> {
  places.sorted_by(place => place.use_by else Int.min_value())
}
