// A slow model of a request, which lives through every way that it could be delivered. It shares no
// code with the program.
import ./day_model { follow, plenty_of }
import ./fixtures
import ./request { Request }
import ./supplies { Food, Goods, Item, Needs, SackKg }

// Returns the request as it might really come, with a date on everything.
pub fn delivered(asked: Request, use_by: Int?) -> List<Goods> {
  [(Item.water, asked.water), (Item.fuel, asked.fuel), (Item.food(asked.food), asked.grams)].map(
    ((item, amount)) => fixtures.goods(item, amount, use_by, asked.day)
  )
}

// These run from the eve of the ship to beyond any drawn date.
pub fn dates_that_keep(ship: Int) -> List<Int?> {
  var dates: List<Int?> = [none]
  for day in ship - 1..=12 { dates.push(day) }

  dates
}

// The islet's stock with a request that came on this day, and whether that's listed last.
pub data Supplied { day: Int, is_last: Bool, stock: List<Goods> }

// Returns each way that the request could come: by morning, then by use-by date, and then by its
// place among the foods of that date.
pub fn deliveries(asked: Request, ship: Int, stock: [Goods]) -> List<Supplied> {
  var all = List<Supplied>()
  for day in 0..=asked.day {
    for use_by in dates_that_keep(ship) {
      goods = delivered(Request { ..asked, day }, use_by)
      for at, own in stock {
        if own.batch.item is :food(_) and own.batch.use_by == use_by {
          all.push(Supplied { day, is_last: false, stock: stock[..at] + goods + stock[at..] })
        }
      }

      all.push(Supplied { day, is_last: true, stock: stock + goods })
    }
  }

  all
}

fn fill_last_sack(edit asked: Request) {
  while asked.grams / 1000 % (asked.sack_kg else 1) != 0 { asked.grams += 1000 }
}

// Where the requested food may be listed, among the islet's lots of its date.
type Listed = last | anywhere

// Grows the request for its own morning, and then for all of them. While a delivery falls short, it
// takes the earliest, and adds what people would use of an unlimited offer that came with it.
fn grown(take asked: Request, ship: Int, needs: Needs, stock: [Goods], listed: Listed) -> Request {
  for first in [asked.day, 0] {
    loop {
      ways = deliveries(asked, ship, stock)
        .filter(way => way.day >= first and (listed is :anywhere or way.is_last))
      short = ways.first_where(way => follow(ship, needs, way.stock).0 is not none) else break
      offer = plenty_of([:water, :fuel, :food(asked.food)], short.day)
      (_, unused) = follow(ship, needs, short.stock + offer)
      more =
        [0, 1, 2].map(i => (offer[i].amount - unused.last_items(3)[i].amount + 999) / 1000 * 1000)
      asked.water += more[0]
      asked.fuel += more[1]
      asked.grams += more[2]
      fill_last_sack(edit asked)
    }
  }

  asked
}

// Returns the request of an islet that's short from `day`. It's made enough for each date, and so
// again in any sacks. Then it grows if a place among the lots of one date falls short.
pub fn request_from(
  day: Int,
  ship: Int,
  needs: Needs,
  stock: [Goods],
  food: Food,
  sack_kg: SackKg? = none,
) -> Request {
  nothing = Request { day, water: 0, fuel: 0, food, grams: 0 }
  var asked = grown(nothing, ship, needs, stock, :last)
  loose = grown(asked, ship, needs, stock, :anywhere)
  if sack_kg is none { return loose }

  asked.sack_kg = sack_kg
  fill_last_sack(edit asked)
  asked = grown(asked, ship, needs, stock, :last)

  // Sacks never lower anything.
  while asked.water < loose.water { asked.water += 1000 }
  while asked.fuel < loose.fuel { asked.fuel += 1000 }
  while asked.grams < loose.grams { asked.grams += 1000 }
  fill_last_sack(edit asked)
  grown(asked, ship, needs, stock, :anywhere)
}
