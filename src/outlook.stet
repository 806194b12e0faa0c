// Makes both estimates for each islet.
import time { Date }
import ./accounts { Account }
import ./larder { Shortage }
import ./legacy { FoodStock, Legacy }
import ./request { Request }
import ./supplies { Amount, Goods, Needs }
import ./survey { Atoll, Invalid, Islet }

pub data Outlook {
  name: Text,
  needs: Needs,
  simple_days: Size?,   // It's none if nobody lives there.
  shortage: Shortage?,  // It's none if there's none before the calendar ends.
  request: Request?,    // It's none if the islet lasts until the ship.

  // These run to the morning of the ship, with nothing requested.
  accounts: List<Account>,
  drinking_water: Amount,
  cooking_water: Amount,
}

const last_date = Date { year: 9999, month: 12, day: 31 }

// The older estimate is given all that was counted on the islet, and knows of no transfers.
fn simple_days(needs: Needs, stock: [Goods]) -> Size? {
  water = stock.sum(goods => goods.amount_of(:water))
  foods = stock.filter_map(goods => {
    :food(food) = goods.batch.item else return none
    FoodStock { grams: goods.amount, kcal_per_kg: food.kcal_per_kg }
  })

  Legacy.days_of_supply(needs, water, foods)
}

fn of_islet(atoll: Atoll, islet: Islet) -> Outlook {
  proved require islet.follows(atoll.plan)

  needs = Legacy.daily_needs(islet.people)
  calendar_end = time.days_between(atoll.date, last_date) + 1
  asked = request.to_last_until(
    atoll.days_to_ship, needs, islet.supplies, atoll.request_food,
  ) catch _ {
    fail Invalid { message: "{islet.name} would have to request over a billion kg or litres" }
  }

  at_ship = larder.on_morning_of(atoll.days_to_ship, needs, islet.supplies)
  Outlook {
    name: islet.name,
    needs,
    simple_days: simple_days(needs, islet.counted),
    shortage: larder.shortage_before(calendar_end, needs, islet.supplies),
    request: asked,
    accounts: accounts.of_islet(islet, atoll.plan, at_ship),
    drinking_water: at_ship.drinking_water,
    cooking_water: at_ship.cooking_water,
  }
}

// The islet that runs short first comes first.
pub fn of_atoll(atoll: Atoll) -> List<Outlook> {
  var outlooks = atoll.islets.map(islet => of_islet(atoll, islet))
  outlooks.sort_by(outlook => outlook.shortage?.day else Int.max_value())
  outlooks
}
