// Makes both estimates for each islet.
import time
import ./accounts { Account }
import ./bounds
import ./larder { Shortage }
import ./legacy { FoodStock, Legacy }
import ./request { Request }
import ./supplies { Amount, Goods, Item, Needs }
import ./survey { Atoll, Invalid, Islet }

pub data Outlook {
  name: Text,
  needs: Needs,
  simple_days: Size?,   // It's none if nobody lives there.
  shortage: Shortage?,  // It's none if there's none before the calendar ends.
  request: Request?,    // It's none if the islet lasts until the ship.

  // These run to the morning of the ship, with nothing requested.
  accounts: List<Account>,
  drinking_water: Amount,
  cooking_water: Amount,
}

fn calendar_end(atoll: Atoll) -> Size {
  // The search for a shortage never gives up before the ship.
  claim result > atoll.days_to_ship

  time.days_between(atoll.date, survey.last_date) + 1
}

// The estimate is the first short day with this islet's supplies, and is within their bounds.
spec fn Outlook.has_estimate_for(self, islet: Islet, end: Int) -> Bool {
  days = @shortage?.day else end
  larder.lasts(days, @needs, islet.supplies)
    and bounds.is_covered(days, @needs, islet.supplies)
    and (@shortage is none
      or larder.after(days + 1, @needs, islet.supplies).first_shortage == @shortage)
    and every budget: bounds.Budget {
      if @shortage is not none and budget.is_met(@needs, islet.supplies) { days >= budget.days }
    }
}

// There's a request exactly when the islet is short before the ship, and it's for that day.
spec fn Outlook.has_request_for(self, islet: Islet, ship: Int) -> Bool {
  (@request is none) == larder.lasts(ship, @needs, islet.supplies)
    and if @shortage is some(shortage) {
      if shortage.day < ship { @request?.day == shortage.day } else { @request is none }
    } else {
      @request is none
    }
}

spec fn Outlook.has_accounts_for(self, islet: Islet, atoll: Atoll) -> Bool {
  at_ship = larder.after(atoll.days_to_ship, @needs, islet.supplies)
  @drinking_water == at_ship.drinking_water
    and @cooking_water == at_ship.cooking_water
    and accounts.lists_each_once(@accounts.map(row => row.item), islet.supplies)
    and every row in @accounts {
      row.is_true_of(islet, atoll.plan, at_ship)
        and (row.item is not :water or row.used == @drinking_water + @cooking_water)
    }
}

spec fn received_in_time(atoll: Atoll, islet: Islet, item: Item) -> Int {
  atoll.plan.sum(move => if move.to == islet.name and move.is_in_time(atoll.days_to_ship) {
    move.goods.amount_of(item)
  } else {
    0
  })
}

// The older estimate is given all that was counted on the islet, and knows of no transfers.
fn simple_days(needs: Needs, stock: [Goods]) -> Size? {
  water = stock.sum(goods => goods.amount_of(:water))
  foods = stock.filter_map(goods => {
    :food(food) = goods.batch.item else return none
    FoodStock { grams: goods.amount, kcal_per_kg: food.kcal_per_kg }
  })

  Legacy.days_of_supply(needs, water, foods)
}

fn of_islet(atoll: Atoll, islet: Islet) -> Outlook {
  proved require islet.follows(atoll.plan)
  claim if succeeds { result.name == islet.name }
  claim if succeeds { Legacy.daily_needs(islet.people) returned result.needs }
  claim if succeeds { result.has_estimate_for(islet, calendar_end(atoll)) }
  claim if succeeds { result.has_request_for(islet, atoll.days_to_ship) }
  claim if succeeds and result.request is some(asked) {
    asked.food == atoll.request_food
      and asked.sack_kg == atoll.sack_kg
      and asked.has_no_part_sack()
      and asked.is_always_enough(atoll.days_to_ship, result.needs, islet.supplies)
  }

  claim if succeeds { result.has_accounts_for(islet, atoll) }

  // Whatever shows as received has arrived by the day of the ship, and was still good when it did.
  claim if succeeds {
    every row in result.accounts { row.received == received_in_time(atoll, islet, row.item) }
  }

  needs = Legacy.daily_needs(islet.people)
  asked = request.to_last_until(
    atoll.days_to_ship, needs, islet.supplies, atoll.request_food, atoll.sack_kg,
  ) catch _ {
    fail Invalid { message: "{islet.name} would have to request over a billion kg or litres" }
  }

  at_ship = larder.on_morning_of(atoll.days_to_ship, needs, islet.supplies)
  Outlook {
    name: islet.name,
    needs,
    simple_days: simple_days(needs, islet.counted),
    shortage: larder.shortage_before(calendar_end(atoll), needs, islet.supplies),
    request: asked,
    accounts: accounts.of_islet(islet, atoll.plan, at_ship),
    drinking_water: at_ship.drinking_water,
    cooking_water: at_ship.cooking_water,
  }
}

// The islet that runs short first comes first.
pub fn of_atoll(atoll: Atoll) -> List<Outlook> {
  var outlooks = atoll.islets.map(islet => of_islet(atoll, islet))
  outlooks.sort_by(outlook => outlook.shortage?.day else Int.max_value())
  outlooks
}
