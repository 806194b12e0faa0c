// Chooses what to send one short islet, out of all that's spare.
import ./halving
import ./rehearsal { Rehearsal }
import ./supplies { Amount, Day, Item, whole_unit }
import ./transfers { Transfer, all_arrive_on }

// More fuel or food can cost drinking water, so each is tried with and without the other. Ready
// food takes neither water nor fuel, so it's also tried without the food that does.
table Offer                 | has_fuel: Bool | has_ready_food: Bool | has_food_to_cook: Bool {
  water                     | false          | false                | false
  water_and_fuel            | true           | false                | false
  water_and_food            | false          | true                 | true
  everything                | true           | true                 | true
  water_and_ready_food      | false          | true                 | false
  water_fuel_and_ready_food | true           | true                 | false
}

fn Offer.lines(self, spare: [Transfer]) -> List<Transfer> {
  spare.filter(line => match line.goods.batch.item {
    :water => true
    :fuel => @has_fuel
    :food(food) if food.cooking_water == 0 and food.cooking_fuel == 0 => @has_ready_food
    :food(_) => @has_food_to_cook
  })
}

table rank(item: Item) -> Int {
  :water   => 0
  :fuel    => 1
  :food(_) => 2
}

// Cuts each line, from the last to the first, as far as the islet keeps its days. It goes round
// again because less water can turn people to a food that takes less fuel.
fn cut_down(take lines: List<Transfer>, morning: Rehearsal, days: Day) -> List<Transfer> {
  claim every day: Day {
    if all_arrive_on(day, old lines) { all_arrive_on(day, result) }
  }

  loop {
    before = copy lines
    for at in reverse 0..lines.size {
      var delivery = lines.map(line => line.goods)
      needed = halving.just_enough(lines[at].goods.amount, amount => {
        delivery[at].amount = amount
        morning.lasts_with(delivery, days)
      })

      if needed == 0 { lines.remove(at) } else { lines[at].goods.amount = needed }
    }

    if lines == before { return lines }
  }
}

// Returns what to send an islet on the boat's morning, which is nothing if no offer would give it
// `least_days`. The spare lines come in the file's order of islets, and of their stock.
pub fn choose(spare: [Transfer], morning: Rehearsal, least_days: Day, ship: Day) -> List<Transfer> {
  claim every day: Day {
    if all_arrive_on(day, spare) { all_arrive_on(day, result) }
  }

  var best = List<Transfer>(), most_days = least_days - 1
  for offer in Offer.all {
    lines = offer.lines(spare)
    days = morning.days_with(lines.map(line => line.goods), ship)
    if days > most_days {
      best = lines
      most_days = days
    }
  }

  best.sort_by(line => (rank(line.goods.batch.item), line.goods.batch.expiry()))
  cut_down(best, morning, most_days)
}
