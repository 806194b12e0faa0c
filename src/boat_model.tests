// Compares the suggestions for a boat with a slow model, which follows the rules in README.md and
// NOTES.md, and tries every amount. It shares only the estimate and the planning of transfers with
// the program.
import ./boat
import ./counts { Count, Few }
import ./day_model
import ./larder
import ./legacy { Legacy }
import ./supplies { Goods, Item, Needs }
import ./survey { Atoll }
import ./transfers { Transfer }

type Model { atoll: Atoll, needs: List<Needs>, day: Int, lines: List<Transfer> = [] }

// Several amounts fit, or a sender has to hold food back, so the rules may allow more than one
// answer. boat.tests has those that hold even then.
type LeftOpen {}

fn Model.stock(self, at: Int, more: [Transfer]) -> List<Goods> {
  islet = @atoll.islets[at]
  transfers.supplies_of(islet.name, islet.counted, @atoll.plan + @lines + more)
}

fn Model.days(self, at: Int, more: [Transfer]) -> Int {
  ship = @atoll.days_to_ship
  larder.shortage_before(ship, @needs[at], @stock(at, more))?.day else ship
}

fn Model.spare(self, at: Int, to: Str) -> List<Transfer> {
  if @days(at, []) < @atoll.days_to_ship { return [] }
  islet = @atoll.islets[at]
  (_, unused) = day_model.follow(@atoll.days_to_ship, @needs[at], @stock(at, []))
  own = unused[..islet.counted.size]
  var lines = List<Transfer>()
  for lot in own {
    amount = own.filter(other => other.batch == lot.batch).sum(other => other.amount) / 1000 * 1000
    if amount > 0 and (lot.batch.use_by else @day) >= @day {
      goods = Goods { batch: lot.batch, amount, arrives: @day }
      lines.push_unique(Transfer { from: islet.name, to, goods })
    }
  }

  lines
}

type Kind = water | fuel | ready_food | food_to_cook

const six_offers: List<List<Kind>> = [
  [:water],
  [:water, :fuel],
  [:water, :ready_food, :food_to_cook],
  [:water, :fuel, :ready_food, :food_to_cook],
  [:water, :ready_food],
  [:water, :fuel, :ready_food],
]

fn kind(line: Transfer) -> Kind {
  match line.goods.batch.item {
    :water => :water
    :fuel => :fuel
    :food(food) if food.cooking_water + food.cooking_fuel > 0 => :food_to_cook
    :food(_) => :ready_food
  }
}

// Lines go water, fuel, and then food of either kind.
fn rank(line: Transfer) -> Int { [Item.water, Item.fuel].find(line.goods.batch.item) else 2 }

fn Model.least_amount(self, at: Int, take lines: List<Transfer>, line: Int, days: Int) -> Size {
  keeps = List.filled_by(lines[line].goods.amount / 1000 + 1, whole => {
    lines[line].goods.amount = whole * 1000
    @days(at, lines) >= days
  })

  least = keeps.find(true) else panic("the whole line keeps the days")
  if least > 0 and keeps[least..].has(false) { fail LeftOpen {} }
  least * 1000
}

fn Model.cut(self, at: Int, offer: [Transfer], days: Int) -> List<Transfer> {
  var lines = copy offer
  for line in reverse 0..lines.size {
    lines[line].goods.amount = @least_amount(at, lines, line, days)
  }

  lines.retain(line => line.goods.amount > 0)
  if lines == offer { lines } else { @cut(at, lines, days) }
}

fn Model.serve(edit self, at: Int, round: Int) {
  spare = [0, 1, 2]
    .flat_map(sender => @spare(sender, @atoll.islets[at].name))
    .sorted_by(line => (rank(line), line.goods.batch.use_by else 1000))
  offers = six_offers.map(kinds => spare.filter(line => kinds.has(kind(line))))
  best = offers.sorted_by(offer => -@days(at, offer))[0]
  days = @days(at, best)
  if days <= @days(at, []) or (round == 1 and days < @atoll.days_to_ship) { return }

  load = @cut(at, best, days)
  if [0, 1, 2].any(sender => @days(sender, load) < @days(sender, [])) { fail LeftOpen {} }
  @lines += load
}

fn Model.serve_all(edit self, order: [Int]) {
  before = @lines.size
  for round in 1..=2 {
    for at in order { @serve(at, round) }
  }

  if @lines.size > before { @serve_all(order) }
}

test "the suggestions, and who's still short, match the model" (drawn: Count, day: Few) {
  atoll = survey.read(Count { ..drawn, ship: each(3, 5, 8) }.in_time().json())
  needs = atoll.islets.map(islet => Legacy.daily_needs(islet.people))
  var expected = Model { atoll, needs, day: day / 3 }
  order = [0, 1, 2].sorted_by(at => (expected.days(at, []), at))
  expected.serve_all(order) catch LeftOpen(_) { return }

  suggested = boat.suggest(atoll, expected.day)
  expect suggested.lines == expected.lines
  expect suggested.still_short.map(islet => (islet.name, islet.first_shortage))
    == order
      .map(at => (atoll.islets[at].name, expected.days(at, [])))
      .filter(((_, days)) => days < atoll.days_to_ship)
}
