// Compares what's printed for a drawn file with answers that the slow model works out from it.
import ./cause { Lack }
import ./counts { Count, Line, IsletName, Stocked, date_on }
import ./day_model
import ./fixtures
import ./request_model
import ./supplies { Food, Needs }

fn item_of(stocked: Stocked) -> Item {
  if stocked is :water { return :water }
  if stocked is :fuel { return :fuel }
  :food(Food {
    name: stocked.name,
    kcal_per_kg: stocked.kcal_per_kg,
    cooking_water: stocked.ml_of_water,
    cooking_fuel: stocked.ml_of_fuel,
  })
}

fn goods_of(line: Line, amount: Amount, arrives: Day = 0) -> Goods {
  fixtures.goods(item_of(line.item), amount, line.use_by(), arrives)
}

fn needs_of(count: Count, islet: IsletName) -> Needs {
  village = count.villages[Int(islet)]
  Needs {
    kcal: 2300 * village.adults + 1800 * village.children + 1200 * village.under_fives,
    drinking_ml: 3000 * village.adults + 2000 * village.children + 1300 * village.under_fives,
  }
}

fn supplies_of(count: Count, islet: IsletName) -> List<Goods> {
  var stock = count.stock_on(islet).map(line => goods_of(line, line.amount()))
  for sent in count.shipments().filter(shipment => shipment.line.islet == islet) {
    var owed = goods_of(sent.line, sent.amount)
    for edit goods in stock {
      taken = if goods.batch == owed.batch { min(goods.amount, owed.amount) } else { 0 }
      goods.amount -= taken
      owed.amount -= taken
    }
  }

  received = count.shipments().filter(shipment => shipment.to == islet)
  stock + received.map(shipment => goods_of(shipment.line, shipment.amount, shipment.arrives))
}

fn old_days(lines: [Line], needs: Needs) -> Int {
  water = lines.filter(line => line.item is :water).sum(line => line.amount())
  energy = lines.sum(line => line.amount() * line.item.kcal_per_kg)
  min(water / needs.drinking_ml, energy / (needs.kcal * 1000))
}

// What the report should say of an islet. Its rows have single spaces.
data Expected { days: Int, estimate: Text, request: Text? = none }

fn expected_of(count: Count, islet: IsletName) -> Expected {
  needs = needs_of(count, islet)
  if needs.kcal == 0 {
    return Expected { days: Int.max_value(), estimate: "{islet.name} - - nobody lives here yes" }
  }

  var stock = supplies_of(count, islet), days = 0
  loop {
    if day_model.live(edit stock, needs, days) is some(lack) {
      return expected_of_shortage(count, islet, days, lack)
    }

    days += 1
  }
}

fn expected_of_shortage(count: Count, islet: IsletName, days: Int, lack: Lack) -> Expected {
  simple = old_days(count.stock_on(islet), needs_of(count, islet)).with_commas()
  row = "{islet.name} {simple} {days} {date_on(days)}, {lack.name.replace("_", " ")}"
  early = count.ship - days
  if early <= 0 { return Expected { days, estimate: "{row} yes" } }
  Expected {
    days,
    estimate: "{row} NO, {early} {if early == 1 { "day" } else { "days" }} early",
    request: "{islet.name} {date_on(days)} {expected_request(count, islet, days)}",
  }
}

fn expected_request(count: Count, islet: IsletName, day: Int) -> Text {
  :food(food) = item_of(count.request_food()) else panic("it's rice or fish")
  (needs, stock) = (needs_of(count, islet), supplies_of(count, islet))
  sack_kg = count.sack_kg(count.request_food())
  asked = request_model.request_from(day, count.ship, needs, stock, food, sack_kg)

  var parts = List<Text>()
  amounts = [asked.water, asked.fuel, asked.grams]
  for i, label in ["L of water", "L of fuel", "kg of {food.name}"] {
    if amounts[i] > 0 { parts.push("{amounts[i] / 1000} {label}") }
  }

  match sack_kg.map(kg => asked.grams / 1000 / kg) {
    none | some(0) => parts.join(", ")
    some(1) => "{parts.join(", ")} (1 sack)"
    some(sacks) => "{parts.join(", ")} ({sacks} sacks)"
  }
}

fn decimal(thousandths: Int) -> Text {
  "{thousandths / 1000}.{(thousandths % 1000).zero_pad(3)}".without_trailing_zeros()
}

fn expected_account(count: Count, islet: IsletName, item: Stocked, unused: [Goods]) -> Text? {
  lines = count.stock_on(islet).filter(line => line.item == item)
  shipments = count.shipments().filter(shipment => shipment.line.item == item)
  rest = unused.filter(goods => goods.batch.item == item_of(item))
  if rest.is_empty() { return none }

  opening = lines.sum(line => line.amount())
  sent = shipments.filter(shipment => shipment.line.islet == islet).sum(shipment => shipment.amount)
  received = shipments.filter(shipment => shipment.to == islet).sum(shipment => shipment.amount)
  expired = rest.filter(goods => goods.batch.use_by is some(last) and last < count.ship)
  spoiled = expired.sum(goods => goods.amount)
  left = rest.sum(goods => goods.amount) - spoiled
  amounts = [opening, sent, received, opening - sent + received - spoiled - left, spoiled, left]
  columns = amounts.map(amount => decimal(amount).with_commas())
  "{item.name} ({if item.is_food() { "kg" } else { "L" }}) {columns.join(" ")}"
}

// Returns the lines of each section of the report, with single spaces.
fn printed(count: Count) -> List<List<Text>> {
  atoll = survey.read(count.json())
  text = write(atoll, outlook.of_atoll(atoll))
  text.split_text("\n\n").map(section => section.lines().map(line => line.words().list().join(" ")))
}

const terms: List<Text> = [
  "Each request must arrive all together, by the morning of its date, and keep until the ship.",
  "Extra goods or mixed use-by dates can leave an islet short. Enter them as transfers to check.",
]

test "both estimates, the date, the cause, the verdict and the request are right" (drawn: Count) {
  count = drawn.in_time()
  sections = printed(count)
  rows = IsletName.all.map(islet => expected_of(count, islet)).sorted_by(row => row.days)
  expect sections[1][1..] == rows.map(row => row.estimate)
  if rows[0].days >= count.ship {
    expect sections[2] == ["Nothing needs to be requested."]
  } else {
    expect sections[2][1..] == rows.filter_map(row => row.request) + terms
  }
}

test "each islet's account is right" (drawn: Count) {
  count = drawn.in_time()
  sections = printed(count)
  for islet in IsletName.all {
    section = sections.first_where(lines => lines[0].starts_with("{islet.name} needs"))
      else panic("every islet has an account")
    (_, unused) = day_model.follow(count.ship, needs_of(count, islet), supplies_of(count, islet))
    rows = Stocked.all.filter_map(item => expected_account(count, islet, item, unused))
    expect section[2..section.size - 1].sorted() == rows.sorted()
  }
}
