// Tries the spec's rules on whole atolls, from the file's text to the figures in the report.

type Place = north | south | east
type Few = Int where 0 <= it <= 9
type Stocked = water | fuel | rice | fish

// A line of the count. Some of it may be promised to another islet.
data Line { place: Place, item: Stocked, amount: u8, use_by: Few, promise: Promise? }
data Promise { to: Place, amount: u8, arrives: Few }

// The count is made on the 12th, so a `use_by` of 0 or 1 has passed.
fn goods_json(line: Line, amount: Int) -> Text {
  use_by = if line.item is :rice | :fish {
    `, "use_by": "2027-01-1` + "{line.use_by}\""
  } else {
    ""
  }

  "\"item\": \"{line.item.name}\", \"amount\": {amount}{use_by}"
}

fn islet_json(place: Place, lines: [Line]) -> Text {
  stock =
    lines.filter(line => line.place == place).map(line => "\{{goods_json(line, line.amount)}}")
  """
    \{"name": "{place.name}", "adults": 1, "children": {Int(place)}, "under_fives": 0,
     "stock": [\{"item": "water", "amount": 30}{stock.map(line => ", {line}").join("")}]}
    """
}

fn transfer_json(line: Line) -> Text? {
  promise = try line.promise
  if promise.to == line.place { return none }
  """
    \{"from": "{line.place.name}", "to": "{promise.to.name}", "arrives": "2027-01-{12 + promise.arrives}",
     {goods_json(line, min(promise.amount, line.amount))}}
    """
}

fn outlooks(lines: [Line]) -> List<Outlook> {
  source = """
    \{"date": "2027-01-12", "next_ship": "2027-01-18", "request_food": "rice",
     "foods": [\{"name": "rice", "kcal_per_kg": 3600, "water_per_kg": 2, "fuel_per_kg": 0.1},
       \{"name": "fish", "kcal_per_kg": 2000, "water_per_kg": 0, "fuel_per_kg": 0}],
     "islets": [{Place.all.map(place => islet_json(place, lines)).join(",")}],
     "transfers": [{lines.filter_map(transfer_json).join(",")}]}
    """
  of_atoll(survey.read(source))
}

fn north(lines: [Line]) -> (Shortage?, Request?) {
  islet =
    outlooks(lines).first_where(islet => islet.name == "north") else panic("it's always there")
  (islet.shortage, islet.request)
}

test "every account balances, and so does the atoll's" (lines: List<Line>) {
  islets = outlooks(lines)
  rows = islets.flat_map(islet => islet.accounts)
  for row in rows {
    expect row.opening - row.sent + row.received == row.used + row.spoiled + row.left
  }

  for item in Stocked.all {
    counted = lines.sum(line => if line.item == item { Int(line.amount) } else { 0 })
      + if item is :water { 90 } else { 0 }
    accounted = rows
      .filter(row => row.item.label() == item.name)
      .sum(row => row.used + row.spoiled + row.left)
    expect accounted == counted * 1000
  }

  for islet in islets {
    expect islet.accounts[0].used == islet.drinking_water + islet.cooking_water
  }
}

test "expired food changes neither the estimate nor the request" (lines: List<Line>) {
  expect north(lines)
    == north(lines.filter(line => line.item is :water | :fuel or line.use_by >= 2))
}

test "nor do supplies elsewhere that aren't sent here" (lines: List<Line>) {
  expect north(lines)
    == north(lines.filter(line => line.place is :north or line.promise?.to == :north))
}
