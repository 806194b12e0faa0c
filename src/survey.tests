import ./counts { Count, date_on }
import ./fixtures { goods, rice }

const sample = """
  \{
    "date": "2027-01-08", "next_ship": "2027-01-18",
    "foods": [\{"name": "rice", "kcal_per_kg": 2000, "water_per_kg": 2, "fuel_per_kg": 0.1}],
    "request_food": "rice",
    "islets": [
      \{"name": "Fale", "adults": 3, "children": 2, "under_fives": 1, "stock": [
        \{"item": "water", "amount": 40.5},
        \{"item": "rice", "amount": 7, "use_by": "2027-01-07"}
      ]},
      \{"name": "Motu", "adults": 0, "children": 0, "under_fives": 0, "stock": []}
    ],
    "transfers": [
      \{"from": "Fale", "to": "Motu", "arrives": "2027-01-10", "item": "water", "amount": 0.5}
    ]
  }
  """

// Returns why the sample is refused after one edit.
fn refusal(before: Str, after: Str) -> Text {
  _ = read(sample.replace(before, after)) catch e { return e.message }
  "accepted"
}

test "amounts become grams and millilitres, and dates become days" {
  atoll = read(sample)
  expect atoll.days_to_ship == 10
  expect atoll.islets[0] == Islet {
    name: "Fale",
    people: People { adults: 3, children: 2, under_fives: 1 },
    counted: [goods(:water, 40_500), goods(:food(rice), 7000, use_by: -1)],
    supplies: [goods(:water, 40_000), goods(:food(rice), 7000, use_by: -1)],
  }

  expect atoll.islets[1].supplies == [goods(:water, 500, arrives: 2)]
}

test "names have to be known, and unique" {
  second_fale = `{"name": "Fale", "adults": 0, "children": 0, "under_fives": 0, "stock": []},`
  expect refusal(`"item": "rice"`, `"item": "Rice"`)
    == "islets[0].stock[1]: Rice isn't water, fuel or one of the foods"
  expect refusal(`"islets": [`, `"islets": [` + second_fale)
    == "islets[1]: there's already an islet named Fale"
  expect refusal(`"request_food": "rice"`, `"request_food": "water"`)
    == "request_food: water isn't one of the foods"
  expect refusal(`"name": "rice"`, `"name": "fuel"`)
    == "foods[0]: there's already an item named fuel"
  expect refusal("Motu", each(" ", `a\nb`)) == `"islets[1].name": must be printable, and not blank`
}

test "nothing that would shorten the estimate can be left out" {
  expect refusal(`, "use_by": "2027-01-07"`, "") == "islets[0].stock[1]: rice needs a use_by date"
  expect refusal("use_by", "useby").contains("useby")
  expect refusal(`, "fuel_per_kg": 0.1`, "") == `"foods[0].fuel_per_kg": is needed`
  expect refusal(`"children": 2,`, "") == `"islets[0].children": is needed`
}

test "numbers and dates have to be in range" {
  expect refusal("40.5", each("-1", "0.0005", "1e30")).starts_with(`"islets[0].stock[0].amount"`)
  expect refusal("40.5", "999999993") == "accepted"
  expect refusal("40.5", "999999993.001")
    == "islets[0].stock[1]: the atoll's stock is over a billion kg and litres"
  expect refusal("2000", "0").starts_with(`"foods[0].kcal_per_kg"`)
  expect refusal("2027-01-07", "2027-02-30").starts_with(`"islets[0].stock[1].use_by"`)
  all_today = sample.replace("2027-01-18", "2027-01-08").replace("2027-01-10", "2027-01-08")
  expect read(all_today).days_to_ship == 0
  expect refusal("2027-01-18", "2027-01-07") == "next_ship: it's before the date of the count"
}

// The sample, with the given sack size on its rice, or else on a food that's listed before it.
fn with_sack(size: Str, is_on_rice: Bool) -> Text {
  flour = `"name": "flour", "kcal_per_kg": 3400, "water_per_kg": 1, "fuel_per_kg": 0.1}, {`
  start = `"foods": [{`
  sample.replace(start, "{start}\"sack_kg\": {size}, {if is_on_rice { "" } else { flour }}")
}

test "only the requested food's sack size is kept" {
  size = each(1, 25, 1000)
  expect read(sample).sack_kg is none
  expect read(with_sack("{size}", is_on_rice: true)).sack_kg == size
  expect read(with_sack("{size}", is_on_rice: false)) == read(sample)
}

test "a sack size has to be a whole number from 1 to 1,000, whichever food has it" {
  size = each("0", "-25", "1001", "22.5", "25.0", "1e30", "99999999999999999999")
  _ = read(with_sack(size, is_on_rice: each(true, false))) catch e {
    expect e.message.starts_with(`"foods[0].sack_kg"`)
    return
  }

  panic("a wrong sack size was accepted")
}

test "a transfer has to be possible" {
  expect refusal(`"to": "Motu"`, `"to": "Moto"`) == "transfers[0]: there's no islet named Moto"
  expect refusal(`"from": "Fale"`, `"from": "X"`) == "transfers[0]: there's no islet named X"
  expect refusal(`"to": "Motu"`, `"to": "Fale"`) == "transfers[0]: it goes from an islet to itself"
  expect refusal("2027-01-10", "2027-01-07")
    == "transfers[0]: it arrives before the date of the count"
  expect refusal(": 0.5", ": 40.501")
    == "transfers[0]: Fale has too little of that item with that use_by date"
}

test "a drawn count is refused just for its first late transfer" (count: Count) {
  for index, shipment in count.shipments() {
    missed = if shipment.arrives > count.ship {
      "the day of the next ship, {date_on(count.ship)}"
    } else if shipment.line.use_by() is some(last) and shipment.arrives > last {
      "its use_by date, {date_on(last)}"
    } else {
      continue
    }

    _ = read(count.json()) catch e {
      expect e.message == "transfers[{index}]: it arrives after {missed}"
      return
    }

    panic("a late transfer was accepted")
  }

  expect read(count.json()).plan.size == count.shipments().size
}

test "an atoll has at least one islet" {
  expect read(sample.cut_text(`"islets"`).0 + `"islets": []}`) fails Invalid {
    message: "islets: there are none",
  }
}

test "a damaged file is read or refused, without a panic" (position: u16, new_byte: u8?) {
  var source = copy sample.bytes
  index = Int(position) % source.size
  if new_byte is some(byte) { source[index] = byte } else { source.truncate(index) }
  _ = read(source) catch _ { return }
}

test "transfers that are added later count just as if they'd been in the file" (drawn: Count) {
  count = drawn.in_time()
  half = count.lines.size / 2
  lines =
    count.lines[..half] + count.lines[half..].map(line => counts.Line { ..line, promise: none })
  earlier = read(Count { ..count, lines }.json())
  whole = read(count.json())
  expect earlier.with_transfers(whole.plan[earlier.plan.size..]) == whole
}
