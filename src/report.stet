// Writes the estimates for the coordinator to read.
import time { Date }
import unicode
import ./boat { Suggestions }
import ./outlook { Outlook }
import ./request { Request }
import ./supplies { Amount, Day, Goods, Item }
import ./survey { Atoll }

type Thousandths = Decimal(3)

fn date_of(atoll: Atoll, day: Day) -> Date {
  atoll.date.plus_days(day) else panic("no day is followed past the end of the calendar")
}

// Writes grams as kilograms, or millilitres as litres, with nothing rounded off.
fn number(amount: Amount) -> Text {
  Thousandths.units(amount).text().with_commas().without_trailing_zeros()
}

fn unit(item: Item) -> Str {
  if item is :food(_) { "kg" } else { "L" }
}

fn quantity(goods: Goods) -> Text {
  "{number(goods.amount)} {unit(goods.batch.item)} of {goods.batch.item.label()}"
}

fn verdict(atoll: Atoll, islet: Outlook) -> Text {
  if islet.shortage is some(shortage) and shortage.day < atoll.days_to_ship {
    "NO, {(atoll.days_to_ship - shortage.day).with_noun("day")} early"
  } else {
    "yes"
  }
}

fn comparison_row(atoll: Atoll, islet: Outlook) -> List<Text> {
  old_days = islet.simple_days.map(days => days.with_commas()) else "-"
  (new_days, first_shortage) = if islet.shortage is some(shortage) {
    (shortage.day.with_commas(), "{date_of(atoll, shortage.day)}, {shortage.lack.text}")
  } else if islet.needs.is_nothing() {
    ("-", "nobody lives here")
  } else {
    ("-", "after the year 9999")
  }

  [islet.name, old_days, new_days, first_shortage, verdict(atoll, islet)]
}

fn comparison(atoll: Atoll, islets: [Outlook]) -> Text {
  var rows: List<List<Text>> = [
    ["Islet", "Old days", "New days", "First shortage", "Lasts until the ship?"],
  ]
  for islet in islets { rows.push(comparison_row(atoll, islet)) }
  unicode.format_table(rows, [:left, :right, :right])
}

fn quantities(asked: Request) -> List<Text> {
  asked.goods().filter(goods => goods.amount > 0).map(goods => {
    if goods.batch.item is :food(_) and asked.sacks() is some(sacks) {
      "{quantity(goods)} ({sacks.with_noun("sack")})"
    } else {
      quantity(goods)
    }
  })
}

fn requests(atoll: Atoll, islets: [Outlook]) -> Text {
  var rows: List<List<Text>> = [["Islet", "Needed from", "Quantity to request"]]
  for islet in islets {
    asked = islet.request else continue
    rows.push([islet.name, "{date_of(atoll, asked.day)}", quantities(asked).join(", ")])
  }

  if rows.size == 1 { return "Nothing needs to be requested.\n" }
  unicode.format_table(rows, [])
    + "Each request must arrive all together, by the morning of its date, and keep until the ship.\n"
    + "Extra goods or mixed use-by dates can leave an islet short. Enter them as transfers to check.\n"
}

fn stock_accounts(islet: Outlook) -> Text {
  var rows: List<List<Text>> = [
    ["Item", "Opening", "Sent", "Received", "Used", "Spoiled", "Left over"],
  ]
  for row in islet.accounts {
    amounts = [row.opening, row.sent, row.received, row.used, row.spoiled, row.left]
    rows.push(["{row.item.label()} ({unit(row.item)})"] + amounts.map(number))
  }

  needs = "{islet.needs.kcal.with_commas()} kcal and {number(islet.needs.drinking_ml)} L to drink"
  drinking = number(islet.drinking_water)
  cooking = number(islet.cooking_water)
  "{islet.name} needs {needs} each day. Until the ship, with no request:\n"
    + unicode.format_table(rows, [:left, :right, :right, :right, :right, :right, :right])
    + "Of the water used, {drinking} L is for drinking and {cooking} L for cooking.\n"
}

pub fn write(atoll: Atoll, islets: [Outlook]) -> Text {
  ship = "{date_of(atoll, atoll.days_to_ship)}, in {atoll.days_to_ship.with_noun("day")}"
  heading = "Stock counted on {atoll.date}. Next ship on {ship}.\n"
    + "Old days are stock divided by use. New days allow for spoilage, cooking and transfers.\n"
  sections =
    [heading, comparison(atoll, islets), requests(atoll, islets)] + islets.map(stock_accounts)
  sections.join("\n")
}

fn suggested_transfers(suggested: Suggestions) -> Text {
  if suggested.lines.is_empty() { return "No transfers are suggested.\n" }

  atoll = suggested.planned
  var rows: List<List<Text>> = [["From", "To", "Quantity", "Use by"]]
  for line in suggested.lines {
    use_by = line.goods.batch.use_by.map(last => "{date_of(atoll, last)}") else "-"
    rows.push([line.from, line.to, quantity(line.goods), use_by])
  }

  "Suggested transfers, to arrive on the morning of {date_of(atoll, suggested.day)}:\n"
    + unicode.format_table(rows, [])
    + "The report below counts them as planned.\n"
}

// Writes the section that comes before the report, when there's a boat.
pub fn write_suggestions(suggested: Suggestions) -> Text {
  var text = suggested_transfers(suggested)
  for islet in suggested.still_short {
    reason = if islet.first_shortage < suggested.day {
      "the boat comes too late"
    } else {
      "too little is spare on the islets that last"
    }

    text.add("{islet.name} is still short: {reason}.\n")
  }

  text
}
