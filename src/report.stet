// Writes the estimates for the coordinator to read.
import time { Date }
import unicode
import ./outlook { Outlook }
import ./supplies { Day }
import ./survey { Atoll }

fn date_of(atoll: Atoll, day: Day) -> Date {
  atoll.date.plus_days(day) else panic("no day is followed past the end of the calendar")
}

fn verdict(atoll: Atoll, islet: Outlook) -> Text {
  if islet.shortage is some(shortage) and shortage.day < atoll.days_to_ship {
    "NO, {(atoll.days_to_ship - shortage.day).with_noun("day")} early"
  } else {
    "yes"
  }
}

fn comparison_row(atoll: Atoll, islet: Outlook) -> List<Text> {
  old_days = islet.simple_days.map(days => days.with_commas()) else "-"
  (new_days, first_shortage) = if islet.shortage is some(shortage) {
    (shortage.day.with_commas(), "{date_of(atoll, shortage.day)}, {shortage.lack.text}")
  } else if islet.needs.is_nothing() {
    ("-", "nobody lives here")
  } else {
    ("-", "after the year 9999")
  }

  [islet.name, old_days, new_days, first_shortage, verdict(atoll, islet)]
}

fn comparison(atoll: Atoll, islets: [Outlook]) -> Text {
  var rows: List<List<Text>> = [
    ["Islet", "Old days", "New days", "First shortage", "Lasts until the ship?"],
  ]
  for islet in islets { rows.push(comparison_row(atoll, islet)) }
  unicode.format_table(rows, [:left, :right, :right])
}

pub fn write(atoll: Atoll, islets: [Outlook]) -> Text {
  ship = date_of(atoll, atoll.days_to_ship)
  """
    Stock counted on {atoll.date}. Next ship on {ship}, in {atoll.days_to_ship.with_noun("day")}.
    Old days are stock divided by use. New days allow for spoilage, cooking and transfers.

    {comparison(atoll, islets)}
    """
}
