// Tries the spec's rules on whole atolls, from the file's text to the figures in the report.
import ./counts { Count, IsletName, Stocked }

fn outlooks(count: Count) -> List<Outlook> { of_atoll(survey.read(count.json())) }

fn north(count: Count) -> (Shortage?, Request?) {
  islet =
    outlooks(count).first_where(islet => islet.name == "north") else panic("it's always there")
  (islet.shortage, islet.request)
}

test "every account balances, and so does the atoll's" (drawn: Count) {
  count = drawn.in_time()
  islets = outlooks(count)
  rows = islets.flat_map(islet => islet.accounts)
  for row in rows {
    expect row.opening - row.sent + row.received == row.used + row.spoiled + row.left
  }

  lines = IsletName.all.flat_map(islet => count.stock_on(islet))
  for item in Stocked.all {
    counted = lines.filter(line => line.item == item).sum(line => line.amount())
    accounted = rows
      .filter(row => row.item.label() == item.name)
      .sum(row => row.used + row.spoiled + row.left)
    expect accounted == counted
  }

  for islet in islets {
    expect islet.accounts[0].used == islet.drinking_water + islet.cooking_water
  }
}

test "expired food changes neither the estimate nor the request" (drawn: Count) {
  count = drawn.in_time()
  lines = count.lines.filter(line => not line.item.is_food() or line.date >= 2)
  expect north(count) == north(Count { ..count, lines })
}

test "supplies that aren't sent to an islet change neither its estimate nor its request" (
  drawn: Count,
) {
  count = drawn.in_time()
  lines = count.lines.filter(line => line.islet is :north or line.promise?.to == :north)
  expect north(count) == north(Count { ..count, lines })
}
