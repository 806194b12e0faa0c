import ./day_model { days_until }
import ./drawn_stock { DrawnGoods, Small, stock_of }

test "a rehearsal lasts just as long as the model, whatever is delivered on the way" (
  lines: List<DrawnGoods>,
  sent: List<DrawnGoods>,
  water: u8,
  fuel: u8,
  food: u8,
  kcal: Small,
  drinking_ml: Small,
) {
  stock = stock_of(lines, water, fuel, food)
  needs = Needs { kcal: kcal * each(3, 20), drinking_ml }
  days_unaided = days_until(14, needs, stock)
  var morning = Rehearsal(needs, stock)
  for day in 0..=days_unaided {
    expect morning.live_until(day)
    delivery = sent.map(line => Goods { ..line.goods(), arrives: day })
    days = days_until(14, needs, stock + delivery)
    for ship in day..=14 { expect morning.lasts_with(delivery, ship) == (ship <= days) }
    expect morning.days_with(delivery, 14) == days
  }
}
