import ./fixtures { biscuits, goods, one_person }
import ./larder
import ./legacy { People }
import ./transfers

test "each item's lots and transfers are added up" {
  counted = [
    goods(:food(biscuits), 5000, use_by: 1),
    goods(:water, 20_000),
    goods(:food(biscuits), 9000, use_by: 30),
  ]
  plan = [
    Transfer { from: "A", to: "B", goods: goods(:water, 1000) },
    Transfer { from: "B", to: "A", goods: goods(:fuel, 70, arrives: 1) },
    Transfer { from: "B", to: "C", goods: goods(:fuel, 500) },
  ]
  people = People { adults: 1, children: 0, under_fives: 0 }
  islet = Islet { name: "A", people, counted, supplies: transfers.supplies_of("A", counted, plan) }
  closing = larder.on_morning_of(4, one_person, islet.supplies)

  rows = of_islet(islet, plan, closing)
  expect rows.map(row => row.item) == [:water, :fuel, :food(biscuits)]
  expect rows.map(row => [row.opening, row.sent, row.received, row.used, row.spoiled, row.left])
    == [[20_000, 1000, 0, 12_000, 0, 7000], [0, 0, 70, 0, 0, 70], [14_000, 0, 0, 4000, 3000, 7000]]
}
