import ./fixtures { goods, rice }

fn water_from(from: Str, to: Str, amount: Size) -> Transfer {
  Transfer { from, to, goods: goods(:water, amount, arrives: 3) }
}

test "a transfer leaves its sender at once, and reaches only its receiver, on its day" {
  plan = [water_from("A", "B", 4)]
  own = [goods(:water, 10)]
  expect supplies_of("A", own, plan) == [goods(:water, 6)]
  expect supplies_of("B", own, plan) == [goods(:water, 10), goods(:water, 4, arrives: 3)]
  expect supplies_of("C", own, plan) == own
}

test "a transfer can take from several lines of the count" {
  own = [goods(:water, 3), goods(:fuel, 3), goods(:water, 3)]
  expect supplies_of("A", own, [water_from("A", "B", 4)]).map(line => line.amount) == [0, 3, 2]
}

test "the same goods can't be promised twice" {
  plan = [water_from("A", "B", 6), water_from("A", "C", 5)]
  expect supplies_of("A", [goods(:water, 10)], plan) fails Overdrawn { index: 1 }
}

test "goods that are only on their way can't be sent on" {
  plan = [water_from("A", "B", 6), water_from("B", "C", 6)]
  expect supplies_of("B", [], plan) fails Overdrawn { index: 1 }
}

test "a transfer can't make food fresher" {
  plan = [Transfer { from: "A", to: "B", goods: goods(:food(rice), 1, use_by: 9) }]
  expect supplies_of("A", [goods(:food(rice), 5, use_by: 2)], plan) fails Overdrawn { index: 0 }
}
