// These tests call the real Python module.

test "the needs come from Python" {
  people = People { adults: 100, children: 10, under_fives: 1 }
  expect Legacy.daily_needs(people) == Needs { kcal: 249_200, drinking_ml: 321_300 }
}

test "the needs of any head count fit, and only an empty islet has none" (people: People) {
  nobody = People { adults: 0, children: 0, under_fives: 0 }
  expect Legacy.daily_needs(people).is_nothing() == (people == nobody)
}

test "the simple estimate divides stock by use" {
  needs = Needs { kcal: 2000, drinking_ml: 3000 }
  rice = [FoodStock { grams: 5000, kcal_per_kg: 3600 }]
  expect Legacy.days_of_supply(needs, 90_000, rice) == 9
  expect Legacy.days_of_supply(needs, 8999, rice) == 2
  expect Legacy.days_of_supply(Needs { kcal: 0, drinking_ml: 0 }, 8999, rice) is none
}
