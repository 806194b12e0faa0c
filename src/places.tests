import ./fixtures { biscuits, goods, rice }

// The ship comes on day 10, so the first rice doesn't keep until then.
const mixed: List<Goods> = [
  goods(:food(rice), 1, use_by: 8),
  goods(:food(rice), 1, use_by: 30),
  goods(:water, 1, use_by: 40),
  goods(:food(biscuits), 1, use_by: 30),
  goods(:food(biscuits), 1, use_by: 20),
]

test "no date is tried first, and then the place ahead of each food that keeps" {
  expect all(10, mixed).map(place => (place.use_by, place.at))
    == [(none, 5), (20, 4), (30, 1), (30, 3)]
}

test "each date has one last place, and so does the eve of the ship" {
  expect last_of_each_date(10, mixed).map(place => (place.use_by, place.at))
    == [(none, 5), (9, 5), (20, 5), (30, 5)]
  expect last_of_each_date(21, mixed).map(place => place.use_by) == [none, 20, 30]
}

test "a place comes after earlier dates, and after what's listed above it with its own" {
  expect all(10, mixed).map(place => place.foods_ahead(mixed)) == [4, 1, 2, 3]
  expect last_of_each_date(10, mixed).map(place => place.foods_ahead(mixed)) == [4, 1, 2, 4]
}
