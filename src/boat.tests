// Tries the rules for a boat on whole atolls. The printed suggestions are tried in end_to_end/.
import ./counts { Count, Few, Line, IsletName, Stocked, Village }
import ./day_model
import ./survey { Islet }

fn expect_only_help(atoll: Atoll, day: Int) {
  ship = atoll.days_to_ship
  lines = suggest(atoll, day).lines
  for islet in atoll.islets {
    needs = Legacy.daily_needs(islet.people)
    before = day_model.days_until(ship, needs, islet.supplies)
    stock = transfers.supplies_of(islet.name, islet.counted, atoll.plan + lines)
    gain = day_model.days_until(ship, needs, stock) - before
    expect if lines.any(line => line.to == islet.name) { gain > 0 } else { gain == 0 }
  }
}

test "no islet loses a day, and each that's sent something gains one" (drawn: Count) {
  atoll = survey.read(drawn.in_time().json())
  for day in 0..=drawn.ship { expect_only_help(atoll, day) }
}

// One adult lives on north and one on south. All food has one date, and the ship comes on day 8.
fn neighbours(north: [(Stocked, u8)], south: [(Stocked, u8)]) -> Atoll {
  nobody = Village { adults: 0, children: 0, under_fives: 0, water: 0, fuel: 0, rice: 0, fish: 0 }
  adult = Village { ..nobody, adults: 1 }
  var lines = List<Line>()
  for (islet, stock) in [(IsletName.north, north), (IsletName.south, south)] {
    for (item, units) in stock {
      lines.push(Line { islet, item, units, date: 9, is_dated: false, promise: none })
    }
  }

  survey.read(
    Count { ship: 8, asks_for_fish: true, villages: [adult, adult, nobody], lines }.json()
  )
}

fn summary(lines: [Transfer]) -> List<Text> {
  lines.map(line => "{line.goods.amount / 1000} {line.goods.batch.item.label()}")
}

// North would eat only its first lot of fish, and has hardly any water for the milk.
const fish_milk_fish: List<(Stocked, u8)> = [(:water, 94), (:fish, 40), (:milk, 40), (:fish, 40)]

test "unused fish is held back, if its sender would then mix milk with its drinking water" {
  suggested = suggest(neighbours(fish_milk_fish, [(:water, 94)]), 0)
  expect summary(suggested.lines) == ["1 fish", "2 milk"]
  expect suggested.still_short == [StillShort { name: "south", first_shortage: 4 }]
}

test "nothing is held back, if the sender lasts with what's really sent" {
  expect summary(suggest(neighbours(fish_milk_fish, [(:water, 94), (:fish, 34)]), 0).lines)
    == ["1 fish"]
}

test "no islet loses a day when foods of one date are interleaved" (
  north: List<(Stocked, Few)>,
  south: List<(Stocked, u8)>,
) {
  more = north.map(((item, units)) => (item, u8(units)))
  expect_only_help(neighbours(fish_milk_fish + more, [(Stocked.water, u8(90))] + south), 0)
}

test "the boat may come on any day from the count's to the ship's" {
  atoll = neighbours([], [])
  expect suggest(atoll, each(0, 8)).lines == []
  expect suggest(atoll, each(-1, 9)) fails OutOfRange {}
}
