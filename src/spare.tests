import ./fixtures { biscuits, goods, one_person }
import ./legacy { People }
import ./transfers { Transfer }

// The boat comes on day 2, and the ship on day 10.
fn spare_of(counted: [Goods], plan: [Transfer], needs: Needs = one_person) -> List<Goods> {
  people = People { adults: 1, children: 0, under_fives: 0 }
  islet = Islet { name: "A", people, counted, supplies: transfers.supplies_of("A", counted, plan) }
  of_islet(islet, needs, 2, 10)
}

const just_enough: List<Goods> = [goods(:water, 30_000), goods(:food(biscuits), 10_000, 99)]

test "an islet that's short, or has just enough, has nothing spare" {
  expect spare_of([goods(:water, 29_999), goods(:food(biscuits), 90_000, 99)], []) == []
  expect spare_of(just_enough, []) == []
}

test "lots of one batch make one line, where the first of them is, and then it's rounded down" {
  extra = [goods(:fuel, 1600), goods(:fuel, 999, 50), goods(:water, 1999), goods(:fuel, 1600)]
  expect spare_of(just_enough + extra, [])
    == [goods(:water, 1000, arrives: 2), goods(:fuel, 3000, arrives: 2)]
}

test "what would spoil is spare, unless it expires before the boat comes" {
  expect spare_of(just_enough + [goods(:fuel, 5000, 1), goods(:fuel, 7000, 2)], [])
    == [goods(:fuel, 7000, 2, arrives: 2)]
}

test "what's promised isn't spare" {
  promise = Transfer { from: "A", to: "B", goods: goods(:water, 4000, arrives: 9) }
  expect spare_of(just_enough + [goods(:water, 9000)], [promise])
    == [goods(:water, 5000, arrives: 2)]
}

test "what's received isn't spare, but it can free the islet's own" {
  keeps = Transfer { from: "B", to: "A", goods: goods(:water, 50_000) }
  expect spare_of(just_enough, [keeps]) == []

  drunk_first = Transfer { from: "B", to: "A", goods: goods(:water, 50_000, 3) }
  expect spare_of(just_enough, [drunk_first]) == [goods(:water, 12_000, arrives: 2)]
}

test "an islet where nobody lives can spare everything" {
  expect spare_of(just_enough, [], Needs { kcal: 0, drinking_ml: 0 })
    == just_enough.map(line => Goods { ..line, arrives: 2 })
}
