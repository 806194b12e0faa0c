// These tests run the real main, and the real Python module, on a simulated machine.
import server/scenarios { CommandResult, run_command, start_command }

const example: [u8] = embed "../examples/atoll.json"
const example_report: [u8] = embed "../examples/atoll.txt"

fn with_count(source: [u8], scene: fn()) {
  scenarios.run(main, autostart: false, files: [("count.json", source.utf8_lossy())], scene)
}

// A count of one islet, on which an adult's day takes a kilogram of biscuits and 3 L of water.
fn one_islet(adults: Int, days: Int, date: Str = "2027-01-08", ship: Str = "2027-01-18") -> Text {
  """
    \{"date": "{date}", "next_ship": "{ship}",
     "foods": [\{"name": "biscuits", "kcal_per_kg": 2300, "water_per_kg": 0, "fuel_per_kg": 0}],
     "request_food": "biscuits",
     "islets": [\{"name": "Fale", "adults": {adults}, "children": 0, "under_fives": 0, "stock": [
       \{"item": "water", "amount": {3 * days}},
       \{"item": "biscuits", "amount": {days}, "use_by": "9999-12-31"}]}]}
    """
}

// Returns the first islet's row of the comparison, with single spaces.
fn first_row(source: Str) -> Text { report_on(source).lines()[4].words().list().join(" ") }

test "the example gives its report" with scenarios {
  with_count(example, () => {
    expect run_command("count.json") == CommandResult { stdout: example_report.utf8_lossy() }
  })
}

test "supplies have to last until the morning of the ship" {
  expect first_row(one_islet(1, 10)) == "Fale 10 10 2027-01-18, drinking water yes"
  expect first_row(one_islet(1, 9)) == "Fale 9 9 2027-01-17, drinking water NO, 1 day early"
}

test "a thousand days are written with a comma" {
  expect first_row(one_islet(1, 1000)) == "Fale 1,000 1,000 2029-10-04, drinking water yes"
}

test "an islet where nobody lives has no estimate" {
  expect first_row(one_islet(0, 10)) == "Fale - - nobody lives here yes"
}

test "the estimate stops where the calendar does" {
  expect first_row(one_islet(1, 1, "9999-12-30", "9999-12-31"))
    == "Fale 1 1 9999-12-31, drinking water yes"
  expect first_row(one_islet(1, 2, "9999-12-30", "9999-12-31"))
    == "Fale 2 - after the year 9999 yes"
}

test "a request that's too large to count is refused" {
  expect report_on(one_islet(1_000_000, 1, ship: "2028-01-08")) fails survey.Invalid {
    message: "Fale would have to request over a billion kg or litres",
  }
}

test "each failure has its exit code" with scenarios {
  with_count(one_islet(1, 1, ship: "2027-01-01"), () => {
    expect run_command("count.json") == CommandResult {
      exit_code: 1,
      stderr: "atoll: next_ship: it's before the date of the count\n",
    }

    expect run_command("x")
      == CommandResult { exit_code: 2, stderr: "atoll: \"x\": no such file or folder\n" }
    expect run_command("").exit_code == 2
  })
}

test "lost output is reported" with scenarios {
  with_count(example, () => {
    process = start_command("count.json")
    process.close_output()
    expect process.wait_for_exit(1m) == 3
  })
}
