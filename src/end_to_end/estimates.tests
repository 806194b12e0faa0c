// Tries the two estimates, from the file to the printed report.
import /src/count_file { count_of, islet, lot, one_islet }
import /src/main { report_on }
import ./reports

// Returns the first islet's row of the comparison, with single spaces.
fn first_row(source: Str) -> Text { reports.estimates(report_on(source))[0] }

test "supplies have to last until the morning of the ship" {
  expect first_row(one_islet(1, 10)) == "Fale 10 10 2027-01-18, drinking water yes"
  expect first_row(one_islet(1, 9)) == "Fale 9 9 2027-01-17, drinking water NO, 1 day early"
}

test "a thousand days are written with a comma" {
  expect first_row(one_islet(1, 1000)) == "Fale 1,000 1,000 2029-10-04, drinking water yes"
}

test "an islet where nobody lives has no estimate" {
  expect first_row(one_islet(0, 10)) == "Fale - - nobody lives here yes"
}

test "the estimate stops where the calendar does" {
  expect first_row(one_islet(1, 1, "9999-12-30", "9999-12-31"))
    == "Fale 1 1 9999-12-31, drinking water yes"
  expect first_row(one_islet(1, 2, "9999-12-30", "9999-12-31"))
    == "Fale 2 - after the year 9999 yes"
}

test "cooking water is named when there's enough to drink, but not to cook as well" {
  stock = [lot("water", 250), lot("fuel", 20), lot("rice", 100, "2027-09-30")]
  printed = reports.of(count_of("2027-01-18", [islet("Motu", stock, adults: 10)]))
  expect reports.estimates(printed) == ["Motu 8 5 2027-01-13, cooking water NO, 5 days early"]
  expect printed == reports.saved("cooking_water")
}

test "an islet with no days of supply lasts if the ship comes on the day of the count" {
  stock = [lot("water", 300), lot("tinned fish", 115, "2027-01-07")]
  printed = reports.of(count_of("2027-01-08", [islet("Motu", stock, adults: 10)]))
  expect reports.estimates(printed) == ["Motu 10 0 2027-01-08, food yes"]
  expect printed == reports.saved("ship_today")
}
