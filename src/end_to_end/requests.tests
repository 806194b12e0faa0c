// Tries requests, from the file to the printed report.
import /src/count_file {
  CountFile, FileIslet, FileLot, FileTransfer, count_of, islet, lot, transfer,
}
import /src/main { report_on }
import /src/survey
import ./reports { only_request }

test "a request has the fuel that breadfruit would take if it came on the day of the count" {
  stock = [
    lot("water", 4000),
    lot("breadfruit", 700, "2027-01-17"),
    lot("rice", 700, "2027-07-27"),
    lot("tinned fish", 350, "2027-01-20"),
  ]
  fenua_loa = islet("Fenua Loa", stock, adults: 20, children: 10, under_fives: 5)
  printed = reports.of(count_of("2027-02-07", [fenua_loa]))
  expect reports.requests(printed) == ["Fenua Loa 2027-01-18 69 L of fuel"]
  expect printed == reports.saved("fuel_for_breadfruit")
}

test "a request grows for a single delivery day between the count and its date" {
  stock = [
    lot("water", 200),
    lot("breadfruit", 50, "2027-01-11"),
    lot("tinned fish", 50, "2027-01-15"),
    lot("rice", 40, "2027-07-27"),
    lot("tinned fish", 100, "2028-12-08"),
  ]
  printed = reports.of(count_of("2027-01-22", [islet("Motu Iti", stock, adults: 10)]))
  expect reports.requests(printed) == ["Motu Iti 2027-01-14 325 L of water, 7 L of fuel"]
  expect printed == reports.saved("one_delivery_day")
}

test "a request has the water for the rice that its fuel would cook if it came early" {
  stock = [lot("water", 300), lot("rice", 100, "2027-07-27"), lot("tinned fish", 200, "2028-12-08")]
  printed = reports.of(count_of("2027-01-22", [islet("Motu Iti", stock, adults: 10)]))
  expect reports.requests(printed) == ["Motu Iti 2027-01-18 299 L of water, 9 L of fuel"]
  expect printed == reports.saved("water_for_early_fuel")
}

test "a request has the water for its rice to be eaten ahead of fish dated the eve of the ship" {
  stock = [lot("water", 900), lot("fuel", 30), lot("tinned fish", 300, "2027-02-06")]
  loose = count_of("2027-02-07", [islet("Motu", stock, adults: 10)])
  printed = reports.of(loose.with_sack("rice", 25))
  expect reports.requests(printed) == ["Motu 2027-02-03 100 L of water, 50 kg of rice (2 sacks)"]
  expect printed == reports.saved("eve_of_the_ship")
}

test "a request that's enough in every place doesn't grow" {
  // Cooking the rice ahead of the breadfruit could use 15 L, but people last on the fish instead.
  stock = [
    lot("water", 32),
    lot("fuel", 11),
    lot("tinned fish", 2, "2027-02-27"),
    lot("breadfruit", 10, "2027-01-18"),
  ]
  expect only_request(count_of("2027-01-19", [islet("Motu", stock, adults: 1)]))
    == "14 L of water, 4 kg of rice"
}

// The store sends these to Motu on the day of the count.
fn from_store(sent: [FileLot]) -> List<FileTransfer> {
  sent.map(goods => transfer("Store", "Motu", "2027-01-08", goods))
}

// Motu has no fuel for its rice, and no water to spare for it.
fn beside_uncooked_rice(others: [FileIslet] = [], transfers: [FileTransfer] = []) -> CountFile {
  stock = [lot("water", 900), lot("rice", 200, "2027-01-18"), lot("tinned fish", 300, "2028-12-08")]
  islets = [islet("Motu", stock, adults: 10)] + others
  count_of("2027-02-07", islets, transfers, request_food: "tinned fish")
}

test "a request comes with a warning about extra goods" {
  printed = reports.of(beside_uncooked_rice())
  expect reports.requests(printed) == ["Motu 2027-02-03 45 kg of tinned fish"]
  expect printed.contains("Extra goods or mixed use-by dates can leave an islet short.")
  expect printed == reports.saved("extra_goods")
}

test "entering extra goods as transfers shows the harm that they do" {
  sent = [lot("tinned fish", 45, "2028-12-08"), lot("fuel", 20)]
  file = beside_uncooked_rice([islet("Store", sent, adults: 0)], from_store(sent))
  expect reports.estimates(reports.of(file))[0]
    == "Motu 30 25 2027-02-02, drinking water NO, 5 days early"
}

fn rice_of_two_dates() -> List<FileLot> {
  [lot("rice", 20, "2027-06-30"), lot("rice", 5, "2028-06-30")]
}

// Motu takes the most water if it eats its milk, then the rice, and its fish last.
fn with_milk_and_fish(transfers: [FileTransfer] = []) -> CountFile {
  motu = [
    lot("water", 20),
    lot("fuel", 10),
    lot("milk powder", 12, "2027-12-31"),
    lot("tinned fish", 30, "2027-12-31"),
  ]
  store = [lot("water", 1000)] + rice_of_two_dates()
  islets = [islet("Motu", motu, adults: 2), islet("Store", store, adults: 0)]
  count_of("2027-02-07", islets, transfers).with_sack("rice", 25)
}

test "a request has the water for its rice to be eaten between two lots of one date" {
  printed = reports.of(with_milk_and_fish())
  expect reports.requests(printed) == ["Motu 2027-01-10 286 L of water, 25 kg of rice (1 sack)"]
  expect printed == reports.saved("between_lots")
}

test "a request that allows for milk and fish of one date lasts when it's filled from two lots" {
  sent = [lot("water", 286)] + rice_of_two_dates()
  printed = reports.of(with_milk_and_fish(from_store(sent)))
  expect reports.estimates(printed)[0] == "Motu 3 30 2027-02-07, drinking water yes"
  expect printed == reports.saved("between_lots_filled")
}

// Returns the report when Motu is sent 6 L of fuel, and these lots of rice, which share a date.
fn filled_with_rice(motu: FileIslet, kilograms: [F64]) -> Text {
  sent = [lot("fuel", 6)] + kilograms.map(kg => lot("rice", kg, "2027-09-30"))
  reports.of(count_of("2027-01-18", [motu, islet("Store", sent, adults: 0)], from_store(sent)))
}

test "a request lasts with its food as one lot, but rounding can cost a day if it's two" {
  motu = islet("Motu", [lot("water", 5000), lot("fuel", 0.39)], adults: 10)
  expect only_request(count_of("2027-01-18", [motu])) == "6 L of fuel, 64 kg of rice"
  expect reports.requests(filled_with_rice(motu, [64])) == []

  printed = filled_with_rice(motu, [30, 34])
  expect reports.estimates(printed)[0] == "Motu 0 9 2027-01-17, cooking fuel NO, 1 day early"
  expect printed == reports.saved("split_lots")
}

test "a request that's too large to count is refused" {
  expect report_on(count_file.one_islet(1_000_000, 1, ship: "2028-01-08")) fails survey.Invalid {
    message: "Fale would have to request over a billion kg or litres",
  }
}
