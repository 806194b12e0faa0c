// These tests run the real main, and the real Python module, on a simulated machine.
import json
import server/scenarios { CommandResult, run_command, start_command }
import ./count_file { CountFile, FileIslet, FileLot, FileTransfer, count_of, islet, lot, transfer }
import ./counts { Count, date_on }
import ./end_to_end/reports

const example: [u8] = embed "../examples/atoll.json"
const example_report: [u8] = embed "../examples/atoll.txt"
const example_boat: [u8] = embed "../examples/boat.txt"

fn example_file() -> CountFile { json.decode<CountFile>(example) }

fn with_count(source: [u8], scene: fn()) {
  scenarios.run(main, autostart: false, files: [("count.json", source.utf8_lossy())], scene)
}

// A count of one islet, on which an adult's day takes a kilogram of biscuits and 3 L of water.
fn one_islet(adults: Int, days: Int, date: Str = "2027-01-08", ship: Str = "2027-01-18") -> Text {
  """
    \{"date": "{date}", "next_ship": "{ship}",
     "foods": [\{"name": "biscuits", "kcal_per_kg": 2300, "water_per_kg": 0, "fuel_per_kg": 0}],
     "request_food": "biscuits",
     "islets": [\{"name": "Fale", "adults": {adults}, "children": 0, "under_fives": 0, "stock": [
       \{"item": "water", "amount": {3 * days}},
       \{"item": "biscuits", "amount": {days}, "use_by": "9999-12-31"}]}]}
    """
}

// Returns the first islet's row of the comparison, with single spaces.
fn first_row(source: Str) -> Text { reports.estimates(report_on(source))[0] }

test "the example gives its report" with scenarios {
  with_count(example, () => {
    expect run_command("count.json") == CommandResult { stdout: example_report.utf8_lossy() }
  })
}

test "supplies have to last until the morning of the ship" {
  expect first_row(one_islet(1, 10)) == "Fale 10 10 2027-01-18, drinking water yes"
  expect first_row(one_islet(1, 9)) == "Fale 9 9 2027-01-17, drinking water NO, 1 day early"
}

test "a thousand days are written with a comma" {
  expect first_row(one_islet(1, 1000)) == "Fale 1,000 1,000 2029-10-04, drinking water yes"
}

test "an islet where nobody lives has no estimate" {
  expect first_row(one_islet(0, 10)) == "Fale - - nobody lives here yes"
}

test "the estimate stops where the calendar does" {
  expect first_row(one_islet(1, 1, "9999-12-30", "9999-12-31"))
    == "Fale 1 1 9999-12-31, drinking water yes"
  expect first_row(one_islet(1, 2, "9999-12-30", "9999-12-31"))
    == "Fale 2 - after the year 9999 yes"
}

test "a request that's too large to count is refused" {
  expect report_on(one_islet(1_000_000, 1, ship: "2028-01-08")) fails survey.Invalid {
    message: "Fale would have to request over a billion kg or litres",
  }
}

test "each failure has its exit code" with scenarios {
  with_count(one_islet(1, 1, ship: "2027-01-01"), () => {
    expect run_command("count.json") == CommandResult {
      exit_code: 1,
      stderr: "atoll: next_ship: it's before the date of the count\n",
    }

    expect run_command("x")
      == CommandResult { exit_code: 2, stderr: "atoll: \"x\": no such file or folder\n" }
    expect run_command("").exit_code == 2
  })
}

test "lost output is reported" with scenarios {
  with_count(example, () => {
    process = start_command("count.json")
    process.close_output()
    expect process.wait_for_exit(1m) == 3
  })
}

test "a request has the fuel that breadfruit would take if it came on the day of the count" {
  stock = [
    lot("water", 4000),
    lot("breadfruit", 700, "2027-01-17"),
    lot("rice", 700, "2027-07-27"),
    lot("tinned fish", 350, "2027-01-20"),
  ]
  fenua_loa = islet("Fenua Loa", stock, adults: 20, children: 10, under_fives: 5)
  printed = reports.of(count_of("2027-02-07", [fenua_loa]))
  expect reports.requests(printed) == ["Fenua Loa 2027-01-18 69 L of fuel"]
  expect printed == reports.saved("fuel_for_breadfruit")
}

test "a request grows for a single delivery day between the count and its date" {
  stock = [
    lot("water", 200),
    lot("breadfruit", 50, "2027-01-11"),
    lot("tinned fish", 50, "2027-01-15"),
    lot("rice", 40, "2027-07-27"),
    lot("tinned fish", 100, "2028-12-08"),
  ]
  printed = reports.of(count_of("2027-01-22", [islet("Motu Iti", stock, adults: 10)]))
  expect reports.requests(printed) == ["Motu Iti 2027-01-14 325 L of water, 7 L of fuel"]
  expect printed == reports.saved("one_delivery_day")
}

test "a request has the water for the rice that its fuel would cook if it came early" {
  stock = [lot("water", 300), lot("rice", 100, "2027-07-27"), lot("tinned fish", 200, "2028-12-08")]
  printed = reports.of(count_of("2027-01-22", [islet("Motu Iti", stock, adults: 10)]))
  expect reports.requests(printed) == ["Motu Iti 2027-01-18 299 L of water, 9 L of fuel"]
  expect printed == reports.saved("water_for_early_fuel")
}

// Fale sends these to Motu Iti, which has the given stock and some tins.
fn sent_to_motu_iti(transfers: [FileTransfer], stock: [FileLot]) -> CountFile {
  tins = lot("tinned fish", 300, "2028-12-08")
  fale = [lot("water", 2000), lot("fuel", 50), lot("breadfruit", 100, "2027-01-12"), tins]
  islets = [islet("Fale", fale, adults: 10), islet("Motu Iti", stock + [tins], adults: 10)]
  count_of("2027-01-18", islets, transfers)
}

fn to_motu_iti(arrives: Str, goods: FileLot) -> FileTransfer {
  transfer("Fale", "Motu Iti", arrives, goods)
}

test "a transfer may arrive on its use-by date, or on the day of the ship" {
  transfers = [
    to_motu_iti("2027-01-12", lot("breadfruit", 20, "2027-01-12")),
    to_motu_iti("2027-01-18", lot("water", 600)),
  ]
  printed = reports.of(sent_to_motu_iti(transfers, [lot("water", 400), lot("fuel", 5)]))
  expect reports.account(printed, "Motu Iti").has("water (L) 400 0 600 310 0 690")
  expect reports.account(printed, "Motu Iti").has("breadfruit (kg) 0 0 20 20 0 0")
  expect printed == reports.saved("last_day_transfers")
}

test "a transfer that arrives after the ship is refused" with scenarios {
  with_count(sent_to_motu_iti([to_motu_iti("2027-01-19", lot("water", 600))], []).json(), () => {
    expect run_command("count.json") == CommandResult {
      exit_code: 1,
      stderr: "atoll: transfers[0]: it arrives after the day of the next ship, 2027-01-18\n",
    }
  })
}

test "a transfer that expires on the way is refused" with scenarios {
  transfers = [
    to_motu_iti("2027-01-10", lot("water", 600)),
    to_motu_iti("2027-01-13", lot("breadfruit", 20, "2027-01-12")),
  ]
  with_count(sent_to_motu_iti(transfers, [lot("water", 400), lot("fuel", 5)]).json(), () => {
    expect run_command("count.json") == CommandResult {
      exit_code: 1,
      stderr: "atoll: transfers[1]: it arrives after its use_by date, 2027-01-12\n",
    }
  })
}

test "the example gives its suggestions for a boat" with scenarios {
  with_count(example, () => {
    expect run_command("--boat 2027-01-15 count.json")
      == CommandResult { stdout: example_boat.utf8_lossy() }
    expect scenarios.read_file("count.json") == example.utf8_lossy()
  })
}

test "a boat's date has to be a day from the count's to the ship's" with scenarios {
  with_count(example, () => {
    for date in ["2027-01-08", "2027-02-07"] {
      expect run_command("--boat {date} count.json").exit_code == 0
    }

    for date in ["2027-01-07", "2027-02-08", "2027-01-32", "2027-1-15", "soon", ""] {
      refused = run_command("--boat {date} count.json")
      expect refused.exit_code == 2 and refused.stdout == "" and refused.stderr.contains("--boat")
    }
  })
}

test "a mistake in the file has the same exit code with a boat" with scenarios {
  with_count(one_islet(1, 1, ship: "2027-01-01"), () => {
    expect run_command("--boat 2027-01-08 count.json") == run_command("count.json")
  })
}

test "a boat helps on the morning of the first shortage, but not after it" {
  printed = reports.with_boat(example_file(), Date { year: 2027, month: 2, day: 1 })
  expect reports.suggestions(printed)
    == ["Fale Fenua Loa 690 L of water -", "Fale Fenua Loa 10 L of fuel -"]
  expect reports.still_short(printed) == ["Motu Iti is still short: the boat comes too late."]
  expect printed == reports.saved("late_boat")
}

fn january(day: Int) -> Date { Date { year: 2027, month: 1, day } }

test "a boat takes what would spoil first, but nothing that has expired" {
  store = [lot("tinned fish", 200, "2028-12-08"), lot("breadfruit", 50, "2027-01-09")]
  fale = [
    lot("water", 1000),
    lot("fuel", 20),
    lot("breadfruit", 160.5, "2027-01-12"),
    lot("tinned fish", 60, "2028-08-30"),
  ]
  motu_iti = [lot("water", 500), lot("fuel", 5), lot("tinned fish", 46, "2028-12-08")]
  islets = [
    islet("Store", store, adults: 0),
    islet("Fale", fale, adults: 10),
    islet("Motu Iti", motu_iti, adults: 10),
  ]
  printed = reports.with_boat(count_of("2027-01-18", islets), january(10))
  expect reports.suggestions(printed) == [
    "Fale Motu Iti 44 kg of breadfruit 2027-01-12",
    "Fale Motu Iti 2 kg of tinned fish 2028-08-30",
    "Store Motu Iti 45 kg of tinned fish 2028-12-08",
  ]
  expect printed == reports.saved("first_to_spoil")
}

test "a boat brings no fuel or rice that would cost drinking water" {
  store = [lot("water", 100), lot("fuel", 50), lot("rice", 500, "2027-07-27")]
  motu_iti = [lot("water", 215.5), lot("tinned fish", 120, "2028-12-08")]
  islets = [islet("Store", store, adults: 0), islet("Motu Iti", motu_iti, adults: 10)]
  printed = reports.with_boat(count_of("2027-01-18", islets), january(9))
  expect reports.suggestions(printed) == ["Store Motu Iti 85 L of water -"]
  expect printed == reports.saved("only_water")
}

test "an islet that can be made to last is served before one that can only gain days" {
  fenua_loa = [lot("water", 240), lot("tinned fish", 115, "2028-12-08")]
  motu_iti = [lot("water", 60), lot("tinned fish", 115, "2028-12-08")]
  fale = [lot("water", 400.9), lot("tinned fish", 115, "2028-12-08")]
  store = [lot("water", 70)]
  islets = [
    islet("Fenua Loa", fenua_loa, adults: 10),
    islet("Motu Iti", motu_iti, adults: 10),
    islet("Fale", fale, adults: 10),
    islet("Store", store, adults: 0),
  ]
  printed = reports.with_boat(count_of("2027-01-18", islets), january(9))
  expect reports.suggestions(printed) == [
    "Fale Fenua Loa 60 L of water -",
    "Fale Motu Iti 40 L of water -",
    "Store Motu Iti 50 L of water -",
  ]
  expect reports.still_short(printed)
    == ["Motu Iti is still short: too little is spare on the islets that last."]
  expect printed == reports.saved("served_first")
}

test "an islet that has been helped may send" {
  fenua_loa = [lot("water", 210), lot("tinned fish", 115, "2028-12-08")]
  motu_iti = [lot("water", 400), lot("tinned fish", 69, "2028-12-08")]
  store = [lot("tinned fish", 50, "2028-12-08"), lot("water", 40)]
  islets = [
    islet("Fenua Loa", fenua_loa, adults: 10),
    islet("Motu Iti", motu_iti, adults: 10),
    islet("Store", store, adults: 0),
  ]
  promise = transfer("Store", "Fenua Loa", "2027-01-11", lot("water", 40))
  printed = reports.with_boat(count_of("2027-01-18", islets, [promise]), january(8))
  expect reports.suggestions(printed)
    == ["Store Motu Iti 46 kg of tinned fish 2028-12-08", "Motu Iti Fenua Loa 50 L of water -"]
  expect printed == reports.saved("helped_sender")
}

test "two short islets don't swap" {
  fale = [lot("water", 300), lot("tinned fish", 115, "2028-12-08")]
  motu_iti = [lot("water", 150), lot("tinned fish", 500, "2028-12-08")]
  fenua_loa = [lot("water", 900), lot("tinned fish", 92, "2028-12-08")]
  islets = [
    islet("Fale", fale, adults: 10),
    islet("Motu Iti", motu_iti, adults: 10),
    islet("Fenua Loa", fenua_loa, adults: 10),
  ]
  printed = reports.with_boat(count_of("2027-01-18", islets), january(9))
  expect reports.suggestions(printed) == []
  expect reports.still_short(printed) == [
    "Motu Iti is still short: too little is spare on the islets that last.",
    "Fenua Loa is still short: too little is spare on the islets that last.",
  ]
  expect printed == reports.saved("no_swap")
}

// Returns the file with a report's suggestions entered, as the coordinator would enter them.
fn adopting(take file: CountFile, printed: Str, arrives: Date) -> CountFile {
  for row in reports.suggestions(printed) {
    words = row.words().list()
    [from, to, amount, _, "of", .., use_by] = words else panic("each islet's name is one word")
    goods = lot(
      words[5..words.size - 1].join(" "),
      amount.to_float() else panic("it's under a thousand, so it has no comma"),
      if use_by == "-" { none } else { use_by },
    )
    file.transfers.push(transfer(from, to, "{arrives}", goods))
  }

  file
}

test "with the suggested lines added to it, a file gives the report that was under them" (
  drawn: Count,
) {
  file = drawn.in_time().file()
  for day in 0..=drawn.ship {
    (suggestions, under) = reports.with_boat(file, date_on(day)).cut_text("\n\n")
    expect under == reports.of(adopting(file, suggestions, date_on(day)))
  }
}

test "a sack size changes just the requested rice in the example's report" with scenarios {
  in_sacks = example_report.utf8_lossy().replace("142 kg of rice", "150 kg of rice (6 sacks)")
  with_count(example_file().with_sack("rice", 25).json(), () => {
    expect run_command("count.json") == CommandResult { stdout: in_sacks }
  })
}

test "a sack size on any other food has no effect" {
  file = example_file().with_sack("breadfruit", 1000).with_sack("tinned fish", 12)
  expect reports.of(file) == example_report.utf8_lossy()
}

test "a wrong sack size is a mistake in the file, whichever food has it" with scenarios {
  on_rice = example_file().with_sack("rice", 0)
  on_breadfruit = example_file().with_sack("rice", 25).with_sack("breadfruit", 22.5)
  with_count(each(on_rice, on_breadfruit).json(), () => {
    refused = run_command("count.json")
    expect refused.exit_code == 1 and refused.stdout == "" and refused.stderr.contains("sack_kg")
  })
}

// Ten adults, with all the water and fuel that they need for ten days.
fn with_rice(name: Str, kg: F64) -> FileIslet {
  islet(name, [lot("water", 1000), lot("fuel", 20), lot("rice", kg, "2027-09-30")], adults: 10)
}

test "each islet's request is rounded up to its own sacks" {
  islets = [with_rice("Tepuka", 39), with_rice("Vasafua", 38), with_rice("Fualopa", 63.5)]
  printed = reports.of(count_of("2027-01-18", islets).with_sack("rice", 25))
  expect reports.requests(printed) == [
    "Vasafua 2027-01-13 50 kg of rice (2 sacks)",
    "Tepuka 2027-01-14 25 kg of rice (1 sack)",
    "Fualopa 2027-01-17 25 kg of rice (1 sack)",
  ]
  expect printed == reports.saved("own_sacks")
}

test "no water or fuel is requested for rice that will be left over" {
  loose = count_of("2027-01-18", [islet("Tepuka", [], adults: 4)])
  printed = reports.of(loose.with_sack("rice", 20))
  expect printed.lines()[7]
    == "Tepuka  2027-01-08   172 L of water, 3 L of fuel, 40 kg of rice (2 sacks)"
  expect printed == reports.of(loose).replace("26 kg of rice", "40 kg of rice (2 sacks)")
}

test "a thousand sacks are written with a comma" {
  stock = [lot("water", 15_000), lot("fuel", 260)]
  loose = count_of("2027-02-07", [islet("Fale", stock, adults: 60, children: 25, under_fives: 10)])
  printed = reports.of(loose.with_sack("rice", 1))
  expect printed.lines()[7] == "Fale   2027-01-08   1,626 kg of rice (1,626 sacks)"
  expect printed.replace(" (1,626 sacks)", "") == reports.of(loose)
}

test "the requests under a boat are in sacks, but its suggestions aren't" {
  loose = count_of("2027-01-18", [with_rice("Tepuka", 20), with_rice("Fale", 80)])
  printed = reports.with_boat(loose.with_sack("rice", 25), january(10))
  expect reports.suggestions(printed) == ["Fale Tepuka 12 kg of rice 2027-09-30"]
  expect reports.requests(printed) == ["Tepuka 2027-01-13 50 kg of rice (2 sacks)"]
  expect printed == reports.saved("sacks_under_a_boat")
}

// The store sends these to Motu on the day of the count.
fn from_store(sent: [FileLot]) -> List<FileTransfer> {
  sent.map(goods => transfer("Store", "Motu", "2027-01-08", goods))
}

// Motu has no fuel for its rice, and no water to spare for it.
fn beside_uncooked_rice(others: [FileIslet] = [], transfers: [FileTransfer] = []) -> CountFile {
  stock = [lot("water", 900), lot("rice", 200, "2027-01-18"), lot("tinned fish", 300, "2028-12-08")]
  islets = [islet("Motu", stock, adults: 10)] + others
  count_of("2027-02-07", islets, transfers, request_food: "tinned fish")
}

test "a request comes with a warning about extra goods" {
  printed = reports.of(beside_uncooked_rice())
  expect reports.requests(printed) == ["Motu 2027-02-03 45 kg of tinned fish"]
  expect printed.contains("Extra goods or mixed use-by dates can leave an islet short.")
  expect printed == reports.saved("extra_goods")
}

test "entering extra goods as transfers shows the harm that they do" {
  sent = [lot("tinned fish", 45, "2028-12-08"), lot("fuel", 20)]
  file = beside_uncooked_rice([islet("Store", sent, adults: 0)], from_store(sent))
  expect reports.estimates(reports.of(file))[0]
    == "Motu 30 25 2027-02-02, drinking water NO, 5 days early"
}

test "an islet that's a litre short sends nothing, and the reason allows for that" {
  fale = islet("Fale", [lot("water", 8999), lot("tinned fish", 9000, "2028-12-08")], adults: 100)
  motu = islet("Motu", [lot("water", 500)], adults: 2)
  printed = reports.with_boat(count_of("2027-02-07", [fale, motu]), january(8))
  expect reports.suggestions(printed) == []
  expect reports.still_short(printed) == [
    "Motu is still short: too little is spare on the islets that last.",
    "Fale is still short: too little is spare on the islets that last.",
  ]
  expect printed == reports.saved("a_litre_short")
}

fn rice_of_two_dates() -> List<FileLot> {
  [lot("rice", 20, "2027-06-30"), lot("rice", 5, "2028-06-30")]
}

// Motu takes the most water if it eats its milk, then the rice, and its fish last.
fn with_milk_and_fish(transfers: [FileTransfer] = []) -> CountFile {
  motu = [
    lot("water", 20),
    lot("fuel", 10),
    lot("milk powder", 12, "2027-12-31"),
    lot("tinned fish", 30, "2027-12-31"),
  ]
  store = [lot("water", 1000)] + rice_of_two_dates()
  islets = [islet("Motu", motu, adults: 2), islet("Store", store, adults: 0)]
  count_of("2027-02-07", islets, transfers).with_sack("rice", 25)
}

test "a request has the water for its rice to be eaten between two lots of one date" {
  printed = reports.of(with_milk_and_fish())
  expect reports.requests(printed) == ["Motu 2027-01-10 286 L of water, 25 kg of rice (1 sack)"]
  expect printed == reports.saved("between_lots")
}

test "that request lasts when it's filled from the store's two lots of rice" {
  sent = [lot("water", 286)] + rice_of_two_dates()
  printed = reports.of(with_milk_and_fish(from_store(sent)))
  expect reports.estimates(printed)[0] == "Motu 3 30 2027-02-07, drinking water yes"
  expect printed == reports.saved("between_lots_filled")
}

test "a request has the water for its rice to be eaten ahead of fish dated the eve of the ship" {
  stock = [lot("water", 900), lot("fuel", 30), lot("tinned fish", 300, "2027-02-06")]
  loose = count_of("2027-02-07", [islet("Motu", stock, adults: 10)])
  printed = reports.of(loose.with_sack("rice", 25))
  expect reports.requests(printed) == ["Motu 2027-02-03 100 L of water, 50 kg of rice (2 sacks)"]
  expect printed == reports.saved("eve_of_the_ship")
}

// Returns what the only islet of a count is told to request.
fn only_request(file: CountFile) -> Text {
  reports.requests(reports.of(file))[0].words().list()[2..].join(" ")
}

test "a request that's enough in every place doesn't grow" {
  // Cooking the rice ahead of the breadfruit could use 15 L, but people last on the fish instead.
  stock = [
    lot("water", 32),
    lot("fuel", 11),
    lot("tinned fish", 2, "2027-02-27"),
    lot("breadfruit", 10, "2027-01-18"),
  ]
  expect only_request(count_of("2027-01-19", [islet("Motu", stock, adults: 1)]))
    == "14 L of water, 4 kg of rice"
}

test "a request in sacks keeps the water that its dates called for" {
  stock = [
    lot("water", 11),
    lot("breadfruit", 2, "2027-01-11"),
    lot("tinned fish", 2, "2027-01-12"),
  ]
  loose = count_of("2027-01-12", [islet("Motu", stock, adults: 1)])
  expect only_request(loose) == "5 L of water, 1 L of fuel, 1 kg of rice"
  expect only_request(loose.with_sack("rice", 25))
    == "7 L of water, 1 L of fuel, 25 kg of rice (1 sack)"
}

test "a sack never lowers a request's water, even where it makes some needless" {
  // Eaten first, loose fish puts off the milk until the islet's water has expired. A sack replaces
  // it.
  stock = [lot("water", 30, "2027-01-09"), lot("water", 11), lot("milk powder", 2, "2027-01-16")]
  loose = count_of("2027-01-17", [islet("Motu", stock, adults: 1)], request_food: "tinned fish")
  expect only_request(loose) == "23 L of water, 6 kg of tinned fish"
  expect only_request(loose.with_sack("tinned fish", 25))
    == "23 L of water, 25 kg of tinned fish (1 sack)"
}

test "fish is sent without the spare rice that would cost drinking water" {
  motu = [lot("water", 900), lot("fuel", 30), lot("tinned fish", 300, "2029-01-31")]
  store = [lot("tinned fish", 400, "2029-01-31"), lot("rice", 200, "2027-09-30")]
  islets = [islet("Motu", motu, adults: 10), islet("Store", store, adults: 0)]
  printed = reports.with_boat(count_of("2027-02-07", islets), january(8))
  expect reports.suggestions(printed) == ["Store Motu 45 kg of tinned fish 2029-01-31"]
  expect printed == reports.saved("fish_without_rice")
}

test "so are fish and the fuel for an islet's own rice" {
  motu = [lot("water", 1000), lot("rice", 50, "2027-06-30"), lot("tinned fish", 200, "2029-01-31")]
  store = [lot("fuel", 40), lot("tinned fish", 60, "2029-01-31"), lot("rice", 200, "2027-09-30")]
  islets = [islet("Motu", motu, adults: 10), islet("Store", store, adults: 0)]
  printed = reports.with_boat(count_of("2027-02-07", islets), january(8))
  expect reports.suggestions(printed)
    == ["Store Motu 5 L of fuel -", "Store Motu 56 kg of tinned fish 2029-01-31"]
  expect printed == reports.saved("fish_and_fuel")
}

test "an islet that's helped in the second round goes on to help another" {
  islets = [
    islet("Motu", [lot("water", 900), lot("tinned fish", 23, "2029-01-31")], adults: 10),
    islet("Tepuka", [lot("water", 150), lot("tinned fish", 800, "2029-01-31")], adults: 10),
    islet("Fale", [lot("water", 3000), lot("fuel", 6), lot("rice", 192, "2027-09-30")], adults: 10),
    islet("Store", [lot("fuel", 40)], adults: 0),
  ]
  printed = reports.with_boat(count_of("2027-02-07", islets), january(8))
  expect reports.suggestions(printed) == [
    "Store Fale 14 L of fuel -",
    "Fale Tepuka 750 L of water -",
    "Tepuka Motu 322 kg of tinned fish 2029-01-31",
  ]
  expect printed == reports.saved("chain_of_help")
}

// Each lacks one thing for ten days, and has plenty of another. So help is often passed along.
table Neighbour | adults: Int | water: F64 | fuel: F64 | rice: F64 | fish: F64 {
  hungry        | 1           | 30         | 0         | 0         | 2
  dry           | 1           | 9          | 0         | 0         | 30
  without_fuel  | 1           | 99         | 0.3       | 7         | 0
  fuel_store    | 0           | 0          | 2         | 0         | 0
}

test "once the suggestions are adopted, no more are made" (neighbours: [Neighbour; 7]) {
  islets = List.filled_by(neighbours.size, at => {
    has = neighbours[at]
    foods = [lot("rice", has.rice, "2027-09-30"), lot("tinned fish", has.fish, "2029-01-31")]
    islet("islet{at}", [lot("water", has.water), lot("fuel", has.fuel)] + foods, has.adults)
  })

  file = count_of("2027-01-18", islets)
  adopted = adopting(file, reports.with_boat(file, january(8)), january(8))
  expect reports.with_boat(adopted, january(8)).lines()[0] == "No transfers are suggested."
}
