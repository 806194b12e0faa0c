// Tries --boat, from the file to the printed suggestions and back into the file.
import time { Date }
import /src/count_file { CountFile, count_of, islet, january, lot, transfer }
import /src/counts { Count, date_on }
import ./reports

test "a boat helps on the morning of the first shortage, but not after it" {
  printed = reports.with_boat(count_file.example(), Date { year: 2027, month: 2, day: 1 })
  expect reports.suggestions(printed)
    == ["Fale Fenua Loa 690 L of water -", "Fale Fenua Loa 10 L of fuel -"]
  expect reports.still_short(printed) == ["Motu Iti is still short: the boat comes too late."]
  expect printed == reports.saved("late_boat")
}

test "a boat takes what would spoil first, but nothing that has expired" {
  store = [lot("tinned fish", 200, "2028-12-08"), lot("breadfruit", 50, "2027-01-09")]
  fale = [
    lot("water", 1000),
    lot("fuel", 20),
    lot("breadfruit", 160.5, "2027-01-12"),
    lot("tinned fish", 60, "2028-08-30"),
  ]
  motu_iti = [lot("water", 500), lot("fuel", 5), lot("tinned fish", 46, "2028-12-08")]
  islets = [
    islet("Store", store, adults: 0),
    islet("Fale", fale, adults: 10),
    islet("Motu Iti", motu_iti, adults: 10),
  ]
  printed = reports.with_boat(count_of("2027-01-18", islets), january(10))
  expect reports.suggestions(printed) == [
    "Fale Motu Iti 44 kg of breadfruit 2027-01-12",
    "Fale Motu Iti 2 kg of tinned fish 2028-08-30",
    "Store Motu Iti 45 kg of tinned fish 2028-12-08",
  ]
  expect printed == reports.saved("first_to_spoil")
}

test "a boat brings no fuel or rice that would cost drinking water" {
  store = [lot("water", 100), lot("fuel", 50), lot("rice", 500, "2027-07-27")]
  motu_iti = [lot("water", 215.5), lot("tinned fish", 120, "2028-12-08")]
  islets = [islet("Store", store, adults: 0), islet("Motu Iti", motu_iti, adults: 10)]
  printed = reports.with_boat(count_of("2027-01-18", islets), january(9))
  expect reports.suggestions(printed) == ["Store Motu Iti 85 L of water -"]
  expect printed == reports.saved("only_water")
}

test "fish is sent without the spare rice that would cost drinking water" {
  motu = [lot("water", 900), lot("fuel", 30), lot("tinned fish", 300, "2029-01-31")]
  store = [lot("tinned fish", 400, "2029-01-31"), lot("rice", 200, "2027-09-30")]
  islets = [islet("Motu", motu, adults: 10), islet("Store", store, adults: 0)]
  printed = reports.with_boat(count_of("2027-02-07", islets), january(8))
  expect reports.suggestions(printed) == ["Store Motu 45 kg of tinned fish 2029-01-31"]
  expect printed == reports.saved("fish_without_rice")
}

test "fish and the fuel for an islet's own rice are sent without the spare rice" {
  motu = [lot("water", 1000), lot("rice", 50, "2027-06-30"), lot("tinned fish", 200, "2029-01-31")]
  store = [lot("fuel", 40), lot("tinned fish", 60, "2029-01-31"), lot("rice", 200, "2027-09-30")]
  islets = [islet("Motu", motu, adults: 10), islet("Store", store, adults: 0)]
  printed = reports.with_boat(count_of("2027-02-07", islets), january(8))
  expect reports.suggestions(printed)
    == ["Store Motu 5 L of fuel -", "Store Motu 56 kg of tinned fish 2029-01-31"]
  expect printed == reports.saved("fish_and_fuel")
}

test "an islet that can be made to last is served before one that can only gain days" {
  fenua_loa = [lot("water", 240), lot("tinned fish", 115, "2028-12-08")]
  motu_iti = [lot("water", 60), lot("tinned fish", 115, "2028-12-08")]
  fale = [lot("water", 400.9), lot("tinned fish", 115, "2028-12-08")]
  store = [lot("water", 70)]
  islets = [
    islet("Fenua Loa", fenua_loa, adults: 10),
    islet("Motu Iti", motu_iti, adults: 10),
    islet("Fale", fale, adults: 10),
    islet("Store", store, adults: 0),
  ]
  printed = reports.with_boat(count_of("2027-01-18", islets), january(9))
  expect reports.suggestions(printed) == [
    "Fale Fenua Loa 60 L of water -",
    "Fale Motu Iti 40 L of water -",
    "Store Motu Iti 50 L of water -",
  ]
  expect reports.still_short(printed)
    == ["Motu Iti is still short: too little is spare on the islets that last."]
  expect printed == reports.saved("served_first")
}

test "two short islets don't swap" {
  fale = [lot("water", 300), lot("tinned fish", 115, "2028-12-08")]
  motu_iti = [lot("water", 150), lot("tinned fish", 500, "2028-12-08")]
  fenua_loa = [lot("water", 900), lot("tinned fish", 92, "2028-12-08")]
  islets = [
    islet("Fale", fale, adults: 10),
    islet("Motu Iti", motu_iti, adults: 10),
    islet("Fenua Loa", fenua_loa, adults: 10),
  ]
  printed = reports.with_boat(count_of("2027-01-18", islets), january(9))
  expect reports.suggestions(printed) == []
  expect reports.still_short(printed) == [
    "Motu Iti is still short: too little is spare on the islets that last.",
    "Fenua Loa is still short: too little is spare on the islets that last.",
  ]
  expect printed == reports.saved("no_swap")
}

test "an islet that's a litre short sends nothing, and the reason allows for that" {
  fale = islet("Fale", [lot("water", 8999), lot("tinned fish", 9000, "2028-12-08")], adults: 100)
  motu = islet("Motu", [lot("water", 500)], adults: 2)
  printed = reports.with_boat(count_of("2027-02-07", [fale, motu]), january(8))
  expect reports.suggestions(printed) == []
  expect reports.still_short(printed) == [
    "Motu is still short: too little is spare on the islets that last.",
    "Fale is still short: too little is spare on the islets that last.",
  ]
  expect printed == reports.saved("a_litre_short")
}

test "a sender holds back unused fish, if it would otherwise mix milk with its drinking water" {
  fish = lot("tinned fish", 15, "2027-09-30")
  fale = [lot("water", 30), fish, lot("milk powder", 0.9, "2027-09-30"), fish]
  islets = [islet("Fale", fale, adults: 1), islet("Motu", [lot("water", 30)], adults: 1)]
  file = count_of("2027-01-18", islets, request_food: "tinned fish")
  printed = reports.with_boat(file, january(8))
  expect reports.suggestions(printed) == ["Fale Motu 4 kg of tinned fish 2027-09-30"]
  expect printed == reports.saved("held_back")
}

test "an islet that has been helped may send" {
  fenua_loa = [lot("water", 210), lot("tinned fish", 115, "2028-12-08")]
  motu_iti = [lot("water", 400), lot("tinned fish", 69, "2028-12-08")]
  store = [lot("tinned fish", 50, "2028-12-08"), lot("water", 40)]
  islets = [
    islet("Fenua Loa", fenua_loa, adults: 10),
    islet("Motu Iti", motu_iti, adults: 10),
    islet("Store", store, adults: 0),
  ]
  promise = transfer("Store", "Fenua Loa", "2027-01-11", lot("water", 40))
  printed = reports.with_boat(count_of("2027-01-18", islets, [promise]), january(8))
  expect reports.suggestions(printed)
    == ["Store Motu Iti 46 kg of tinned fish 2028-12-08", "Motu Iti Fenua Loa 50 L of water -"]
  expect printed == reports.saved("helped_sender")
}

test "an islet that's helped in the second round goes on to help another" {
  islets = [
    islet("Motu", [lot("water", 900), lot("tinned fish", 23, "2029-01-31")], adults: 10),
    islet("Tepuka", [lot("water", 150), lot("tinned fish", 800, "2029-01-31")], adults: 10),
    islet("Fale", [lot("water", 3000), lot("fuel", 6), lot("rice", 192, "2027-09-30")], adults: 10),
    islet("Store", [lot("fuel", 40)], adults: 0),
  ]
  printed = reports.with_boat(count_of("2027-02-07", islets), january(8))
  expect reports.suggestions(printed) == [
    "Store Fale 14 L of fuel -",
    "Fale Tepuka 750 L of water -",
    "Tepuka Motu 322 kg of tinned fish 2029-01-31",
  ]
  expect printed == reports.saved("chain_of_help")
}

// Returns the file with a report's suggestions entered, as the coordinator would enter them.
fn adopting(take file: CountFile, printed: Str, arrives: Date) -> CountFile {
  for row in reports.suggestions(printed) {
    words = row.words().list()
    [from, to, amount, _, "of", .., use_by] = words else panic("each islet's name is one word")
    goods = lot(
      words[5..words.size - 1].join(" "),
      amount.to_float() else panic("it's under a thousand, so it has no comma"),
      if use_by == "-" { none } else { use_by },
    )
    file.transfers.push(transfer(from, to, "{arrives}", goods))
  }

  file
}

test "with the suggested lines added to it, a file gives the report that was under them" (
  drawn: Count,
) {
  file = drawn.in_time().file()
  for day in 0..=drawn.ship {
    (suggestions, under) = reports.with_boat(file, date_on(day)).cut_text("\n\n")
    expect under == reports.of(adopting(file, suggestions, date_on(day)))
  }
}

// Each lacks one thing for ten days, and has plenty of another. So help is often passed along.
table Neighbour | adults: Int | water: F64 | fuel: F64 | rice: F64 | fish: F64 {
  hungry        | 1           | 30         | 0         | 0         | 2
  dry           | 1           | 9          | 0         | 0         | 30
  without_fuel  | 1           | 99         | 0.3       | 7         | 0
  fuel_store    | 0           | 0          | 2         | 0         | 0
}

test "once the suggestions are adopted, no more are made" (neighbours: [Neighbour; 7]) {
  islets = List.filled_by(neighbours.size, at => {
    has = neighbours[at]
    foods = [lot("rice", has.rice, "2027-09-30"), lot("tinned fish", has.fish, "2029-01-31")]
    islet("islet{at}", [lot("water", has.water), lot("fuel", has.fuel)] + foods, has.adults)
  })

  file = count_of("2027-01-18", islets)
  adopted = adopting(file, reports.with_boat(file, january(8)), january(8))
  expect reports.with_boat(adopted, january(8)).lines()[0] == "No transfers are suggested."
}
