// Tries requests in sacks, from the file to the printed report.
import /src/count_file { FileIslet, count_of, islet, january, lot }
import ./reports { only_request }

test "a sack size on any other food has no effect" {
  file = count_file.example().with_sack("breadfruit", 1000).with_sack("tinned fish", 12)
  expect reports.of(file) == reports.example.utf8_lossy()
}

// Ten adults, with all the water and fuel that they need for ten days.
fn with_rice(name: Str, kg: F64) -> FileIslet {
  islet(name, [lot("water", 1000), lot("fuel", 20), lot("rice", kg, "2027-09-30")], adults: 10)
}

test "each islet's request is rounded up to its own sacks" {
  islets = [with_rice("Tepuka", 39), with_rice("Vasafua", 38), with_rice("Fualopa", 63.5)]
  printed = reports.of(count_of("2027-01-18", islets).with_sack("rice", 25))
  expect reports.requests(printed) == [
    "Vasafua 2027-01-13 50 kg of rice (2 sacks)",
    "Tepuka 2027-01-14 25 kg of rice (1 sack)",
    "Fualopa 2027-01-17 25 kg of rice (1 sack)",
  ]
  expect printed == reports.saved("own_sacks")
}

test "the requests under a boat are in sacks, but its suggestions aren't" {
  loose = count_of("2027-01-18", [with_rice("Tepuka", 20), with_rice("Fale", 80)])
  printed = reports.with_boat(loose.with_sack("rice", 25), january(10))
  expect reports.suggestions(printed) == ["Fale Tepuka 12 kg of rice 2027-09-30"]
  expect reports.requests(printed) == ["Tepuka 2027-01-13 50 kg of rice (2 sacks)"]
  expect printed == reports.saved("sacks_under_a_boat")
}

test "no water or fuel is requested for rice that will be left over" {
  loose = count_of("2027-01-18", [islet("Tepuka", [], adults: 4)])
  printed = reports.of(loose.with_sack("rice", 20))
  expect printed.lines()[7]
    == "Tepuka  2027-01-08   172 L of water, 3 L of fuel, 40 kg of rice (2 sacks)"
  expect printed == reports.of(loose).replace("26 kg of rice", "40 kg of rice (2 sacks)")
}

test "a thousand sacks are written with a comma" {
  stock = [lot("water", 15_000), lot("fuel", 260)]
  loose = count_of("2027-02-07", [islet("Fale", stock, adults: 60, children: 25, under_fives: 10)])
  printed = reports.of(loose.with_sack("rice", 1))
  expect printed.lines()[7] == "Fale   2027-01-08   1,626 kg of rice (1,626 sacks)"
  expect printed.replace(" (1,626 sacks)", "") == reports.of(loose)
}

test "a request in sacks keeps the water that its dates called for" {
  stock = [
    lot("water", 11),
    lot("breadfruit", 2, "2027-01-11"),
    lot("tinned fish", 2, "2027-01-12"),
  ]
  loose = count_of("2027-01-12", [islet("Motu", stock, adults: 1)])
  expect only_request(loose) == "5 L of water, 1 L of fuel, 1 kg of rice"
  expect only_request(loose.with_sack("rice", 25))
    == "7 L of water, 1 L of fuel, 25 kg of rice (1 sack)"
}

test "a sack never lowers a request's water, even where it makes some needless" {
  // Eaten first, loose fish puts off the milk until the islet's water has expired. A sack replaces
  // it.
  stock = [lot("water", 30, "2027-01-09"), lot("water", 11), lot("milk powder", 2, "2027-01-16")]
  loose = count_of("2027-01-17", [islet("Motu", stock, adults: 1)], request_food: "tinned fish")
  expect only_request(loose) == "23 L of water, 6 kg of tinned fish"
  expect only_request(loose.with_sack("tinned fish", 25))
    == "23 L of water, 25 kg of tinned fish (1 sack)"
  expect reports.of(loose.with_sack("tinned fish", 25)) == reports.saved("raised_to_loose")
}
