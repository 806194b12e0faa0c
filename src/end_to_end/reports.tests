// Makes reports as main does, with the real Python module, and picks out their lines so that a test
// can show just those that it's about.
import time { Date }
import /src/count_file { CountFile }
import /src/main

pub fn of(file: CountFile) -> Text { main.report_on(file.json()) }
pub fn with_boat(file: CountFile, date: Date) -> Text { main.report_with_boat(file.json(), date) }

pub const example: [u8] = embed "../../examples/atoll.txt"
pub const example_with_boat: [u8] = embed "../../examples/boat.txt"
const saved_files = embed "saved/"

// Returns a whole report from saved/, with which a test checks the rest of what it printed.
pub fn saved(name: Str) -> Text {
  file = saved_files.first_where(file => file.0 == "{name}.txt") else panic("no such report")
  file.1.utf8_lossy()
}

// Returns the lines under a heading, with single spaces.
fn section(report: Str, heading: Str) -> List<Text> {
  found =
    report.split_text("\n\n").first_where(part => part.lines()[0].contains(heading)) else return []
  found.lines()[1..].map(line => line.words().list().join(" "))
}

pub fn estimates(report: Str) -> List<Text> { section(report, "Lasts until the ship?") }

pub fn requests(report: Str) -> List<Text> {
  lines = section(report, "Quantity to request")
  end = lines.find_where(line => line.starts_with("Each request must arrive")) else return []
  lines[..end]
}

// Returns what the only short islet of a count is told to request. Its name has to be one word.
pub fn only_request(file: CountFile) -> Text {
  [row] = requests(of(file)) else panic("just one islet is short")
  row.words().list()[2..].join(" ")
}

pub fn account(report: Str, islet: Str) -> List<Text> { section(report, "{islet} needs")[1..] }

pub fn suggestions(report: Str) -> List<Text> {
  lines = section(report, "Suggested transfers")
  end = lines.find("The report below counts them as planned.") else return []
  lines[1..end]
}

pub fn still_short(report: Str) -> List<Str> {
  report.lines().filter(line => line.contains(" is still short: "))
}
