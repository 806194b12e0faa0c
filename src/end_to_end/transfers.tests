// Tries planned transfers, from the file to the printed report or the refusal.
import server/scenarios { CommandResult, run_command }
import /src/count_file { CountFile, FileLot, FileTransfer, count_of, islet, lot, transfer }
import /src/main { with_count }
import ./reports

// Fale sends these to Motu Iti, which has the given stock and some tins.
fn sent_to_motu_iti(transfers: [FileTransfer], stock: [FileLot]) -> CountFile {
  tins = lot("tinned fish", 300, "2028-12-08")
  fale = [lot("water", 2000), lot("fuel", 50), lot("breadfruit", 100, "2027-01-12"), tins]
  islets = [islet("Fale", fale, adults: 10), islet("Motu Iti", stock + [tins], adults: 10)]
  count_of("2027-01-18", islets, transfers)
}

fn to_motu_iti(arrives: Str, goods: FileLot) -> FileTransfer {
  transfer("Fale", "Motu Iti", arrives, goods)
}

test "a transfer may arrive on its use-by date, or on the day of the ship" {
  transfers = [
    to_motu_iti("2027-01-12", lot("breadfruit", 20, "2027-01-12")),
    to_motu_iti("2027-01-18", lot("water", 600)),
  ]
  printed = reports.of(sent_to_motu_iti(transfers, [lot("water", 400), lot("fuel", 5)]))
  expect reports.account(printed, "Motu Iti").has("water (L) 400 0 600 310 0 690")
  expect reports.account(printed, "Motu Iti").has("breadfruit (kg) 0 0 20 20 0 0")
  expect printed == reports.saved("last_day_transfers")
}

test "a transfer that arrives after the ship is refused" with scenarios {
  with_count(sent_to_motu_iti([to_motu_iti("2027-01-19", lot("water", 600))], []).json(), () => {
    expect run_command("count.json") == CommandResult {
      exit_code: 1,
      stderr: "atoll: transfers[0]: it arrives after the day of the next ship, 2027-01-18\n",
    }
  })
}

test "a transfer that expires on the way is refused" with scenarios {
  transfers = [
    to_motu_iti("2027-01-10", lot("water", 600)),
    to_motu_iti("2027-01-13", lot("breadfruit", 20, "2027-01-12")),
  ]
  with_count(sent_to_motu_iti(transfers, [lot("water", 400), lot("fuel", 5)]).json(), () => {
    expect run_command("count.json") == CommandResult {
      exit_code: 1,
      stderr: "atoll: transfers[1]: it arrives after its use_by date, 2027-01-12\n",
    }
  })
}

test "a relay is refused, since an islet can only send what was counted on it" with scenarios {
  water = lot("water", 300)
  islets = [
    islet("Store", [water], adults: 0),
    islet("Fale", [], adults: 0),
    islet("Motu", [], adults: 10),
  ]
  relay = [
    transfer("Store", "Fale", "2027-01-08", water),
    transfer("Fale", "Motu", "2027-01-09", water),
  ]
  with_count(count_of("2027-01-18", islets, relay).json(), () => {
    expect run_command("count.json") == CommandResult {
      exit_code: 1,
      stderr: "atoll: transfers[1]: Fale has too little of that item with that use_by date\n",
    }
  })
}
