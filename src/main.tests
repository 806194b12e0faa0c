// Tries the command line and the exit codes, by running the real main, and the real Python module,
// on a simulated machine. The tests of what the reports say are in end_to_end/, by subject.
import server/scenarios { CommandResult, run_command, start_command }
import ./count_file { count_of, example_json, islet, lot, one_islet }
import ./end_to_end/reports

// Runs the scene on a machine that has this count in count.json.
pub fn with_count(source: [u8], scene: fn()) {
  scenarios.run(main, autostart: false, files: [("count.json", source.utf8_lossy())], scene)
}

test "the example gives its report" with scenarios {
  with_count(example_json, () => {
    expect run_command("count.json") == CommandResult { stdout: reports.example.utf8_lossy() }
  })
}

test "a sack size changes just the requested rice in the example's report" with scenarios {
  in_sacks = reports.example.utf8_lossy().replace("142 kg of rice", "150 kg of rice (6 sacks)")
  with_count(count_file.example().with_sack("rice", 25).json(), () => {
    expect run_command("count.json") == CommandResult { stdout: in_sacks }
  })
}

test "each failure has its exit code" with scenarios {
  with_count(one_islet(1, 1, ship: "2027-01-01"), () => {
    expect run_command("count.json") == CommandResult {
      exit_code: 1,
      stderr: "atoll: next_ship: it's before the date of the count\n",
    }

    expect run_command("x")
      == CommandResult { exit_code: 2, stderr: "atoll: \"x\": no such file or folder\n" }
    expect run_command("").exit_code == 2
  })
}

test "a wrong sack size is a mistake in the file, whichever food has it" with scenarios {
  on_rice = count_file.example().with_sack("rice", 0)
  on_breadfruit = count_file.example().with_sack("rice", 25).with_sack("breadfruit", 22.5)
  with_count(each(on_rice, on_breadfruit).json(), () => {
    refused = run_command("count.json")
    expect refused.exit_code == 1 and refused.stdout == "" and refused.stderr.contains("sack_kg")
  })
}

test "lost output is reported" with scenarios {
  with_count(example_json, () => {
    process = start_command("count.json")
    process.close_output()
    expect process.wait_for_exit(1m) == 3
  })
}

test "the example gives its suggestions for a boat" with scenarios {
  with_count(example_json, () => {
    expect run_command("--boat 2027-01-15 count.json")
      == CommandResult { stdout: reports.example_with_boat.utf8_lossy() }
    expect scenarios.read_file("count.json") == example_json.utf8_lossy()
  })
}

test "a boat's date has to be a day from the count's to the ship's" with scenarios {
  with_count(example_json, () => {
    for date in ["2027-01-08", "2027-02-07"] {
      expect run_command("--boat {date} count.json").exit_code == 0
    }

    for date in ["2027-01-07", "2027-02-08", "2027-01-32", "2027-1-15", "soon", ""] {
      refused = run_command("--boat {date} count.json")
      expect refused.exit_code == 2 and refused.stdout == "" and refused.stderr.contains("--boat")
    }
  })
}

test "a mistake in the file has the same exit code with a boat" with scenarios {
  with_count(one_islet(1, 1, ship: "2027-01-01"), () => {
    expect run_command("--boat 2027-01-08 count.json") == run_command("count.json")
  })
}

test "a mistake in the file is reported ahead of a boat's late date" with scenarios {
  motu = islet("Motu", [lot("water", 300), lot("rice", 100)], adults: 10)
  with_count(count_of("2027-01-18", [motu]).json(), () => {
    expect run_command("--boat 2027-01-19 count.json") == CommandResult {
      exit_code: 1,
      stderr: "atoll: islets[0].stock[1]: rice needs a use_by date\n",
    }
  })
}
