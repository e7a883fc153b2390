// The recordings and options that are refused, and the nearest ones that are accepted.
import server/scenarios { CommandResult, run_command }
import /src/main { triplet_sheet, with_tool }
import /src/old_module { OldModule }

fn refusal(exit_code: Int, message: Str) -> CommandResult {
  CommandResult { exit_code, stderr: "drumscribe: {message}\n" }
}

fn expect_bad_option(options: Str, named: Str) {
  refused = run_command(options, input: "0 snare\n0.5 snare\n")
  expect refused.exit_code == 2 and refused.stdout == "" and refused.stderr.contains(named)
}

test "bad input is reported, and nothing is printed" with scenarios {
  with_tool(() => {
    scenarios.write_file("take.mid", [0xff, 0x2f])
    expect run_command("take.mid") == refusal(1, "the recording isn't UTF-8 text")
    expect run_command("", input: "# silence\n") == refusal(1, "the recording has no hits")
    expect run_command("", input: "# nothing was played\n\n")
      == refusal(1, "the recording has no hits")
    expect run_command("", input: "0 kick\n86400.000001 kick\n")
      == refusal(1, "line 2: this hit is more than 24 hours after the first")
    expect run_command("", input: "0 kick\nsnare 1\n")
      == refusal(1, "line 2: the time isn't a usable number of seconds")
    expect run_command("lost.txt") == refusal(2, "\"lost.txt\": no such file or folder")
  })
}

test "an empty recording never reaches the C module" with scenarios {
  with_tool(() => {
    expect run_command(each("", "--click 120")) == refusal(1, "the recording has no hits")
    expect OldModule.find_beats never called
    expect OldModule.snap never called
  })
}

test "a refusal in a later take prints nothing of the earlier ones" with scenarios {
  with_tool(() => {
    expect run_command("", input: "0 kick\n0.6 snare\n30 kick\nsoon snare\n")
      == refusal(1, "line 4: the time isn't a usable number of seconds")
    expect run_command("", input: "0 kick\n50000 kick\n86400.000001 kick\n")
      == refusal(1, "line 3: this hit is more than 24 hours after the first")
  })
}

test "refusing the C module's answer for a later take prints no earlier one" with scenarios {
  with_tool(() => {
    OldModule.snap.answer_next([0])
    OldModule.snap.answer_next([1])
    expect run_command("", input: "0 kick\n30 kick\n")
      == refusal(1, "the C module lost, reordered or misplaced a hit")
  })
}

test "--meter, --bpm and --clutter are refused just outside their ranges" with scenarios {
  with_tool(() => {
    for bad in ["0", "33"] { expect_bad_option("--meter {bad}", "--meter") }
    for bad in ["19", "401"] { expect_bad_option("--bpm {bad}", "--bpm") }
    expect_bad_option("--clutter -1", "--clutter")
  })
}

test "--pickup is a whole number from 0 to 1000" with scenarios {
  with_tool(() => {
    for count in [0, 5, 1000] {
      expect run_command("--meter 2 --pickup {count} triplet.txt").stdout == triplet_sheet
    }

    for bad in ["1001", "-1", "1.5", "one", ""] { expect_bad_option("--pickup {bad}", "--pickup") }
  })
}

test "--click is from 20 to 400, with at most two decimals, and rules out --bpm" with scenarios {
  with_tool(() => {
    for tempo in ["20", "20.01", "399.9", "400"] {
      expect run_command("--click {tempo}", input: "0 snare\n").stdout.lines()[0]
        == "1 hit in 1 bar of 4/4, to a click of {tempo} beats a minute"
    }

    for bad in ["19.99", "400.01", "92.505", "92.500", "92.", "+92", "-92", "1e2", "fast", ""] {
      expect_bad_option("--click {bad}", "--click")
    }

    expect_bad_option("--click 120 --bpm 120", "--bpm")
    expect run_command("--click 120", input: "") == refusal(1, "the recording has no hits")
  })
}

test "--downbeat is a time, and needs --click and no pickup" with scenarios {
  with_tool(() => {
    for bad in ["soon", "1,5", "NaN", "inf", "1e300", ""] {
      expect_bad_option("--click 120 --downbeat {bad}", "--downbeat")
    }

    expect_bad_option("--downbeat 0", "--click")
    expect_bad_option("--click 120 --downbeat 0 --pickup 1", "--pickup")
    expect run_command("--click 120 --downbeat -.5 --pickup 0 triplet.txt").exit_code == 0
  })
}

test "--timing is a whole number from 0 to 1000" with scenarios {
  with_tool(() => {
    for limit in [0, 1000] {
      expect run_command("--timing {limit} triplet.txt").exit_code == 0
    }

    for bad in ["1001", "-1", "1.5", "soon", ""] { expect_bad_option("--timing {bad}", "--timing") }
  })
}

test "--dots takes no value, and is in the help" with scenarios {
  with_tool(() => {
    expect run_command("--meter 2 --dots triplet.txt") == CommandResult { stdout: triplet_sheet }
    expect_bad_option("--dots=yes", "--dots")
    expect run_command("--help").stdout
      .lines()
      .any(row => row.contains("--dots") and row.contains("dotted note"))
  })
}
