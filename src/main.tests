import server/scenarios { CommandResult, run_command }

fn with_tool(scene: fn()) { scenarios.run(main, autostart: false, scene) }

test "a wrong option is refused before anything is printed" with scenarios {
  with_tool(() => {
    for wrong in [
      "--banks 0", "--rounds 0", "--dishonest 4", "--slow E", "--tactic bribe", "--delay -1",
      "--issue 0",
    ] {
      result = run_command(wrong)
      expect result.exit_code == 2 and result.stdout == ""
      expect result.stderr.contains(wrong.cut(' ').0)
    }
  })
}

test "the exit code says whether the honest banks agree" with scenarios {
  with_tool(() => {
    expect run_command("--tactic equivocate --slow b").exit_code == 0

    split = run_command("--tactic equivocate --dishonest 2")
    expect split.exit_code == 1
    expect split.stdout.contains("A third or more are dishonest")
    expect split.stdout.contains("\nBROKEN: banks ") and not split.stdout.contains("\nOK")
  })
}

const skipped_anchor_report: [u8] = embed "../test/skipped_anchor.out"

test "the whole report of a run with a skipped anchor" with scenarios {
  with_tool(() => {
    expect run_command("--seed 256 --rounds 7 --orders 8")
      == CommandResult { stdout: skipped_anchor_report.utf8_lossy() }
  })
}

test "the report is for the run and the issue that the options ask for" with scenarios {
  with_tool(() => {
    options = "--banks 7 --dishonest 2 --tactic snub --tactic forge --slow c --seed 5 --issue 45"
    text = run_command(options).stdout
    expect text.starts_with("""
      Banks: 7. Quorum: 5. Votes to commit an anchor: 3. Seed: 5.
      Dishonest: F, G (snub, forge).
      Slow: C.

      """)
    expect text.contains("for an issue of 45m\n") and text.contains("Allotted: 45m,")
  })
}

test "a run that's too short or has no quorum says what's missing" with scenarios {
  with_tool(() => {
    short = run_command("--rounds 2 --dishonest 0").stdout
    expect short.contains("undecided") and short.contains("No anchor has committed.")
    expect short.contains("not in the book: 12 placed with honest banks, 0 with dishonest")
    expect run_command("--dishonest 2 --tactic silent").stdout.contains("No batch was certified.")
  })
}

test "options at the ends of their ranges" with scenarios {
  with_tool(() => {
    for options in [
      "--banks 1 --rounds 1 --orders 0 --issue 1",
      "--delay 0 --timeout 0",
      "--delay 4294967295 --timeout 4294967295 --slow A --issue 4294967295",
      "--seed=-9223372036854775808",
    ] {
      expect run_command(options).exit_code == 0
    }
  })
}

test "a refused number isn't answered with a range that begins too low" with scenarios {
  with_tool(() => {
    for option in ["--rounds", "--issue"] {
      expect run_command("{option} 0").exit_code == 2
      expect not run_command("{option} -1").stderr.contains(" 0 to ")
    }
  })
}

test "each option accepts the lowest number that its error offers" with scenarios {
  with_tool(() => {
    var tried = 0
    for option in run_command("--help").stdout.words().filter(word => word.starts_with("--")) {
      offered = run_command("{option} -1").stderr.words().filter_map(word => word.to_u64())
      lowest = offered.min() else continue
      expect run_command("{option} {lowest}").exit_code == 0
      tried += 1
    }

    expect tried >= 7
  })
}
