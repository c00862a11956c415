import server/scenarios { CommandResult, run_command }

fn with_tool(scene: fn()) { scenarios.run(main, autostart: false, scene) }

test "a wrong option is refused before anything is printed" with scenarios {
  with_tool(() => {
    for wrong in [
      "--banks 0", "--rounds 0", "--dishonest 4", "--slow E", "--tactic bribe", "--delay -1",
      "--issue 0",
    ] {
      result = run_command(wrong)
      expect result.exit_code == 2 and result.stdout == ""
      expect result.stderr.contains(wrong.cut(' ').0)
    }
  })
}

test "the exit code says whether the honest banks agree" with scenarios {
  with_tool(() => {
    expect run_command("--tactic equivocate --slow b").exit_code == 0
    expect run_command("--tactic equivocate --dishonest 2").exit_code == 1
  })
}
