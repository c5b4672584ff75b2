// These tests run the real main on a simulated machine.
import server/scenarios { run_command }

fn with_tool(scene: fn()) { scenarios.run(main, autostart: false, scene) }

test "the end of the input is the same as quitting" with scenarios {
  with_tool(() => {
    run = run_command("--town 7", input: "")
    expect run.exit_code == 0 and run.stdout.ends_with("Your move?\nYou leave town.\n")
    expect run_command("--town 7", input: "quit\nwait\n") == run
  })
}

test "a random town can be played again by its number" with scenarios {
  with_tool(() => {
    first = run_command("", input: "ask a\nretire\n")
    number = first.stdout.lines()[0].trim_prefix("FROM PAPER CLIP TO HOUSE (town ").trim_suffix(")")
    expect run_command("--town {number}", input: "ask a\nretire\n") == first
  })
}

test "a wrong option is refused" with scenarios {
  with_tool(() => {
    for options in ["--rivals 0", "--rivals 4", "--town soon"] {
      expect run_command(options).exit_code == 2
    }
  })
}
