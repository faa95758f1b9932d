// These tests run the real main on a simulated machine.
import server/scenarios { CommandResult, run_command, start_command }

const gorge: Str = embed "../examples/gorge.json"
const gorge_report: Str = embed "../examples/gorge.txt"

fn with_tool(scene: fn()) {
  scenarios.run(main, autostart: false, files: [("gorge.json", gorge)], scene)
}

fn refusal(message: Str) -> CommandResult {
  CommandResult { exit_code: 2, stderr: "footbridge: {message}\n" }
}

test "prints the example's report" with scenarios {
  with_tool(() => {
    expect run_command("gorge.json") == CommandResult { stdout: gorge_report }
  })
}

test "exits with 1 and shows its best try when the plates run out" with scenarios {
  with_tool(() => {
    run = run_command("-", input: gorge.replace("24\n", "1\n"))
    expect run.exit_code == 1 and run.stderr == ""
    expect run.stdout.contains("Dampers: 1 plate of the 1 allowed, 20 kg in all")
    expect run.stdout.contains("FAIL: no design was found") and not run.stdout.contains("PASS")
  })
}

test "says why there are no dampers" with scenarios {
  (from, to, exit_code, why) = each(
    ("0.7", "3.146", 0, "the deck doesn't need any"),
    ("24\n", "0\n", 1, "no plates are allowed"),
    ("7, 10.5, 14, 17.5, 21", "", 1, "no mounting points are listed"),
    ("7, 10.5, 14, 17.5, 21", "28", 1, "none that were tried"),
  )
  with_tool(() => {
    run = run_command("-", input: gorge.replace(from, to))
    expect run.exit_code == exit_code and run.stdout.contains("No dampers: {why}")
  })
}

test "an acceleration that's just over the limit doesn't print as the limit" with scenarios {
  with_tool(() => {
    // At 1.6 Hz, the snow-laden deck reaches 0.1175.
    input = gorge.replace(", 1.7, 1.8, 1.9, 2.0, 2.1, 2.2, 2.3, 2.4", "").replace("24\n", "0\n")
    run = run_command("-", input: input.replace("0.7", "0.117"))
    expect run.exit_code == 1 and run.stdout.contains("* 0.118")
    expect run.stdout.contains("The worst is 0.118 m/s², snow-laden, at 1.600 Hz and 14.0 m")
  })
}

test "says what's wrong with its input" with scenarios {
  with_tool(() => {
    expect run_command("x") == refusal(`"x": no such file or folder`)
    expect run_command("-", input: gorge.replace("1.0,", "0.01,"))
      == refusal(`"deck.damping_percent": must be 0.1 to 50`)
    expect run_command("-", input: gorge.replace("21]", "7]"))
      == refusal("the mounting point at 7.000 m is listed twice")
    expect run_command("-", input: gorge.replace("4.2e8", "4.2")) == refusal(
      "the deck has too many spans, or is too soft, to analyze: check that its stiffness is in N·m²"
    )
  })
}

test "says when its output is lost" with scenarios {
  with_tool(() => {
    process = start_command("gorge.json")
    process.close_output()
    expect process.wait_for_exit(1m) == 3
  })
}
