// These tests run the real main on a simulated machine.
import server/scenarios { CommandResult, run_command, start_command }

const gorge: Str = embed "../examples/gorge.json"

fn with_tool(scene: fn()) {
  scenarios.run(main, autostart: false, files: [("gorge.json", gorge)], scene)
}

fn refusal(message: Str) -> CommandResult {
  CommandResult { exit_code: 2, stderr: "footbridge: {message}\n" }
}

test "reads a file or standard input" with scenarios {
  with_tool(() => {
    expect run_command("gorge.json").stdout.contains("2.295      4480        14.0       3.146  yes")
    expect run_command("-", input: gorge) == run_command("gorge.json")
  })
}

test "says what's wrong with its input" with scenarios {
  with_tool(() => {
    expect run_command("x") == refusal(`"x": no such file or folder`)
    expect run_command("-", input: gorge.replace("1.0,", "0.01,"))
      == refusal(`"deck.damping_percent": must be 0.1 to 50`)
    expect run_command("-", input: gorge.replace("21]", "7]"))
      == refusal("the mounting point at 7.000 m is listed twice")
    expect run_command("-", input: gorge.replace("4.2e8", "4.2")) == refusal(
      "the deck has too many spans, or is too soft, to analyze: check that its stiffness is in N·m²"
    )
  })
}

test "says when its output is lost" with scenarios {
  with_tool(() => {
    process = start_command("gorge.json")
    process.close_output()
    expect process.wait_for_exit(1m) == 3
  })
}
