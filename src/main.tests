// These tests run the real main on a simulated machine.
import server/scenarios { CommandResult, run_command, start_command }

const gorge: Str = embed "../examples/gorge.json"
const gorge_report: Str = embed "../examples/gorge.txt"

fn with_tool(scene: fn()) {
  scenarios.run(main, autostart: false, files: [("gorge.json", gorge)], scene)
}

fn refusal(message: Str) -> CommandResult {
  CommandResult { exit_code: 2, stderr: "footbridge: {message}\n" }
}

test "prints the example's report" with scenarios {
  with_tool(() => {
    expect run_command("gorge.json") == CommandResult { stdout: gorge_report }
  })
}

test "reports the very design that passed, when a plate fewer wouldn't" with scenarios {
  input = `{"deck":{"length_m":28,"stiffness_n_m2":4.2e8,"mass_kg_per_m":320,`
    + `"snow_kg_per_m":0,"damping_percent":1,`
    + `"supports":[{"at_m":0,"kind":"pinned"},{"at_m":28,"kind":"pinned"}]},`
    + `"walking":{"rates_hz":[1.6,2.4]},"limit_m_per_s2":0.7,`
    + `"hardware":{"mounting_points_m":[14],"plate_kg":0.5,"max_plates":100}}`
  with_tool(() => {
    stdout = """
      Natural modes, without dampers
        deck        mode     Hz  modal kg  crest at m  m/s² alone  can walkers excite it?
        bare           1  2.295      4480        14.0       3.146  yes, at 2.295 Hz
        bare           2  9.182      4480         7.0       0.011  no
        snow-laden     1  2.295      4480        14.0       3.146  yes, at 2.295 Hz
        snow-laden     2  9.182      4480         7.0       0.011  no

      Dampers: 99 plates of the 100 allowed, 49.5 kg in all
        at m  plates    kg  spring N/m  dashpot N·s/m  tuned to Hz  damping %
          14      99  49.5       10190          94.39        2.284        6.6

      Peak acceleration in m/s², with * where it's over the limit
        rate Hz  bare before  bare after  snow before  snow after
          1.600        0.092       0.094        0.092       0.094
          2.296      * 3.146       0.626      * 3.146       0.626
          2.384      * 0.848       0.700      * 0.848       0.700
          2.400      * 0.734       0.693      * 0.734       0.693
          worst      * 3.146       0.700      * 3.146       0.700

      PASS: this design meets the limit of 0.700 m/s², bare and snow-laden.
      The worst is 0.700 m/s², bare, at 2.384 Hz and 14.0 m along the deck (168 walking rates checked).

      """
    expect run_command("-", input) == CommandResult { stdout }
  })
}

test "exits with 1 and shows its best try when the plates run out" with scenarios {
  with_tool(() => {
    run = run_command("-", input: gorge.replace("24\n", "1\n"))
    expect run.exit_code == 1 and run.stderr == ""
    expect run.stdout.contains("Dampers: 1 plate of the 1 allowed, 20 kg in all")
    expect run.stdout.contains("FAIL: no design was found") and not run.stdout.contains("PASS")
  })
}

test "says why there are no dampers" with scenarios {
  (from, to, exit_code, why) = each(
    ("0.7", "3.146", 0, "the deck doesn't need any"),
    ("24\n", "0\n", 1, "no plates are allowed"),
    ("7, 10.5, 14, 17.5, 21", "", 1, "no mounting points are listed"),
    ("7, 10.5, 14, 17.5, 21", "28", 1, "none that were tried"),
  )
  with_tool(() => {
    run = run_command("-", input: gorge.replace(from, to))
    expect run.exit_code == exit_code and run.stdout.contains("No dampers: {why}")
  })
}

test "an acceleration that's just over the limit doesn't print as the limit" with scenarios {
  with_tool(() => {
    // At 1.6 Hz, the snow-laden deck reaches 0.1175.
    input = gorge.replace(", 1.7, 1.8, 1.9, 2.0, 2.1, 2.2, 2.3, 2.4", "").replace("24\n", "0\n")
    run = run_command("-", input: input.replace("0.7", "0.117"))
    expect run.exit_code == 1 and run.stdout.contains("* 0.118")
    expect run.stdout.contains("The worst is 0.118 m/s², snow-laden, at 1.600 Hz and 14.0 m")
  })
}

test "says what's wrong with its input" with scenarios {
  with_tool(() => {
    expect run_command("x") == refusal(`"x": no such file or folder`)
    expect run_command("-", input: gorge.replace("1.0,", "0.01,"))
      == refusal(`"deck.damping_percent": must be 0.1 to 50`)
    expect run_command("-", input: gorge.replace("21]", "7]"))
      == refusal("the mounting point at 7.000 m is listed twice")
    expect run_command("-", input: gorge.replace("4.2e8", "4.2")) == refusal(
      "the deck has too many spans, or is too soft, to analyze: check that its stiffness is in N·m²"
    )
  })
}

test "says when its output is lost" with scenarios {
  with_tool(() => {
    process = start_command("gorge.json")
    process.close_output()
    expect process.wait_for_exit(1m) == 3
  })
}
