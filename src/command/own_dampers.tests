// What the command prints about the designer's own dampers.
import server/scenarios { CommandResult }
import ../bridge { Bridge, Entry }
import ../main { gorge_report, refusal, run_on, run_with_field }
import ../samples { gorge, gorge_at, gorge_dampers, plates_at }

test "the example's dampers, entered in any order, print the example's report" with scenarios {
  var entered = gorge()
  entered.hardware.dampers = gorge_dampers
  expect run_on(entered) == CommandResult { stdout: gorge_report }
}

test "my own damper is checked unrounded, though it's needless and makes things worse"
    with scenarios {
  var entered = gorge_at([2.1], snow: 0.0)
  entered.limit_m_per_s2 = 0.4
  entered.hardware.dampers = [
    Entry { at_m: 14, plates: 5, spring_n_per_m: 19_250.5, dashpot_n_s_per_m: 130.0 },
  ]
  stdout = """
    Natural modes, without dampers
      deck        mode     Hz  modal kg  crest at m  m/s² alone  can walkers excite it?
      bare           1  2.295      4480        14.0       0.342  no
      bare           2  9.182      4480         7.0       0.008  no
      snow-laden     1  2.295      4480        14.0       0.342  no
      snow-laden     2  9.182      4480         7.0       0.008  no

    Dampers: 5 plates of the 24 allowed, 100 kg in all
      at m  plates   kg  spring N/m  dashpot N·s/m  tuned to Hz  damping %  travel mm
        14       5  100     19250.5            130        2.208        4.7         18

    Peak acceleration in m/s², with * where it's over the limit
      rate Hz  bare before  bare after  snow before  snow after
        2.100        0.342     * 0.468        0.342     * 0.468
        worst        0.342     * 0.468        0.342     * 0.468

    FAIL: this design doesn't meet the limit of 0.400 m/s², bare and snow-laden.
    The worst is 0.468 m/s², bare, at 2.100 Hz and 14.0 m along the deck (1 walking rate checked).

    """
  expect run_on(entered) == CommandResult { exit_code: 1, stdout }
}

test "my own damper over a support does nothing, and doesn't move" with scenarios {
  var entered = gorge_at([2.25], snow: 0.0)
  entered.hardware = plates_at([14, 28], 24)
  entered.hardware.dampers = [
    Entry { at_m: 28, plates: 2, spring_n_per_m: 8000.0, dashpot_n_s_per_m: 100.0 },
  ]
  stdout = """
    Natural modes, without dampers
      deck        mode     Hz  modal kg  crest at m  m/s² alone  can walkers excite it?
      bare           1  2.295      4480        14.0       1.393  no
      bare           2  9.182      4480         7.0       0.009  no
      snow-laden     1  2.295      4480        14.0       1.393  no
      snow-laden     2  9.182      4480         7.0       0.009  no

    Dampers: 2 plates of the 24 allowed, 40 kg in all
      at m  plates  kg  spring N/m  dashpot N·s/m  tuned to Hz  damping %  travel mm
        28       2  40        8000            100        2.251        8.8          0

    Peak acceleration in m/s², with * where it's over the limit
      rate Hz  bare before  bare after  snow before  snow after
        2.250      * 1.393     * 1.393      * 1.393     * 1.393
        worst      * 1.393     * 1.393      * 1.393     * 1.393

    FAIL: this design doesn't meet the limit of 0.700 m/s², bare and snow-laden.
    The worst is 1.393 m/s², bare, at 2.250 Hz and 14.0 m along the deck (1 walking rate checked).

    """
  expect run_on(entered) == CommandResult { exit_code: 1, stdout }
}

test "an empty list of dampers checks the deck alone" with scenarios {
  (limit, exit_code, verdict) =
    each((bridge.Limit(0.7), 1, "FAIL: this design doesn't"), (bridge.Limit(3.146), 0, "PASS"))
  var entered = Bridge { ..gorge(), limit_m_per_s2: limit }
  entered.hardware.dampers = []
  ran = run_on(entered)
  expect ran.exit_code == exit_code and ran.stdout.contains("\n{verdict}")
  expect ran.stdout.contains("\nNo dampers: none were entered.\n")
}

test "says what's wrong with my own dampers" with scenarios {
  var entered = gorge_at([2.4], snow: 0.0)
  entered.hardware.dampers = [
    Entry { at_m: 15, plates: 6, spring_n_per_m: 24_000.0, dashpot_n_s_per_m: 400.0 },
  ]
  expect run_on(entered) == refusal("the damper at 15.000 m isn't at a listed mounting point")

  entered.hardware.dampers = [
    Entry { at_m: 14, plates: 20, spring_n_per_m: 80_000.0, dashpot_n_s_per_m: 1300.0 },
    Entry { at_m: 21, plates: 5, spring_n_per_m: 20_000.0, dashpot_n_s_per_m: 330.0 },
  ]
  expect run_on(entered) == refusal("the dampers have 25 plates in all, but max_plates is 24")

  part_plates = `[{"at_m": 14, "plates": 2.5, "spring_n_per_m": 24000, "dashpot_n_s_per_m": 400}]`
  expect run_with_field(entered, ["hardware", "dampers"], part_plates)
    == refusal(`"hardware.dampers[0].plates": must be a whole number`)
}

test "refuses my own damper if it has too little damping" with scenarios {
  var entered = gorge_at([2.25], snow: 0.0)
  entered.hardware = plates_at([14], 24)
  entered.hardware.dampers = [
    Entry { at_m: 14, plates: 5, spring_n_per_m: 20_000.0, dashpot_n_s_per_m: 50.0 },
  ]
  expect run_on(entered) == refusal(
    "the damper at 14.000 m has 1.8% damping, and must have 2.0 to 40.0%: check its dashpot"
  )
}
