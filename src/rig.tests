import random
import ./comfort
import ./damper { Damper, Tuning }
import ./model { Model, no_snow }
import ./response { Spot }
import ./samples { gorge, hung }

test "once the probes have learned from a full check, the peak is that check's" {
  model = Model(gorge())
  dampers: List<Damper> = [hung(7, 3, 1.9, 0.05), hung(17.5, 4, 2.3, 0.1)]
  check = comfort.assess(model, dampers)
  var probes = Probes(model)
  _ = probes.learn(model, check, 0.0)
  score = Rig(probes, [0, 3]).score(dampers.map(damper => damper.oscillator()), 1024)
  expect score.peak.is_near(check.worst(), 1e-10)
  expect 0.0 <= score.value - score.peak.ln() < 0.005
}

test "the peak's frequency is the force's, even if that's a second harmonic" {
  var entered = gorge()
  entered.walking.rates_hz = [1.0, 1.3]
  model = Model(entered)
  expect Rig(Probes(model), []).score([], 16).peak_hz.is_near(model.natural_hz(no_snow, 0), 1e-9)
}

test "the sensitivities match small changes" (seed: u32) {
  var rng = random.new(seed), probes = Probes(Model(gorge()))
  probes.spots.push(Spot { walker: 22, listener: 15 })
  rig = Rig(probes, [0, 3])
  first = hung(7, 3, 1.6 + rng.float(), 0.05).oscillator()
  (hz, ratio) = (1.6 + rng.float(), 0.02 + 0.2 * rng.float())
  factors = [(1.0, 1.0), (1.000001, 1.0), (0.999999, 1.0), (1.0, 1.000001), (1.0, 0.999999)]
  scores = factors.map(((by_hz, by_ratio)) => {
    rig.score([first, hung(17.5, 4, hz * by_hz, ratio * by_ratio).oscillator()], 16)
  })

  found = scores[0].sensitivities[1]
  expect found.to_hz.is_near((scores[1].value - scores[2].value) / 2e-6, 1e-3)
  expect found.to_ratio.is_near((scores[3].value - scores[4].value) / 2e-6, 1e-3)
}

test "the sensitivity to mass matches a small change at the same tuning" (seed: u32) {
  var rng = random.new(seed)
  rig = Rig(Probes(Model(gorge())), [0, 3])
  first = hung(7, 3, 1.6 + rng.float(), 0.05).oscillator()
  tuning = Tuning { hz: 1.6 + rng.float(), ratio: 0.02 + 0.2 * rng.float() }
  scores = [80.0, 80.00008, 79.99992].map(kg => rig.score([first, tuning.oscillator(kg)], 16))
  expect scores[0].sensitivities[1].to_kg.is_near((scores[1].value - scores[2].value) / 2e-6, 1e-3)
}
