import ./crust { Strength }
import ./samples { at, drawn_trial, rms_at }

// The experiment's check and its claim both call `rms_of_place`, so they would share a mistake in
// it.
test "any place's rms is that of its residuals about their mean" (seed: u32, strength: Strength) {
  trial = drawn_trial(seed, strength, has_s: each(false, true), s_strength: 5)
  (models, network) = (trial.models(), trial.network)
  picks = arrivals.record(trial.crusts, network, trial.truth)
  for place in [trial.truth, at(3.0, -8.0, 11.0)] {
    expect rms_of_place(models, readings_of(network.stations, picks), place)
      .is_near(rms_at(models, network, picks, place), 1e-9)
  }
}
