// The lemmas about what a scenario leaves.
part of stress

// A scenario never leaves her with more to spend than she had.
pub proof fn no_gain(exposures: [Exposure], scenario: Scenario, day: Date) {
  claim free_and_kept(exposures, scenario, day) <= exposed_free_by(exposures, day)
}

// Losses are rounded up, so what's kept is never more than the traced money's exact share.
pub proof fn kept_is_rounded_down(exposures: [Exposure], scenario: Scenario, day: Date?) {
  spec left = if day is some(date) {
    free_and_kept(exposures, scenario, date)
  } else {
    all_kept(exposures, scenario)
  }

  claim left * full_share()
    <= traced(exposures, Measure { selection: :left_after(scenario), free_by: day })

  kept_is_as_traced(exposures, scenario, day)
}

proof fn kept_is_as_traced(exposures: [Exposure], scenario: Scenario, day: Date?) {
  claim traced(exposures, Measure { selection: :left_after(scenario), free_by: day })
    == millionths_kept(exposures, scenario, day) * per_millionth

  if exposures.size > 0 {
    kept_is_as_traced(exposures[..exposures.size - 1], scenario, day)
  }
}
