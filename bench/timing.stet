// Times folding, for the benchmark and for the scripts in test/.

import denoise { Options, Outcome, Reading }

pub fn timed_fold(readings: [Reading], options: Options) -> (Outcome, Duration) {
  start = Clock.monotonic()
  outcome = denoise.fold(readings, options)
  (outcome, Clock.monotonic() - start)
}

// Whether the readings take less than so many times as long to fold as a baseline does, which
// doesn't depend on the speed of the machine. It panics if their outcome isn't right.
pub fn is_about_as_fast(
  readings: [Reading],
  baseline: [Reading],
  options: Options,
  allowed_slowdown: Int,
  is_right: fn(Outcome) -> Bool,
) -> Bool {
  // A busy machine can spoil one measurement, so this gives it three tries.
  for _ in 0..3 {
    (outcome, time) = timed_fold(readings, options)
    if not is_right(outcome) { panic("the outcome is wrong") }
    (baseline_outcome, baseline_time) = timed_fold(baseline, options)
    if baseline_outcome.variants.is_empty() { panic("the baseline has readings") }
    if time < baseline_time * allowed_slowdown { return true }
    Log.line("it took {time}, and the baseline took {baseline_time}")
  }

  false
}
