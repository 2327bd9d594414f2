// What a region is treated on the strength of.
import ./evidence { Evidence, Limits }
import ./screen { Screen }

// A tile whose pattern was seen to repeat at both of the `steps`. They're in the pixels that were
// compared, which for a coarse tile are the half-size page's.
pub type Sighting {
  pub readonly steps: Screen,
  pub readonly evidence: Evidence,
  pub readonly max_blur: F64,
}
  claim @max_blur <= 0.4 and @evidence.is_clear_both_ways(@max_blur)

// Returns none unless the evidence is within the limits.
pub fn Sighting.of(steps: Screen, evidence: Evidence, limits: Limits) -> Sighting? {
  proved require limits.max_blur <= 0.4
  claim (result is not none) == evidence.repeats_both_ways(limits)
  claim if result is some(seen) {
    identical(seen.steps, steps) and identical(seen.evidence, evidence)
  }

  if evidence.repeats_both_ways(limits) {
    Sighting { steps, evidence, max_blur: limits.max_blur }
  } else {
    none
  }
}
