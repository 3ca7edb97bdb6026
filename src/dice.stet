// The random choices that shape a town.
import math { tau }
import random { Rng }
import ./geometry { mix }

// Each job has its own numbers, so that more work on one doesn't change another.
pub type Job =
  | river
  | founding
  | growth
  | countryside
  | planting
  | fields
  | naming_bridges
  | naming_churches
  | housing_places

pub fn for_job(seed: Int, job: Job) -> Rng { random.stream(seed, Int(job)) }

pub fn between(edit rng: Rng, low: F64, high: F64) -> F64 { mix(low, high, rng.float()) }

// A smooth curve from -1 to 1, which swings about once in each `length`.
pub type Wave { length: F64, slow_phase: F64, quick_phase: F64 }

pub fn Wave.new(edit rng: Rng, length: F64) -> Wave {
  Wave { length, slow_phase: rng.float() * tau, quick_phase: rng.float() * tau }
}

pub fn Wave.at(self, position: F64) -> F64 {
  angle = tau * position / @length
  0.72 * (angle + @slow_phase).sin() + 0.28 * (2.3 * angle + @quick_phase).sin()
}
