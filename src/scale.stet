// Weights, and the classroom's scale.
import json { Json }

// Exact to the milligram.
pub type Grams = Decimal(3)

// A weight that someone may ask for. A metric ton is far more than any classroom holds.
pub type Weight = Grams where 0.001 <= it <= 1_000_000
pub type WeightOrZero = Grams where 0 <= it <= 1_000_000

// `step` is the scale's precision, and `minimum` is the least that it weighs reliably.
pub data Scale { step: Weight, minimum: Weight }
  where minimum.units % step.units == 0, "the minimum must be a whole number of steps"

pub Scale is Json

// The largest Weight, on the finest scale.
pub const max_steps = 1_000_000_000

// A weight, counted in a scale's steps.
pub type Steps = Int where 0 <= it <= max_steps

// Returns none for a weight that falls between two steps.
pub fn Scale.steps_in(self, weight: WeightOrZero) -> Steps? {
  claim (result is none) == (weight.units % @step.units != 0)
  claim if result is some(steps) { steps * @step.units == weight.units }

  if weight.units % @step.units == 0 { Steps(weight.units / @step.units) } else { none }
}

pub fn Scale.minimum_steps(self) -> Steps { @minimum.units / @step.units }
