// Weights, and the classroom's scale.
import json { Json }

// Exact to the milligram.
pub type Grams = Decimal(3)

// A weight that someone may ask for. A metric ton is far more than any classroom holds.
pub type Weight = Grams where 0.001 <= it <= 1_000_000

// `step` is the scale's precision, and `minimum` is the least that it weighs reliably.
pub data Scale { step: Weight, minimum: Weight }
  where minimum.units % step.units == 0, "the minimum must be a whole number of steps"

pub Scale is Json
