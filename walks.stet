// Analyzes a Markov chain in exact fractions: where a random walk ends, and how long that takes.

pub module

import ./fraction

pub type Fraction = fraction.Fraction
pub type Overflow = fraction.Overflow
