// Short ways to write a list of fractions.
import walks { Fraction }

pub fn all_over(denominator: u64, numerators: [u64]) -> List<Fraction> {
  numerators.map(numerator => Fraction(numerator, denominator))
}

pub fn wholes(numbers: [u64]) -> List<Fraction> { all_over(1, numbers) }
