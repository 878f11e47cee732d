// The model's own arithmetic: signed fractions, and Gauss-Jordan elimination on a full matrix.
import big { Integer }

pub data Ratio { top: Integer, bottom: Integer }

pub Ratio is Shown {
  fn text(self) -> Text {
    if @bottom.to_int() == 1 { "{@top}" } else { "{@top}/{@bottom}" }
  }
}

pub fn Ratio.new(top: i128, bottom: i128 = 1) -> Ratio {
  reduced(Integer.from_i128(top), Integer.from_i128(bottom))
}

pub fn Ratio.of_flag(flag: Bool) -> Ratio {
  Ratio(if flag { 1 } else { 0 })
}

pub fn Ratio.add(self, other: Ratio) -> Ratio { @sub(Ratio(0).sub(other)) }

pub fn Ratio.sub(self, other: Ratio) -> Ratio {
  reduced(@top.mul(other.bottom).sub(other.top.mul(@bottom)), @bottom.mul(other.bottom))
}

pub fn Ratio.mul(self, other: Ratio) -> Ratio {
  reduced(@top.mul(other.top), @bottom.mul(other.bottom))
}

pub fn Ratio.div(self, other: Ratio) -> Ratio {
  reduced(@top.mul(other.bottom), @bottom.mul(other.top))
}

pub fn Ratio.floor(self) -> Ratio { Ratio { ..Ratio(1), top: quotient(@top, @bottom) } }

fn reduced(top: Integer, bottom: Integer) -> Ratio {
  common = top.magnitude.gcd(bottom.magnitude).to_integer().mul_int(bottom.sign())
  Ratio { top: quotient(top, common), bottom: quotient(bottom, common) }
}

fn quotient(number: Integer, divisor: Integer) -> Integer {
  (number.div_rem_floor(divisor) else panic("a ratio's bottom isn't zero")).quotient
}

// Each row is an equation's coefficients, and then its right side.
pub fn solve(take rows: List<List<Ratio>>) -> List<Ratio> {
  size = rows.size
  for column in 0..size {
    below = rows[column..].find_where(row => not row[column].top.is_zero())
      else panic("there's one solution")
    rows.swap(column, column + below)
    pivot = rows[column].map(entry => entry.div(rows[column][column]))
    for at in 0..size {
      factor = rows[at][column]
      if not factor.top.is_zero() {
        rows[at] = List.filled_by(size + 1, i => rows[at][i].sub(factor.mul(pivot[i])))
      }
    }

    rows[column] = pivot
  }

  rows.map(row => row[size])
}
