// How the scripts judge an answer.
import walks { Fraction }

pub data WrongAnswer { title: Text }

pub fn check_answer(title: Str, is_right: Bool) {
  if not is_right { fail WrongAnswer { title } }
}

// For a fraction that's too long to write out.
pub fn rounded(fraction: Fraction?, decimals: Int) -> Text {
  if fraction?.nearest_float() is some(float) { float.to_fixed(decimals) } else { "absent" }
}
