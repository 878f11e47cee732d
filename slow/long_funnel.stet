// Times the widest and longest funnel against its arrivals.
import walks { Fraction }
import /test/funnels { by_formula, check_answers, check_times }

fn main() {
  long = by_formula(2000, 52)
  check_times("2,000 segments and 52 weeks", long)
  chance = "9961512662725799003880082906190785218761453946419048687/2{"0".repeat(55)}"
  check_answers(long, chance, Fraction(53))
}
