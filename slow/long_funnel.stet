// Times the widest and longest funnel against its arrivals.
import walks { Fraction }
import /test/funnels { by_formula, check_funnel }

fn main() {
  chance = "9961512662725799003880082906190785218761453946419048687/2{"0".repeat(55)}"
  check_funnel("2,000 segments and 52 weeks", by_formula(2000, 52), chance, Fraction(53))
}
