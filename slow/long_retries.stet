// Times the percentages after the longest runs of tries, which takes a few minutes in all.
import /test/retries { check_retries }

fn main() {
  check_retries(:shares, 10_000, 110_000)
  check_retries(:endings, 6000, 100_000)
}
