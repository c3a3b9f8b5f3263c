// This adds up the Poisson distribution's tail, which the code only bounds. A guess may get two
// chances, with and without the clustered spots.
test "enough stars are too many for luck, and not many more are asked for" {
  for lucky_hits in [0.001, 0.03, 0.5, 3.0, 40.0] {
    needed = List.filled_by(200, n => is_enough(n, lucky_hits)).find(true) else panic("200 will do")
    expect 2.0 * chance_of_at_least(needed - 4, lucky_hits) < 1e-9
    expect needed == 8 or chance_of_at_least(needed - 4 - 5, lucky_hits) > 1e-9
  }
}

fn chance_of_at_least(hits: Int, mean: F64) -> F64 {
  var term = (-mean).exp(), total = 0.0
  for k in 0..400 {
    if k >= hits { total += term }
    term *= mean / F64(k + 1)
  }

  total
}
