// This adds up the binomial distribution's tail, which the code only bounds.
test "on a lattice, enough stars are too many for luck, and not many more are asked for" {
  (chance, misses) = (each(0.001, 0.06, 0.22, 0.6), each(0, 1, 5, 40))
  needed = List
      .filled_by(400, hits => Odds { hits: hits + 4, misses, chance }.beat_luck())
      .find(true)
    else panic("400 will do")
  expect chance_of_at_most(misses, needed + misses, 1.0 - chance) < 1e-9
  fewer = 3 * needed / 4 - 1
  expect chance_of_at_most(misses, fewer + misses, 1.0 - chance) > 1e-9
}

fn chance_of_at_most(count: Int, tries: Int, chance: F64) -> F64 {
  var term = (1.0 - chance).powi(tries), total = 0.0
  for k in 0..=count {
    total += term
    term *= F64(tries - k) / F64(k + 1) * chance / (1.0 - chance)
  }

  total
}
