// An array's own `map` makes a List, which is too slow for the solver's inner loops.

pub inline fn map<T: Plain, R: Plain, n>(items: [T; n], f: fn(T) -> R) -> [R; n] {
  var results = [f(items[0]); n]
  for at in 1..n { results[at] = f(items[at]) }
  results
}

expect map([1, 2, 3], x => 10 * x) == [10, 20, 30]
