import random
import vectors { vec3 }
import ./orientation { Orientation }

fn near_forward(y: F64, z: F64) -> Direction { vec3(1.0, y, z).normalize_or_zero() }

test "a 3 by 4 rectangle, worked by hand" {
  corners = [
    near_forward(0.03, 0.04),
    near_forward(-0.03, 0.04),
    near_forward(0.03, -0.04),
    near_forward(-0.03, -0.04),
  ]

  expect Shape.of(corners) == Shape { ratios: [39_321, 39_321, 52_428, 52_428, 65_535] }
}

test "four stars in one place have no shape" {
  expect Shape.of([near_forward(0.1, 0.2); 4]) is none
}

test "a shape survives any rotation, and any order of its stars" (seed: Int) {
  var rng = random.new(seed)
  corners = List.filled_by(4, _ => near_forward(0.1 * rng.float(), 0.1 * rng.float()))
  turn = Orientation.tumbled(edit rng)
  var turned = corners.map(corner => turn.to_sky(corner))
  rng.shuffle(edit turned)

  // Rounding can tip a ratio into the next unit.
  expect Shape.of([corners[0], corners[1], corners[2], corners[3]]) is some(before)
    and Shape.of([turned[0], turned[1], turned[2], turned[3]]) is some(after)
    and before.is_within(1, after)
}

// A network that sorts every list of zeros and ones sorts every list.
test "the sorting network sorts" {
  for bits in 0..64 {
    var xs = [0.0; 6]
    for i in 0..6 { xs[i] = F64((bits >> i) & 1) }
    expected = xs.sorted_by(x => x)
    sort_six(edit xs)
    expect xs[..] == expected
  }
}

test "the tolerance applies to each ratio, and includes its limit" {
  middle = Shape { ratios: [100; 5] }
  var other = copy middle
  other.ratios[each(0..5)] = each(93, 107)
  expect middle.is_within(7, other) and not middle.is_within(6, other)
}
