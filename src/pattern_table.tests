import random

fn table_of(shapes: [Shape]) -> PatternTable {
  PatternTable.new(List.filled_by(shapes.size, i => Pattern {
    shape: shapes[i],
    stars: [u32(i), 0, 0, 0],
  }))
}

// Compares a lookup with a full scan that shares no code with it, and returns how many it found.
fn check_lookup(table: PatternTable, shapes: [Shape], target: Shape, tolerance: u16) -> Int {
  var expected = List<Int>()
  for number, shape in shapes {
    gaps = List.filled_by(5, i => Int(shape.ratios[i]) - Int(target.ratios[i]))
    if gaps.all(gap => -Int(tolerance) <= gap <= Int(tolerance)) { expected.push(number) }
  }

  found = table.lookup(target, tolerance).map(at => Int(table.patterns[at].stars[0]))
  expect found.sorted() == expected
  found.size
}

// Each ratio is just beside a cell's edge, or at an end of the range.
fn awkward_shape(edit rng: random.Rng, first_edge: Int) -> Shape {
  var ratios = [u16(0); 5]
  for i in 0..5 {
    ratios[i] = u16(((first_edge + rng.below(2)) * cell_width + rng.below(4) - 2).clamp(0, whole))
  }

  Shape { ratios }
}

test "a lookup finds what a full scan does" (shapes: List<Shape>, target: Shape, tolerance: u16) {
  table = table_of(shapes)
  for shape in shapes + [target] { _ = check_lookup(table, shapes, shape, tolerance) }
}

// There are more patterns here than cells to probe, so no lookup falls back on a scan.
test "a lookup finds what a full scan does, across the edges of cells" {
  first_edge = each(0, 30, 63)
  var rng = random.new(first_edge)
  shapes = List.filled_by(1100, _ => awkward_shape(edit rng, first_edge))
  table = table_of(shapes)

  var found = 0
  for tolerance in [u16(0), 1, 2, 3, 1021, 1022, 1023, 1024, 1025, 1026, 1027] {
    for target in [shapes[rng.below(shapes.size)], awkward_shape(edit rng, first_edge)] {
      found += check_lookup(table, shapes, target, tolerance)
    }
  }

  expect found > 1000
}

test "a table can be rebuilt from its patterns, but not once they're out of order" {
  var rng = random.new(1)
  table = table_of(List.filled_by(50, _ => awkward_shape(edit rng, 30)))
  expect PatternTable.from_ordered(table.patterns) == table
  expect PatternTable.from_ordered(table.patterns.reversed()) is none
}
