// Finds the stars or spots that are near a direction, however unevenly they're spread.

import vectors { Axis }
import ./sky { Direction }

// A range this small is scanned instead of split.
const leaf_size = 8

// The tree has no pointers. The middle node of a range splits it: those before it are no further
// along its axis, and those after it are no less far.
pub type KdTree { pub readonly points: List<Direction>, nodes: List<Node> }
type Node { at: Direction, number: u32, axis: u8 }

// A point's number is its position in the tree's `points`.
pub data Nearby { number: u32, distance_squared: F64 }

pub fn KdTree.new(points: [Direction]) -> KdTree {
  var nodes = List.filled_by(points.size, i => Node { at: points[i], number: u32(i), axis: 0 })
  arrange(edit nodes)
  KdTree { points, nodes }
}

fn arrange(edit nodes: [Node]) {
  if nodes.size <= leaf_size { return }
  middle = nodes.size / 2
  axis = widest_axis(nodes)
  select(edit nodes, middle, axis)
  nodes[middle].axis = u8(axis)
  arrange(edit nodes[..middle])
  arrange(edit nodes[middle + 1..])
}

fn widest_axis(nodes: [Node]) -> Axis {
  var low = nodes[0].at, high = nodes[0].at
  for node in nodes { (low, high) = (low.min(node.at), high.max(node.at)) }
  (high - low).dominant_axis()
}

// Quickselect: moves the node of this rank along the axis into place, with the rest on their sides.
fn select(edit nodes: [Node], rank: Int, axis: Axis) {
  var first = 0, last = nodes.size - 1
  while first < last {
    pivot = nodes[rank].at.component(axis)
    var up = first, down = last
    while up <= down {
      while nodes[up].at.component(axis) < pivot { up += 1 }
      while nodes[down].at.component(axis) > pivot { down -= 1 }
      if up <= down {
        nodes.swap(up, down)
        (up, down) = (up + 1, down - 1)
      }
    }

    if down < rank { first = up }
    if rank < up { last = down }
  }
}

// Replaces `found` with the points that are less than `radius` from the center, in no set order.
pub fn KdTree.within(self, center: Direction, radius: F64, edit found: List<Nearby>) {
  found.clear()
  var search = Search { center, reach_squared: radius * radius, keep: none }
  search.visit(@nodes, edit found)
}

// Replaces `found` with the `count` points that are nearest to the center, nearest first.
pub fn KdTree.nearest(self, center: Direction, count: Size, edit found: List<Nearby>) {
  require count > 0

  found.clear()
  var search = Search { center, reach_squared: F64.infinity(), keep: count }
  search.visit(@nodes, edit found)
}

// If only the nearest few are to be kept, the reach shrinks as they're found.
type Search { center: Direction, reach_squared: F64, keep: Size? }

fn Search.visit(edit self, nodes: [Node], edit found: List<Nearby>) {
  if nodes.size <= leaf_size {
    for node in nodes { @offer(node, edit found) }
    return
  }

  middle = nodes.size / 2
  split = nodes[middle]
  gap = @center.component(split.axis) - split.at.component(split.axis)
  before = nodes[..middle]
  after = nodes[middle + 1..]
  @visit(if gap < 0.0 { before } else { after }, edit found)
  if gap * gap < @reach_squared {
    @offer(split, edit found)
    @visit(if gap < 0.0 { after } else { before }, edit found)
  }
}

inline fn Search.offer(edit self, node: Node, edit found: List<Nearby>) {
  distance_squared = (node.at - @center).length_squared()
  if distance_squared >= @reach_squared { return }
  found.push(Nearby { number: node.number, distance_squared })

  keep = @keep else return
  for at in reverse 1..found.size {
    if found[at - 1].distance_squared <= distance_squared { break }
    found.swap(at - 1, at)
  }

  found.truncate(keep)
  if found.size == keep { @reach_squared = found[keep - 1].distance_squared }
}
