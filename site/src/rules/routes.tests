import graph

type Node = Int where 0 <= it < 6

fn point(x: Int) -> Point { Point { x, y: 0 } }

fn lanes_of(pairs: [(Int, Int)]) -> List<Step> {
  pairs.map(((from, to)) => Step { from: point(from), to: point(to) })
}

test "a lane is only driven forward" {
  found = shortest_from([point(1)], lanes_of([(0, 1), (1, 2)]))
  expect found.keys() == [point(1), point(2)]
}

test "a shortcut that's found late shortens the routes beyond it" {
  found = shortest_from([point(0)], lanes_of([(0, 1), (1, 2), (2, 3), (0, 2)]))
  expect found[point(3)] == [point(0), point(2), point(3)]
}

test "routes are as long as the graph library's" (pairs: List<(Node, Node)>, goal: Node) {
  edges = pairs.map(((from, to)) => (Int(from), Int(to)))
  reference = graph.Graph.from_edges(6, edges) else panic("every node is below 6")
  found = shortest_from([point(0)], lanes_of(edges))

  // The library's paths have at least one edge, but a car that's at its goal needn't move.
  expected = if goal == 0 {
    some(1)
  } else {
    reference.shortest_path(0, node => node == goal)?.size
  }

  expect found.get(point(goal))?.size == expected
}
