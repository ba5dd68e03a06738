import ./filming
import ./samples
import ./search
import ./quilt { Puzzle }

fn shots_of(puzzle: Puzzle, limit: Size, running_time: Duration) -> List<Shot> {
  filming.make(puzzle, search.solve(puzzle, limit), running_time, 1s).shots
}

test "dead ends are leaves, to the left of the path that survives" {
  expect grow(shots_of(samples.two_retreats(), 100, 1m)).nodes == [
    Node { shot: 0, parent: none, depth: 0, x: 1.5 },
    Node { shot: 1, parent: 0, depth: 1, retreat: 2, x: 0.5 },
    Node { shot: 3, parent: 0, depth: 1, retreat: 4, x: 1.5 },
    Node { shot: 5, parent: 0, depth: 1, x: 2.5 },
    Node { shot: 6, parent: 3, depth: 2, x: 2.5 },
  ]
}

test "a search that was cut short ends in a node for what wasn't tried" {
  shots = shots_of(samples.two_retreats(), 3, 1m)
  expect grow(shots).nodes.last() == Node { shot: shots.size - 1, parent: 2, depth: 2, x: 1.5 }
}

test "a node is in its square's row, and overlaps no other" (seed: u64, limit: u16, seconds: u8) {
  shots = shots_of(samples.scraps(seed), Int(limit), 1s * (Int(seconds) + 1))
  tree = grow(shots, each(Alignment.all))
  for at, node in tree.nodes {
    expect at == 0 or node.depth == shots[node.shot].square + 1
    expect 0.5 <= node.x <= tree.width - 0.499
    expect tree.nodes[..at].all(other => other.depth != node.depth or node.x - other.x > 0.999)
  }
}

test "on slides, no later shot moves a node" (seed: u64, seconds: u8) {
  shots = shots_of(samples.scraps(seed), 300, 1s * (Int(seconds) + 1))
  whole = grow(shots, :first_child).nodes
  for count in 1..shots.size {
    for at, node in grow(shots[..count], :first_child).nodes {
      expect (node.x - whole[at].x).abs() < 0.001
    }
  }
}
