import ./circuit { Link, Pin }

// Each node has a pin, whose signal is given.
fn faults_of(signals: [Size], links: [(Int, Int)]) -> Faults {
  find(Circuit {
    node_count: signals.size,
    links: links.map(((from, to)) => Link { from, to }),
    pins: List.filled_by(signals.size, node => Pin { node, signal: signals[node] }),
  })
}

test "a circuit that joins just what it should has no faults" {
  expect faults_of([7, 8, 7, 9], [(0, 2)]).is_empty()
  expect faults_of([], []).is_empty()
}

test "two signals in a group are a short" {
  faults = faults_of([7, 8, 9], [(1, 2)])
  expect faults.shorts.keys() == [1] and faults.breaks.is_empty()
}

test "a signal in two groups is a break" {
  faults = faults_of([7, 7, 7], [(0, 1)])
  expect faults.breaks.keys() == [7] and faults.shorts.is_empty()
}

test "swapped tracks are two shorts and two breaks" {
  faults = faults_of([7, 8, 7, 8], [(0, 3), (1, 2)])
  expect faults.shorts.keys() == [1, 0] and faults.breaks.keys() == [7, 8]
}
