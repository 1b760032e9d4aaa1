test "rings have the sizes of hexagons" {
  expect [Ring(1), Ring(2), Ring(3)].map(ring => ring.size()) == [7, 19, 37]
  expect [Ring(1), Ring(2), Ring(3)].map(ring => ring.bouts().size) == [12, 42, 90]
}

//   0 1 2
//  3 4 5 6
// 7 8 9 10 11
//  12 13 14 15
//   16 17 18
test "a corner has three neighbors, a side has four and the middle has six" {
  ring = Ring(2)
  expect ring.neighbors[0] == [1, 3, 4]
  expect ring.neighbors[6] == [2, 5, 10, 11]
  expect ring.neighbors[ring.center()] == [4, 5, 8, 10, 13, 14]
}

test "steps go straight across, zigzag up and down, and stop at the ropes" {
  ring = Ring(2)
  expect ring.step(9, :left) == 8 and ring.step(9, :right) == 10
  expect ring.step(1, :down) == 5 and ring.step(5, :down) == 9 and ring.step(9, :up) == 5
  expect ring.step(6, :right) == 6 and ring.step(1, :up) == 1 and ring.step(11, :up) == 6
}

test "steps lead from the middle to every wrestler" {
  ring = Ring(each(1, 2, 3))
  var reached = Set.of([ring.center()])
  for _ in 0..ring.size() {
    for wrestler in copy reached {
      for direction in Direction.all { reached.add(ring.step(wrestler, direction)) }
    }
  }

  expect reached.size == ring.size()
}
