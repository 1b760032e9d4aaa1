test "rings have the sizes of hexagons" {
  expect [Ring(1), Ring(2), Ring(3)].map(ring => ring.size()) == [7, 19, 37]
  expect [Ring(1), Ring(2), Ring(3)].map(ring => ring.bouts().size) == [12, 42, 90]
}

//   0 1 2
//  3 4 5 6
// 7 8 9 10 11
//  12 13 14 15
//   16 17 18
test "a corner has three neighbors, a side has four and the middle has six" {
  ring = Ring(2)
  expect ring.neighbors[0] == [1, 3, 4]
  expect ring.neighbors[6] == [2, 5, 10, 11]
  expect ring.neighbors[ring.center()] == [4, 5, 8, 10, 13, 14]
}
