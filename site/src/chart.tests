test "each move beats the next two in the circle" {
  chart = Chart.from_circle([:puma, :volcano, :condor, :twister, :lightning]) else panic("no chart")
  expect chart.victims_of(:puma).list() == [:condor, :volcano]
  expect chart.victims_of(:lightning).list() == [:puma, :volcano]
  expect chart.outcome(:twister, :puma) == :win
  expect chart.outcome(:puma, :twister) == :loss
  expect chart.outcome(:puma, :puma) == :draw
}

test "a circle makes a chart just when it has each move once" (circle: [Move; 5]) {
  expect (Chart.from_circle(circle) is not none) == (Set.of(circle).size == 5)
}
