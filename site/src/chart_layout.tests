import ../../share/measurements { Amount }

expect axis_for([650, 1_290]).ticks() == [400, 600, 800, 1_000, 1_200, 1_400]
expect axis_for([650, 1_290]).percent(650) == 25.0
expect axis_around([650, 1_290], 410) == axis_for([650, 1_290])
expect lanes_for([10.0, 12.0, 12.0, 20.0, 22.0], 10.0) == [0, 1, 2, 0, 1]

test "an axis has room for every boat and the limit, and few enough ticks to read" (
  figures: List<Amount>,
  limit: Amount,
) {
  axis = axis_around(figures.map(figure => Int(figure)), limit)
  expect figures.all(figure => axis.low < figure < axis.high) and axis.low <= limit <= axis.high
  expect axis.ticks().size <= 8 and axis.ticks().last() == axis.high
}

test "boats in one lane never overlap" (spots: List<u8>) {
  positions = spots.sorted().map(spot => F64(spot))
  lanes = lanes_for(positions, 9.0)
  for i in 0..lanes.size {
    for j in 0..i {
      expect lanes[i] != lanes[j] or positions[i] - positions[j] >= 9.0
    }
  }
}
