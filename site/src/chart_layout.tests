import ../../share/measurements { Amount }

expect axis_for([650, 1_290]).ticks() == [400, 600, 800, 1_000, 1_200, 1_400]
expect axis_for([650, 1_290]).percent(650) == 25.0
expect axis_around([650, 1_290], 410) == axis_for([650, 1_290])
expect axis_around([1, 1, 2], 1).percent(2) < 100.0
expect lanes_for([10.0, 12.0, 12.0, 20.0, 22.0], 10.0) == [0, 1, 2, 0, 1]

expect axis_around([950, 1_100, 1_100], 1_000) == axis_for([950, 1_100])

expect axis_around([1, 950, 1_000, 1_000, 1_100, 10_000], 10_000, earlier: 1_200)
  == Axis { ..axis_for([950, 1_200]), gathers_low: true, gathers_high: true }

test "a chart has room for every boat and the limit, and few enough ticks to read" (
  figures: List<Amount>,
  limit: Amount,
  earlier: Amount?,
) {
  axis = axis_around(figures.map(figure => Int(figure)), limit, earlier: earlier.map(it => Int(it)))
  line = axis.percent(limit)
  expect 0.0 <= line <= 100.0
  for figure in figures {
    percent = axis.boat_percent(figure, limit)
    expect 0.0 < percent < 100.0
    expect (percent < line, percent > line) == (figure < limit, figure > limit)
  }

  expect 3 * figures.count(figure => axis.stretch_of(figure) is not :scale) <= figures.size
  expect axis.ticks().size <= 8 and axis.ticks().last() == axis.high
}

test "boats in one lane never overlap" (spots: List<u8>) {
  positions = spots.sorted().map(spot => F64(spot))
  lanes = lanes_for(positions, 9.0)
  for i in 0..lanes.size {
    for j in 0..i {
      expect lanes[i] != lanes[j] or positions[i] - positions[j] >= 9.0
    }
  }
}
