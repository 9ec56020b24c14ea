// Where things go on a chart of the fleet.

// It has a tick at every `step` from `low` to `high`.
pub data Axis { low: Int, high: Int, step: Int } where low < high and step > 0

const most_steps = 6

// The axis for these figures, with round ends and some open water beyond the outermost.
pub fn axis_for(figures: [Int]) -> Axis {
  (least, most) = (figures.min() else 1_000, figures.max() else 1_000)
  margin = max((most - least) / 12, most / 50) + 1
  (from, to) = (max(least - margin, 0), most + margin)
  step = round_step((to - from).ceil_div(most_steps))
  Axis { low: from / step * step, high: to.ceil_div(step) * step, step }
}

// The first of 1, 2, 5, 10, 20, 50 and so on that's at least `least`.
fn round_step(least: Int) -> Int {
  var power = 1
  loop {
    if [power, 2 * power, 5 * power].first_where(step => step >= least) is some(step) {
      return step
    }

    power *= 10
  }
}

// The axis for a fleet and a proposed limit. It stays still while the limit moves along it.
pub fn axis_around(figures: [Int], limit: Int) -> Axis {
  usual = axis_for(figures)
  if figures.size > 0 and usual.low <= limit <= usual.high {
    usual
  } else {
    axis_for(figures + [limit])
  }
}

pub fn Axis.ticks(self) -> List<Int> {
  List.filled_by((@high - @low) / @step + 1, i => @low + i * @step)
}

// How far along the axis a figure is, from 0 to 100.
pub fn Axis.percent(self, figure: Int) -> F64 { 100.0 * F64(figure - @low) / F64(@high - @low) }

// Gives each of these ascending positions the lowest lane in which it's `gap` clear of the last.
pub fn lanes_for(positions: [F64], gap: F64) -> List<Int> {
  var lanes = List<Int>(), lane_ends = List<F64>()
  for position in positions {
    lane = lane_ends.find_where(end => position - end >= gap) else lane_ends.size
    if lane == lane_ends.size { lane_ends.push(position) } else { lane_ends[lane] = position }
    lanes.push(lane)
  }

  lanes
}
