// Where things go on a chart of the fleet.

// It has a tick at every `step` from `low` to `high`. Figures beyond those gather in a strip at
// that end of the chart, which is only there if some do.
pub data Axis {
  low: Int,
  high: Int,
  step: Int,
  gathers_low: Bool = false,
  gathers_high: Bool = false,
} where low < high and step > 0

const most_steps = 6

// In percent of the chart's width.
const strip_width = 14.0

// The axis for these figures, with round ends and some open water beyond the outermost.
pub fn axis_for(figures: [Int]) -> Axis {
  (least, most) = (figures.min() else 1_000, figures.max() else 1_000)
  margin = 1 + if least == most { most / 50 } else { (most - least) / 12 }
  (from, to) = (max(least - margin, 0), most + margin)
  step = round_step((to - from).ceil_div(most_steps))
  Axis { low: from / step * step, high: to.ceil_div(step) * step, step }
}

// The first of 1, 2, 5, 10, 20, 50 and so on that's at least `least`.
fn round_step(least: Int) -> Int {
  var power = 1
  loop {
    if [power, 2 * power, 5 * power].first_where(step => step >= least) is some(step) {
      return step
    }

    power *= 10
  }
}

// The least and the greatest figure that an axis may stretch to. A boat is far off if she's further
// from the closest two thirds of the fleet than four times their spread. An end that has no such
// boat has no bound.
fn bounds_for(figures: [Int]) -> (Int, Int) {
  (sorted, spare) = (figures.sorted(), figures.size / 3)
  if spare == 0 { return (0, Int.max_value()) }
  runs = List.filled_by(spare + 1, i => (sorted[i], sorted[i + sorted.size - spare - 1]))
  (least, most) = runs.min_by(run => run.1 - run.0) else never

  // A small fleet has room to spare, even if most of its boats are alike.
  reach = max(4 * (most - least), most / figures.size)
  (
    if sorted[0] < least - reach { least - reach } else { 0 },
    if sorted[sorted.size - 1] > most + reach { most + reach } else { Int.max_value() },
  )
}

// The axis for a fleet, a proposed limit and the one that it would replace. It stays still while
// the limit moves along it. A limit that's out among far-off boats goes in their strip.
pub fn axis_around(figures: [Int], limit: Int, earlier: Int? = none) -> Axis {
  (least, most) = bounds_for(figures)
  var marks = List<Int>()
  marks.extend(figures)
  if earlier is some(amount) { marks.push(amount) }

  var axis = axis_for(marks.filter(mark => least <= mark <= most))
  is_on_it = marks.size > 0 and axis.stretch_of(limit) is :scale
  marks.push(limit)
  if not is_on_it { axis = axis_for(marks.filter(mark => least <= mark <= most)) }

  // A far-off boat may fall on the last tick, and then needs the strip's room too.
  Axis {
    ..axis,
    gathers_low: marks.any(mark => mark < axis.low) or figures.has(axis.low),
    gathers_high: marks.any(mark => mark > axis.high) or figures.has(axis.high),
  }
}

pub type Stretch = low_strip | scale | high_strip

pub fn Axis.stretch_of(self, figure: Int) -> Stretch {
  if figure < @low { :low_strip } else if figure > @high { :high_strip } else { :scale }
}

pub fn Axis.ticks(self) -> List<Int> {
  List.filled_by((@high - @low) / @step + 1, i => @low + i * @step)
}

// How far across the chart a figure is, from 0 to 100.
pub fn Axis.percent(self, figure: Int) -> F64 {
  start = if @gathers_low { strip_width } else { 0.0 }
  end = if @gathers_high { 100.0 - strip_width } else { 100.0 }
  match @stretch_of(figure) {
    :low_strip => start / 2.0
    :high_strip => (end + 100.0) / 2.0
    :scale => start + (end - start) * F64(figure - @low) / F64(@high - @low)
  }
}

// Like `percent`, but a boat that shares a strip with the limit stays on her own side of it.
pub fn Axis.boat_percent(self, figure: Int, limit: Int) -> F64 {
  stretch = @stretch_of(figure)
  if stretch is :scale or stretch != @stretch_of(limit) { return @percent(figure) }
  @percent(figure) + strip_width / 6.0 * F64((figure - limit).clamp(-1, 1))
}

// Gives each of these ascending positions the lowest lane in which it's `gap` clear of the last.
pub fn lanes_for(positions: [F64], gap: F64) -> List<Int> {
  var lanes = List<Int>(), lane_ends = List<F64>()
  for position in positions {
    lane = lane_ends.find_where(end => position - end >= gap) else lane_ends.size
    if lane == lane_ends.size { lane_ends.push(position) } else { lane_ends[lane] = position }
    lanes.push(lane)
  }

  lanes
}
