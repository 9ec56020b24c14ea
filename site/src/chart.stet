// Charts the fleet against a proposed limit. Each boat floats at her measurement, and the water
// beyond the limit is shaded.
import widgets/menus { Popover }
import ../../share/limits { Limit }
import ../../share/measurements { Measure }
import ../../share/rulebook { Effect, Rulebook }
import ../../src/ballots { ShownBallot }
import ../../src/boats { ShownBoat }
import ../../src/late_changes { Owner }
import ./affected
import ./chart_layout { Axis, Stretch }

// The room that a marker takes across the chart, in percent. chart.css keeps each within that.
const marker_gap = 9.0

// Boats of one design measure the same. More than this many are drawn as one, with their number.
const most_drawn_alike = 3

// A fleet that needs more lanes than the first of these is drawn in groups. Each group spans the
// least of `group_spans`, in percent, with which they all fit in the second.
const most_named_lanes = 7
const most_grouped_lanes = 4
const group_spans: List<F64> = [0.0, 1.5, 3.0, 6.0, marker_gap]

// Boats only share a marker if these are the same for them all.
data Kind { effect: Effect, is_admitted: Bool, stretch: Stretch }

// Its boats are in order of their figures, and go across the chart from `from` to `to`.
data Marker { key id: Text, kind: Kind, boats: List<ShownBoat>, from: F64, to: F64 }

fn Marker.percent(self) -> F64 { (@from + @to) / 2.0 }

table effect_label(effect: Effect) -> Str {
  :newly_excluded => "Newly excluded"
  :let_back_in    => "Back in"
  :still_exempt   => "Keeps her exemption"
  :still_races    => "Unaffected"
  :already_out    => "Out already"
}

fn figure_of(boat: ShownBoat, measure: Measure) -> Int { boat.details.measurements.get(measure) }

// As in "1,000 mm" or "986 to 990 mm".
fn range_text(boats: [ShownBoat], measure: Measure) -> Text {
  figures = boats.map(boat => figure_of(boat, measure))
  (some(least), some(most)) = (figures.min(), figures.max()) else return ""
  if least == most { measure.text(most) } else { "{least.with_commas()} to {measure.text(most)}" }
}

pub fn axis_of(boats: [ShownBoat], book: Rulebook, limit: Limit) -> Axis {
  figures = boats.map(boat => figure_of(boat, limit.measure))
  earlier = book.replaced_by(limit).map(rule => Int(rule.limit.amount))
  chart_layout.axis_around(figures, limit.amount, earlier: earlier)
}

// The markers go from left to right.
fn markers_for(
  boats: [ShownBoat],
  book: Rulebook,
  limit: Limit,
  excluded_ids: Set<Text>,
  axis: Axis,
) -> List<Marker> {
  singles = boats.sorted_by(boat => figure_of(boat, limit.measure)).map(boat => {
    figures = boat.details.measurements
    effect = if excluded_ids.has(boat.id) {
      Effect.newly_excluded
    } else {
      book.effect(limit, boat.id, figures)
    }

    figure = figures.get(limit.measure)
    kind = Kind { effect, is_admitted: limit.admits(figure), stretch: axis.stretch_of(figure) }
    percent = axis.boat_percent(figure, limit.amount)
    Marker { id: boat.id, kind, boats: [copy boat], from: percent, to: percent }
  })

  var markers = grouped(singles, 0.0).flat_map(marker => {
    if marker.boats.size > most_drawn_alike or marker.kind.stretch is not :scale {
      return [copy marker]
    }

    marker.boats.map(boat => Marker { ..marker, id: boat.id, boats: [copy boat] })
  })

  if lanes_of(markers).all(lane => lane < most_named_lanes) { return markers }
  for span in group_spans {
    markers = grouped(singles, span)
    if lanes_of(markers).all(lane => lane < most_grouped_lanes) { break }
  }

  markers
}

// Joins markers of one kind that are within `span` of the first of them.
fn grouped(singles: [Marker], span: F64) -> List<Marker> {
  var groups = List<Marker>(), latest = Map<Kind, Int>()
  for single in singles {
    if latest.get(single.kind) is some(i) and single.to - groups[i].from <= span {
      groups[i].boats.extend(single.boats)
      groups[i].to = single.to
    } else {
      latest[single.kind] = groups.size
      groups.push(single)
    }
  }

  groups.sort_with((a, b) => a.percent() < b.percent())
  groups
}

fn lanes_of(markers: [Marker]) -> List<Int> {
  chart_layout.lanes_for(markers.map(marker => marker.percent()), marker_gap)
}

pub view BallotChart(ballot: ShownBallot) {
  <FleetChart
    boats={ballot.fleet}
    book={ballot.rulebook}
    limit={ballot.limit}
    excluded_ids={ballot.excluded_ids}
    buyers={ballot.buyers}
  />
}

// A ballot's `excluded_ids` are drawn as newly excluded, even if another has since put them out.
// Its boats are named under their `buyers`, if they've been sold since.
// `children` goes under the axis, and is as wide as its scale.
pub view FleetChart(
  boats: List<ShownBoat>,
  book: Rulebook,
  limit: Limit,
  excluded_ids: Set<Text> = Set(),
  buyers: Map<Text, Owner> = Map(),
  children: view(),
) {
  live axis = axis_of(boats, book, limit)
  live markers = markers_for(boats, book, limit, excluded_ids, @axis)
  live (start, end) = (@axis.percent(@axis.low), @axis.percent(@axis.high))
  live earlier = if book.replaced_by(limit) is some(rule) and rule.limit != limit {
    rule.limit
  } else {
    none
  }

  <figure
    class="chart"
    aria-label="The fleet against a {limit.kind_text()} of {limit.amount_text()}"
  >
    <div class="water">
      <LimitLines axis={@axis} limit={limit} earlier={@earlier}/>
      <Boats markers={@markers} measure={limit.measure} buyers={buyers}/>
    </div>
    <div
      class="axis"
      class.close={@axis.percent(@axis.low + @axis.step) - @start < 16.0}
      aria-hidden="true"
    >
      for tick in @axis.ticks() {
        <span style.left="{@axis.percent(tick)}%">{tick.with_commas()}</span>
      }
    </div>
    <FarOff markers={@markers} measure={limit.measure}/>
    <div style.margin-left="{@start}%" style.width="{@end - @start}%">children()</div>
    <Legend markers={@markers} earlier={@earlier} has_mine={affected.any_is_mine(boats, buyers)}/>
  </figure>
}

view LimitLines(axis: Axis, limit: Limit, earlier: Limit?) {
  live percent = axis.percent(limit.amount)
  live (from, to) = if limit.bound is :maximum { (@percent, 100.0) } else { (0.0, @percent) }

  <div class="beyond" style.left="{@from}%" style.width="{@to - @from}%"></div>
  if axis.gathers_low {
    <div class="break" style.left="{axis.percent(axis.low)}%"></div>
  }
  if axis.gathers_high {
    <div class="break" style.left="{axis.percent(axis.high)}%"></div>
  }
  if earlier is some(replaced) {
    <div class="earlier-line" style.left="{axis.percent(replaced.amount)}%"></div>
  }
  <div class="limit-line" class.flipped={@percent > 50.0} style.left="{@percent}%">
    <span>"{limit.bound.title} {limit.amount_text()}"</span>
  </div>
}

view Boats(markers: List<Marker>, measure: Measure, buyers: Map<Text, Owner>) {
  live lanes = lanes_of(markers)

  <ul class="boats" style.--lanes="{(@lanes.max() else 0) + 1}">
    for i, marker in markers {
      <li><MarkerButton marker={marker} lane={@lanes[i]} measure={measure} buyers={buyers}/></li>
    }
  </ul>
}

// A tooltip needs a pointer and is cut short, so pressing a marker lists all of its boats.
view MarkerButton(marker: Marker, lane: Int, measure: Measure, buyers: Map<Text, Owner>) {
  live title = "{effect_label(marker.kind.effect)} at {range_text(marker.boats, measure)}"
  live tip = "{@title}: {affected.names_of(marker.boats, buyers)}"

  <Popover
    class="plain marker {marker.kind.effect.name}"
    class.mine={affected.any_is_mine(marker.boats, buyers)}
    style.left="{marker.percent()}%"
    style.--lane="{lane}"
    aria-label={@tip}
    data-tip={@tip}
    popup_label={@title}
  >
    view label() {
      <Yacht/>
      if marker.boats is [boat] {
        <span class="name">{boat.name}</span>
      } else {
        <span class="count">"{marker.boats.size}"<span>" boats"</span></span>
      }
    }
    <strong>{@title}</strong>
    <ul class="marked-boats">
      for boat in marker.boats {
        <li>"{affected.name_of(boat, buyers)}, {measure.text(figure_of(boat, measure))}"</li>
      }
    </ul>
  </Popover>
}

// Says what the boats at each end measure, since the scale doesn't.
view FarOff(markers: List<Marker>, measure: Measure) {
  for stretch in [Stretch.low_strip, :high_strip] {
    boats =
      markers.filter(marker => marker.kind.stretch == stretch).flat_map(marker => marker.boats)
    if not boats.is_empty() {
      <div class="far-off {stretch.name}">
        "{boats.size} far off, at {range_text(boats, measure)}"
      </div>
    }
  }
}

// The mast is in the middle, so that's the point that sits on a boat's measurement.
pub view Yacht() {
  <svg class="yacht" viewBox="0 0 24 28" aria-hidden="true">
    <path class="pennant" d="M12 0.5 19 3 12 5.5Z"/>
    <path d="M11.2 3.5V21H2.5C4.5 14 7.5 8 11.2 3.5ZM13 8C16.5 12 19.5 16.5 21 21H13ZM1.5 23H22.5L19 27H4.5Z"/>
  </svg>
}

view Legend(markers: List<Marker>, earlier: Limit?, has_mine: Bool) {
  <figcaption>
    for effect in Effect.all {
      count =
        markers.filter(marker => marker.kind.effect == effect).sum(marker => marker.boats.size)
      if count > 0 {
        <span class="key {effect.name}"><Yacht/>"{effect_label(effect)}: {count}"</span>
      }
    }
    if has_mine {
      <span class="key mine already_out"><Yacht/>"Yours"</span>
    }
    if earlier is some(replaced) {
      <span class="key"><i class="dashes"></i>"In place of {replaced.amount_text()}"</span>
    }
  </figcaption>
}
