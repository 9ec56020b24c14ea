// Charts the fleet against a proposed limit. Each boat floats at her measurement, and the water
// beyond the limit is shaded.
import ../../share/limits { Limit }
import ../../share/measurements { Amount }
import ../../share/rulebook { Effect, Rulebook }
import ../../src/ballots { ShownBallot }
import ../../src/boats { ListedBoat }
import ./affected
import ./chart_layout { Axis }

// The room that a boat takes along the axis, in percent, with her name and without it.
const named_gap = 9.0
const compact_gap = 3.5

// A fleet that needs more lanes than this is drawn small, with its names in tooltips.
const most_named_lanes = 7

// Boats of one design measure the same. More than this many are drawn as one, with their number.
const most_drawn_alike = 3

data Marker {
  key id: Text,
  name: Text,
  tip: Text,
  boat_count: Int,
  effect: Effect,
  is_mine: Bool,
  percent: F64,
}

table effect_label(effect: Effect) -> Str {
  :newly_excluded => "Newly excluded"
  :let_back_in    => "Back in"
  :still_exempt   => "Keeps her exemption"
  :still_races    => "Unaffected"
  :already_out    => "Out already"
}

pub fn axis_of(boats: [ListedBoat], book: Rulebook, limit: Limit) -> Axis {
  var figures = boats.map(boat => Int(boat.details.measurements.get(limit.measure)))
  if book.replaced_by(limit) is some(earlier) { figures.push(earlier.limit.amount) }
  chart_layout.axis_around(figures, limit.amount)
}

// The markers go from left to right.
fn markers_for(
  boats: [ListedBoat],
  book: Rulebook,
  limit: Limit,
  listed_ids: Set<Text>,
  axis: Axis,
) -> List<Marker> {
  var alike = Map<(Amount, Effect), List<ListedBoat>>()
  for boat in boats.sorted_by(it => it.details.measurements.get(limit.measure)) {
    figures = boat.details.measurements
    effect = if listed_ids.has(boat.id) {
      Effect.newly_excluded
    } else {
      book.effect(limit, boat.id, figures)
    }

    alike.get_or_insert((figures.get(limit.measure), effect), []).push(boat)
  }

  var markers = List<Marker>()
  for key, group in alike {
    (figure, effect) = key
    for drawn in group.chunks(if group.size > most_drawn_alike { group.size } else { 1 }) {
      markers.push(Marker {
        id: drawn[0].id,
        name: if drawn.size == 1 { drawn[0].name } else { "{drawn.size} boats" },
        tip: "{effect_label(effect)} at {limit.measure.text(figure)}: {affected.names_of(drawn)}",
        boat_count: drawn.size,
        effect,
        is_mine: drawn.any(boat => boat.is_mine),
        percent: axis.percent(figure),
      })
    }
  }

  markers
}

pub view BallotChart(ballot: ShownBallot) {
  <FleetChart
    boats={ballot.fleet}
    book={ballot.rulebook}
    limit={ballot.limit}
    listed_ids={ballot.excluded_ids}
  />
}

// A ballot's `listed_ids` are drawn as newly excluded, even if another has since put them out.
// `children` goes under the axis, and is as wide as it.
pub view FleetChart(
  boats: List<ListedBoat>,
  book: Rulebook,
  limit: Limit,
  listed_ids: Set<Text> = Set(),
  children: view(),
) {
  live axis = axis_of(boats, book, limit)
  live markers = markers_for(boats, book, limit, listed_ids, @axis)

  <figure
    class="chart"
    aria-label="The fleet against a {limit.kind_text()} of {limit.amount_text()}"
  >
    <div class="water">
      <LimitLines axis={@axis} limit={limit} earlier={book.replaced_by(limit)?.limit}/>
      <Boats markers={@markers}/>
    </div>
    <div class="axis" aria-hidden="true">
      for tick in @axis.ticks() {
        <span style.left="{@axis.percent(tick)}%">{tick.with_commas()}</span>
      }
    </div>
    children()
    <Legend markers={@markers} earlier={book.replaced_by(limit)?.limit}/>
  </figure>
}

view LimitLines(axis: Axis, limit: Limit, earlier: Limit?) {
  live percent = axis.percent(limit.amount)
  live (from, to) = if limit.bound is :maximum { (@percent, 100.0) } else { (0.0, @percent) }

  <div class="beyond" style.left="{@from}%" style.width="{@to - @from}%"></div>
  if earlier is some(replaced) {
    <div class="earlier-line" style.left="{axis.percent(replaced.amount)}%"></div>
  }
  <div class="limit-line" class.flipped={@percent > 50.0} style.left="{@percent}%">
    <span>"{limit.bound.title} {limit.amount_text()}"</span>
  </div>
}

view Boats(markers: List<Marker>) {
  live positions = markers.map(marker => marker.percent)
  live is_compact =
    chart_layout.lanes_for(@positions, named_gap).any(lane => lane >= most_named_lanes)
  live lanes = chart_layout.lanes_for(@positions, if @is_compact { compact_gap } else { named_gap })

  <ul class="boats" class.compact={@is_compact} style.--lanes="{(@lanes.max() else 0) + 1}">
    for i, marker in markers {
      <li
        class="marker {marker.effect.name}"
        class.mine={marker.is_mine}
        data-count={if marker.boat_count > 1 { "{marker.boat_count}" }}
        style.left="{marker.percent}%"
        style.--lane="{@lanes[i]}"
        aria-label={marker.tip}
        data-tip={marker.tip}
      >
        <Yacht/>
        <span>{marker.name}</span>
      </li>
    }
  </ul>
}

// The mast is in the middle, so that's the point that sits on a boat's measurement.
pub view Yacht() {
  <svg class="yacht" viewBox="0 0 24 28" aria-hidden="true">
    <path class="pennant" d="M12 0.5 19 3 12 5.5Z"/>
    <path d="M11.2 3.5V21H2.5C4.5 14 7.5 8 11.2 3.5ZM13 8C16.5 12 19.5 16.5 21 21H13ZM1.5 23H22.5L19 27H4.5Z"/>
  </svg>
}

view Legend(markers: List<Marker>, earlier: Limit?) {
  <figcaption>
    for effect in Effect.all {
      count = markers.filter(marker => marker.effect == effect).sum(marker => marker.boat_count)
      if count > 0 {
        <span class="key {effect.name}"><Yacht/>"{effect_label(effect)}: {count}"</span>
      }
    }
    if markers.any(marker => marker.is_mine) {
      <span class="key mine already_out"><Yacht/>"Yours"</span>
    }
    if earlier is some(replaced) {
      <span class="key"><i class="dashes"></i>"In place of {replaced.amount_text()}"</span>
    }
  </figcaption>
}
