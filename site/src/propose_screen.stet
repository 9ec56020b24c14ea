// Where a member tries a limit against the fleet, and then opens a ballot on it. This file decides
// the class and the figure, and proposal_form.stet shows what that limit would do.
import ../../share/limits { Bound, Limit }
import ../../share/measurements { Amount, Measure }
import ../../src/boats { Register }
import ../../src/classes { ShownClass }
import ../../src/proposing
import ../../src/state { OpenBallot }
import ./boat_classes { ClassPicker }
import ./layout { Shell }
import ./proposal_form { ProposalForm }

// ## The class

// The boats are in the order that they were registered, and a club always has a class.
fn starting_class_id(fleet: Register) -> Text {
  fleet.boats.first_where(boat => boat.is_mine)?.class_id else fleet.classes[0].id
}

view ProposeScreen(
  edit class: Text? = none,
  edit measure: Measure = :length,
  edit bound: Bound = :maximum,
) at "/propose" in Shell {
  live fleet = await Server.boats.fleet()
  live open_ballots = await Server.proposing.open_ballots()
  live now = await Server.proposing.time()

  // This is a var so that someone else's change can't switch the class under a figure.
  var first_id = starting_class_id(@fleet)
  live class_id = @class else @first_id

  <title>"Propose a limit"</title>
  <header>
    <hgroup>
      <h1>"Propose a limit"</h1>
      <p>
        "Try a figure, and see whose boat would be out. Nobody else sees it until you open a ballot."
      </p>
    </hgroup>
    <ClassPicker classes={@fleet.classes} chosen_id={@class_id} on.choose={@class = value}/>
  </header>
  <Trial
    fleet={@fleet}
    open_ballots={@open_ballots}
    now={@now}
    class_id={@class_id}
    measure={@measure}
    bound={@bound}
    on.choose={(@measure, @bound) = (value.measure, value.bound)}
  />
}

// ## The figure

const default_amount = 1_000

// Where to start: at the limit in force, or else at one that just admits every boat of the class.
fn starting_amount(fleet: Register, class: ShownClass, measure: Measure, bound: Bound) -> Amount {
  in_force = class.rulebook.replaced_by(Limit { measure, bound, amount: 1 })
  if in_force is some(rule) { return rule.limit.amount }

  boats = fleet.boats.filter(boat => boat.class_id == class.id)
  figures = boats.map(boat => boat.details.measurements.get(measure))
  (if bound is :maximum { figures.max() } else { figures.min() }) else default_amount
}

// Keeps the figure that's being tried. It starts afresh for each kind of limit, and for each class
// unless the member has changed it.
view Trial(
  fleet: Register,
  open_ballots: List<OpenBallot>,
  now: Moment,
  class_id: Text,
  measure: Measure,
  bound: Bound,
  on.choose: Limit,
) {
  live chosen = fleet.classes.first_where(it => it.id == class_id)
  live start =
    @chosen.map(class => starting_amount(fleet, class, measure, bound)) else default_amount
  var amount: Amount? = @start  // what's in the field, or none if that's no good
  var filled_in = @start        // what the screen last put there

  fn start_afresh() { (@amount, @filled_in) = (@start, @start) }

  // A link or Back can change the kind of limit too, so its buttons can't be left to do this.
  task follow_kind {
    restart on measure, bound

    start_afresh()
  }

  // A figure of their own stays, so that they can try it on each class.
  task follow_class {
    restart on class_id

    if @amount == @filled_in { start_afresh() }
  }

  // If the class has been removed, the figure waits for them to pick another.
  class = @chosen else return

  // While the field has no good figure, the chart shows where it started.
  <ProposalForm
    fleet={fleet}
    open_ballots={open_ballots}
    now={now}
    class={class}
    limit={Limit { measure, bound, amount: @amount else @start }}
    amount={edit @amount}
    on.choose={on.choose(value)}
  />
}
