// Where a member tries a limit against the fleet, and then opens a ballot on it.
import calls { Seen }
import locale
import router
import ../../share/limits { Bound, Limit }
import ../../share/measurements { Amount, Measure }
import ../../share/rulebook { Rulebook }
import ../../src/boats { Register, ShownBoat }
import ../../src/proposing { Preview }
import ./affected { AffectedOwners }
import ./boat_classes { ClassPicker }
import ./chart { FleetChart }
import ./fresh_boats { FreshBoats }
import ./layout { Shell }
import ./lost_exemptions { LostExemptions }

// Where to start: at the limit in force, or else at one that just admits every boat.
fn starting_amount(boats: [ShownBoat], book: Rulebook, measure: Measure, bound: Bound) -> Amount {
  in_force = book.replaced_by(Limit { measure, bound, amount: 1 })
  if in_force is some(rule) { return rule.limit.amount }
  figures = boats.map(boat => boat.details.measurements.get(measure))
  (if bound is :maximum { figures.max() } else { figures.min() }) else 1_000
}

// The boats are in the order that they were registered, and a club always has a class.
fn starting_class_id(fleet: Register) -> Text {
  fleet.boats.first_where(boat => boat.is_mine)?.class_id else fleet.classes[0].id
}

view ProposeScreen(
  edit class: Text? = none,
  edit measure: Measure = :length,
  edit bound: Bound = :maximum,
) at "/propose" in Shell {
  live fleet = await Server.boats.fleet()
  live open_ballots = await Server.proposing.open_ballots()
  live now = await Server.proposing.time()

  // This is a var so that someone else's change can't switch the class under a figure.
  var first_id = starting_class_id(@fleet)
  live class_id = @class else @first_id
  live chosen = @fleet.classes.first_where(it => it.id == @class_id)  // none if it's been removed
  live boats = @fleet.boats.filter(boat => boat.class_id == @class_id)
  live book = @chosen?.rulebook else Rulebook {}

  live start = starting_amount(@boats, @book, @measure, @bound)
  var amount: Amount? = @start
  var suggested = @start

  // While the field has no good figure, the chart shows where it started.
  live limit = Limit { measure: @measure, bound: @bound, amount: @amount else @start }

  live excluded = affected.newly_excluded(@boats, @book, @limit)
  live excluded_ids = Set.of(@excluded.map(boat => boat.id))
  live losing = @fleet.boats.filter(boat => @book.loses_exemption(@limit, boat.id, @excluded_ids))
  live fresh = @boats.filter(boat => {
    @book.is_fresh_and_at_stake(@limit, boat.id, boat.details.measurements, boat.fresh_until, @now)
  })

  // A link or Back can change the kind of limit too, so its buttons can't be left to do this.
  task start_afresh {
    restart on @measure, @bound

    (@amount, @suggested) = (@start, @start)
  }

  // A figure that they've entered stays, so that they can try it on each class.
  task follow_class {
    restart on @class_id

    if @amount == @suggested { (@amount, @suggested) = (@start, @start) }
  }

  <title>"Propose a limit"</title>
  <header>
    <hgroup>
      <h1>"Propose a limit"</h1>
      <p>
        "Try a figure, and see whose boat would be out. Nobody else sees it until you open a ballot."
      </p>
    </hgroup>
    <ClassPicker classes={@fleet.classes} chosen_id={@class_id} on.choose={@class = value}/>
  </header>

  class_name = @chosen?.name else return

  <form
    class="proposal"
    on.submit={
      // allow(unchecked-edit): the list is meant to keep changing as they move the limit.
      seen = Seen.of(Preview { class_id: @class_id, limit: @limit, excluded_ids: @excluded_ids })
      number = await Server.proposing.propose(seen, form)
      form.reset()
      router.push("/ballots/{number}")
    }
  >
    <div class="card stack">
      <div class="row limit-picker">
        <KindPicker limit={@limit} on.choose={(@measure, @bound) = (value.measure, value.bound)}/>
        <label class="input amount">
          <FigureInput
            aria-label="Limit"
            inputmode="numeric"
            value={edit @amount}
            required
            aria-invalid={@amount is none}
            aria-describedby={if @amount is none { "bad-figure" }}
          />
          <span>{@measure.unit}</span>
        </label>
        if @amount is none {
          <small id="bad-figure" class="field-error" role="alert">
            "Enter a whole number from 1 to 99,999."
          </small>
        }
      </div>
      <FleetChart boats={@boats} book={@book} limit={@limit}>
        <LimitSlider boats={@boats} book={@book} limit={@limit} on.slide={@amount = value}/>
      </FleetChart>
    </div>
    <div class="columns top">
      <div class="stack wide roomy">
        if @amount is not none { <Consequences excluded={@excluded} limit={@limit}/> }
        <LostExemptions boats={@losing} book={@book} limit={@limit}/>
        <FreshBoats boats={@fresh} book={@book} may_confirm={@fleet.may_confirm}/>
      </div>
      <OpeningCard
        class_name={class_name}
        objection={@book.objection_to(@limit)}
        rival={
          @open_ballots.first_where(
            it => it.class_id == @class_id and it.limit.measure == @measure
          )?.number
        }
        fresh_until={@fresh.filter_map(boat => boat.fresh_until).max()}
        measure={@measure}
        limit={@amount.map(_ => @limit)}
      />
    </div>
  </form>
}

view KindPicker(limit: Limit, on.choose: Limit) {
  <div class="segmented" role="group" aria-label="Kind of limit">
    for bound in Bound.all {
      <button
        type="button"
        aria-pressed={bound == limit.bound}
        on.click={on.choose(Limit { ..limit, bound })}
      >
        {bound.title}
      </button>
    }
  </div>
  <div class="segmented" role="group" aria-label="Measurement">
    for measure in Measure.all {
      <button
        type="button"
        aria-pressed={measure == limit.measure}
        on.click={on.choose(Limit { ..limit, measure })}
      >
        {measure.title}
      </button>
    }
  </div>
}

// Someone who presses Enter here is trying a figure, so it mustn't send the form. This doesn't use
// `on.keydown.enter`, which misses it while Shift is held.
view FigureInput(...input) {
  <input on.keydown={if event.key == "Enter" { event.prevent_default() }} .../>
}

// It runs along the chart's axis, so its thumb sits under the limit's line.
view LimitSlider(boats: List<ShownBoat>, book: Rulebook, limit: Limit, on.slide: Amount) {
  live axis = chart.axis_of(boats, book, limit)

  <FigureInput
    class="limit-slider"
    type="range"
    aria-label="Slide the limit"
    min={@axis.low}
    max={@axis.high}
    step={max(@axis.step / 20, 1)}
    value={Int(limit.amount)}
    on.input={if Amount.of(value) is some(amount) { on.slide(amount) }}
  />
}

view Consequences(excluded: List<ShownBoat>, limit: Limit) {
  live owners = affected.owners_of(excluded).size

  <div class="stack tight">
    if excluded.is_empty() {
      <h2>"No boat would stop qualifying"</h2>
      <p class="muted">"Every boat that may race in this class today still could."</p>
    } else {
      <h2>"{affected.boats_and_owners(excluded.size, @owners)} would stop qualifying"</h2>
      <p class="muted">
        "If this passes, each of these boats is exempt unless more than half of the owners vote yes."
      </p>
      <AffectedOwners boats={excluded} limit={limit}/>
    }
  </div>
}

// `rival` is the ballot that's already open on this measurement, in this class.
view OpeningCard(
  class_name: Str,
  measure: Measure,
  limit: Limit?,
  objection: Text?,
  rival: Int?,
  fresh_until: Moment?,
) {
  <div class="card stack">
    <hgroup>
      <p class="eyebrow">{class_name}</p><h2>{limit?.title() else "No figure yet"}</h2>
    </hgroup>
    <label>
      "Why do you propose it?"
      <textarea name="reason" rows="3" placeholder="Optional"></textarea>
    </label>
    if limit is none {
      <p class="muted">"Enter the limit above."</p>
    } else if rival is some(number) {
      <p class="alert warning">
        <span>
          <a href="/ballots/{number}">"Ballot {number}"</a>
          " on {measure.noun} is open, and has to end first."
        </span>
      </p>
    } else if objection is some(text) {
      <p class="alert">{text}</p>
    } else if fresh_until is some(moment) {
      <p class="alert warning">
        "Fresh figures are at stake, so this ballot could open on {locale.date_time(moment)}. A measurer can confirm them sooner."
      </p>
    } else {
      <p class="muted">"Opening the ballot freezes the measurements of every boat in its class."</p>
    }
    <button
      class="primary"
      disabled={
        limit is none or rival is not none or objection is not none or fresh_until is not none
      }
    >
      "Open the ballot"
    </button>
  </div>
}
