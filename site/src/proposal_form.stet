// The form on Propose, which shows what a limit would do to a class and opens a ballot on it.
import calls { Seen }
import locale
import router
import ../../share/limits { Limit }
import ../../share/measurements { Amount, Measure }
import ../../src/boats { Register, ShownBoat }
import ../../src/classes { ShownClass }
import ../../src/proposing { Preview }
import ../../src/state { OpenBallot }
import ./affected { AffectedOwners }
import ./chart { FleetChart }
import ./fresh_boats { FreshBoats }
import ./limit_picker { LimitPicker, LimitSlider }
import ./lost_exemptions { LostExemptions }

// `amount` is what's in the field. While that's none, `limit` is only there to be charted.
pub view ProposalForm(
  fleet: Register,
  open_ballots: List<OpenBallot>,
  now: Moment,
  class: ShownClass,
  limit: Limit,
  edit amount: Amount?,
  on.choose: Limit,
) {
  live book = class.rulebook
  live boats = fleet.boats.filter(boat => boat.class_id == class.id)
  live excluded = affected.newly_excluded(@boats, @book, limit)
  live excluded_ids = Set.of(@excluded.map(boat => boat.id))
  live losing = fleet.boats.filter(boat => @book.loses_exemption(limit, boat.id, @excluded_ids))
  live fresh = @boats.filter(boat => {
    @book.is_fresh_and_at_stake(limit, boat.id, boat.details.measurements, boat.fresh_until, now)
  })

  live entered = @amount.map(_ => limit)

  <form
    class="proposal"
    on.submit={
      // allow(unchecked-edit): the list is meant to keep changing as they move the limit.
      seen = Seen.of(Preview { class_id: class.id, limit, excluded_ids: @excluded_ids })
      number = await Server.proposing.propose(seen, form)
      form.reset()
      router.push("/ballots/{number}")
    }
  >
    <div class="card stack">
      <LimitPicker limit={limit} amount={edit @amount} on.choose={on.choose(value)}/>
      <FleetChart boats={@boats} book={@book} limit={limit}>
        <LimitSlider boats={@boats} book={@book} limit={limit} on.slide={@amount = value}/>
      </FleetChart>
    </div>
    <div class="columns top">
      <div class="stack wide roomy">
        if @amount is not none { <Consequences excluded={@excluded} limit={limit}/> }
        <LostExemptions boats={@losing} book={@book} limit={limit}/>
        <FreshBoats boats={@fresh} book={@book} may_confirm={fleet.may_confirm}/>
      </div>
      <OpeningCard
        class_name={class.name}
        limit={@entered}
        obstacle={obstacle_to(@entered, class, open_ballots, @fresh)}
      />
    </div>
  </form>
}

view Consequences(excluded: List<ShownBoat>, limit: Limit) {
  live owners = affected.owners_of(excluded).size

  <div class="stack tight">
    if excluded.is_empty() {
      <h2>"No boat would stop qualifying"</h2>
      <p class="muted">"Every boat that may race in this class today still could."</p>
    } else {
      <h2>"{affected.boats_and_owners(excluded.size, @owners)} would stop qualifying"</h2>
      <p class="muted">
        "If this passes, each of these boats is exempt unless more than half of the owners vote yes."
      </p>
      <AffectedOwners boats={excluded} limit={limit}/>
    }
  </div>
}

type Obstacle =
  | no_figure
  | rival(number: Int, measure: Measure)  // a ballot that's open on it, in this class
  | objection(Text)
  | fresh_until(Moment)

// The first thing that keeps a ballot from opening.
fn obstacle_to(
  entered: Limit?,
  class: ShownClass,
  open_ballots: [OpenBallot],
  fresh: [ShownBoat],
) -> Obstacle? {
  limit = entered else return :no_figure
  rival =
    open_ballots.first_where(it => it.class_id == class.id and it.limit.measure == limit.measure)
  if rival is some(open) { return :rival(open.number, limit.measure) }
  if class.rulebook.objection_to(limit) is some(text) { return :objection(text) }
  :fresh_until(try fresh.filter_map(boat => boat.fresh_until).max())
}

view OpeningCard(class_name: Str, limit: Limit?, obstacle: Obstacle?) {
  <div class="card stack">
    <hgroup>
      <p class="eyebrow">{class_name}</p><h2>{limit?.title() else "No figure yet"}</h2>
    </hgroup>
    <label>
      "Why do you propose it?"
      <textarea name="reason" rows="3" placeholder="Optional"></textarea>
    </label>
    match obstacle {
      some(:no_figure) => <p class="muted">"Enter the limit above."</p>
      some(:rival(number, measure)) => <p class="alert warning">
        <span>
          <a href="/ballots/{number}">"Ballot {number}"</a>
          " on {measure.noun} is open, and has to end first."
        </span>
      </p>
      some(:objection(text)) => <p class="alert">{text}</p>
      some(:fresh_until(moment)) => <p class="alert warning">
        "Fresh figures are at stake, so this ballot could open on {locale.date_time(moment)}. A measurer can confirm them sooner."
      </p>
      none => <p class="muted">
        "Opening the ballot freezes the measurements of every boat in its class."
      </p>
    }
    <button class="primary" disabled={obstacle is not none}>"Open the ballot"</button>
  </div>
}
