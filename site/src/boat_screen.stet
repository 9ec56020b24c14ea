// One boat, and how she stands with each limit.
import calls
import icons { Icon }
import locale
import router
import widgets/dialog
import widgets/toasts
import ../../share/measurements { Measure }
import ../../share/rulebook { Rule, Rulebook, standing_of }
import ../../src/boats { ShownBoat }
import ../../src/classes { ShownClass }
import ./boat_classes { class_of }
import ./boat_forms { EditBoat }
import ./confirming { ConfirmButton }
import ./handover_dialog { HandOver }
import ./layout { Shell }
import ./move_dialog { MoveBoats }
import ./standing { Reason, ReasonText, StandingBadge }

view BoatScreen(id: Text) at "/boats/{id}" in Shell {
  live page = await Server.boats.page(id)
  live boat = @page.boat
  live class = class_of(@page.classes, @boat)

  <title>{@boat.name}</title>
  <header>
    <hgroup>
      <p class="eyebrow">{@class.name}</p>
      <h1>{@boat.name}<span class="sail-number">{@boat.sail_number}</span></h1>
      <p>
        "Owned by {@boat.owner}. Figures entered by {@boat.measured_by} on {locale.moment_date(@boat.measured_at)}."
      </p>
      if @boat.confirmed is some(confirmed) {
        <p class="confirmed">
          "Confirmed by {confirmed.measurer} on {locale.date_time(confirmed.at)}."
        </p>
      }
      if @page.handed_over is some(latest) {
        <p>
          "Handed over from {latest.seller} by {latest.measurer} on {locale.moment_date(latest.at)}."
        </p>
      }
    </hgroup>
    if @page.may_change {
      <BoatButtons
        boat={@boat}
        may_rename={@page.may_rename}
        may_confirm={@page.may_confirm}
        may_move={@page.may_move}
        may_hand_over={@page.may_hand_over}
        classes={@page.classes}
        key={id}
      />
    }
  </header>
  <dl class="stats">
    for measure in Measure.all {
      <div>
        <dt>{measure.title}</dt><dd>{measure.text(@boat.details.measurements.get(measure))}</dd>
      </div>
    }
  </dl>
  <Checks boat={@boat} book={@class.rulebook}/>
  <IdleExemptions boat={@boat} classes={@page.classes}/>
}

view BoatButtons(
  boat: ShownBoat,
  may_rename: Bool,
  may_confirm: Bool,
  may_move: Bool,
  may_hand_over: Bool,
  classes: List<ShownClass>,
) {
  live decision = calls.deciding_on(boat.details)
  var is_editing = false
  var is_moving = false
  var is_handing_over = false

  fn remove() {
    is_sure = await dialog.confirm(
      "Remove {boat.name} from the register?",
      detail: "Any exemptions end with her, and registering her again won't bring them back.",
      accept: "Remove her",
      is_destructive: true,
    )

    if not is_sure { return }
    await Server.boats.remove(boat.id, @decision.seen)
    toasts.show("{boat.name} has been removed.")
    router.replace("/fleet")
  }

  <div class="row">
    if may_confirm { <ConfirmButton boat={boat}/> }
    <button on.click={@is_editing = true}><Icon name={icons.pencil}/>"Edit"</button>
    if may_move {
      <button on.click={@is_moving = true}>"Change class"</button>
    }
    if may_hand_over {
      <button on.click={@is_handing_over = true}>"Hand over"</button>
    }
    <button class="ghost" on.click={await remove()}>"Remove"</button>
  </div>
  if @is_editing {
    <EditBoat boat={boat} may_rename={may_rename} on.close={@is_editing = false}/>
  }
  if @is_moving {
    <MoveBoats boats={[copy boat]} classes={classes} on.close={@is_moving = false}/>
  }
  if @is_handing_over {
    <HandOver boat={boat} on.close={@is_handing_over = false}/>
  }
}

view Checks(boat: ShownBoat, book: Rulebook) {
  live result = standing_of(book, boat.id, boat.details.measurements)

  <section>
    <header>
      <h2>
        if @result is :out { "Why she can't race" } else { "Why she may race" }
      </h2>
      <StandingBadge standing={@result}/>
    </header>
    if book.rules.is_empty() {
      <p class="empty">"No limits are in force for her class, so every boat in it may race."</p>
    }
    <ul class="list checks">
      for rule in book.rules key rule.ballot { <Check boat={boat} rule={rule}/> }
    </ul>
  </section>
}

view Check(boat: ShownBoat, rule: Rule) {
  <li>
    match rule.verdict(boat.id, boat.details.measurements) {
      :meets => <Icon name={icons.circle_check} class="success"/>
      :exempt(_) => <Icon name={icons.shield_check} class="warning"/>
      :breaks | :outgrown(_) => <Icon name={icons.circle_x} class="danger"/>
    }
    <div><ReasonText reason={standing.reason_for(rule, boat.id, boat.details.measurements)}/></div>
  </li>
}

fn idle_exemptions(boat: ShownBoat, classes: [ShownClass]) -> List<Reason> {
  classes.filter(class => class.id != boat.class_id).flat_map(class => {
    class.rulebook.rules.filter_map(rule => {
      held = try rule.exemptions.get(boat.id)
      Reason {
        text: "In {class.name}: {standing.exemption_text(rule.limit, held)}",
        ballot: held.ballot,
      }
    })
  })
}

view IdleExemptions(boat: ShownBoat, classes: List<ShownClass>) {
  live reasons = idle_exemptions(boat, classes)

  if @reasons.is_empty() { return }

  <section>
    <h2>"Exemptions in other classes"</h2>
    <p class="muted">"An exemption covers her again if she's moved back before it has ended."</p>
    <ul class="list wrapping idle">
      for reason in @reasons key reason.ballot {
        <li><div><ReasonText reason={reason}/>" "</div><span class="badge">"Not in use"</span></li>
      }
    </ul>
  </section>
}
