// The boats whose fresh figures keep a ballot from opening.
import locale
import ../../share/measurements { Measure }
import ../../share/rulebook { Rulebook }
import ../../src/boats { ShownBoat }
import ./confirming { ConfirmButton }

pub view FreshBoats(boats: List<ShownBoat>, book: Rulebook, may_confirm: Bool) {
  if boats.is_empty() { return }

  <div class="stack tight">
    <h2>"{boats.size.with_noun("boat has", "boats have")} fresh figures"</h2>
    <p class="muted">
      "A ballot only opens on figures that have stood for a week, or that a measurer has confirmed."
    </p>
    <ul class="list wrapping fresh">
      for boat in boats {
        figures = boat.details.measurements
        <li>
          <div>
            <span><a href="/boats/{boat.id}">{boat.name}</a>" ({boat.owner}) "</span>
            <small>
              "{Measure.all.map(it => it.text(figures.get(it))).join(", ")}, entered {locale.date_time(boat.measured_at)}. "
              if not book.may_race(boat.id, figures) {
                "She's out, but could join the ballot by being let back in."
              }
            </small>
          </div>
          if may_confirm { <ConfirmButton boat={boat}/> }
        </li>
      }
    </ul>
  </div>
}
