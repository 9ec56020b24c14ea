// The boats whose exemptions a limit would end, although its ballot doesn't list them.
import ../../share/limits { Limit }
import ../../share/rulebook { Rulebook }
import ../../src/boats { ShownBoat }

// How far the exemption that she would lose goes, as in "up to 6,400 cm²".
pub fn extent(book: Rulebook, limit: Limit, boat: ShownBoat) -> Text {
  held = book.exemption_ended_by(limit, boat.id) else panic("she has no exemption to lose")
  "{limit.bound.as_far_as} {limit.measure.text(held.figure)}"
}

pub view LostExemptions(boats: List<ShownBoat>, book: Rulebook, limit: Limit) {
  if boats.is_empty() { return }

  <div class="stack tight">
    <h2>
      "{boats.size.with_noun("boat would lose her exemption", "boats would lose their exemptions")}"
    </h2>
    <p class="muted">
      "A tighter limit ends every exemption from the one that it replaces, even for a boat that isn't on its ballot."
    </p>
    <ul class="list lost">
      for boat in boats {
        <li>
          <div>
            "{boat.name} ({boat.owner}) "
            <small>"Exempt {extent(book, limit, boat)}"</small>
          </div>
        </li>
      }
    </ul>
  </div>
}
