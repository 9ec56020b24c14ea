// The boats that have changed since a ballot opened.
import ../../share/measurements { Measure }
import ../../src/late_changes { BoatEvent, LateChange }

fn sentence_for(event: BoatEvent, measure: Measure) -> Text {
  match event {
    :registered(figure) => "Registered at {measure.text(figure)}"
    :moved_in(figure) => "Moved in, at {measure.text(figure)}"
    :moved_out(class_name) => "Moved out, to {class_name}"
    :removed => "Removed from the register"
    :remeasured(frozen, today) => "Changed from {measure.text(frozen)} to {measure.text(today)}"
    :racing_again(figure) => "Altered since, and now racing at {measure.text(figure)}"
    :handed_over(seller) => "Handed over since it opened, when she was owned by {seller.name}"
  }
}

pub view LateChanges(changes: List<LateChange>, measure: Measure) {
  if changes.is_empty() { return }

  <div class="stack tight">
    <h2>"Changed since the ballot opened"</h2>
    <p class="muted">
      "The ballot goes by the boats, owners and figures that it froze, so none of this changes whom it could exempt."
    </p>
    <ul class="list wrapping late">
      for change in changes {
        story = change.events.map(it => sentence_for(it, measure)).join(". ")
        <li>
          <div>"{change.name} ({change.owner.name}) " <small>"{story} "</small></div>
          if change.is_unprotected { <span class="badge danger">"Out if this passes"</span> }
        </li>
      }
    </ul>
  </div>
}
